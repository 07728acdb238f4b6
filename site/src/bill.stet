// A quote, set out as the lines of a bill.
import csv
import ./batch { Batch }
import ./job { Job, Usd }
import ./lineup { Piece }
import ./mix { cents_for }
import ./quote { Quote }
import ./room { Lot }
import ./wording { batch_sizes, dollars, fine_dollars }

pub table Charge | label: Str {
  plates         | "Plates"
  paper          | "Paper"
  spoilage       | "Spoiled sheets"
  press          | "Presswork"
  folding        | "Folding"
  binding        | "Binding"
  postage        | "Postage"
}

pub data Line { key charge: Charge, amount: Usd }

pub spec fn cents_charged(quote: Quote, charge: Charge) -> Int {
  match charge {
    :plates => quote.mix.batches.sum(batch => batch.plate_cost.units)
    :paper => quote.mix.batches.sum(batch => batch.paper_cost.units)
    :spoilage => quote.mix.batches.sum(batch => batch.spoilage_cost.units)
    :press => quote.mix.batches.sum(batch => batch.press_cost.units)
    :folding => quote.mix.batches.sum(batch => batch.folding_cost.units)
    :binding => quote.finishing.binding_cost.units
    :postage => quote.finishing.postage.units
  }
}

pub fn lines(quote: Quote) -> List<Line> {
  claim result.sum(line => line.amount.units) == quote.total.units

  // Each charge is there once, with its own amount.
  claim result.map(line => line.charge) == Charge.all
  claim every line in result { line.amount.units == cents_charged(quote, line.charge) }

  batches = quote.mix.batches
  proof costs_add_up(batches)

  [
    Line { charge: :plates, amount: batches.sum(batch => batch.plate_cost) },
    Line { charge: :paper, amount: batches.sum(batch => batch.paper_cost) },
    Line { charge: :spoilage, amount: batches.sum(batch => batch.spoilage_cost) },
    Line { charge: :press, amount: batches.sum(batch => batch.press_cost) },
    Line { charge: :folding, amount: batches.sum(batch => batch.folding_cost) },
    Line { charge: :binding, amount: quote.finishing.binding_cost },
    Line { charge: :postage, amount: quote.finishing.postage },
  ]
}

// Adding up by charge gives the same sum as adding up by batch.
proof fn costs_add_up(batches: [Batch]) {
  claim cents_for(batches)
    == batches.sum(batch => batch.plate_cost.units)
      + batches.sum(batch => batch.paper_cost.units)
      + batches.sum(batch => batch.spoilage_cost.units)
      + batches.sum(batch => batch.press_cost.units)
      + batches.sum(batch => batch.folding_cost.units)

  if batches.size > 0 { costs_add_up(batches[..batches.size - 1]) }
}

// Divides a total among the pieces by the space that each takes, counting its answer.
pub fn shares(total: Usd, pieces: [Piece]) -> List<Usd> {
  claim result.size == pieces.size
  claim pieces.is_empty() or result.sum(share => share.units) == total.units

  // Each share is less than a cent from the exact proportion.
  spec whole = pieces.sum(piece => piece.kind.parts())
  claim every at in 0..pieces.size {
    -whole < result[at].units * whole - total.units * pieces[at].kind.parts() < whole
  }

  if pieces.is_empty() { return [] }
  weights: List<Int> = pieces.map(piece => piece.kind.parts())
  total.split_by_weights(weights) else panic("every piece takes some space")
}

// Says what's being paid for, so that the amount can be checked.
pub fn Charge.detail(self, quote: Quote, job: Job) -> Text {
  (batches, finishing, printer) = (quote.mix.batches, quote.finishing, job.printer)
  good = batches.sum(batch => batch.good_sheets)
  spoiled = batches.sum(batch => batch.spoiled_sheets)
  good_weight = kilograms(batches.sum(batch => batch.good_grams))
  spoiled_weight = kilograms(batches.sum(batch => batch.spoiled_grams))
  paper_rate = "{fine_dollars(printer.paper_per_kg)} a kg"
  copies = copy_count(job.order.copies())

  match self {
    :plates => "{batches.sum(batch => batch.plates)} plates at {dollars(printer.plate)}"
    :paper => "{sheet_count(good)}, {good_weight} at {paper_rate}"
    :spoilage => "{sheet_count(spoiled)}, {spoiled_weight} at {paper_rate}"
    :press => "{sheet_count(good + spoiled)} at {dollars(printer.press)} per 1,000"
    :folding => "{batches.size.with_noun("batch", "batches")} for {copies}"
    :binding => "{finishing.binding.label}, {copies}"
    :postage => "{copy_count(job.order.posted_copies)} of {finishing.grams} g at {fine_dollars(finishing.stamp)}"
  }
}

pub fn spreadsheet(quote: Quote, job: Job, free_lots: [Lot]) -> Text {
  var writer = csv.Writer.for_people(',')
  writer.write_row(["Charge", "Detail", "Amount"])
  for line in lines(quote) {
    writer.write_row([line.charge.label, line.charge.detail(quote, job), "{line.amount}"])
  }

  writer.write_row(["Total", "{quote.pages()} pages ({batch_sizes(quote.mix)})", "{quote.total}"])

  free = "At no extra cost (any one lot)"
  for lot in free_lots {
    writer.write_row([free, "{lot.count} more: {lot.kind.label()}", ""])
  }

  if free_lots.is_empty() { writer.write_row([free, "No other puzzle fits", ""]) }

  // Without a byte-order mark, Excel garbles "5 × 32", or a name such as "Rätsel".
  text = writer.take_text()
  if text.is_ascii() { text } else { "\u{feff}{text}" }
}

fn kilograms(grams: Int) -> Text {
  "{(grams / 1000).with_commas()}.{(grams % 1000).zero_pad(3)} kg"
}

fn sheet_count(sheets: Int) -> Text { sheets.with_noun("sheet", "sheets") }
fn copy_count(copies: Int) -> Text { copies.with_noun("copy", "copies") }
