// A quote and the setters' fees, set out as the lines of a bill.
import csv
import ./batch { Batch }
import ./job { Job, Usd }
import ./kinds { Kind }
import ./lineup { Lineup, Piece, fee_cents }
import ./mix { cents_for }
import ./quote { Quote }
import ./room { Lot }
import ./wording { batch_sizes, dollars, fine_dollars }

pub table Charge | label: Str {
  plates         | "Plates"
  paper          | "Paper"
  spoilage       | "Spoiled sheets"
  press          | "Presswork"
  folding        | "Folding"
  binding        | "Binding"
  postage        | "Postage"
  fees           | "Setters' fees"
}

// The fees stay out of the quote, so that they have no say in the pages or the batches.
// `paid_puzzles` counts the puzzles whose fee is above 0.
pub type Bill { pub readonly quote: Quote, pub readonly fees: Usd, paid_puzzles: Size }
  claim @fees >= 0

pub fn Bill.new(quote: Quote, lineup: Lineup) -> Bill {
  claim result.quote == quote
  claim result.total().units == quote.total.units + fee_cents(lineup.pieces, lineup.catalog)

  // With every fee at 0, the total is the printer's and the post office's alone.
  claim if (every kind: Kind { lineup.catalog.fee(kind) == 0 }) { result.total() == quote.total }

  paid_puzzles = lineup.pieces.count(piece => lineup.catalog.fee(piece.kind) > 0)
  Bill { quote, fees: lineup.fees(), paid_puzzles }
}

pub fn Bill.total(self) -> Usd { @quote.total + @fees }

pub data Line { key charge: Charge, amount: Usd }

pub spec fn cents_charged(bill: Bill, charge: Charge) -> Int {
  quote = bill.quote
  match charge {
    :plates => quote.mix.batches.sum(batch => batch.plate_cost.units)
    :paper => quote.mix.batches.sum(batch => batch.paper_cost.units)
    :spoilage => quote.mix.batches.sum(batch => batch.spoilage_cost.units)
    :press => quote.mix.batches.sum(batch => batch.press_cost.units)
    :folding => quote.mix.batches.sum(batch => batch.folding_cost.units)
    :binding => quote.finishing.binding_cost.units
    :postage => quote.finishing.postage.units
    :fees => bill.fees.units
  }
}

pub fn lines(bill: Bill) -> List<Line> {
  claim result.sum(line => line.amount.units) == bill.total().units

  // Each charge is there once, with its own amount, but the fees only if they come to something.
  claim result.map(line => line.charge) == Charge.all.filter(it => it != :fees or bill.fees > 0)
  claim every line in result { line.amount.units == cents_charged(bill, line.charge) }

  (batches, finishing) = (bill.quote.mix.batches, bill.quote.finishing)
  proof costs_add_up(batches)

  var listed: List<Line> = [
    Line { charge: :plates, amount: batches.sum(batch => batch.plate_cost) },
    Line { charge: :paper, amount: batches.sum(batch => batch.paper_cost) },
    Line { charge: :spoilage, amount: batches.sum(batch => batch.spoilage_cost) },
    Line { charge: :press, amount: batches.sum(batch => batch.press_cost) },
    Line { charge: :folding, amount: batches.sum(batch => batch.folding_cost) },
    Line { charge: :binding, amount: finishing.binding_cost },
    Line { charge: :postage, amount: finishing.postage },
  ]
  if bill.fees > 0 { listed.push(Line { charge: :fees, amount: bill.fees }) }
  listed
}

// Adding up by charge gives the same sum as adding up by batch.
proof fn costs_add_up(batches: [Batch]) {
  claim cents_for(batches)
    == batches.sum(batch => batch.plate_cost.units)
      + batches.sum(batch => batch.paper_cost.units)
      + batches.sum(batch => batch.spoilage_cost.units)
      + batches.sum(batch => batch.press_cost.units)
      + batches.sum(batch => batch.folding_cost.units)

  if batches.size > 0 { costs_add_up(batches[..batches.size - 1]) }
}

// Divides a total among the pieces by the space that each takes, counting its answer.
pub fn shares(total: Usd, pieces: [Piece]) -> List<Usd> {
  claim result.size == pieces.size
  claim pieces.is_empty() or result.sum(share => share.units) == total.units

  // Each share is less than a cent from the exact proportion.
  spec whole = pieces.sum(piece => piece.kind.parts())
  claim every at in 0..pieces.size {
    -whole < result[at].units * whole - total.units * pieces[at].kind.parts() < whole
  }

  if pieces.is_empty() { return [] }
  weights: List<Int> = pieces.map(piece => piece.kind.parts())
  total.split_by_weights(weights) else panic("every piece takes some space")
}

// Each puzzle bears its own fee, and only the rest of the bill is shared by space.
pub fn shares_with_fees(quote: Quote, lineup: Lineup) -> List<Usd> {
  spec pieces = lineup.pieces
  claim result.size == pieces.size
  claim pieces.is_empty() or result.sum(share => share.units) == Bill(quote, lineup).total().units

  // Less its own fee, each share is within a cent of its exact proportion of the quote.
  spec whole = pieces.sum(piece => piece.kind.parts())
  claim every at in 0..pieces.size {
    -whole
      < (result[at].units - lineup.catalog.fee(pieces[at].kind).units) * whole
        - quote.total.units * pieces[at].kind.parts()
      < whole
  }

  by_space = shares(quote.total, lineup.pieces)
  List.filled_by(by_space.size, at => by_space[at] + lineup.catalog.fee(lineup.pieces[at].kind))
}

// Says what's being paid for, so that the amount can be checked.
pub fn Charge.detail(self, bill: Bill, job: Job) -> Text {
  (batches, finishing, printer) = (bill.quote.mix.batches, bill.quote.finishing, job.printer)
  good = batches.sum(batch => batch.good_sheets)
  spoiled = batches.sum(batch => batch.spoiled_sheets)
  good_weight = kilograms(batches.sum(batch => batch.good_grams))
  spoiled_weight = kilograms(batches.sum(batch => batch.spoiled_grams))
  paper_rate = "{fine_dollars(printer.paper_per_kg)} a kg"
  copies = copy_count(job.order.copies())

  match self {
    :plates => "{batches.sum(batch => batch.plates)} plates at {dollars(printer.plate)}"
    :paper => "{sheet_count(good)}, {good_weight} at {paper_rate}"
    :spoilage => "{sheet_count(spoiled)}, {spoiled_weight} at {paper_rate}"
    :press => "{sheet_count(good + spoiled)} at {dollars(printer.press)} per 1,000"
    :folding => "{batches.size.with_noun("batch", "batches")} for {copies}"
    :binding => "{finishing.binding.label}, {copies}"
    :postage => "{copy_count(job.order.posted_copies)} of {finishing.grams} g at {fine_dollars(finishing.stamp)}"
    :fees => bill.paid_puzzles.with_noun("puzzle", "puzzles")
  }
}

pub fn spreadsheet(bill: Bill, job: Job, free_lots: [Lot], fits_at_a_fee: Bool) -> Text {
  var writer = csv.Writer.for_people(',')
  writer.write_row(["Charge", "Detail", "Amount"])
  for line in lines(bill) {
    writer.write_row([line.charge.label, line.charge.detail(bill, job), "{line.amount}"])
  }

  pages = "{bill.quote.pages()} pages ({batch_sizes(bill.quote.mix)})"
  writer.write_row(["Total", pages, "{bill.total()}"])

  free = "At no extra cost (any one lot)"
  for lot in free_lots {
    writer.write_row([free, "{lot.count} more: {lot.kind.label()}", ""])
  }

  if free_lots.is_empty() {
    reason = if fits_at_a_fee { "Only puzzles with a fee fit" } else { "No other puzzle fits" }
    writer.write_row([free, reason, ""])
  }

  // Without a byte-order mark, Excel garbles "5 × 32", or a name such as "Rätsel".
  text = writer.take_text()
  if text.is_ascii() { text } else { "\u{feff}{text}" }
}

fn kilograms(grams: Int) -> Text {
  "{(grams / 1000).with_commas()}.{(grams % 1000).zero_pad(3)} kg"
}

fn sheet_count(sheets: Int) -> Text { sheets.with_noun("sheet", "sheets") }
fn copy_count(copies: Int) -> Text { copies.with_noun("copy", "copies") }
