// A quote and the setters' fees, set out as the lines of a bill.
import ./batch { Batch }
import ./job { Usd }
import ./kinds { Kind }
import ./lineup { Lineup, fee_cents }
import ./mix { cents_for }
import ./quote { Quote }

pub table Charge | label: Str {
  plates         | "Plates"
  paper          | "Paper"
  spoilage       | "Spoiled sheets"
  press          | "Presswork"
  folding        | "Folding"
  binding        | "Binding"
  postage        | "Postage"
  fees           | "Setters' fees"
}

// The fees stay out of the quote, so that they have no say in the pages or the batches.
// `paid_puzzles` counts the puzzles whose fee is above 0.
pub type Bill { pub readonly quote: Quote, pub readonly fees: Usd, pub readonly paid_puzzles: Size }
  claim @fees >= 0

pub fn Bill.new(quote: Quote, lineup: Lineup) -> Bill {
  claim result.quote == quote
  claim result.total().units == quote.total.units + fee_cents(lineup.pieces, lineup.catalog)

  // With every fee at 0, the total is the printer's and the post office's alone.
  claim if (every kind: Kind { lineup.catalog.fee(kind) == 0 }) { result.total() == quote.total }

  paid_puzzles = lineup.pieces.count(piece => lineup.catalog.fee(piece.kind) > 0)
  Bill { quote, fees: lineup.fees(), paid_puzzles }
}

pub fn Bill.total(self) -> Usd { @quote.total + @fees }

// The bill for the same pieces at another page count, which has the same fees.
pub fn Bill.with_quote(self, quote: Quote) -> Bill {
  claim result.quote == quote and result.fees == @fees

  Bill { ..self, quote }
}

pub data Line { key charge: Charge, amount: Usd }

pub spec fn cents_charged(bill: Bill, charge: Charge) -> Int {
  quote = bill.quote
  match charge {
    :plates => quote.mix.batches.sum(batch => batch.plate_cost.units)
    :paper => quote.mix.batches.sum(batch => batch.paper_cost.units)
    :spoilage => quote.mix.batches.sum(batch => batch.spoilage_cost.units)
    :press => quote.mix.batches.sum(batch => batch.press_cost.units)
    :folding => quote.mix.batches.sum(batch => batch.folding_cost.units)
    :binding => quote.finishing.binding_cost.units
    :postage => quote.finishing.postage.units
    :fees => bill.fees.units
  }
}

pub fn lines(bill: Bill) -> List<Line> {
  claim result.sum(line => line.amount.units) == bill.total().units

  // Each charge is there once, with its own amount, but the fees only if they come to something.
  claim result.map(line => line.charge) == Charge.all.filter(it => it != :fees or bill.fees > 0)
  claim every line in result { line.amount.units == cents_charged(bill, line.charge) }

  (batches, finishing) = (bill.quote.mix.batches, bill.quote.finishing)
  proof costs_add_up(batches)

  var listed: List<Line> = [
    Line { charge: :plates, amount: batches.sum(batch => batch.plate_cost) },
    Line { charge: :paper, amount: batches.sum(batch => batch.paper_cost) },
    Line { charge: :spoilage, amount: batches.sum(batch => batch.spoilage_cost) },
    Line { charge: :press, amount: batches.sum(batch => batch.press_cost) },
    Line { charge: :folding, amount: batches.sum(batch => batch.folding_cost) },
    Line { charge: :binding, amount: finishing.binding_cost },
    Line { charge: :postage, amount: finishing.postage },
  ]
  if bill.fees > 0 { listed.push(Line { charge: :fees, amount: bill.fees }) }
  listed
}

// Adding up by charge gives the same sum as adding up by batch.
proof fn costs_add_up(batches: [Batch]) {
  claim cents_for(batches)
    == batches.sum(batch => batch.plate_cost.units)
      + batches.sum(batch => batch.paper_cost.units)
      + batches.sum(batch => batch.spoilage_cost.units)
      + batches.sum(batch => batch.press_cost.units)
      + batches.sum(batch => batch.folding_cost.units)

  if batches.size > 0 { costs_add_up(batches[..batches.size - 1]) }
}
