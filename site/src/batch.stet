// What it costs to print and fold one batch of pages, for every copy in the order.
import ./job { Fold, Job, Usd, per_thousand }

const sheet_pages = 32

pub type Batch {
  pub readonly fold: Fold,
  pub readonly plates: Int,
  pub readonly good_sheets: Int,
  pub readonly spoiled_sheets: Int,
  pub readonly plate_cost: Usd,
  pub readonly paper_cost: Usd,
  pub readonly spoilage_cost: Usd,
  pub readonly press_cost: Usd,
  pub readonly folding_cost: Usd,
  pub readonly cost: Usd,
}
  claim @cost == @plate_cost + @paper_cost + @spoilage_cost + @press_cost + @folding_cost

pub fn Batch.new(job: Job, fold: Fold) -> Batch {
  claim result.fold == fold

  // There are enough good sheets for every copy.
  claim result.good_sheets * fold.per_sheet >= job.order.copies()

  printer = job.printer
  offer = printer.offer(fold)

  // Each side of the sheet takes a plate for each ink.
  plates = 2 * job.order.inks.count
  good_sheets = job.order.copies().ceil_div(fold.per_sheet)
  spoiled_sheets = offer.setup_sheets + (good_sheets * printer.spoilage).ceil_div(100)

  plate_cost = printer.plate * plates
  paper_cost = paper_price(job, good_sheets)
  spoilage_cost = paper_price(job, spoiled_sheets)
  press_cost = per_thousand(printer.press, good_sheets + spoiled_sheets)
  folding_cost = per_thousand(offer.folding, job.order.copies())
  cost = plate_cost + paper_cost + spoilage_cost + press_cost + folding_cost

  Batch {
    fold,
    plates,
    good_sheets,
    spoiled_sheets,
    plate_cost,
    paper_cost,
    spoilage_cost,
    press_cost,
    folding_cost,
    cost,
  }
}

// Paper is sold by weight, which is rounded to the nearest gram.
fn paper_price(job: Job, sheets: Int) -> Usd {
  grams = (sheets * job.order.micrograms(sheet_pages) + 500_000) / 1_000_000
  per_thousand(job.printer.paper_per_kg, grams)
}

// Prices each batch that the printer offers, from the largest down.
pub fn on_offer(job: Job) -> List<Batch> {
  claim every batch in result { job.printer.offer(batch.fold).is_offered }

  Fold.all.filter(fold => job.printer.offer(fold).is_offered).map(fold => Batch(job, fold))
}
