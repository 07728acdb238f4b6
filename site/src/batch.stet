// What it costs to print and fold one batch of pages, for every copy in the order.
import ./job { Fold, Job, Usd, nearest, per_thousand }

const sheet_pages = 32

claim every fold: Fold { fold.pages * fold.per_sheet == sheet_pages }

pub type Batch {
  pub readonly fold: Fold,
  pub readonly plates: Int,
  pub readonly good_sheets: Int,
  pub readonly spoiled_sheets: Int,
  pub readonly good_grams: Int,
  pub readonly spoiled_grams: Int,
  pub readonly plate_cost: Usd,
  pub readonly paper_cost: Usd,
  pub readonly spoilage_cost: Usd,
  pub readonly press_cost: Usd,
  pub readonly folding_cost: Usd,
  pub readonly cost: Usd,
}
  claim @cost == @plate_cost + @paper_cost + @spoilage_cost + @press_cost + @folding_cost
  claim @plate_cost >= 0
    and @paper_cost >= 0
    and @spoilage_cost >= 0
    and @press_cost >= 0
    and @folding_cost >= 0

// Paper is weighed to the nearest gram. A sheet has 16 leaves.
pub spec fn paper_grams(job: Job, sheets: Int) -> Int {
  leaf_micrograms = job.order.trim.width * job.order.trim.height * job.order.grammage
  nearest(sheets * 16 * leaf_micrograms, 1_000_000)
}

// Its price is in tenths of a cent for 1,000 grams.
pub spec fn paper_cents(job: Job, grams: Int) -> Int {
  nearest(job.printer.paper_per_kg.units * grams, 10 * 1000)
}

pub fn Batch.new(job: Job, fold: Fold) -> Batch {
  claim never panics
  claim result.fold == fold
  claim result.plates == 2 * job.order.inks.count

  // There are enough good sheets for every copy, and not one more.
  spec copies = job.order.posted_copies + job.order.shop_copies
  claim (result.good_sheets - 1) * fold.per_sheet < copies <= result.good_sheets * fold.per_sheet

  // Beyond those for setup, a percentage of the good sheets is spoiled, rounded up.
  spec running = result.spoiled_sheets - job.printer.offer(fold).setup_sheets
  spec per_10_000 = job.printer.spoilage.units
  claim (running - 1) * 10_000 < result.good_sheets * per_10_000 <= running * 10_000

  claim result.good_grams == paper_grams(job, result.good_sheets)
  claim result.spoiled_grams == paper_grams(job, result.spoiled_sheets)

  // Each charge is for its own quantity, at its own rate. Spoiled sheets go through the press too.
  spec sheets = result.good_sheets + result.spoiled_sheets
  claim result.plate_cost.units == job.printer.plate.units * result.plates
  claim result.paper_cost.units == paper_cents(job, result.good_grams)
  claim result.spoilage_cost.units == paper_cents(job, result.spoiled_grams)
  claim result.press_cost.units == nearest(job.printer.press.units * sheets, 1000)
  claim result.folding_cost.units == nearest(job.printer.offer(fold).folding.units * copies, 1000)

  printer = job.printer
  offer = printer.offer(fold)

  // Each side of the sheet takes a plate for each ink.
  plates = 2 * job.order.inks.count
  good_sheets = job.order.copies().ceil_div(fold.per_sheet)
  spoiled_sheets = offer.setup_sheets + (good_sheets * printer.spoilage.units).ceil_div(10_000)
  (good_grams, spoiled_grams) = (weigh(job, good_sheets), weigh(job, spoiled_sheets))

  plate_cost = printer.plate * plates
  paper_cost = paper_price(job, good_grams)
  spoilage_cost = paper_price(job, spoiled_grams)
  press_cost = per_thousand(printer.press, good_sheets + spoiled_sheets)
  folding_cost = per_thousand(offer.folding, job.order.copies())
  cost = plate_cost + paper_cost + spoilage_cost + press_cost + folding_cost

  Batch {
    fold,
    plates,
    good_sheets,
    spoiled_sheets,
    good_grams,
    spoiled_grams,
    plate_cost,
    paper_cost,
    spoilage_cost,
    press_cost,
    folding_cost,
    cost,
  }
}

// Paper is sold by weight, which is rounded to the nearest gram.
fn weigh(job: Job, sheets: Int) -> Int {
  (sheets * job.order.micrograms(sheet_pages) + 500_000) / 1_000_000
}

fn paper_price(job: Job, grams: Int) -> Usd {
  Usd.units((job.printer.paper_per_kg.units * grams + 5000) / 10_000)
}

// Prices each batch that the printer offers, from the largest down.
pub fn on_offer(job: Job) -> List<Batch> {
  claim every batch in result { job.printer.offer(batch.fold).is_offered }
  claim every batch in result { batch == Batch(job, batch.fold) }

  // None is left out.
  claim every fold: Fold {
    if job.printer.offer(fold).is_offered { result.has(Batch(job, fold)) }
  }

  Fold.all.filter(fold => job.printer.offer(fold).is_offered).map(fold => Batch(job, fold))
}
