// A slow, plain costing, for tests to compare with. It reads a job's entries but calls none of the
// program's functions, and has its own copy of each size, so that one slip can't change both.
import ./job { Job, Offer }
import ./kinds { Extent, Kind, Purpose }

// `charges` has the cents for each line of the bill, in the bill's order.
pub data Costing { pages: Int, charges: List<Int> }

pub fn Costing.cents(self) -> Int { @charges.sum() }

fn up(amount: Int, per: Int) -> Int {
  amount / per + (if amount % per > 0 { 1 } else { 0 })
}

fn rounded(amount: Int, per: Int) -> Int {
  amount / per + (if amount % per >= per / 2 { 1 } else { 0 })
}

// The sixteenths of a page that a piece takes, and how many of its answers go to a page, or 0.
table measures(kind: Kind) -> (Int, Int) {
  :mini_crossword    => (4, 8)
  :classic_crossword => (8, 4)
  :jumbo_crossword   => (16, 2)
  :pocket_maze       => (4, 16)
  :garden_maze       => (8, 8)
  :giant_maze        => (16, 4)
  :quarter_ad        => (4, 0)
  :half_ad           => (8, 0)
  :full_ad           => (16, 0)
  :own(design)       => (sixteenths(design.size), to_a_page(design.purpose))
}

table sixteenths(size: Extent) -> Int {
  :eighth  => 2
  :quarter => 4
  :half    => 8
  :whole   => 16
  :spread  => 32
}

table to_a_page(purpose: Purpose) -> Int {
  :puzzle(:one)     => 1
  :puzzle(:two)     => 2
  :puzzle(:three)   => 3
  :puzzle(:four)    => 4
  :puzzle(:six)     => 6
  :puzzle(:eight)   => 8
  :puzzle(:nine)    => 9
  :puzzle(:twelve)  => 12
  :puzzle(:sixteen) => 16
  else              => 0
}

pub fn is_puzzle(kind: Kind) -> Bool { measures(kind).1 > 0 }

pub fn pages_needed(kinds: [Kind]) -> Int {
  pieces = kinds.map(measures)
  var pages = 3 + up(pieces.sum(piece => piece.0), 16)
  if pieces.size > 0 and pieces.all(piece => piece.0 == 32) { pages += 1 }

  grids: List<List<Int>> = [[1, 2, 4, 8, 16], [3, 6, 12], [9]]
  for grid in grids {
    pages += up(pieces.filter(piece => grid.has(piece.1)).sum(piece => 144 / piece.1), 144)
  }

  pages
}

// The cents that the setters get for these pieces. `fees` has each kind's, by its name.
pub fn fees_for(kinds: [Kind], fees: Map<Text, Int>) -> Int {
  kinds.filter(is_puzzle).sum(kind => fees.get(kind.label()) else 0)
}

fn leaf_micrograms(job: Job) -> Int {
  job.order.grammage * match job.order.trim {
    :digest => 148 * 210
    :regular => 200 * 270
    :large => 210 * 297
  }
}

fn offer(job: Job, size: Int) -> Offer {
  match size {
    32 => job.printer.of_32
    16 => job.printer.of_16
    8 => job.printer.of_8
    4 => job.printer.of_4
    else => panic("no batch has {size} pages")
  }
}

// Prices a magazine that's made from batches of these sizes.
pub fn price(job: Job, sizes: [Int]) -> Costing {
  (order, printer, post) = (job.order, job.printer, job.post)
  copies = order.posted_copies + order.shop_copies
  plates = match order.inks {
    :black => 2
    :spot => 4
    :full => 8
  }

  var charges = List.filled(5, 0)
  for size in sizes {
    good = up(copies * size, 32)
    spoiled = offer(job, size).setup_sheets + up(good * printer.spoilage.units, 100 * 100)
    charges[0] += plates * printer.plate.units
    charges[1] += paper(job, good)
    charges[2] += paper(job, spoiled)
    charges[3] += rounded((good + spoiled) * printer.press.units, 1000)
    charges[4] += rounded(copies * offer(job, size).folding.units, 1000)
  }

  pages = sizes.sum()
  binding = if pages > printer.max_stapled_pages { printer.gluing } else { printer.stapling }
  charges.push(rounded(copies * binding.units, 1000))

  excess = up(pages / 2 * leaf_micrograms(job), 1_000_000) + post.wrapper_grams - post.first_grams
  steps = if excess > 0 { up(excess, post.step_grams) } else { 0 }
  tenths_of_a_cent = post.first_price.units + steps * post.step_price.units
  charges.push(rounded(order.posted_copies * tenths_of_a_cent, 10))
  Costing { pages, charges }
}

fn paper(job: Job, sheets: Int) -> Int {
  grams = rounded(sheets * 16 * leaf_micrograms(job), 1_000_000)
  rounded(grams * job.printer.paper_per_kg.units, 1000 * 10)
}

// Prices every combination of the batches on offer, up to 160 pages.
pub fn every_costing(job: Job) -> List<Costing> {
  var mixes: List<List<Int>> = [[]]
  for size in [32, 16, 8, 4] {
    if not offer(job, size).is_offered { continue }
    mixes = mixes.flat_map(mix => {
      List.filled_by((160 - mix.sum()) / size + 1, count => mix + List.filled(count, size))
    })
  }

  mixes.map(mix => price(job, mix))
}

// The lowest total wins, and a tie goes to more pages.
pub fn best(costings: [Costing], needed: Int) -> Costing? {
  costings.filter(it => it.pages >= needed).min_by(it => (it.cents(), -it.pages))
}
