import ./batch { Batch }
import ./job { Fold, Offer, Order, Post, Printer, Usd }
import ./quote { Finishing }

fn quote(job: Job, needed: Int) -> Quote { Tariff(job).quote_for(needed) else panic("it fits") }

test "32 pages, worked out by hand" {
  found = quote(Job {}, 32)
  expect found.finishing
    == Finishing { binding: :stapled, binding_cost: 225, grams: 69, stamp: 0.63, postage: 1890 }
  expect found.total == 3176.93
}

test "one batch of 32 is cheaper than the three that make 28" {
  expect quote(Job {}, 25).pages() == 32
}

test "postage can make the three batches worth it, since 28 pages are lighter" {
  job = Job { post: Post { first_grams: 65, step_price: 0.50 } }
  expect quote(job, 25).mix.batches.map(batch => batch.fold.pages) == [16, 8, 4]
}

test "a magazine that's too thick for staples is glued" {
  expect Finishing(Job {}, 64).binding_cost == 225
  expect Finishing(Job {}, 68).binding_cost == 700
}

test "there's no quote for too many pages, or from a printer who offers no batch" {
  var job = Job {}
  expect quote(job, 160).pages() == 160
  expect Tariff(job).quote_for(161) is none
  for fold in Fold.all { job.printer.offer(fold).is_offered = false }
  expect Tariff(job).quote_for(3) is none
}

test "the largest numbers that can be entered don't overflow" (fold: Fold) {
  dearest = Offer { is_offered: false, setup_sheets: 1_000_000, folding: 100_000 }
  var job = Job {
    order: Order {
      posted_copies: 1_000_000,
      shop_copies: 1_000_000,
      trim: :large,
      grammage: 400,
      inks: :full,
    },
    printer: Printer {
      of_32: dearest,
      of_16: dearest,
      of_8: dearest,
      of_4: dearest,
      plate: 100_000,
      paper_per_kg: 100_000,
      spoilage: 100,
      press: 100_000,
      gluing: 100_000,
    },
    post: Post { first_grams: 1, step_grams: 1, step_price: 100_000, wrapper_grams: 5000 },
  }

  job.printer.offer(fold).is_offered = true
  expect quote(job, 160).total > 0
}

type Needed = Int where 1 <= it <= max_pages

test "no way of combining the batches is cheaper" (job: Job, needed: Needed) {
  var ways: List<(Int, Usd)> = [(0, 0)]
  for fold in Fold.all.filter(fold => job.printer.offer(fold).is_offered) {
    cost = Batch(job, fold).cost
    ways = ways.flat_map(((pages, paid)) => {
      List.filled_by((160 - pages) / fold.pages + 1, n => (pages + n * fold.pages, paid + cost * n))
    })
  }

  totals = ways.filter(way => way.0 >= needed).map(((pages, paid)) => {
    finishing = Finishing(job, pages)
    paid + finishing.binding_cost + finishing.postage
  })

  expect Tariff(job).quote_for(needed)?.total == totals.min()
}
