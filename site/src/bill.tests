import ./job { Job, Order, Printer }
import ./model
import ./specimens { kakuro, letters, lineup_of, sudoku }
import ./tariff { Tariff }
import ./wording { charge_detail }

fn without_fees(quote: Quote) -> Bill { Bill(quote, Lineup([])) }

test "the bill for batches of 32 and 8, worked out by hand" {
  quote = Tariff(Job {}).quote_for(38) else panic("it fits")
  bill = without_fees(quote)
  printed = lines(bill).map(line => "{charge_detail(line.charge, bill, Job {})}: {line.amount}")
  expect printed == [
    "8 plates at $55.00: 440.00",
    "6,250 sheets, 378.000 kg at $1.40 a kg: 529.20",
    "788 sheets, 47.658 kg at $1.40 a kg: 66.72",
    "7,038 sheets at $40.00 per 1,000: 281.52",
    "2 batches for 5,000 copies: 220.00",
    "Stapled, 5,000 copies: 225.00",
    "3,000 copies of 84 g at $0.74: 2220.00",
  ]
  expect bill.total() == 3982.44
}

// Each batch takes one sheet of 60.48 g. Weighed together, the two would come to 121 g.
test "the weight is the sum of the grams that each batch is charged for" {
  var job = Job { order: Order { posted_copies: 1, shop_copies: 0 } }
  job.printer.paper_per_kg = 1000
  quote = Tariff(job).quote_for(64) else panic("it fits")
  expect charge_detail(:paper, without_fees(quote), job) == "2 sheets, 0.120 kg at $1,000.00 a kg"
  expect lines(without_fees(quote))[1].amount == 120
}

test "the fees' line counts just the puzzles that have a fee" {
  quote = Tariff(Job {}).quote_for(8) else panic("it fits")
  var lineup = lineup_of([:own(sudoku), :own(kakuro), :own(letters)])
  lineup.set_fee(:giant_maze, 99)
  expect lines(Bill(quote, lineup)).size == 7

  lineup.set_fee(:own(kakuro), 0.01)
  bill = Bill(quote, lineup)
  expect lines(bill)[7..] == [Line { charge: :fees, amount: 0.01 }]
  expect charge_detail(:fees, bill, Job {}) == "1 puzzle" and bill.total() == 2260.52
}

fn compare_with_model(job: Job) {
  (tariff, costings) = (Tariff(job), model.every_costing(job))
  for needed in 3..=163 by 5 {
    (found, best) = (tariff.quote_for(needed), model.best(costings, needed))
    expect found.map(it => (it.pages(), it.total.units)) == best.map(it => (it.pages, it.cents()))

    quote = found else continue
    sizes = quote.mix.batches.map(batch => batch.fold.pages)
    expect lines(without_fees(quote)).map(line => line.amount.units)
      == model.price(job, sizes).charges
  }
}

test "the pages, the total and each line agree with a plain costing" (job: Job) {
  compare_with_model(job)
}

test "they agree at the usual prices, for one copy, and for none" {
  compare_with_model(Job {})
  compare_with_model(Job { order: Order { posted_copies: each(0, 1), shop_copies: 0 } })
}

test "when every page count is free, the tie goes to the thickest" {
  job = Job {
    order: Order { posted_copies: 0, shop_copies: 0 },
    printer: Printer { plate: 0, paper_per_kg: 0, press: 0 },
  }

  quote = Tariff(job).quote_for(3) else panic("it fits")
  expect quote.pages() == 160 and quote.total == 0
  compare_with_model(job)
}
