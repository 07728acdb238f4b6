import ./job { Order, Printer }
import ./kinds { Design }
import ./lineup { Lineup }
import ./model
import ./specimens { kakuro, letters, lineup_of, sudoku }
import ./tariff { Tariff }

fn without_fees(quote: Quote) -> Bill { Bill(quote, Lineup([])) }

test "the bill for batches of 32 and 8, worked out by hand" {
  quote = Tariff(Job {}).quote_for(38) else panic("it fits")
  bill = without_fees(quote)
  printed = lines(bill).map(line => "{line.charge.detail(bill, Job {})}: {line.amount}")
  expect printed == [
    "8 plates at $55.00: 440.00",
    "6,250 sheets, 378.000 kg at $1.40 a kg: 529.20",
    "788 sheets, 47.658 kg at $1.40 a kg: 66.72",
    "7,038 sheets at $40.00 per 1,000: 281.52",
    "2 batches for 5,000 copies: 220.00",
    "Stapled, 5,000 copies: 225.00",
    "3,000 copies of 84 g at $0.74: 2220.00",
  ]
  expect bill.total() == 3982.44
}

// Each batch takes one sheet of 60.48 g. Weighed together, the two would come to 121 g.
test "the weight is the sum of the grams that each batch is charged for" {
  var job = Job { order: Order { posted_copies: 1, shop_copies: 0 } }
  job.printer.paper_per_kg = 1000
  quote = Tariff(job).quote_for(64) else panic("it fits")
  expect Charge.paper.detail(without_fees(quote), job) == "2 sheets, 0.120 kg at $1,000.00 a kg"
  expect lines(without_fees(quote))[1].amount == 120
}

expect kilograms(1_234_005) == "1,234.005 kg"

test "a cent that's left over goes to the first of equal pieces" {
  expect shares(1, Lineup([:half_ad, :half_ad, :half_ad]).pieces) == [0.34, 0.33, 0.33]
  expect shares(0, Lineup([:half_ad, :giant_maze]).pieces) == [0, 0]
  expect shares(1, []).is_empty()
}

// These take 1/2 + 1/9, 1/4 + 1/12 and 1 page, which is as 11 to 6 to 18.
test "a ninth is a ninth" {
  pieces = lineup_of([:own(sudoku), :own(kakuro), :own(letters)]).pieces
  expect shares(35_000, pieces) == [11_000, 6000, 18_000]
}

test "the fees' line counts just the puzzles that have a fee, and each bears its own" {
  quote = Tariff(Job {}).quote_for(8) else panic("it fits")
  var lineup = lineup_of([:own(sudoku), :own(kakuro), :own(letters)])
  lineup.set_fee(:giant_maze, 99)
  expect lines(Bill(quote, lineup)).size == 7

  lineup.set_fee(:own(kakuro), 0.01)
  bill = Bill(quote, lineup)
  expect lines(bill)[7..] == [Line { charge: :fees, amount: 0.01 }]
  expect Charge.fees.detail(bill, Job {}) == "1 puzzle" and bill.total() == 2260.52

  // The quote's $2,260.51 is shared as 11 to 6 to 18.
  lineup.set_fee(:own(kakuro), 1000)
  expect shares_with_fees(quote, lineup) == [710.45, 1387.51, 1162.55]
}

test "a spreadsheet can read any name" {
  bill = without_fees(Tariff(Job {}).quote_for(8) else panic("it fits"))
  lot = Lot { kind: :own(Design { ..sudoku, name: `Rätsel, "hard"` }), count: 2 }
  text = spreadsheet(bill, Job {}, [lot], false)
  expect text.starts_with("\u{feff}Charge") and text.contains(`,"2 more: Rätsel, ""hard""",`)
  expect spreadsheet(bill, Job {}, [Lot { kind: :own(sudoku), count: 2 }], false)
    .starts_with("Charge")
}

fn compare_with_model(job: Job) {
  (tariff, costings) = (Tariff(job), model.every_costing(job))
  for needed in 3..=163 by 5 {
    (found, best) = (tariff.quote_for(needed), model.best(costings, needed))
    expect found.map(it => (it.pages(), it.total.units)) == best.map(it => (it.pages, it.cents()))

    quote = found else continue
    sizes = quote.mix.batches.map(batch => batch.fold.pages)
    expect lines(without_fees(quote)).map(line => line.amount.units)
      == model.price(job, sizes).charges
  }
}

test "the pages, the total and each line agree with a plain costing" (job: Job) {
  compare_with_model(job)
}

test "they agree at the usual prices, for one copy, and for none" {
  compare_with_model(Job {})
  compare_with_model(Job { order: Order { posted_copies: each(0, 1), shop_copies: 0 } })
}

test "when every page count is free, the tie goes to the thickest" {
  job = Job {
    order: Order { posted_copies: 0, shop_copies: 0 },
    printer: Printer { plate: 0, paper_per_kg: 0, press: 0 },
  }

  quote = Tariff(job).quote_for(3) else panic("it fits")
  expect quote.pages() == 160 and quote.total == 0
  compare_with_model(job)
}
