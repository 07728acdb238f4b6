import ./job { Order }

test "a batch of 32 pages, worked out by hand" {
  expect Batch(Job {}, :of_32) == Batch {
    fold: :of_32,
    plates: 4,
    good_sheets: 5000,
    spoiled_sheets: 550,  // 400 + 3% of 5,000
    good_grams: 302_400,
    spoiled_grams: 33_264,
    plate_cost: 220,
    paper_cost: 423.36,    // 302.4 kg at $1.40
    spoilage_cost: 46.57,  // 33.264 kg
    press_cost: 222,
    folding_cost: 150,
    cost: 1061.93,
  }
}

test "a small batch shares its sheet, and part of a sheet counts as a whole one" {
  job = Job { order: Order { posted_copies: 1001, shop_copies: 0, inks: :full } }
  batch = Batch(job, :of_4)
  expect (batch.plates, batch.good_sheets, batch.spoiled_sheets) == (8, 126, 154)
  expect batch.folding_cost == 10.01
}

test "a batch that the printer doesn't offer isn't priced" {
  var job = Job {}
  job.printer.of_16.is_offered = false
  expect on_offer(job).map(batch => batch.fold.pages) == [32, 8, 4]
}
