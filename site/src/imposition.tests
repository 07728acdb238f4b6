import ./job { Job, Printer }
import ./tariff { Tariff }

// These are the schemes that printers use for right-angle folds.
expect unfold(:of_4) == Sheet { front: [[4, 1]], back: [[2, 3]] }
expect unfold(:of_8) == Sheet { front: [[5, 4], [8, 1]], back: [[3, 6], [2, 7]] }

expect unfold(:of_16)
  == Sheet { front: [[5, 12, 9, 8], [4, 13, 16, 1]], back: [[7, 10, 11, 6], [2, 15, 14, 3]] }

fn second_front(job: Job) -> List<List<Int>> {
  impose(Tariff(job).quote_for(24) else panic("it fits"), 1).front
}

test "of 16 + 8 pages, the 8 are in the middle if stapled, and at the end if glued" {
  expect second_front(Job {}) == [[13, 12], [16, 9]]
  expect second_front(Job { printer: Printer { max_stapled_pages: 0 } }) == [[21, 20], [24, 17]]
}

test "every page is on the sheets exactly once" (job: Job, needed: u8) {
  quote = Tariff(job).quote_for(needed) else return
  sheets = List.filled_by(quote.mix.batches.size, index => impose(quote, index))
  pages = sheets.flat_map(sheet => sheet.front + sheet.back).flat_map(row => row)
  expect pages.sorted() == List.filled_by(quote.pages(), at => at + 1)
}

// Turning a sheet over puts its columns in the opposite order.
test "pages 1 and 2 share a leaf, and so does each pair after them" (job: Job, needed: u8) {
  quote = Tariff(job).quote_for(needed) else return
  for index in 0..quote.mix.batches.size {
    sheet = impose(quote, index)
    behind =
      sheet.front.map(row => row.map(page => if page % 2 == 1 { page + 1 } else { page - 1 }))
    expect sheet.back.map(row => row.reversed()) == behind
  }
}

test "pages that meet at the spine are as far from either end of what's folded together" (
  job: Job,
  needed: u8,
) {
  quote = Tariff(job).quote_for(needed) else return
  for index in 0..quote.mix.batches.size {
    sheet = impose(quote, index)
    pages = (sheet.front + sheet.back).flat_map(row => row)
    in_order = pages.sorted()
    ends = match quote.finishing.binding {
      :stapled => 1 + quote.pages()
      :glued => in_order[0] + in_order[pages.size - 1]
    }

    for pair in pages.chunks(2) { expect pair.sum() == ends }
  }
}
