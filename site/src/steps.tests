import ./job { Job }

test "the chosen page count is always among the steps" (job: Job, needed: u8) {
  tariff = Tariff(job)
  chosen = steps_around(tariff, needed).first_where(step => step.verdict == :chosen)
  expect chosen?.quote == tariff.quote_for(needed)
}

test "the steps stop at the thinnest and the thickest magazine" {
  expect steps_around(Tariff(Job {}), 3).map(step => step.quote.pages())
    == List.filled_by(10, at => 4 + 4 * at)
  expect steps_around(Tariff(Job {}), 160).map(step => step.quote.pages())
    == List.filled_by(10, at => 124 + 4 * at)
}
