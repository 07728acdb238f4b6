import ./batch { on_offer }
import ./job { Job }

fn sizes(job: Job, pages: Size) -> List<Int>? {
  mixes = cheapest_mixes(on_offer(job), pages)
  (try mixes[pages]).batches.map(batch => batch.fold.pages)
}

expect sizes(Job {}, 60) == some([32, 16, 8, 4])
expect sizes(Job {}, 30) is none

test "two small batches replace a large one that costs too much to fold" {
  var job = Job {}
  job.printer.of_32.folding = 200
  expect sizes(job, 32) == some([16, 16])
}

test "a page count can't be made without the batch that it needs" {
  var job = Job {}
  job.printer.of_4.is_offered = false
  expect sizes(job, 36) is none
  expect sizes(job, 40) == some([32, 8])
}
