test "an issue reads back as it was saved, with the ids that its pictures depend on" {
  var issue = copy sample
  issue.lineup.remove(2)
  expect read_saved(json.encode(issue)) == issue
}

test "any rates read back exactly" (job: Job) {
  issue = Issue { ..sample, job }
  expect read_saved(json.encode(issue)) == issue
}
