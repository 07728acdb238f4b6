import ./kinds { Design, Kind }
import ./specimens { Fees, Sketch, anagram, double_ad, letters, lineup_of, picked, with_fees }

test "an issue reads back as it was saved, with the ids that its pictures depend on" {
  var issue = copy sample
  issue.lineup.remove(2)
  expect read_saved(json.encode(issue)) == issue
}

test "any rates read back exactly" (job: Job) {
  issue = Issue { ..sample, job }
  expect read_saved(json.encode(issue)) == issue
}

test "any kinds read back, with their pieces and their ticks" (sketch: Sketch, unticked: List<u8>) {
  var issue = Issue { title: "", lineup: sketch.lineup() }
  for pick in unticked { issue.lineup.set_tick(picked(issue.lineup, pick), false) }
  expect read_saved(json.encode(issue)) == issue
}

test "any fees read back" (sketch: Sketch, fees: Fees) {
  issue = Issue { title: "", lineup: with_fees(sketch.lineup(), fees) }
  expect read_saved(json.encode(issue)) == issue
}

test "a saved fee has to be in range, and for a puzzle that's in the catalog" {
  text = json.encode(Issue { title: "", lineup: Lineup([]) })
  fees = `"fees":[{"kind":"giant_maze","fee":40}]`
  expect read_saved(text.replace(`"fees":[]`, fees))?.lineup.catalog.fee(:giant_maze) == 40

  (good, bad) = each(
    ("40", "-1"),
    ("40", "100000.01"),
    ("giant_maze", "full_ad"),
    (`"giant_maze"`, json.encode(Kind.own(anagram))),
  )
  expect read_saved(text.replace(`"fees":[]`, fees.replace(good, bad))) is none
}

test "the publisher's kinds are kept when the pieces get new ids" {
  issue = Issue { title: "", lineup: lineup_of([:own(letters)]) }
  text = json.encode(issue).replace(`"next_id":2`, `"next_id":72057594037927936`)
  expect text != json.encode(issue) and read_saved(text) == issue
}

test "a saved issue whose kinds break a rule can't be read" {
  text = json.encode(Issue { title: "", lineup: lineup_of([:own(letters), :own(anagram)]) })
  expect read_saved(text.replace("Letters", each("", "ANAGRAM", "Giant maze"))) is none
  expect read_saved(text.replace(`{"own":{"name":"Letters"`, `{"own":{"name":"Stray"`)) is none
}

test "only advertisements earn income" {
  small_ad = Design { name: "Small ad", purpose: :advert, size: :eighth }
  lineup = lineup_of([:own(letters), :own(anagram), :own(small_ad)])
  expect Issue { title: "", lineup }.ad_income() == 56.25
}

test "a spread earns for two pages, and nothing for the empty one before it" {
  expect Issue { title: "", lineup: lineup_of([:own(double_ad)]) }.ad_income() == 900
}
