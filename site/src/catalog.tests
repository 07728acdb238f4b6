import ./job { Usd }
import ./specimens { anagram, catalog_of, letters, named }

test "the publisher's kinds follow the nine, oldest first, and a changed one keeps its place" {
  var catalog = catalog_of(["Zebra", "Middle", "Apple"])
  catalog.change(0, anagram)
  catalog.delete(named("Middle"))
  expect catalog.kinds()[8..].map(kind => kind.label()) == ["Full-page ad", "Anagram", "Apple"]
}

test "there's no thirteenth kind until one is deleted" {
  var catalog = Catalog()
  for number in 1..=12 { catalog.create(named("{number}")) }
  expect catalog.create(letters) fails Refusal.catalog_full
  catalog.change(11, anagram)
  catalog.delete(named("3"))
  catalog.create(letters)
  expect catalog.designs[10..] == [anagram, letters]
}

test "a tick follows its kind through a change, and goes when the kind is deleted" {
  renamed = Design { ..anagram, name: "Jumble" }
  var catalog = Catalog()
  catalog.create(anagram)
  catalog.set_tick(:own(anagram), false)
  catalog.change(0, renamed)
  expect not catalog.is_ticked(:own(renamed))

  catalog.delete(renamed)
  for design in [anagram, renamed] { catalog.create(design) }
  expect catalog.kinds().all(kind => catalog.is_ticked(kind))
}

test "a fee follows its kind for as long as that's a puzzle" {
  changed = Design { name: "Jumble", purpose: :puzzle(:nine), size: :spread }
  var catalog = Catalog()
  catalog.create(anagram)
  catalog.set_fee(:own(anagram), 12.50)
  catalog.set_fee(:giant_maze, 3)
  catalog.change(0, changed)
  catalog.change(0, changed)
  expect catalog.fee(:own(changed)) == 12.50 and catalog.fee(:own(anagram)) == 0

  if each(false, true) {
    catalog.change(0, Design { ..changed, purpose: each(:advert, :editorial) })
    catalog.change(0, changed)
  } else {
    catalog.delete(changed)
    catalog.create(changed)
  }

  expect catalog.fee(:own(changed)) == 0 and catalog.fee(:giant_maze) == 3
}

test "a fee that's set back to 0 leaves no trace" {
  var catalog = Catalog()
  for fee in [0, 40, 0] { catalog.set_fee(:giant_maze, Usd(fee)) }
  expect catalog == Catalog()
}
