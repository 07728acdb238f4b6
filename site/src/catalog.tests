import ./job { Usd }
import ./specimens { anagram, letters }

fn named(name: Str) -> Design { Design { ..letters, name } }

fn catalog_of(names: [Str]) -> Catalog {
  var catalog = Catalog()
  for name in names { catalog.create(named(name)) }
  catalog
}

test "the publisher's kinds follow the nine, oldest first, and a changed one keeps its place" {
  var catalog = catalog_of(["Zebra", "Middle", "Apple"])
  catalog.change(0, anagram)
  catalog.delete(named("Middle"))
  expect catalog.kinds()[8..].map(kind => kind.label()) == ["Full-page ad", "Anagram", "Apple"]
}

test "a name has 1 to 24 characters, however many bytes they take" {
  letter = each("W", "é", "e\u{301}", "数", "🧩")
  expect catalog_of([letter, letter.repeat(24)]).designs.size == 2
  expect catalog_of([letter.repeat(25)]) fails Refusal.long_name
  expect catalog_of([""]) fails Refusal.no_name
}

test "a name differs from every other kind's, ignoring case" {
  expect catalog_of(["giant MAZE"]) fails Refusal.name_taken("Giant maze")
  expect catalog_of(["Rätsel", each("RÄTSEL", "Ra\u{308}tsel")]) fails Refusal.name_taken("Rätsel")

  var catalog = catalog_of(["Rätsel", "Ratsel"])
  expect catalog.change(1, named("rätsel")) fails Refusal.name_taken("Rätsel")
  catalog.change(0, named("rätsel"))
  expect catalog == catalog_of(["rätsel", "Ratsel"])
}

test "there's no thirteenth kind until one is deleted" {
  var catalog = Catalog()
  for number in 1..=12 { catalog.create(named("{number}")) }
  expect catalog.create(letters) fails Refusal.catalog_full
  catalog.change(11, anagram)
  catalog.delete(named("3"))
  catalog.create(letters)
  expect catalog.designs[10..] == [anagram, letters]
}

test "a tick follows its kind through a change, and goes when the kind is deleted" {
  renamed = Design { ..anagram, name: "Jumble" }
  var catalog = Catalog()
  catalog.create(anagram)
  catalog.set_tick(:own(anagram), false)
  catalog.change(0, renamed)
  expect not catalog.is_ticked(:own(renamed))

  catalog.delete(renamed)
  for design in [anagram, renamed] { catalog.create(design) }
  expect catalog.kinds().all(kind => catalog.is_ticked(kind))
}

test "a fee follows its kind for as long as that's a puzzle" {
  changed = Design { name: "Jumble", purpose: :puzzle(:nine), size: :spread }
  var catalog = Catalog()
  catalog.create(anagram)
  catalog.set_fee(:own(anagram), 12.50)
  catalog.set_fee(:giant_maze, 3)
  catalog.change(0, changed)
  catalog.change(0, changed)
  expect catalog.fee(:own(changed)) == 12.50 and catalog.fee(:own(anagram)) == 0

  if each(false, true) {
    catalog.change(0, Design { ..changed, purpose: each(:advert, :editorial) })
    catalog.change(0, changed)
  } else {
    catalog.delete(changed)
    catalog.create(changed)
  }

  expect catalog.fee(:own(changed)) == 0 and catalog.fee(:giant_maze) == 3
}

test "a fee that's set back to 0 leaves no trace" {
  var catalog = Catalog()
  for fee in [0, 40, 0] { catalog.set_fee(:giant_maze, Usd(fee)) }
  expect catalog == Catalog()
}

// A character, and what a reader sees of it, apart from case.
table Mark      | text: Str   | seen: Str {
  small         | "a"         | "a"
  capital       | "A"         | "a"
  other         | "b"         | "b"
  space         | " "         | " "
  tab           | "\t"        | " "
  no_break      | "\u{a0}"    | " "
  thin          | "\u{2009}"  | " "
  ideographic   | "\u{3000}"  | " "
  braille_blank | "\u{2800}"  | " "
  zero_width    | "\u{200b}"  | ""
  joiner        | "\u{200d}"  | ""
  soft_hyphen   | "\u{ad}"    | ""
  right_to_left | "\u{200f}"  | ""
  byte_order    | "\u{feff}"  | ""
  selector      | "\u{fe0f}"  | ""
  filler        | "\u{3164}"  | ""
  tag           | "\u{e0041}" | ""
  control       | "\u{1}"     | ""
  annotation    | "\u{fff9}"  | ""
}

type Marks = List<Mark> where it.size <= 4

fn typed(marks: [Mark]) -> Text { marks.map(mark => mark.text).join("") }

fn seen(marks: [Mark]) -> List<Text> {
  marks.map(mark => mark.seen).join("").words().list().map(word => Text(word))
}

// The ends make a name of each, so that two often look the same.
test "a name is taken just if a reader would see the same words" (first: Marks, second: Marks) {
  one = [Mark.small] + first + [Mark.other]
  two = [Mark.capital] + second + [Mark.other]
  var catalog = catalog_of([typed(one), "Spare"])
  if seen(one) == seen(two) {
    expect catalog.create(named(typed(two))) fails Refusal.name_taken(_)
    expect catalog.change(1, named(typed(two))) fails Refusal.name_taken(_)
  } else if each(false, true) {
    expect catalog.create(named(typed(two))) succeeds
  } else {
    expect catalog.change(1, named(typed(two))) succeeds
  }
}

test "a name is blank just if a reader would see no word" (marks: Marks) {
  if seen(marks).is_empty() {
    expect catalog_of([typed(marks)]) fails Refusal.no_name
  } else {
    expect catalog_of([typed(marks)]).designs.size == 1
  }
}

test "saved kinds keep any names that an earlier build allowed" (first: Marks, second: Marks) {
  designs: List<Design> = [named(typed(first)), named(typed(second))]
  was_allowed = first.size > 0
    and second.size > 0
    and unicode.name_key(typed(first)) != unicode.name_key(typed(second))
  catalog = Catalog.from_stand_in(SavedCatalog { designs })
  expect catalog?.designs == (if was_allowed { some(designs) } else { none })
}

test "a saved twin needs a new name to be changed, but doesn't hold up the other kinds" {
  twin = named("Giant  maze")
  var catalog = Catalog.from_stand_in(SavedCatalog { designs: [twin, named("\u{200b}"), letters] })
    else panic("an earlier build allowed these")
  expect catalog.change(0, Design { ..twin, size: :half }) fails Refusal.name_taken("Giant maze")
  catalog.change(2, anagram)
  catalog.change(0, letters)
  catalog.delete(named("\u{200b}"))
  expect catalog.designs == [letters, anagram]
}
