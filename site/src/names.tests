// Names are tried through the catalog, which is where they're entered and read back.
import ./catalog { Catalog, Refusal, SavedCatalog }
import ./specimens { anagram, catalog_of, letters, named }

test "a name has 1 to 24 characters, however many bytes they take" {
  letter = each("W", "é", "e\u{301}", "数", "🧩")
  expect catalog_of([letter, letter.repeat(24)]).designs.size == 2
  expect catalog_of([letter.repeat(25)]) fails Refusal.bad_name(:too_long)
  expect catalog_of([""]) fails Refusal.bad_name(:blank)
}

test "a name differs from every other kind's, ignoring case" {
  expect catalog_of(["giant MAZE"]) fails Refusal.bad_name(:taken("Giant maze"))
  expect catalog_of(["Rätsel", each("RÄTSEL", "Ra\u{308}tsel")]) fails Refusal.bad_name(
    :taken("Rätsel")
  )

  var catalog = catalog_of(["Rätsel", "Ratsel"])
  expect catalog.change(1, named("rätsel")) fails Refusal.bad_name(:taken("Rätsel"))
  catalog.change(0, named("rätsel"))
  expect catalog == catalog_of(["rätsel", "Ratsel"])
}

// A character, and what a reader sees of it, apart from case.
table Mark      | text: Str   | visible: Str {
  small         | "a"         | "a"
  capital       | "A"         | "a"
  other         | "b"         | "b"
  space         | " "         | " "
  tab           | "\t"        | " "
  no_break      | "\u{a0}"    | " "
  thin          | "\u{2009}"  | " "
  ideographic   | "\u{3000}"  | " "
  braille_blank | "\u{2800}"  | " "
  zero_width    | "\u{200b}"  | ""
  joiner        | "\u{200d}"  | ""
  soft_hyphen   | "\u{ad}"    | ""
  right_to_left | "\u{200f}"  | ""
  byte_order    | "\u{feff}"  | ""
  selector      | "\u{fe0f}"  | ""
  filler        | "\u{3164}"  | ""
  tag           | "\u{e0041}" | ""
  control       | "\u{1}"     | ""
  annotation    | "\u{fff9}"  | ""
}

type Marks = List<Mark> where it.size <= 4

fn typed(marks: [Mark]) -> Text { marks.map(mark => mark.text).join("") }

fn visible_words(marks: [Mark]) -> List<Text> {
  marks.map(mark => mark.visible).join("").words().list().map(word => Text(word))
}

// The ends make a name of each, so that two often look the same.
test "a name is taken just if a reader would see the same words" (first: Marks, second: Marks) {
  one = [Mark.small] + first + [Mark.other]
  two = [Mark.capital] + second + [Mark.other]
  var catalog = catalog_of([typed(one), "Spare"])
  if visible_words(one) == visible_words(two) {
    expect catalog.create(named(typed(two))) fails Refusal.bad_name(:taken(_))
    expect catalog.change(1, named(typed(two))) fails Refusal.bad_name(:taken(_))
  } else if each(false, true) {
    expect catalog.create(named(typed(two))) succeeds
  } else {
    expect catalog.change(1, named(typed(two))) succeeds
  }
}

test "a name is blank just if a reader would see no word" (marks: Marks) {
  if visible_words(marks).is_empty() {
    expect catalog_of([typed(marks)]) fails Refusal.bad_name(:blank)
  } else {
    expect catalog_of([typed(marks)]).designs.size == 1
  }
}

test "saved kinds keep any names that an earlier build allowed" (first: Marks, second: Marks) {
  designs: List<Design> = [named(typed(first)), named(typed(second))]
  was_allowed = first.size > 0
    and second.size > 0
    and unicode.name_key(typed(first)) != unicode.name_key(typed(second))
  catalog = Catalog.from_stand_in(SavedCatalog { designs })
  expect catalog?.designs == (if was_allowed { some(designs) } else { none })
}

test "a saved twin needs a new name to be changed, but doesn't hold up the other kinds" {
  twin = named("Giant  maze")
  var catalog = Catalog.from_stand_in(SavedCatalog { designs: [twin, named("\u{200b}"), letters] })
    else panic("an earlier build allowed these")
  expect catalog.change(0, Design { ..twin, size: :half }) fails Refusal.bad_name(
    :taken("Giant maze")
  )
  catalog.change(2, anagram)
  catalog.change(0, letters)
  catalog.delete(named("\u{200b}"))
  expect catalog.designs == [letters, anagram]
}

test "a name that clashes with two is said to be taken by the one that's spelled the same" {
  var catalog = Catalog.from_stand_in(SavedCatalog { designs: [named("Giant  maze")] })
    else panic("an earlier build allowed it")
  expect catalog.create(named("GIANT  MAZE")) fails Refusal.bad_name(:taken("Giant  maze"))
  expect catalog.create(named("Giant   maze")) fails Refusal.bad_name(:taken("Giant maze"))
}
