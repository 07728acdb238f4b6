import random
import test_tabs { BrowserTab, css, open_blank_tab, open_tab, wait }
import ./driving { bill, create, create_sudoku, delete, enter, open_empty, open_settings, redesign }

with test_tabs

// What a field allows, and the nearest entries on each side that it doesn't.
data Limits { words: Text, too_low: Text = "-1", too_high: Text, too_fine: Text = "20.5" }

fn whole(least: Int, most: Int) -> Limits {
  Limits {
    words: "Enter a whole number from {least} to {most.with_commas()}.",
    too_low: "{least - 1}",
    too_high: "{most + 1}",
  }
}

fn count(most: Int) -> Limits {
  Limits {
    words: "Enter a whole number from 0 to {most}. More won't fit in 160 pages, the most that the printer binds.",
    too_high: "{most + 1}",
  }
}

const price = Limits {
  words: "Enter a price from 0 to 100,000, with at most 2 decimals.",
  too_low: "-0.01",
  too_high: "100000.01",
  too_fine: "55.001",
}

const fine_price = Limits {
  words: "Enter a price from 0 to 100,000, with at most 3 decimals.",
  too_low: "-0.001",
  too_high: "100000.001",
  too_fine: "0.5235",
}

const percent = Limits {
  words: "Enter a number from 0 to 100, with at most 2 decimals.",
  too_low: "-0.01",
  too_high: "100.01",
  too_fine: "2.555",
}

// The sample has 216 cells of pieces and 63 of answers, and they can have 157 pages between them.
const number_fields: List<(Text, Limits)> = [
  ("Mini crossword count", count(374)),
  ("Classic crossword count", count(189)),
  ("Jumbo crossword count", count(94)),
  ("Pocket maze count", count(451)),
  ("Garden maze count", count(228)),
  ("Giant maze count", count(113)),
  ("Quarter-page ad count", count(561)),
  ("Half-page ad count", count(281)),
  ("Full-page ad count", count(140)),
  ("Copies to post", whole(0, 1_000_000)),
  ("Copies for shops", whole(0, 1_000_000)),
  ("Paper weight g/m²", whole(20, 400)),
  ("Advertisers pay you $ a page", price),
  ("Spoiled in setup sheets (32-page batch)", whole(0, 1_000_000)),
  ("Spoiled in setup sheets (16-page batch)", whole(0, 1_000_000)),
  ("Spoiled in setup sheets (8-page batch)", whole(0, 1_000_000)),
  ("Spoiled in setup sheets (4-page batch)", whole(0, 1_000_000)),
  ("Folding $ per 1,000 (32-page batch)", price),
  ("Folding $ per 1,000 (16-page batch)", price),
  ("Folding $ per 1,000 (8-page batch)", price),
  ("Folding $ per 1,000 (4-page batch)", price),
  ("Plates $ each", price),
  ("Paper $ a kg", fine_price),
  ("Presswork $ per 1,000", price),
  ("Stapling $ per 1,000", price),
  ("Staples hold up to pages", whole(0, 1_000_000)),
  ("Gluing, if thicker $ per 1,000", price),
  ("Spoiled while running %", percent),
  ("Basic postage $", fine_price),
  ("That covers up to g", whole(0, 5000)),
  ("The wrapper weighs g", whole(0, 5000)),
  ("Each further step $", fine_price),
  ("A step covers g", whole(1, 5000)),
  ("Mini crossword fee $ each", price),
  ("Classic crossword fee $ each", price),
  ("Jumbo crossword fee $ each", price),
  ("Pocket maze fee $ each", price),
  ("Garden maze fee $ each", price),
  ("Giant maze fee $ each", price),
]

test "every refused number names its field, says what's allowed, and changes nothing" {
  set_time_limit(120s)
  (name, limits) = number_fields[each(0..number_fields.size)]
  tab = open_settings()
  expect tab.count(css("input[inputmode]")) == number_fields.size

  before = tab.value(name)
  refusal = "{name}: {limits.words}"
  for text in [limits.too_low, limits.too_high, limits.too_fine, "abc", "9".repeat(20), ""] {
    expect not tab.is_visible(refusal)
    tab.type(name, text)
    tab.press("tab")
    expect tab.is_visible(refusal)
    expect tab.value(name) == before and tab.stored(:unsent, "issue") is none
    tab.click("Dismiss")
  }
}

test "a fee and a count are told apart, whatever their kind is named" {
  set_time_limit(120s)
  name = each("Giant maze count", "Copies to post", "fee $ each", "Two  spaces", "👩‍👩‍👧".repeat(24))
  tab = open_settings()
  create(tab, name, "Puzzle", "1 page", answers: "1")

  shown = name.replace("  ", " ")
  for (field, limits) in [("{shown} fee $ each", price), ("{shown} count", count(69))] {
    for text in ["abc", ""] {
      enter(tab, field, text)
      expect tab.is_visible("{field}: {limits.words}")
      tab.click("Dismiss")
    }
  }
}

test "a blank is refused when it's the very first entry, and is ended by Enter" {
  tab = open_empty()
  enter(tab, "Plates $ each", "")
  expect messages(tab) == ["Plates $ each: {price.words}"]
}

test "a refusal stays until the entry is put right" {
  tab = open_settings()
  enter(tab, "Plates $ each", "abc")
  wait(1m)
  expect tab.texts(css(".refusals p")) == ["Plates $ each: {price.words}"]

  enter(tab, "Plates $ each", "1,000.50")
  expect tab.count(css(".refusals p")) == 0 and tab.is_visible("4 plates at $1,000.50")
}

test "an entry that could be two numbers is told so too" {
  tab = open_blank_tab()
  tab.set_language("de")
  tab.visit("/")
  tab.click("Order and prices")
  enter(tab, "Copies to post", "1.000")
  expect tab.texts(css(".refusals p")) == [
    "Copies to post: That could be two numbers. Write 1000 or 1. Enter a whole number from 0 to 1,000,000.",
  ]
}

test "in English, 1,385 could be two prices of paper, and 1.385 puts that right" {
  tab = open_blank_tab()
  tab.set_language("en")
  tab.visit("/")
  tab.click("Order and prices")
  enter(tab, "Paper $ a kg", "1,385")
  expect bill(tab) == "24 pages, $2,938.94"
  expect messages(tab)
    == ["Paper $ a kg: That could be two numbers. Write 1385 or 1.385. {fine_price.words}"]

  enter(tab, "Paper $ a kg", "1.385")
  expect messages(tab).is_empty() and bill(tab) == "24 pages, $2,934.99"
}

test "refusals show in the order they came, and a count's range follows the room that's left" {
  tab = open_settings()
  for field in ["Copies to post", "Giant maze count"] { enter(tab, field, "x") }
  copies = "Copies to post: {whole(0, 1_000_000).words}"
  expect messages(tab) == [copies, "Giant maze count: {count(113).words}"]

  enter(tab, "Full-page ad count", "11")
  expect bill(tab) == "32 pages, $3,176.93"
  expect messages(tab) == [copies, "Giant maze count: {count(105).words}"]
}

test "a refusal is in sight, and doesn't cover the last field on the page" {
  set_time_limit(120s)
  tab = open_tab("/")
  tab.resize(each(1280, 360), 740)
  tab.click("Order and prices")
  field = each("A step covers g", "Giant maze fee $ each")
  enter(tab, field, "abc")
  refusal = tab.bounding_box(css(".refusals"))
  expect 0.0 <= refusal.y and refusal.y + refusal.height <= 740.0
  expect not refusal.overlaps(tab.bounding_box(field))
}

test "one bad entry after another is refused, and the total stays" {
  tab = open_settings()
  entries = [
    ("Basic postage $", "0.5235", fine_price),
    ("Spoiled while running %", "2.555", percent),
    ("Plates $ each", "55.001", price),
    ("Plates $ each", "abc", price),
    ("Copies to post", "12.5", whole(0, 1_000_000)),
    ("Mini crossword count", "1.5", count(374)),
  ]
  for (name, text, limits) in entries {
    enter(tab, name, text)
    expect tab.is_visible("{name}: {limits.words}")
    expect tab.texts(css(".total dd")) == ["$2,938.94"]
  }
}

// Every message on the page, wherever it's drawn.
fn messages(tab: BrowserTab) -> List<Text> { tab.texts(css(".refusals p, #notices")) }

test "a refusal goes when it's put right after a visit to Pieces, or its kind is renamed" {
  set_time_limit(120s)
  tab = open_settings()
  tab.type("Jumbo crossword fee $ each", "$40")
  tab.click("Pieces")
  expect messages(tab) == ["Jumbo crossword fee $ each: {price.words}"]
  tab.click("Order and prices")
  enter(tab, "Jumbo crossword fee $ each", "40")
  expect tab.texts(css(".total dd")) == ["$3,018.94"] and messages(tab).is_empty()

  create_sudoku(tab)
  enter(tab, "Sudoku fee $ each", "$15")
  expect messages(tab) == ["Sudoku fee $ each: {price.words}"]
  redesign(tab, "Sudoku", "Name", "Number place")
  expect messages(tab).is_empty()
  enter(tab, "Giant maze count", "x")
  expect messages(tab) == ["Giant maze count: {count(113).words}"]
}

type Step = mistype | blank | too_high | correct | retype | dismiss | visit | rename | delete

const steps: List<Step> = [Step.mistype, Step.blank, Step.too_high] + Step.all

test "the refusals that show are just those that haven't been put right" {
  set_time_limit(120s)
  var rng = random.new(u64(each(0..12)))
  tab = open_empty()
  create_sudoku(tab)
  var name = "Sudoku", refused = Set<Text>()
  for number in 1..=16 {
    fields = ["{name} count", "{name} fee $ each", "Folding $ per 1,000 (8-page batch)"]
    field = fields[rng.below(fields.size)]
    step = steps[rng.below(steps.size)]
    match step {
      :mistype | :blank | :too_high | :correct | :retype => {
        tab.type(field, match step {
          :mistype => "$4"
          :blank => ""
          :too_high => "200000"
          :correct => "{number}"
          else => {
            // Leaving the field brings back its figure, which is then entered as it stands.
            tab.focus("Title")
            tab.value(field)
          }
        })

        tab.press(if rng.below(2) == 0 { "enter" } else { "tab" })
        if step is :correct | :retype { refused.swap_remove(field) } else { refused.add(field) }
      }
      :dismiss => if messages(tab).first() is some(oldest) {
        tab.click(css(".refusals > :first-child button"))
        refused.swap_remove(Text(oldest.cut(':').0))
      }
      :visit => for view in ["Price steps", "Order and prices"] { tab.click(view) }
      :rename | :delete => {
        for gone in fields[..2] { refused.swap_remove(gone) }
        if step == :rename {
          redesign(tab, name, "Name", if name == "Sudoku" { "Kakuro" } else { "Sudoku" })
          name = if name == "Sudoku" { "Kakuro" } else { "Sudoku" }
        } else {
          delete(tab, name)
          tab.click("Undo")
        }
      }
    }

    named = messages(tab).map(message => Text(message.cut(':').0))
    expect named.sorted() == refused.keys().sorted()
  }
}

test "a refusal goes when its own figure is changed by Undo, and not when another is" {
  set_time_limit(120s)
  tab = open_empty()
  for (name, limits) in number_fields.chunks(10).list()[each(0..4)] {
    enter(tab, name, if limits.too_low == "19" { "21" } else { "1" })
    enter(tab, "Title", "Winter")
    enter(tab, name, "x")
    tab.click("Undo")
    expect messages(tab).size == 1
    tab.click("Undo")
    expect messages(tab).is_empty()
  }
}

test "a refusal goes when another tab renames or deletes its kind, or ends its fee" {
  set_time_limit(120s)
  tab = open_empty()
  create_sudoku(tab)
  for field in ["Sudoku fee $ each", "Sudoku count"] { enter(tab, field, "x") }
  other = open_tab("/")
  redesign(other, "Sudoku", "Size", "1 page")
  expect messages(tab).size == 2
  redesign(other, "Sudoku", "Type", "Editorial")
  expect messages(tab) == ["Sudoku count: {count(157).words}"]

  if each(false, true) {
    redesign(other, "Sudoku", "Name", "Letters")
  } else {
    delete(other, "Sudoku")
  }

  expect messages(tab).is_empty()
}
