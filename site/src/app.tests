import test_tabs { css, open_tab }
import ./views/driving { open_widest_names }

with test_tabs

// The sample has 216 cells of pieces and 63 of answers.
test "the sample's pages and bill, worked out by hand" {
  tab = open_tab("/")
  expect tab.texts(css(".summary h2")) == ["24 pages in batches of 16 + 8"]
  expect tab.texts(css(".summary li"))
    == ["Covers and contents 3", "Puzzles and ads 14", "Answers 4", "Spare 3"]
  expect tab.texts(css(".charges dt")) == [
    "Plates 8 plates at $55.00",
    "Paper 3,750 sheets, 226.800 kg at $1.40 a kg",
    "Spoiled sheets 613 sheets, 37.074 kg at $1.40 a kg",
    "Presswork 4,363 sheets at $40.00 per 1,000",
    "Folding 2 batches for 5,000 copies",
    "Binding Stapled, 5,000 copies",
    "Postage 3,000 copies of 54 g at $0.52",
  ]
  expect tab.texts(css(".charges dd"))
    == ["$440.00", "$317.52", "$51.90", "$174.52", "$170.00", "$225.00", "$1,560.00"]
  expect tab.texts(css(".totals dd")) == ["$2,938.94", "$0.59"]
}

test "the bill lists the puzzles that fit for free" {
  expect open_tab("/").texts(css(".room li")) == [
    "8 × Mini crossword",
    "4 × Classic crossword",
    "2 × Jumbo crossword",
    "10 × Pocket maze",
    "5 × Garden maze",
    "2 × Giant maze",
  ]
}

test "whatever is called free leaves the total alone, and one more doesn't" {
  set_time_limit(120s)
  at = each(0..9)
  free = [8, 4, 2, 10, 5, 2, 14, 7, 3][at]
  tab = open_tab("/")
  name = tab.texts(css(".catalog strong"))[at]
  for added in 0..free {
    expect tab.texts(css(".outlook"))[at] == "{free - added} more for free"
    tab.click("Add {name}")
    expect tab.texts(css(".total dd")) == ["$2,938.94"]
  }

  expect tab.texts(css(".outlook"))[at] == "Next adds $237.99"
  tab.click("Add {name}")
  expect tab.texts(css(".total dd")) == ["$3,176.93"]
  expect tab.texts(css(".summary h2")) == ["32 pages in one batch"]
  tab.click("Remove {name}")
  expect tab.texts(css(".total dd")) == ["$2,938.94"]
}

test "filling the spare room costs nothing" {
  tab = open_tab("/")
  tab.click("Fill the spare room")
  expect tab.texts(css(".total dd")) == ["$2,938.94"]
  expect tab.is_visible("Spare 0")
  expect tab.is_visible("No other puzzle fits in these pages with its answer.")
}

test "every view fits a phone, where the total stays in sight" {
  set_time_limit(120s)
  tab = open_tab("/")
  tab.resize(360, 740)
  expect tab.texts(css(".ticker p")) == ["$2,938.94 for 24 pages"]
  for name in ["Pieces", "Press sheets", "Price steps", "Order and prices", "Pages"] {
    tab.click(name)
    expect not tab.overflows_horizontally(css("html"))
  }
}

test "clicking and typing at random breaks nothing" {
  set_time_limit(120s)
  open_tab("/").run_random_steps(60)
}

test "the widest names fit a phone, in every view and dialog" {
  set_time_limit(120s)
  tab = open_widest_names()
  tab.resize(360, 740)
  expect not tab.overflows_horizontally(css(".room"))
  for name in ["Pieces", "Press sheets", "Order and prices", "Pages"] {
    tab.click(name)
    expect not tab.overflows_horizontally(css("html"))
  }

  for opener in ["[data-page='3'] .tile:first-of-type", ".catalog li:first-of-type .link"] {
    tab.click(css(opener))
    box = tab.bounding_box(css("dialog"))
    expect 0.0 <= box.x and box.x + box.width <= 360.0
    expect not tab.overflows_horizontally(css("dialog"))
    tab.press("escape")
  }
}
