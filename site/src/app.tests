import test_tabs { css, open_tab }
import ./views/driving {
  bill, choose, create, enter, open_settings, open_widest_names, page_split, saved_issue,
}

with test_tabs

// The sample has 216 cells of pieces and 63 of answers.
test "the sample's pages and bill, worked out by hand" {
  tab = open_tab("/")
  expect tab.texts(css(".summary h2")) == ["24 pages in batches of 16 + 8"]
  expect tab.texts(css(".summary li"))
    == ["Covers and contents 3", "Puzzles and ads 14", "Answers 4", "Spare 3"]
  expect tab.texts(css(".charges dt")) == [
    "Plates 8 plates at $55.00",
    "Paper 3,750 sheets, 226.800 kg at $1.40 a kg",
    "Spoiled sheets 613 sheets, 37.074 kg at $1.40 a kg",
    "Presswork 4,363 sheets at $40.00 per 1,000",
    "Folding 2 batches for 5,000 copies",
    "Binding Stapled, 5,000 copies",
    "Postage 3,000 copies of 54 g at $0.52",
  ]
  expect tab.texts(css(".charges dd"))
    == ["$440.00", "$317.52", "$51.90", "$174.52", "$170.00", "$225.00", "$1,560.00"]
  expect tab.texts(css(".totals dd")) == ["$2,938.94", "$0.59"]
}

test "the example in README.md runs as shown" {
  set_time_limit(120s)
  tab = open_tab("/")
  expect bill(tab) == "24 pages, $2,938.94"
  choose(tab, "Remove every piece")
  for (name, count) in [("Classic crossword", "10"), ("Garden maze", "6"), ("Full-page ad", "2")] {
    enter(tab, "{name} count", count)
  }

  expect page_split(tab) == ["10", "4", "3"]
  expect tab.texts(css(".summary h2, .total dd")) == ["20 pages in batches of 16 + 4", "$2,832.42"]

  tab.click("Order and prices")
  enter(tab, "Copies to post", "1000")
  expect bill(tab) == "20 pages, $1,481.97"
  enter(tab, "Classic crossword fee $ each", "40")
  expect tab.texts(css(".charges dd")).last() == "$400.00" and bill(tab) == "20 pages, $1,881.97"

  expect tab.texts(css(".room li")).has("3 × Giant maze")
  tab.click("Fill the spare room")
  expect tab.value("Jumbo crossword count") == "1" and tab.value("Giant maze count") == "1"
  expect saved_issue(tab).lineup.pieces.size == 18 + 2 and bill(tab) == "20 pages, $1,881.97"
}

test "an issue of Codewords is 64 pages, where the nearest built-in kinds make 72" {
  set_time_limit(120s)
  tab = open_settings()
  enter(tab, "Copies to post", "12000")
  enter(tab, "Copies for shops", "8000")
  create(tab, "Codeword", "Puzzle", "1 page", answers: "9")
  create(tab, "Letters", "Editorial", "1 page")
  choose(tab, "Remove every piece")
  for (name, count) in [("Codeword", "50"), ("Letters", "2"), ("Full-page ad", "3")] {
    enter(tab, "{name} count", count)
  }

  expect page_split(tab) == ["55", "6", "0"] and bill(tab) == "64 pages, $19,296.22"
  expect tab.is_visible("Stapled, 20,000 copies")
  expect tab.has_text(css(".income"), "Advertisers pay you $1,350.00,")
  tab.click("Price steps")
  expect tab.texts(css(".bar[data-verdict=chosen]")) == ["64"]

  choose(tab, "Remove every piece")
  enter(tab, "Giant maze count", "50")
  enter(tab, "Full-page ad count", "5")
  expect bill(tab) == "72 pages, $23,683.22"
}

test "every view fits a phone, where the total stays in sight" {
  set_time_limit(120s)
  tab = open_tab("/")
  tab.resize(360, 740)
  expect tab.texts(css(".ticker p")) == ["$2,938.94 for 24 pages"]
  for name in ["Pieces", "Press sheets", "Price steps", "Order and prices", "Pages"] {
    tab.click(name)
    expect not tab.overflows_horizontally(css("html"))
  }
}

test "clicking and typing at random breaks nothing" {
  set_time_limit(120s)
  open_tab("/").run_random_steps(60)
}

test "the widest names fit a phone, in every view and dialog" {
  set_time_limit(120s)
  tab = open_widest_names()
  tab.resize(360, 740)
  expect not tab.overflows_horizontally(css(".room"))
  for name in ["Pieces", "Press sheets", "Order and prices", "Pages"] {
    tab.click(name)
    expect not tab.overflows_horizontally(css("html"))
  }

  for opener in ["[data-page='3'] .tile:first-of-type", ".catalog li:first-of-type .link"] {
    tab.click(css(opener))
    box = tab.bounding_box(css("dialog"))
    expect 0.0 <= box.x and box.x + box.width <= 360.0
    expect not tab.overflows_horizontally(css("dialog"))
    tab.press("escape")
  }
}
