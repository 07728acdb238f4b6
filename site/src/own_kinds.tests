// The owner's worked examples of issues with kinds of their own. Each starts from the sample.
import test_tabs { css, open_tab }
import ./views/driving {
  add, bill, choose, create, create_sudoku, downloaded_rows, enter, on_page, open_settings, outlook,
  page_split, piece_count, redesign,
}

with test_tabs

test "five Sudoku are free, with an answer page of their own" {
  set_time_limit(120s)
  tab = open_tab("/")
  create_sudoku(tab)
  expect outlook(tab, "Sudoku") == "5 more for free"
  expect downloaded_rows(tab).last() == "At no extra cost (any one lot)|5 more: Sudoku|"

  is_reloaded = each(false, true)
  add(tab, "Sudoku", count: 5)
  if is_reloaded { tab.reload() }
  expect page_split(tab) == ["16", "5", "0"] and bill(tab) == "24 pages, $2,938.94"
  expect on_page(tab, 23) == List.filled_by(5, at => "Answer to Sudoku {at + 1}")
  expect outlook(tab, "Sudoku") == "Next adds $237.99"

  add(tab, "Sudoku")
  if is_reloaded { tab.reload() }
  expect bill(tab) == "32 pages, $3,176.93" and outlook(tab, "Sudoku") == "12 more for free"
}

test "a spread earns for two pages, and editorial earns nothing" {
  set_time_limit(120s)
  tab = open_tab("/")
  create(tab, "Letters", "Editorial", "1 page")
  create(tab, "Double ad", "Advertisement", "2-page spread")
  for name in ["Letters", "Double ad"] { add(tab, name) }
  expect page_split(tab) == ["17", "4", "0"] and bill(tab) == "24 pages, $2,938.94"
  expect tab.is_visible("Puzzles, ads and editorial 17")
  expect on_page(tab, 18) == ["Double ad 1"]
  expect tab.has_text(css(".income"), "Advertisers pay you $2,137.50,")
  expect tab.texts(css(".room li")) == ["1 × Pocket maze"]

  redesign(tab, "Letters", "Type", "Advertisement")
  expect tab.has_text(css(".income"), "Advertisers pay you $2,587.50,")
}

test "filling uses just the ticked puzzles" {
  set_time_limit(120s)
  tab = open_tab("/")
  create_sudoku(tab)
  for name in [
    "Mini crossword", "Classic crossword", "Jumbo crossword", "Garden maze", "Giant maze",
  ] {
    tab.click("Use for filling: {name}")
  }

  tab.click("Fill the spare room")
  expect tab.value("Sudoku count") == "2" and tab.value("Pocket maze count") == "7"
  expect piece_count(tab) == 28 + 4
  expect page_split(tab) == ["15", "6", "0"] and bill(tab) == "24 pages, $2,938.94"

  tab.click("Undo")
  for name in ["Sudoku", "Pocket maze"] { tab.click("Use for filling: {name}") }
  expect tab.count(css(".room li")) == 7 and not tab.is_visible("Fill the spare room")
  expect tab.has_text(css(".room"), "Only unticked puzzles fit.")

  choose(tab, each("Remove every piece", "Use the sample's pieces"))
  expect tab.value("Sudoku count") == "0" and not tab.is_checked("Use for filling: Sudoku")
}

test "an issue of Codewords is 64 pages, where the nearest built-in kinds make 72" {
  set_time_limit(120s)
  tab = open_settings()
  enter(tab, "Copies to post", "12000")
  enter(tab, "Copies for shops", "8000")
  create(tab, "Codeword", "Puzzle", "1 page", answers: "9")
  create(tab, "Letters", "Editorial", "1 page")
  choose(tab, "Remove every piece")
  for (name, count) in [("Codeword", "50"), ("Letters", "2"), ("Full-page ad", "3")] {
    enter(tab, "{name} count", count)
  }

  expect page_split(tab) == ["55", "6", "0"] and bill(tab) == "64 pages, $19,296.22"
  expect tab.is_visible("Stapled, 20,000 copies")
  expect tab.has_text(css(".income"), "Advertisers pay you $1,350.00,")
  tab.click("Price steps")
  expect tab.texts(css(".bar[data-verdict=chosen]")) == ["64"]

  choose(tab, "Remove every piece")
  enter(tab, "Giant maze count", "50")
  enter(tab, "Full-page ad count", "5")
  expect bill(tab) == "72 pages, $23,683.22"
}
