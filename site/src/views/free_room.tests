// What the page calls free, and filling the spare room with it.
import test_tabs { css, open_tab }
import ./driving {
  add, bill, choose, create_sudoku, downloaded_rows, on_page, outlook, page_split, piece_count,
}

with test_tabs

test "the bill lists the puzzles that fit for free" {
  expect open_tab("/").texts(css(".room li")) == [
    "8 × Mini crossword",
    "4 × Classic crossword",
    "2 × Jumbo crossword",
    "10 × Pocket maze",
    "5 × Garden maze",
    "2 × Giant maze",
  ]
}

test "whatever is called free leaves the total alone, and one more doesn't" {
  set_time_limit(120s)
  at = each(0..9)
  free = [8, 4, 2, 10, 5, 2, 14, 7, 3][at]
  tab = open_tab("/")
  name = tab.texts(css(".catalog strong"))[at]
  for added in 0..free {
    expect tab.texts(css(".outlook"))[at] == "{free - added} more for free"
    tab.click("Add {name}")
    expect tab.texts(css(".total dd")) == ["$2,938.94"]
  }

  expect tab.texts(css(".outlook"))[at] == "Next adds $237.99"
  tab.click("Add {name}")
  expect tab.texts(css(".total dd")) == ["$3,176.93"]
  expect tab.texts(css(".summary h2")) == ["32 pages in one batch"]
  tab.click("Remove {name}")
  expect tab.texts(css(".total dd")) == ["$2,938.94"]
}

test "five Sudoku are free, with an answer page of their own" {
  set_time_limit(120s)
  tab = open_tab("/")
  create_sudoku(tab)
  expect outlook(tab, "Sudoku") == "5 more for free"
  expect downloaded_rows(tab).last() == "At no extra cost (any one lot)|5 more: Sudoku|"

  is_reloaded = each(false, true)
  add(tab, "Sudoku", count: 5)
  if is_reloaded { tab.reload() }
  expect page_split(tab) == ["16", "5", "0"] and bill(tab) == "24 pages, $2,938.94"
  expect on_page(tab, 23) == List.filled_by(5, at => "Answer to Sudoku {at + 1}")
  expect outlook(tab, "Sudoku") == "Next adds $237.99"

  add(tab, "Sudoku")
  if is_reloaded { tab.reload() }
  expect bill(tab) == "32 pages, $3,176.93" and outlook(tab, "Sudoku") == "12 more for free"
}

test "filling the spare room costs nothing" {
  tab = open_tab("/")
  tab.click("Fill the spare room")
  expect tab.texts(css(".total dd")) == ["$2,938.94"]
  expect tab.is_visible("Spare 0")
  expect tab.is_visible("No other puzzle fits in these pages with its answer.")
}

test "filling uses just the ticked puzzles" {
  set_time_limit(120s)
  tab = open_tab("/")
  create_sudoku(tab)
  for name in [
    "Mini crossword", "Classic crossword", "Jumbo crossword", "Garden maze", "Giant maze",
  ] {
    tab.click("Use for filling: {name}")
  }

  tab.click("Fill the spare room")
  expect tab.value("Sudoku count") == "2" and tab.value("Pocket maze count") == "7"
  expect piece_count(tab) == 28 + 4
  expect page_split(tab) == ["15", "6", "0"] and bill(tab) == "24 pages, $2,938.94"

  tab.click("Undo")
  for name in ["Sudoku", "Pocket maze"] { tab.click("Use for filling: {name}") }
  expect tab.count(css(".room li")) == 7 and not tab.is_visible("Fill the spare room")
  expect tab.has_text(css(".room"), "Only unticked puzzles fit.")

  choose(tab, each("Remove every piece", "Use the sample's pieces"))
  expect tab.value("Sudoku count") == "0" and not tab.is_checked("Use for filling: Sudoku")
}
