// A kind's form that's left open while another tab changes the issue.
import test_tabs { BrowserTab, css, open_tab }
import ./views/driving { bill, create_sudoku, enter }

with test_tabs

const out_of_date =
  "Another tab has changed your kinds since this form was opened. Cancel, and open it again."

// The sample has 12 Sudoku, and the first tab has their form open.
fn open_both() -> (BrowserTab, BrowserTab) {
  first = open_tab("/")
  create_sudoku(first)
  enter(first, "Sudoku count", "12")
  expect bill(first) == "32 pages, $3,176.93"
  first.click("Edit Sudoku")
  (first, open_tab("/"))
}

fn redesign(tab: BrowserTab, name: Str, field: Str, text: Str) {
  tab.click("Edit {name}")
  tab.type(field, text)
  tab.click("Save")
}

fn refusals(tab: BrowserTab) -> List<Text> { tab.texts(css("dialog .alert")) }

test "Save is refused after another tab has resized the kind, until the form is opened again" {
  set_time_limit(120s)
  (first, second) = open_both()
  redesign(second, "Sudoku", "Size", "1 page")
  first.type("Name", "Number place")
  first.click("Save")
  expect bill(first) == "36 pages, $3,545.92" and bill(second) == "36 pages, $3,545.92"
  expect refusals(first) == [out_of_date] and first.value("Name") == "Number place"

  first.click("Cancel")
  redesign(first, "Sudoku", "Name", "Number place")
  expect first.has_text(css("section[data-family=own]"), "Number place Puzzle · Edit 1 page +")
  expect bill(first) == "36 pages, $3,545.92"
}

test "another tab's fee and count don't block Save, and are kept" {
  set_time_limit(120s)
  (first, second) = open_both()
  second.click("Order and prices")
  enter(second, "Sudoku fee $ each", "15")
  second.click("Add Giant maze")
  first.type("Name", "Number place")
  first.click("Save")
  for tab in [first, second] {
    expect tab.value("Number place count") == "12" and tab.value("Giant maze count") == "3"
    expect bill(tab) == "32 pages, $3,356.93"
  }
}

test "Save doesn't lose the fee of a kind that another tab has made a puzzle" {
  set_time_limit(120s)
  (first, second) = open_both()
  first.type("Type", "Editorial")
  for label in ["Save", "Edit Sudoku"] { first.click(label) }
  redesign(second, "Sudoku", "Type", "Puzzle")
  second.click("Order and prices")
  enter(second, "Sudoku fee $ each", "15")
  first.type("Name", "Number place")
  first.click("Save")
  expect second.is_visible("Setters' fees 12 puzzles $180.00") and refusals(first) == [out_of_date]
}
