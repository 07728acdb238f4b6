import test_tabs { BrowserTab, css, open_tab }
import ../issue { sample }
import ../kinds { Design }
import ../specimens { sudoku }
import ./driving { enter, open_issue }

with test_tabs

test "a count can be typed, up or down, as one step" {
  tab = open_tab("/")
  enter(tab, "Giant maze count", "10")
  expect tab.is_visible("Puzzles and ads 22") and tab.is_visible("Answers 6")
  enter(tab, "Giant maze count", "0")
  expect tab.is_visible("Puzzles and ads 12") and tab.is_visible("Answers 4")
  tab.click("Undo")
  expect tab.value("Giant maze count") == "10"
}

test "a count that's left unentered is taken before the button beside it" {
  tab = open_tab("/")
  tab.type("Giant maze count", "5")
  tab.click("Add Giant maze")
  expect tab.value("Giant maze count") == "6"
}

test "the issue can't outgrow what the printer binds" {
  tab = open_tab("/")
  enter(tab, "Full-page ad count", "141")
  expect tab.is_visible(
    "Full-page ad count: Enter a whole number from 0 to 140. More won't fit in 160 pages, the most that the printer binds."
  )
  expect tab.value("Full-page ad count") == "1"

  enter(tab, "Full-page ad count", "140")
  expect tab.texts(css(".summary h2")) == ["160 pages in batches of 5 × 32"]
  expect tab.is_disabled("Add Full-page ad") and not tab.is_disabled("Add Half-page ad")
  expect tab.texts(css(".outlook"))[6..]
    == ["2 more for free", "1 more for free", "No more can be printed"]
}

fn open_sample_with(design: Design) -> BrowserTab {
  var issue = copy sample
  issue.lineup.create_kind(design)
  open_issue(issue)
}

test "every puzzle starts ticked, and a tick is saved and can be undone" {
  tab = open_sample_with(sudoku)
  expect tab.count(css(".tick input")) == 7 and tab.count(css(".tick input:checked")) == 7

  tick = "Use for filling: {each("Giant maze", "Sudoku")}"
  tab.click(tick)
  if each(false, true) { tab.click("Undo") } else { tab.press("control+z") }
  expect tab.is_checked(tick)
  tab.click("Redo")
  tab.reload()
  expect not tab.is_checked(tick) and tab.count(css(".tick input:checked")) == 6
}

test "a refused count gives its own kind's range, whatever that's named" {
  name = each(
    "Giant maze count",
    "Copies to post",
    "Two  spaces",
    "No\u{a0}break",
    "Odd: * one:",
    "W".repeat(24),
  )
  tab = open_sample_with(Design { ..sudoku, name })
  enter(tab, css("[data-family=own] .count"), each("228", "lots"))
  expect tab.has_text(css("body"), "count: Enter a whole number from 0 to 227.")
}
