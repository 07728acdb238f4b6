import test_tabs { BrowserTab, css, open_tab }

with test_tabs

fn enter_count(tab: BrowserTab, name: Str, count: Str) {
  tab.type("{name} count", count)
  tab.press("enter")
}

test "a count can be typed, up or down, as one step" {
  tab = open_tab("/")
  enter_count(tab, "Giant maze", "10")
  expect tab.is_visible("Puzzles and ads 22") and tab.is_visible("Answers 6")
  enter_count(tab, "Giant maze", "0")
  expect tab.is_visible("Puzzles and ads 12") and tab.is_visible("Answers 4")
  tab.click("Undo")
  expect tab.value("Giant maze count") == "10"
}

test "a count that's left unentered is taken before the button beside it" {
  tab = open_tab("/")
  tab.type("Giant maze count", "5")
  tab.click("Add Giant maze")
  expect tab.value("Giant maze count") == "6"
}

test "the issue can't outgrow what the printer binds" {
  tab = open_tab("/")
  enter_count(tab, "Full-page ad", "141")
  expect tab.is_visible(
    "Full-page ad count: Enter a whole number from 0 to 140. More won't fit in 160 pages, the most that the printer binds."
  )
  expect tab.value("Full-page ad count") == "1"

  enter_count(tab, "Full-page ad", "140")
  expect tab.texts(css(".summary h2")) == ["160 pages in batches of 5 × 32"]
  expect tab.is_disabled("Add Full-page ad") and not tab.is_disabled("Add Half-page ad")
  expect tab.texts(css(".outlook"))[6..]
    == ["2 more for free", "1 more for free", "No more can be printed"]
}
