import test_tabs { css, open_tab }

with test_tabs

test "a crossword opens with its clues, and keeps its answer hidden until asked" {
  tab = open_tab("/")
  tab.click("Answer to Mini crossword 1")
  expect tab.texts(css(".facts"))
    == ["On page 4, with its answer on page 20. Dropping it alone would save nothing."]
  expect tab.texts(css(".clues h3")) == ["Across", "Down"]
  expect Set.of(tab.texts(css(".clues b"))) == Set.of(tab.texts(css(".clue-number")))
  expect tab.count(css("dialog .letters")) == 0
  tab.click("Show the answer")
  expect tab.count(css("dialog .letters")) == 1

  tab.press("escape")
  tab.click("Jumbo crossword 1")
  expect tab.count(css("dialog .letters")) == 0
}

test "dropping a piece saves what was promised" {
  tab = open_tab("/")
  tab.click("Half-page ad 1")
  expect tab.texts(css(".facts")) == ["On page 9. Dropping it would save $106.52."]
  tab.click("Drop it")
  expect tab.texts(css(".total dd")) == ["$2,832.42"]

  tab.click("Undo")
  expect tab.count(css("dialog")) == 0
}

test "a piece that another tab drops is closed" {
  (first, second) = (open_tab("/"), open_tab("/"))
  first.click("Full-page ad 1")
  expect first.count(css("dialog")) == 1
  second.click("Remove Full-page ad")
  second.click("Undo")
  expect first.count(css("dialog")) == 0
}
