import test_tabs { css, open_tab }
import ./driving { enter, open_settings }

with test_tabs

test "each batch shows its sheets, its cost and where its pages go" {
  tab = open_tab("/")
  tab.click("Press sheets")
  expect tab.texts(css(".batch h3")) == ["Batch 1: 16 pages", "Batch 2: 8 pages"]
  expect tab.texts(css(".batch header b")) == ["$678.43", "$475.51"]
  expect tab.texts(css(".batch p")) == [
    "2 copies to a sheet · 4 plates · 2,500 good sheets · 375 spoiled",
    "4 copies to a sheet · 4 plates · 1,250 good sheets · 238 spoiled",
  ]
  expect tab.texts(css(".folio")).chunks(16).list().map(side => side.join(" ")) == [
    "5 20 17 8 4 21 24 1 5 20 17 8 4 21 24 1",
    "7 18 19 6 2 23 22 3 7 18 19 6 2 23 22 3",
    "13 12 13 12 16 9 16 9 13 12 13 12 16 9 16 9",
    "11 14 11 14 10 15 10 15 11 14 11 14 10 15 10 15",
  ]
  expect tab.texts(css(".upside-down .folio"))[..4] == ["5", "20", "17", "8"]
  expect tab.count(css(".tile")) == 28 + 22
}

test "glued batches are stacked, so the second has the last pages" {
  tab = open_settings()
  enter(tab, "Staples hold up to pages", "20")
  tab.click("Press sheets")
  expect tab.has_text(css(".hint"), "stacked, and glued along the spine")
  expect tab.texts(css(".folio"))[32..40].join(" ") == "21 20 21 20 24 17 24 17"
}
