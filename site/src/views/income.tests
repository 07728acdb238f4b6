// What advertisers pay, which is shown beside the total.
import test_tabs { css, open_tab }
import ./driving { add, bill, create, enter, on_page, open_settings, page_split, redesign }

with test_tabs

test "the income from 2 3/4 pages of ads is shown beside the total, and isn't taken off it" {
  tab = open_settings()
  expect tab.texts(css(".income"))
    == ["Advertisers pay you $1,237.50, which leaves $1,701.44 for sales to cover."]
  enter(tab, "Advertisers pay you $ a page", "1200")
  enter(tab, "Advertisers pay you $ a page", "-1")
  expect tab.texts(css(".income"))
    == ["Advertisers pay you $3,300.00, which covers the bill with $361.06 left."]
  expect tab.texts(css(".total dd")) == ["$2,938.94"]
}

test "income that just covers the bill leaves nothing, and a cent less leaves that to sales" {
  tab = open_settings()
  for name in ["Quarter-page ad", "Half-page ad"] { enter(tab, "{name} count", "0") }
  expect bill(tab) == "20 pages, $2,832.42"
  enter(tab, "Advertisers pay you $ a page", "2832.42")
  expect tab.texts(css(".income"))
    == ["Advertisers pay you $2,832.42, which covers the bill with $0.00 left."]
  enter(tab, "Advertisers pay you $ a page", "2832.41")
  expect tab.texts(css(".income"))
    == ["Advertisers pay you $2,832.41, which leaves $0.01 for sales to cover."]
}

test "a spread earns for two pages, and editorial earns nothing" {
  set_time_limit(120s)
  tab = open_tab("/")
  create(tab, "Letters", "Editorial", "1 page")
  create(tab, "Double ad", "Advertisement", "2-page spread")
  for name in ["Letters", "Double ad"] { add(tab, name) }
  expect page_split(tab) == ["17", "4", "0"] and bill(tab) == "24 pages, $2,938.94"
  expect tab.is_visible("Puzzles, ads and editorial 17")
  expect on_page(tab, 18) == ["Double ad 1"]
  expect tab.has_text(css(".income"), "Advertisers pay you $2,137.50,")
  expect tab.texts(css(".room li")) == ["1 × Pocket maze"]

  redesign(tab, "Letters", "Type", "Advertisement")
  expect tab.has_text(css(".income"), "Advertisers pay you $2,587.50,")
}
