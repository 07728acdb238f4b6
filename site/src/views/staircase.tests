import test_tabs { css, open_tab }
import ../issue { Issue }
import ../job { Job, Order, Printer }
import ../lineup { Lineup }
import ./driving { store_issue }

with test_tabs

test "the table says why each page count was passed over" {
  tab = open_tab("/")
  tab.click("Price steps")
  rows = tab.texts(css("tbody td")).chunks(6).list().map(cells => cells.join(" | "))
  expect rows[4..8] == [
    "20 | 16 + 4 | 46 g | $2,832.42 | −$106.52 | Too few pages",
    "24 | 16 + 8 | 54 g | $2,938.94 | $0.00 | Best price",
    "28 | 16 + 8 + 4 | 61 g | $3,637.93 | +$698.99 | Thicker is a better buy",
    "32 | 32 | 69 g | $3,176.93 | +$237.99 | Room to grow",
  ]
}

test "the chart's bars are in proportion to the dearest, which is $3,982.44 for 40 pages" {
  tab = open_tab("/")
  tab.click("Price steps")
  expect tab.texts(css(".bar[data-verdict=chosen]")) == ["24"]
  for (part, height) in [("printing", "29%"), ("binding", "5.6%"), ("postage", "39.2%")] {
    expect tab.attribute(css(".bar[data-verdict=chosen] .{part}"), "style") == "height: {height};"
  }
}

test "the bars are flat when everything is free" {
  job = Job {
    order: Order { posted_copies: 0, shop_copies: 0 },
    printer: Printer { plate: 0, paper_per_kg: 0, press: 0 },
  }

  tab = open_tab("/")
  tab.click("Price steps")
  store_issue(tab, Issue { title: "", lineup: Lineup([]), job })
  expect tab.texts(css(".bar[data-verdict=chosen]")) == ["160"]
  expect tab.attribute(css(".bar[data-verdict=chosen] .printing"), "style") == "height: 0%;"
}
