import test_tabs { BrowserTab, css, open_tab }
import ./driving { bill, enter }

with test_tabs

fn first_on_page_5(tab: BrowserTab) -> Text? {
  tab.attribute(css("[data-page='5'] .tile:first-of-type"), "aria-label")
}

test "Ctrl+Z undoes a count from inside its field, and brings back the same pieces" {
  set_time_limit(120s)
  tab = open_tab("/")
  enter(tab, "Giant maze count", "0")
  expect bill(tab) == "20 pages, $2,832.42"
  tab.press("control+z")
  expect tab.value("Giant maze count") == "2" and bill(tab) == "24 pages, $2,938.94"
  expect first_on_page_5(tab) == "Giant maze 1"
  tab.press("control+shift+z")
  expect tab.value("Giant maze count") == "0" and bill(tab) == "20 pages, $2,832.42"
  for key in ["control+z", "tab"] { tab.press(key) }
  expect first_on_page_5(tab) == "Giant maze 1"
}

test "Ctrl+Z undoes an entry that was taken, but only the typing of one that's unfinished" {
  set_time_limit(120s)
  tab = open_tab("/")
  for label in ["Add Giant maze", "Order and prices"] { tab.click(label) }
  enter(tab, "Copies to post", "5000")
  tab.press("control+z")
  expect tab.value("Copies to post") == "3000" and bill(tab) == "24 pages, $2,938.94"

  tab.type("Copies to post", "7000")
  tab.press("control+z")
  expect tab.value("Copies to post") == "3000" and tab.value("Giant maze count") == "3"
  tab.press("control+shift+z")
  expect tab.value("Copies to post") == "7000" and bill(tab) == "24 pages, $2,938.94"
}
