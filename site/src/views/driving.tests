// Steps that the tests of several views take.
import csv
import json
import test_tabs { BrowserTab, css, open_blank_tab }
import ../issue { Issue }
import ../lineup { Lineup }

// Drawing pieces is slow, so there are none, and the settings are showing in their place.
pub fn open_empty(browser: Str = "tab") -> BrowserTab {
  tab = open_blank_tab(browser: browser)
  tab.store(:local, "issue", json.encode(Issue { title: "", lineup: Lineup([]) }))
  tab.visit("/")
  tab.click("Order and prices")
  tab
}

pub fn enter(tab: BrowserTab, label: Str, text: Str) {
  tab.type(label, text)
  tab.press("enter")
}

// Fills in a kind's form. `answers` is blank for anything but a puzzle.
pub fn describe(tab: BrowserTab, category: Str, size: Str, answers: Str) {
  tab.type("Type", category)
  tab.type("Size", size)
  expect tab.is_visible("Answers to a page") == (answers != "")
  if answers != "" { tab.type("Answers to a page", answers) }
}

pub fn create(tab: BrowserTab, name: Str, category: Str, size: Str, answers: Str = "") {
  tab.click("New kind")
  tab.type("Name", name)
  describe(tab, category, size, answers)
  tab.click("Create")
}

pub fn create_sudoku(tab: BrowserTab) { create(tab, "Sudoku", "Puzzle", "1/2 page", answers: "9") }

pub fn redesign(tab: BrowserTab, name: Str, field: Str, text: Str) {
  tab.click("Edit {name}")
  tab.type(field, text)
  tab.click("Save")
}

pub fn bill(tab: BrowserTab) -> Text {
  tab.texts(css(".receipt hgroup p, .total dd")).join(", ").replace("Twists & Clues · ", "")
}

data Row { charge: Text, detail: Text, amount: Text }

Row is csv.Csv {
  charge as "Charge"
  detail as "Detail"
  amount as "Amount"
}

pub fn downloaded_rows(tab: BrowserTab) -> List<Text> {
  tab.click("Issue")
  tab.click("Download the bill as CSV")
  [file] = tab.downloads() else panic("there's one download")
  csv.decode<Row>(file.text(), ',').map(row => "{row.charge}|{row.detail}|{row.amount}")
}
