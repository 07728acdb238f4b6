// Steps that the page's tests share, and ways to read the page back.
import csv
import json
import test_tabs { BrowserTab, css, open_blank_tab, open_tab }
import ../issue { Issue, read_saved }
import ../kinds { Design, Kind, built_in }
import ../lineup { Lineup }
import ../specimens { anagram, lineup_of }

// Opens the sample, at Order and prices.
pub fn open_settings() -> BrowserTab {
  tab = open_tab("/")
  tab.click("Order and prices")
  tab
}

// Drawing pieces is slow, so there are none, and the settings are showing in their place.
pub fn open_empty(browser: Str = "tab") -> BrowserTab {
  tab = open_blank_tab(browser: browser)
  tab.store(:local, "issue", json.encode(Issue { title: "", lineup: Lineup([]) }))
  tab.visit("/")
  tab.click("Order and prices")
  tab
}

pub fn open_issue(issue: Issue) -> BrowserTab {
  tab = open_tab("/")
  store_issue(tab, issue)
  tab
}

// It has twelve kinds of puzzle with the widest names, and room for some of all eighteen. The first
// `paid` kinds of puzzle have the largest fee, and so aren't free.
pub fn open_widest_names(paid: Int = 0) -> BrowserTab {
  letter = each("W", "数")
  kinds = List.filled_by(12, at => {
    Kind.own(Design { ..anagram, name: "{letter.repeat(23)}{Char(u8(65 + at))}" })
  })

  var lineup = lineup_of(kinds + List.filled(19, Kind.full_ad))
  for kind in (kinds[..1] + built_in[..6] + kinds[1..])[..paid] { lineup.set_fee(kind, 100_000) }
  tab = open_issue(Issue { title: "W".repeat(40), lineup })
  expect tab.count(css(".room li")) == 18 - paid
  tab
}

// Saves the issue as another tab would. A tab that's frozen or busy doesn't hear of that.
pub fn store_issue(tab: BrowserTab, issue: Issue, is_heard: Bool = true) {
  tab.store(:unsent, "issue", json.encode(issue), is_heard: is_heard)
}

pub fn saved_text(tab: BrowserTab) -> Text {
  tab.stored(:unsent, "issue") else panic("it has been saved")
}

// Until the first change, this is the issue that `open_empty` stored.
pub fn saved_issue(tab: BrowserTab) -> Issue {
  text = tab.stored(:unsent, "issue") else tab.stored(:local, "issue") else panic("it's saved")
  read_saved(text) else panic("it can be read")
}

pub fn enter(tab: BrowserTab, label: Str, text: Str) {
  tab.type(label, text)
  tab.press("enter")
}

// Chooses a command from the Issue menu.
pub fn choose(tab: BrowserTab, command: Str) {
  tab.click("Issue")
  tab.click(command)
}

pub fn add(tab: BrowserTab, name: Str, count: Int = 1) {
  for _ in 0..count { tab.click("Add {name}") }
}

// Fills in a kind's form. `answers` is blank for anything but a puzzle.
pub fn describe(tab: BrowserTab, category: Str, size: Str, answers: Str) {
  tab.type("Type", category)
  tab.type("Size", size)
  expect tab.is_visible("Answers to a page") == (answers != "")
  if answers != "" { tab.type("Answers to a page", answers) }
}

pub fn create(tab: BrowserTab, name: Str, category: Str, size: Str, answers: Str = "") {
  tab.click("New kind")
  tab.type("Name", name)
  describe(tab, category, size, answers)
  tab.click("Create")
}

pub fn create_sudoku(tab: BrowserTab) { create(tab, "Sudoku", "Puzzle", "1/2 page", answers: "9") }

pub fn redesign(tab: BrowserTab, name: Str, field: Str, text: Str) {
  tab.click("Edit {name}")
  tab.type(field, text)
  tab.click("Save")
}

pub fn delete(tab: BrowserTab, name: Str) {
  tab.click("Edit {name}")
  tab.click("Delete")
}

// The page count and the total, as in "24 pages, $2,938.94".
pub fn bill(tab: BrowserTab) -> Text {
  tab.texts(css(".receipt hgroup p, .total dd")).join(", ").replace("Twists & Clues · ", "")
}

// The pages that the pieces take, those that the answers do, and those that are spare.
pub fn page_split(tab: BrowserTab) -> List<Text> { tab.texts(css(".summary li b"))[1..] }

// What the catalog says about adding another piece of this kind.
pub fn outlook(tab: BrowserTab, name: Text) -> Text {
  at = tab.texts(css(".catalog strong")).find(name) else panic("it's in the catalog")
  tab.texts(css(".outlook"))[at]
}

// The pieces that are drawn in Pages.
pub fn piece_count(tab: BrowserTab) -> Int { tab.count(css("[data-role=body] .tile")) }

// The names of the pieces or the answers on one page.
pub fn on_page(tab: BrowserTab, number: Int) -> List<Text> {
  tiles = "[data-page='{number}'] .tile"
  List.filled_by(tab.count(css(tiles)), at => {
    tab.attribute(css("{tiles}:nth-of-type({at + 1})"), "aria-label") else panic("it has a name")
  })
}

pub fn own_names(tab: BrowserTab) -> List<Text> {
  tab.texts(css("section[data-family=own] strong"))
}

data Row { charge: Text, detail: Text, amount: Text }

Row is csv.Csv {
  charge as "Charge"
  detail as "Detail"
  amount as "Amount"
}

pub fn downloaded_rows(tab: BrowserTab) -> List<Text> {
  choose(tab, "Download the bill as CSV")
  [file] = tab.downloads() else panic("there's one download")
  csv.decode<Row>(file.text(), ',').map(row => "{row.charge}|{row.detail}|{row.amount}")
}
