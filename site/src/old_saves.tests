// Issues that earlier builds saved. The files in old_saves/ are just as those builds wrote them.
import json
import test_tabs { TabStorageArea, css, open_blank_tab, open_tab }
import ./issue { Issue }
import ./lineup { Lineup }
import ./views/driving { own_names, piece_count }

with test_tabs

test "an issue that an earlier version saved is carried on, and is left as it was" {
  text = json.encode(Issue { title: "Winter", lineup: Lineup([:half_ad]) })
  tab = open_blank_tab()
  tab.store(:local, "issue", text)
  tab.visit("/")
  expect piece_count(tab) == 1

  tab.click("Add Giant maze")
  tab.reload()
  expect piece_count(tab) == 2 and tab.is_visible("Winter · 8 pages")
  expect tab.stored(:local, "issue") == text
}

// The last build with whole cents saved this, and gave the bill that's below.
const whole_cents_issue: Str = embed "old_saves/whole-cents-issue.json"

test "an issue that was saved in whole cents has the same pieces, figures and total" {
  tab = open_tab("/")
  tab.store(each(TabStorageArea.local, TabStorageArea.unsent), "issue", whole_cents_issue)
  tab.reload()
  expect tab.texts(css(".charges dd, .total dd"))
    == ["$98.72", "$80.22", "$59.01", "$53.92", "$34.14", "$46.69", "$768.96", "$1,141.66"]

  // Saved again, it differs only in its version, its trailing zeros, its catalog and its revision.
  for label in ["Add Pocket maze", "Undo"] { tab.click(label) }
  expect tab.stored(:unsent, "issue")?.replace(`"stet_version":2,`, "")
    == whole_cents_issue.trim()
      .replace(`"next_id":29`, `"next_id":29,"catalog":{"designs":[],"unticked":[],"fees":[]}`)
      .replace(":333.33", `:333.33,"kinds_revision":0`)
      .replace(":1.37,", ":1.370,")
      .replace(`"spoilage":7,`, `"spoilage":7.00,`)
      .replace(":0.57,", ":0.570,")
      .replace(":0.13,", ":0.130,")
  tab.reload()
  expect piece_count(tab) == 28 and tab.texts(css(".total dd")) == ["$1,141.66"]
}

// The last build without fees saved this, and gave the figures that are below.
const own_kinds_issue: Str = embed "old_saves/own-kinds-issue.json"

test "an issue that was saved before there were fees has none, and the same figures" {
  tab = open_tab("/")
  tab.click("Pieces")
  tab.store(:unsent, "issue", own_kinds_issue)
  expect tab.texts(css(".charges dd, .total dd"))
    == ["$220.00", "$211.68", "$31.75", "$115.00", "$100.00", "$225.00", "$1,560.00", "$2,463.43"]
  expect tab.count(css(".room li")) == 7
    and tab.texts(css("tbody tr")) == [
      "Sudoku 1 3 15 $378.99",
      "Sudoku 2 3 15 $378.99",
      "Letters 1 4 $620.16",
      "Giant maze 1 5 14 $775.21",
      "Half-page ad 1 6 $310.08",
    ]

  for label in ["Add Pocket maze", "Undo"] { tab.click(label) }
  expect tab.stored(:unsent, "issue")
    == own_kinds_issue.trim()
      .replace(`"giant_maze"]`, `"giant_maze"],"fees":[]`)
      .replace(":450.00", `:450.00,"kinds_revision":0`)
}

// The last build that allowed these names saved this. One has two spaces, and one is only U+200B.
const twin_names_issue: Str = embed "old_saves/twin-names-issue.json"

test "an issue whose kinds were saved under names that look taken or blank keeps them" {
  set_time_limit(120s)
  tab = open_tab("/")
  tab.store(:unsent, "issue", twin_names_issue)
  for label in ["Add Pocket maze", "Undo"] { tab.click(label) }
  tab.reload()
  expect own_names(tab) == ["Giant maze", "\u{200b}"]
  expect piece_count(tab) == 28 + 12 and tab.texts(css(".total dd")) == ["$3,176.93"]
  expect tab.stored(:unsent, "issue")?.replace(`,"kinds_revision":0`, "") == twin_names_issue.trim()
}
