import json
import test_tabs { BrowserTab, TabStorageArea, css, open_tab }
import ./views/driving { choose, enter, open_issue, open_settings, piece_count, store_issue }

with test_tabs

test "the issue is still there after a reload" {
  tab = open_tab("/")
  tab.click("Add Giant maze")
  tab.reload()
  expect piece_count(tab) == 29
}

test "filling is one step to undo, by button or by key" {
  tab = open_tab("/")
  expect tab.is_disabled("Undo") and tab.is_disabled("Redo")
  tab.click("Fill the spare room")
  expect piece_count(tab) == 31
  tab.click("Undo")
  expect piece_count(tab) == 28
  tab.press("control+shift+z")
  expect piece_count(tab) == 31
  tab.press("control+z")
  expect piece_count(tab) == 28
  tab.click("Redo")
  expect piece_count(tab) == 31
}

test "an empty issue still has its covers to pay for" {
  tab = open_tab("/")
  choose(tab, "Remove every piece")
  expect tab.texts(css(".summary h2")) == ["4 pages in one batch"]
  expect tab.is_disabled("Remove Giant maze")
  choose(tab, "Use the sample's pieces")
  expect piece_count(tab) == 28
}

test "two tabs share the issue, and neither can undo the other's work" {
  (first, second) = (open_tab("/"), open_tab("/"))
  first.click("Add Giant maze")
  second.click("Add Half-page ad")
  expect piece_count(first) == 30 and piece_count(second) == 30
  expect first.is_disabled("Undo")
}

test "the page goes on working when nothing can be saved" {
  tab = open_tab("/")
  tab.set_storage_full(true)
  tab.click("Add Giant maze")
  tab.click("Add Giant maze")
  expect piece_count(tab) == 30
}

test "a saved issue that breaks a rule is turned down" {
  tab = open_tab("/")
  twin = `{"id":1,"kind":"half_ad"}`
  tab.store(
    :unsent,
    "issue",
    `{"title":"","lineup":{"next_id":2,"pieces":[` + twin + "," + twin + `]}}`,
  )
  tab.reload()
  expect tab.is_visible("The issue that was saved here couldn't be read, so this is the sample.")
  expect piece_count(tab) == 28
}

test "a saved issue that's too thick to bind has no bill until it's cut down" {
  tab = open_issue(Issue { title: "", lineup: Lineup([Kind.full_ad; 158]) })
  expect tab.is_visible("This issue needs 161 pages, and the printer binds at most 160.")
  expect tab.count(css(".total")) == 0
  tab.click("Remove Full-page ad")
  expect tab.texts(css(".receipt hgroup p")) == ["160 pages"]
}

test "an issue that can't be read gets a warning, and its text is kept" {
  warning = "The issue that was saved here couldn't be read, so this is the sample."
  (area, kept_as) = each((TabStorageArea.local, "issue"), (TabStorageArea.unsent, "issue.unread"))
  tab = open_tab("/")
  tab.store(:local, "issue", json.encode(Issue { title: "Winter", lineup: Lineup([]) }))
  tab.store(area, "issue", "damaged")
  tab.reload()
  expect tab.is_visible(warning) and piece_count(tab) == 28

  tab.click("Add Giant maze")
  expect not tab.is_visible(warning) and tab.stored(area, kept_as) == "damaged"
}

test "a tab that missed another's save doesn't write over it" {
  tab = open_tab("/")
  theirs = Issue { title: "Winter", lineup: Lineup([:half_ad]) }
  store_issue(tab, theirs, is_heard: false)
  tab.click("Add Giant maze")
  tab.reload()
  expect tab.texts(css(".receipt hgroup p")) == ["Winter · 8 pages"] and piece_count(tab) == 2
}

type Control = add | remove | count | fill | drop | clear | sample | title | price | undo | redo

// Uses a control, and makes the change that's expected of it to `issue`.
fn use_control(tab: BrowserTab, control: Control, edit issue: Issue) {
  match control {
    :add => {
      tab.click("Add Pocket maze")
      issue.lineup.add(:pocket_maze)
    }
    :remove => {
      tab.click("Remove Half-page ad")
      issue.lineup.remove_last(:half_ad)
    }
    :count => {
      enter(tab, "Half-page ad count", "7")
      issue.lineup.set_count(:half_ad, 7)
    }
    :fill => {
      tab.click("Fill the spare room")
      issue.lineup = room.filled(issue.lineup, Tariff(issue.job))
    }
    // The piece that's showing isn't in the other tab's issue, though its id is.
    :drop => {
      tab.click("Pieces")
      tab.click("Drop Jumbo crossword 1")
    }
    :clear => {
      choose(tab, "Remove every piece")
      issue.lineup = Lineup([])
    }
    :sample => {
      choose(tab, "Use the sample's pieces")
      issue.lineup = sample.lineup
    }
    :title => {
      enter(tab, "Title", "Spring")
      issue.title = "Spring"
    }
    :price => {
      enter(tab, "Plates $ each", "12")
      issue.job.printer.plate = 12
    }
    :undo => tab.click("Undo")
    :redo => tab.click("Redo")
  }
}

test "every control acts on the issue that's saved, even if this tab hasn't heard of it" {
  set_time_limit(120s)
  control = Control.all[each(0..Control.all.size)]
  tab = open_tab("/")
  for label in ["Order and prices", "Add Pocket maze", "Add Half-page ad", "Undo"] {
    tab.click(label)
  }

  var theirs = Issue { title: "Winter", lineup: Lineup([:half_ad, :giant_maze]), ad_page_price: 9 }
  store_issue(tab, theirs, is_heard: false)
  use_control(tab, control, edit theirs)
  expect tab.stored(:unsent, "issue") == json.encode(theirs)
  expect tab.has_text(css(".receipt hgroup"), theirs.title)
}

test "after a missed save, Undo takes back this tab's change and no more" {
  tab = open_tab("/")
  tab.click("Add Pocket maze")
  theirs = json.encode(Issue { title: "Winter", lineup: Lineup([:half_ad]) })
  tab.store(:unsent, "issue", theirs, is_heard: false)
  tab.click("Add Giant maze")
  tab.click("Undo")
  expect tab.stored(:unsent, "issue") == theirs and tab.is_disabled("Undo")
}

test "changes that couldn't be saved aren't given up for the older issue that was" {
  tab = open_tab("/")
  tab.click("Add Giant maze")
  tab.set_storage_full(true)
  for label in ["Add Giant maze", "Add Giant maze", "Add Giant maze", "Undo"] { tab.click(label) }
  expect piece_count(tab) == 31

  tab.set_storage_full(false)
  tab.click("Add Giant maze")
  tab.reload()
  expect piece_count(tab) == 32
}

test "the browser asks before a title that's still being typed is lost" {
  tab = open_settings()
  tab.type("Title", "Spring")
  tab.reload()
  expect tab.browser_messages() == ["Leave site?"]
}

type Ending = still_typing | entered | left_field | storage_full

test "leaving the page asks first just when an entry would be lost" {
  set_time_limit(120s)
  field = each("Giant maze count", "Title", "Copies to post", "Plates $ each")
  ending = Ending.all[each(0..Ending.all.size)]
  text = if field == "Plates $ each" { "7.25" } else { "7" }

  tab = open_settings()
  tab.set_storage_full(ending == :storage_full)
  tab.type(field, text)
  match ending {
    :still_typing => {}
    :entered | :storage_full => tab.press("enter")
    :left_field => tab.press("tab")
  }

  tab.reload()
  tab.click("Order and prices")
  is_kept = tab.value(field) == text
  expect is_kept == (ending is :entered | :left_field)
  expect tab.browser_messages().has("Leave site?") == not is_kept
}

test "nothing is asked after a choice, a tick or an entry that was refused" {
  tab = open_settings()
  match each(0..4) {
    0 => tab.type("Inks", "Full color")
    1 => tab.click("4-page batch")
    2 => {
      tab.type("Copies to post", "lots")
      tab.press("tab")
    }
    else => {
      tab.type("Copies to post", "3000")  // It's unchanged, so the field has no change to report.
      tab.press("tab")
    }
  }

  tab.reload()
  expect tab.browser_messages().is_empty()
}

test "a piece can be added to a saved issue whose ids have run out" {
  tab = open_tab("/")
  pieces = `[{"id":5,"kind":"half_ad"}]`
  tab.store(
    :unsent,
    "issue",
    `{"title":"","lineup":{"next_id":72057594037927936,"pieces":` + pieces + `}}`,
  )
  tab.click("Add Giant maze")
  expect piece_count(tab) == 2
}
