// A kind's form: first in one tab, and then left open while another tab changes the issue.
import random
import test_tabs { BrowserTab, css, open_tab }
import ./driving {
  add, bill, create, create_sudoku, delete, enter, open_empty, outlook, own_names, piece_count,
  redesign, saved_text,
}

with test_tabs

fn open_sudoku() -> BrowserTab {
  tab = open_tab("/")
  create(tab, "  Sudoku ", "Puzzle", "1/2 page", answers: "9")
  tab
}

fn form_alerts(tab: BrowserTab) -> List<Text> { tab.texts(css("dialog .alert")) }

test "a kind starts with no pieces, and only the publisher's own can be changed" {
  tab = open_sudoku()
  expect tab.texts(css(".catalog strong"))[8..] == ["Full-page ad", "Sudoku"]
  expect tab.is_visible("1/2 page + 1/9 for its answer") and tab.value("Sudoku count") == "0"
  expect tab.count(css(".catalog .link")) == 1
}

test "creating, changing and deleting are each saved, and are one step of Undo" {
  tab = open_sudoku()
  other = open_tab("/")
  expect own_names(other) == ["Sudoku"]

  tab.click("Edit Sudoku")
  tab.type("Name", "Samurai")
  tab.type("Size", "2-page spread")
  tab.type("Answers to a page", "3")
  tab.press_in("Name", "enter")
  expect own_names(other) == ["Samurai"] and other.is_visible("2-page spread + 1/3 for its answer")
  expect tab.is_focused("Edit Samurai")

  delete(tab, "Samurai")
  expect own_names(other).is_empty()

  for name in ["Samurai", "Sudoku", ""] {
    tab.click("Undo")
    expect own_names(tab).join("") == name
  }

  expect tab.is_disabled("Undo")
}

test "changing a kind changes its pieces, and one Undo brings back a deleted one" {
  set_time_limit(120s)
  tab = open_tab("/")
  create_sudoku(tab)
  add(tab, "Sudoku", count: 5)
  redesign(tab, "Sudoku", "Size", "1 page")
  expect bill(tab) == "32 pages, $3,176.93" and outlook(tab, "Sudoku") == "4 more for free"

  delete(tab, "Sudoku")
  expect piece_count(tab) == 28 and bill(tab) == "24 pages, $2,938.94"
  tab.click("Undo")
  expect tab.value("Sudoku count") == "5" and bill(tab) == "32 pages, $3,176.93"
}

test "a refusal says why, changes nothing, and leaves what was typed" {
  set_time_limit(120s)
  tab = open_tab("/")
  create_sudoku(tab)
  enter(tab, "Sudoku count", "228")
  expect tab.has_text(css(".refusals"), "Sudoku count: Enter a whole number from 0 to 227.")
  enter(tab, "Sudoku count", "100")
  expect bill(tab) == "84 pages, $7,411.28"
  saved = tab.stored(:unsent, "issue")

  redesign(tab, "Sudoku", "Size", "2-page spread")
  expect tab.is_visible("That change would need 233 pages, and the printer binds at most 160.")
  expect tab.value("Size") == "spread"
  tab.click("Cancel")

  refusals = [
    (" SUDOKU ", "There's already a kind named “Sudoku”. Enter a different name."),
    ("giant maze", "There's already a kind named “Giant maze”. Enter a different name."),
    ("", "Enter a name of 1 to 24 characters."),
    ("   ", "Enter a name of 1 to 24 characters."),
    ("abcdefghijklmnopqrstuvwxy", "That name is too long. Enter one of 1 to 24 characters."),
  ]
  tab.click("New kind")
  for (name, reason) in refusals {
    tab.type("Name", name)
    tab.click("Create")
    expect form_alerts(tab) == [reason] and tab.value("Name") == name
  }

  tab.click("Cancel")
  expect bill(tab) == "84 pages, $7,411.28" and tab.stored(:unsent, "issue") == saved

  for number in 2..=12 { create(tab, "Kind {number}", "Editorial", "1 page") }
  expect tab.is_disabled("New kind")
  expect tab.is_visible(
    "You have 12 kinds of your own, which is the most allowed. Delete one to create another."
  )
}

test "a refused entry can be corrected, or given up" {
  tab = open_tab("/")
  create(tab, "pocket MAZE", "Editorial", "1/8 page")
  expect tab.stored(:unsent, "issue") is none
  tab.type("Name", "Tip")
  is_kept = each(false, true)
  tab.click(if is_kept { "Create" } else { "Cancel" })
  expect tab.count(css("dialog")) == 0 and tab.is_visible("1/8 page") == is_kept

  tab.reload()
  expect tab.browser_messages().is_empty()
}

test "a name that only looks different by its spaces or unseen characters is refused" {
  set_time_limit(120s)
  tab = open_tab("/")
  taken = "There's already a kind named “Giant maze”. Enter a different name."
  refusals = [
    ("Giant  maze", taken),
    ("Giant\u{a0}maze", taken),
    ("Giant\u{200b} maze", taken),
    ("\u{200b}", "Enter a name of 1 to 24 characters."),
  ]
  tab.click("New kind")
  for (name, reason) in refusals {
    tab.type("Name", name)
    tab.click("Create")
    expect form_alerts(tab) == [reason]
  }

  tab.type("Name", "Giantmaze")
  tab.click("Create")
  expect tab.value("Giantmaze count") == "0"
}

test "a dotless ı isn't paired with I, though i is" {
  set_time_limit(120s)
  tab = open_tab("/")
  for name in ["Sayı", "SAYI", "sayi"] { create(tab, name, "Editorial", "1 page") }
  expect form_alerts(tab) == ["There's already a kind named “SAYI”. Enter a different name."]
  tab.click("Cancel")
  expect own_names(tab) == ["Sayı", "SAYI"]
}

test "the browser asks before a kind that's half entered is lost" {
  tab = open_tab("/")
  tab.click("New kind")
  tab.type("Name", "Sudoku")
  tab.press("tab")
  tab.reload()
  expect tab.browser_messages() == ["Leave site?"]
}

test "a new kind is accepted after another tab has created one, and follows it" {
  first = open_tab("/")
  first.click("New kind")
  first.type("Name", "Kakuro")
  second = open_sudoku()
  first.click("Create")
  expect first.count(css("dialog")) == 0
  for tab in [first, second] { expect own_names(tab) == ["Sudoku", "Kakuro"] }
}

test "two tabs that are both creating a kind can't give it the same name" {
  first = open_tab("/")
  first.click("New kind")
  first.type("Name", "sudoku")
  second = open_sudoku()
  first.click("Create")
  expect first.is_visible("There's already a kind named “Sudoku”. Enter a different name.")
  expect own_names(second) == ["Sudoku"]
}

test "a kind that another tab has deleted doesn't come back, even if this tab hasn't heard" {
  set_time_limit(120s)
  tab = open_sudoku()
  control = each("Save", "Delete", "Add Sudoku", "Use for filling: Sudoku")
  if control is "Save" | "Delete" { tab.click("Edit Sudoku") }
  tab.store(:unsent, "issue", `{"title":"","lineup":{"next_id":1,"pieces":[]}}`, is_heard: false)
  tab.click(control)
  expect tab.is_visible("This kind has been renamed or deleted in another tab.")
    == (control is "Save" | "Delete")
  expect tab.stored(:unsent, "issue")?.contains("Sudoku") == false
}

test "a piece gets the size that another tab has given its kind, even if this tab hasn't heard" {
  tab = open_sudoku()
  saved = saved_text(tab)
  tab.store(:unsent, "issue", saved.replace(`"half"`, `"spread"`), is_heard: false)
  tab.click("Add Sudoku")
  expect tab.is_visible("Sudoku 1, continued")
}

const out_of_date =
  "Another tab has changed your kinds since this form was opened. Cancel, and open it again."

// The sample has 12 Sudoku, and the first tab has their form open.
fn open_both() -> (BrowserTab, BrowserTab) {
  first = open_tab("/")
  create_sudoku(first)
  enter(first, "Sudoku count", "12")
  expect bill(first) == "32 pages, $3,176.93"
  first.click("Edit Sudoku")
  (first, open_tab("/"))
}

test "Save is refused after another tab has resized the kind, until the form is opened again" {
  set_time_limit(120s)
  (first, second) = open_both()
  redesign(second, "Sudoku", "Size", "1 page")
  first.type("Name", "Number place")
  first.click("Save")
  expect bill(first) == "36 pages, $3,545.92" and bill(second) == "36 pages, $3,545.92"
  expect form_alerts(first) == [out_of_date] and first.value("Name") == "Number place"

  first.click("Cancel")
  redesign(first, "Sudoku", "Name", "Number place")
  expect own_kinds(first) == ["Number place", "Puzzle · Edit", "1 page + 1/9 for its answer"]
  expect bill(first) == "36 pages, $3,545.92"
}

test "another tab's fee and count don't block Save, and are kept" {
  set_time_limit(120s)
  (first, second) = open_both()
  second.click("Order and prices")
  enter(second, "Sudoku fee $ each", "15")
  second.click("Add Giant maze")
  first.type("Name", "Number place")
  first.click("Save")
  for tab in [first, second] {
    expect tab.value("Number place count") == "12" and tab.value("Giant maze count") == "3"
    expect bill(tab) == "32 pages, $3,356.93"
  }
}

test "Save doesn't lose the fee of a kind that another tab has made a puzzle" {
  set_time_limit(120s)
  (first, second) = open_both()
  first.type("Type", "Editorial")
  for label in ["Save", "Edit Sudoku"] { first.click(label) }
  redesign(second, "Sudoku", "Type", "Puzzle")
  second.click("Order and prices")
  enter(second, "Sudoku fee $ each", "15")
  first.type("Name", "Number place")
  first.click("Save")
  expect bill(second) == "32 pages, $3,356.93" and form_alerts(first) == [out_of_date]
}

test "Delete is refused after another tab has renamed the kind, and the form says why" {
  set_time_limit(120s)
  (first, second) = open_both()
  redesign(second, "Sudoku", "Name", "Number place")
  first.click("Delete")
  expect form_alerts(first) == ["This kind has been renamed or deleted in another tab."]
  expect second.value("Number place count") == "12" and bill(second) == "32 pages, $3,176.93"
}

test "neither Delete nor Save touches a new kind that has the old name" {
  set_time_limit(120s)
  (first, second) = open_both()
  warning = "Changing or deleting this kind does the same to its 12 pieces."
  expect first.texts(css("dialog .muted")) == [warning]
  redesign(second, "Sudoku", "Name", "Number place")
  create_sudoku(second)
  enter(second, "Sudoku count", "3")
  for label in ["Delete", "Save"] {
    first.click(label)
    expect second.value("Number place count") == "12" and second.value("Sudoku count") == "3"
    expect form_alerts(first) == [out_of_date] and bill(second) == "32 pages, $3,176.93"
  }

  // Those three pieces aren't this form's to change.
  expect first.texts(css("dialog .muted")).is_empty()
}

// What the other tab does. It has few names, so that a new kind often takes an old one's.
type Step = rename | resize | retype | delete | create | undo | redo | add | tick | fee | price

fn own_kinds(tab: BrowserTab) -> List<Text> {
  tab.texts(css("section[data-family=own] :is(strong, strong + small, strong + small + small)"))
}

// A step acts on the oldest kind, and is left out if the page doesn't offer it.
fn take_step(tab: BrowserTab, step: Step) {
  names = own_names(tab)
  match (step, names.first()) {
    (:rename, some(name)) => if names.size == 1 {
      redesign(tab, name, "Name", if name == "Sudoku" { "Kakuro" } else { "Sudoku" })
    }
    (:resize, some(name)) => redesign(tab, name, "Size", "1 page")
    (:retype, some(name)) => redesign(tab, name, "Type", "Editorial")
    (:delete, some(name)) => delete(tab, name)
    (:create, _) => if not names.has("Sudoku") { create_sudoku(tab) }
    (:undo, _) => if tab.is_enabled("Undo") { tab.click("Undo") }
    (:redo, _) => if tab.is_enabled("Redo") { tab.click("Redo") }
    (:add, some(name)) => tab.click("Add {name}")
    (:tick, some(name)) => if tab.is_visible("{name} fee $ each") {
      tab.click("Use for filling: {name}")
    }
    (:fee, some(name)) => if tab.is_visible("{name} fee $ each") {
      enter(tab, "{name} fee $ each", "15")
    }
    (:price, _) => enter(tab, "Plates $ each", "12")
    (_, none) => {}
  }
}

// The tabs are in different browsers, so that the test decides which saves the first one hears of.
fn leave_form_open(steps: [Step], is_heard: Bool, button: Str) {
  (first, second) = (open_empty(), open_empty(browser: "other"))
  create_sudoku(second)
  first.store(:unsent, "issue", saved_text(second))
  first.click("Edit Sudoku")
  first.type("Name", "Number place")

  drawn = own_kinds(second)
  var are_kinds_changed = false
  for step in steps {
    take_step(second, step)
    first.store(:unsent, "issue", saved_text(second), is_heard: is_heard)
    if own_kinds(second) != drawn { are_kinds_changed = true }
  }

  first.click(button)
  if are_kinds_changed {
    expect saved_text(first) == saved_text(second)
    expect form_alerts(first).size == 1 and first.value("Name") == "Number place"
  } else {
    // It's as if the other tab had gone on to do it.
    second.click("Edit Sudoku")
    second.type("Name", "Number place")
    second.click(button)
    expect saved_text(first) == saved_text(second) and first.count(css("dialog")) == 0
  }
}

// A run takes seconds, so each step is tried alone, and then 24 histories are drawn from seeds.
test "a form is refused just if another tab has changed the kinds, and keeps all that tab's work" {
  set_time_limit(120s)
  run = each(0..Step.all.size + 24)
  var rng = random.new(u64(run))
  drawn = List.filled_by(2 + run % 3, _ => Step.all[rng.below(Step.all.size)])
  steps: List<Step> = if Step.all.get(run) is some(step) { [step] } else { drawn }
  leave_form_open(steps, run % 2 == 0, each("Save", "Delete"))
}

test "it's refused even if the kinds have come to look as they did" {
  set_time_limit(120s)
  histories: List<List<Step>> = [
    [:delete, :create],
    [:undo, :create],
    [:rename, :create, :delete],
    [:resize, :undo],
  ]
  leave_form_open(histories[each(0..histories.size)], each(false, true), each("Save", "Delete"))
}

test "it's refused after an older build has changed the kind, though that keeps no revision" {
  tab = open_empty()
  create_sudoku(tab)
  older = saved_text(tab).replace(`,"kinds_revision":1`, "")
  expect older != saved_text(tab)
  tab.store(:unsent, "issue", older)
  tab.click("Edit Sudoku")
  tab.store(:unsent, "issue", older.replace(`"half"`, `"whole"`))
  tab.click("Save")
  expect form_alerts(tab) == [out_of_date] and saved_text(tab).contains(`"whole"`)
}
