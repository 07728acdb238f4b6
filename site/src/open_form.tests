// A kind's form that's left open while another tab changes the issue.
import random
import test_tabs { BrowserTab, css, open_tab }
import ./views/driving {
  bill, create_sudoku, delete, enter, open_empty, own_names, redesign, saved_text,
}

with test_tabs

const out_of_date =
  "Another tab has changed your kinds since this form was opened. Cancel, and open it again."

// The sample has 12 Sudoku, and the first tab has their form open.
fn open_both() -> (BrowserTab, BrowserTab) {
  first = open_tab("/")
  create_sudoku(first)
  enter(first, "Sudoku count", "12")
  expect bill(first) == "32 pages, $3,176.93"
  first.click("Edit Sudoku")
  (first, open_tab("/"))
}

fn refusals(tab: BrowserTab) -> List<Text> { tab.texts(css("dialog .alert")) }

test "Save is refused after another tab has resized the kind, until the form is opened again" {
  set_time_limit(120s)
  (first, second) = open_both()
  redesign(second, "Sudoku", "Size", "1 page")
  first.type("Name", "Number place")
  first.click("Save")
  expect bill(first) == "36 pages, $3,545.92" and bill(second) == "36 pages, $3,545.92"
  expect refusals(first) == [out_of_date] and first.value("Name") == "Number place"

  first.click("Cancel")
  redesign(first, "Sudoku", "Name", "Number place")
  expect own_kinds(first) == ["Number place", "Puzzle · Edit", "1 page + 1/9 for its answer"]
  expect bill(first) == "36 pages, $3,545.92"
}

test "another tab's fee and count don't block Save, and are kept" {
  set_time_limit(120s)
  (first, second) = open_both()
  second.click("Order and prices")
  enter(second, "Sudoku fee $ each", "15")
  second.click("Add Giant maze")
  first.type("Name", "Number place")
  first.click("Save")
  for tab in [first, second] {
    expect tab.value("Number place count") == "12" and tab.value("Giant maze count") == "3"
    expect bill(tab) == "32 pages, $3,356.93"
  }
}

test "Save doesn't lose the fee of a kind that another tab has made a puzzle" {
  set_time_limit(120s)
  (first, second) = open_both()
  first.type("Type", "Editorial")
  for label in ["Save", "Edit Sudoku"] { first.click(label) }
  redesign(second, "Sudoku", "Type", "Puzzle")
  second.click("Order and prices")
  enter(second, "Sudoku fee $ each", "15")
  first.type("Name", "Number place")
  first.click("Save")
  expect bill(second) == "32 pages, $3,356.93" and refusals(first) == [out_of_date]
}

test "Delete is refused after another tab has renamed the kind, and the form says why" {
  set_time_limit(120s)
  (first, second) = open_both()
  redesign(second, "Sudoku", "Name", "Number place")
  first.click("Delete")
  expect refusals(first) == ["This kind has been renamed or deleted in another tab."]
  expect second.value("Number place count") == "12" and bill(second) == "32 pages, $3,176.93"
}

test "neither Delete nor Save touches a new kind that has the old name" {
  set_time_limit(120s)
  (first, second) = open_both()
  warning = "Changing or deleting this kind does the same to its 12 pieces."
  expect first.texts(css("dialog .muted")) == [warning]
  redesign(second, "Sudoku", "Name", "Number place")
  create_sudoku(second)
  enter(second, "Sudoku count", "3")
  for label in ["Delete", "Save"] {
    first.click(label)
    expect second.value("Number place count") == "12" and second.value("Sudoku count") == "3"
    expect refusals(first) == [out_of_date] and bill(second) == "32 pages, $3,176.93"
  }

  // Those three pieces aren't this form's to change.
  expect first.texts(css("dialog .muted")).is_empty()
}

// What the other tab does. It has few names, so that a new kind often takes an old one's.
type Step = rename | resize | retype | delete | create | undo | redo | add | tick | fee | price

fn own_kinds(tab: BrowserTab) -> List<Text> {
  tab.texts(css("section[data-family=own] :is(strong, strong + small, strong + small + small)"))
}

// A step acts on the oldest kind, and is left out if the page doesn't offer it.
fn take_step(tab: BrowserTab, step: Step) {
  names = own_names(tab)
  match (step, names.first()) {
    (:rename, some(name)) => if names.size == 1 {
      redesign(tab, name, "Name", if name == "Sudoku" { "Kakuro" } else { "Sudoku" })
    }
    (:resize, some(name)) => redesign(tab, name, "Size", "1 page")
    (:retype, some(name)) => redesign(tab, name, "Type", "Editorial")
    (:delete, some(name)) => delete(tab, name)
    (:create, _) => if not names.has("Sudoku") { create_sudoku(tab) }
    (:undo, _) => if tab.is_enabled("Undo") { tab.click("Undo") }
    (:redo, _) => if tab.is_enabled("Redo") { tab.click("Redo") }
    (:add, some(name)) => tab.click("Add {name}")
    (:tick, some(name)) => if tab.is_visible("{name} fee $ each") {
      tab.click("Use for filling: {name}")
    }
    (:fee, some(name)) => if tab.is_visible("{name} fee $ each") {
      enter(tab, "{name} fee $ each", "15")
    }
    (:price, _) => enter(tab, "Plates $ each", "12")
    (_, none) => {}
  }
}

// The tabs are in different browsers, so that the test decides which saves the first one hears of.
fn leave_form_open(steps: [Step], is_heard: Bool, button: Str) {
  (first, second) = (open_empty(), open_empty(browser: "other"))
  create_sudoku(second)
  first.store(:unsent, "issue", saved_text(second))
  first.click("Edit Sudoku")
  first.type("Name", "Number place")

  drawn = own_kinds(second)
  var are_kinds_changed = false
  for step in steps {
    take_step(second, step)
    first.store(:unsent, "issue", saved_text(second), is_heard: is_heard)
    if own_kinds(second) != drawn { are_kinds_changed = true }
  }

  first.click(button)
  if are_kinds_changed {
    expect saved_text(first) == saved_text(second)
    expect refusals(first).size == 1 and first.value("Name") == "Number place"
  } else {
    // It's as if the other tab had gone on to do it.
    second.click("Edit Sudoku")
    second.type("Name", "Number place")
    second.click(button)
    expect saved_text(first) == saved_text(second) and first.count(css("dialog")) == 0
  }
}

// A run takes seconds, so each step is tried alone, and then 24 histories are drawn from seeds.
test "a form is refused just if another tab has changed the kinds, and keeps all that tab's work" {
  set_time_limit(120s)
  run = each(0..Step.all.size + 24)
  var rng = random.new(u64(run))
  drawn = List.filled_by(2 + run % 3, _ => Step.all[rng.below(Step.all.size)])
  steps: List<Step> = if Step.all.get(run) is some(step) { [step] } else { drawn }
  leave_form_open(steps, run % 2 == 0, each("Save", "Delete"))
}

test "it's refused even if the kinds have come to look as they did" {
  set_time_limit(120s)
  histories: List<List<Step>> = [
    [:delete, :create],
    [:undo, :create],
    [:rename, :create, :delete],
    [:resize, :undo],
  ]
  leave_form_open(histories[each(0..histories.size)], each(false, true), each("Save", "Delete"))
}

test "it's refused after an older build has changed the kind, though that keeps no revision" {
  tab = open_empty()
  create_sudoku(tab)
  older = saved_text(tab).replace(`,"kinds_revision":1`, "")
  expect older != saved_text(tab)
  tab.store(:unsent, "issue", older)
  tab.click("Edit Sudoku")
  tab.store(:unsent, "issue", older.replace(`"half"`, `"whole"`))
  tab.click("Save")
  expect refusals(tab) == [out_of_date] and saved_text(tab).contains(`"whole"`)
}
