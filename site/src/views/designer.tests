import test_tabs { BrowserTab, css, open_tab }
import ./driving { create, delete, own_names, saved_text }

with test_tabs

fn with_sudoku() -> BrowserTab {
  tab = open_tab("/")
  create(tab, "  Sudoku ", "Puzzle", "1/2 page", answers: "9")
  tab
}

test "a kind starts with no pieces, and only the publisher's own can be changed" {
  tab = with_sudoku()
  expect tab.texts(css(".catalog strong"))[8..] == ["Full-page ad", "Sudoku"]
  expect tab.is_visible("1/2 page + 1/9 for its answer") and tab.value("Sudoku count") == "0"
  expect tab.count(css(".catalog .link")) == 1
}

test "creating, changing and deleting are each saved, and are one step of Undo" {
  tab = with_sudoku()
  other = open_tab("/")
  expect own_names(other) == ["Sudoku"]

  tab.click("Edit Sudoku")
  tab.type("Name", "Samurai")
  tab.type("Size", "2-page spread")
  tab.type("Answers to a page", "3")
  tab.press_in("Name", "enter")
  expect own_names(other) == ["Samurai"] and other.is_visible("2-page spread + 1/3 for its answer")
  expect tab.is_focused("Edit Samurai")

  delete(tab, "Samurai")
  expect own_names(other).is_empty()

  for name in ["Samurai", "Sudoku", ""] {
    tab.click("Undo")
    expect own_names(tab).join("") == name
  }

  expect tab.is_disabled("Undo")
}

test "a refused entry can be corrected, or given up" {
  tab = open_tab("/")
  create(tab, "pocket MAZE", "Editorial", "1/8 page")
  expect tab.stored(:unsent, "issue") is none
  tab.type("Name", "Tip")
  is_kept = each(false, true)
  tab.click(if is_kept { "Create" } else { "Cancel" })
  expect tab.count(css("dialog")) == 0 and tab.is_visible("1/8 page") == is_kept

  tab.reload()
  expect tab.browser_messages().is_empty()
}

test "a dotless ı isn't paired with I, though i is" {
  set_time_limit(120s)
  tab = open_tab("/")
  for name in ["Sayı", "SAYI", "sayi"] { create(tab, name, "Editorial", "1 page") }
  expect tab.texts(css("dialog .alert"))
    == ["There's already a kind named “SAYI”. Enter a different name."]
  tab.click("Cancel")
  expect own_names(tab) == ["Sayı", "SAYI"]
}

test "the browser asks before a kind that's half entered is lost" {
  tab = open_tab("/")
  tab.click("New kind")
  tab.type("Name", "Sudoku")
  tab.press("tab")
  tab.reload()
  expect tab.browser_messages() == ["Leave site?"]
}

test "a new kind is accepted after another tab has created one, and follows it" {
  first = open_tab("/")
  first.click("New kind")
  first.type("Name", "Kakuro")
  second = with_sudoku()
  first.click("Create")
  expect first.count(css("dialog")) == 0
  for tab in [first, second] { expect own_names(tab) == ["Sudoku", "Kakuro"] }
}

test "two tabs that are both creating a kind can't give it the same name" {
  first = open_tab("/")
  first.click("New kind")
  first.type("Name", "sudoku")
  second = with_sudoku()
  first.click("Create")
  expect first.is_visible("There's already a kind named “Sudoku”. Enter a different name.")
  expect own_names(second) == ["Sudoku"]
}

test "a kind that another tab has deleted doesn't come back, even if this tab hasn't heard" {
  set_time_limit(120s)
  tab = with_sudoku()
  control = each("Save", "Delete", "Add Sudoku", "Use for filling: Sudoku")
  if control is "Save" | "Delete" { tab.click("Edit Sudoku") }
  tab.store(:unsent, "issue", `{"title":"","lineup":{"next_id":1,"pieces":[]}}`, is_heard: false)
  tab.click(control)
  expect tab.is_visible("This kind has been renamed or deleted in another tab.")
    == (control is "Save" | "Delete")
  expect tab.stored(:unsent, "issue")?.contains("Sudoku") == false
}

test "a piece gets the size that another tab has given its kind, even if this tab hasn't heard" {
  tab = with_sudoku()
  saved = saved_text(tab)
  tab.store(:unsent, "issue", saved.replace(`"half"`, `"spread"`), is_heard: false)
  tab.click("Add Sudoku")
  expect tab.is_visible("Sudoku 1, continued")
}
