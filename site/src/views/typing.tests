import random
import test_tabs { BrowserTab, css, open_tab }
import ../issue { Issue }
import ./driving { bill, enter, open_empty, saved_issue }

with test_tabs

fn first_on_page_5(tab: BrowserTab) -> Text? {
  tab.attribute(css("[data-page='5'] .tile:first-of-type"), "aria-label")
}

test "Ctrl+Z undoes a count from inside its field, and brings back the same pieces" {
  set_time_limit(120s)
  tab = open_tab("/")
  enter(tab, "Giant maze count", "0")
  expect bill(tab) == "20 pages, $2,832.42"
  tab.press("control+z")
  expect tab.value("Giant maze count") == "2" and bill(tab) == "24 pages, $2,938.94"
  expect first_on_page_5(tab) == "Giant maze 1"
  tab.press("control+shift+z")
  expect tab.value("Giant maze count") == "0" and bill(tab) == "20 pages, $2,832.42"
  for key in ["control+z", "tab"] { tab.press(key) }
  expect first_on_page_5(tab) == "Giant maze 1"
}

test "Ctrl+Z undoes an entry that was taken, but only the typing of one that's unfinished" {
  set_time_limit(120s)
  tab = open_tab("/")
  for label in ["Add Giant maze", "Order and prices"] { tab.click(label) }
  enter(tab, "Copies to post", "5000")
  tab.press("control+z")
  expect tab.value("Copies to post") == "3000" and bill(tab) == "24 pages, $2,938.94"

  tab.type("Copies to post", "7000")
  tab.press("control+z")
  expect tab.value("Copies to post") == "3000" and tab.value("Giant maze count") == "3"
  tab.press("control+shift+z")
  expect tab.value("Copies to post") == "7000" and bill(tab) == "24 pages, $2,938.94"
}

test "Ctrl+Z stops at the start of the typing, short of any entry that was taken" {
  set_time_limit(120s)
  tab = open_empty()
  enter(tab, "Copies for shops", "10")
  enter(tab, "Copies to post", "50")
  tab.press(each("0", "x"))
  if each(false, true) {
    for key in ["x", "enter"] { tab.press(key) }
  }

  for _ in 0..4 { tab.press("control+z") }
  expect tab.value("Copies to post") == "50" and tab.is_focused("Copies to post")
  expect tab.value("Copies for shops") == "10" and tab.is_visible("Stapled, 60 copies")

  // Once that's entered, the key is Undo's again.
  for key in ["enter", "control+z"] { tab.press(key) }
  expect tab.value("Copies to post") == "3000" and tab.is_visible("Stapled, 3,010 copies")
}

test "the keys leave the issue alone in a field that's refused, even after it has been left" {
  set_time_limit(120s)
  tab = open_empty()
  enter(tab, "Full-page ad count", "3")
  enter(tab, "Full-page ad count", each("x", "", "999"))
  for _ in 0..2 {
    for key in ["control+z", "control+z", "control+shift+z", "control+z"] { tab.press(key) }
    expect tab.value("Full-page ad count") == "3" and saved_issue(tab).lineup.count(:full_ad) == 3
    enter(tab, "Full-page ad count", "x")
    for label in ["Title", "Full-page ad count"] { tab.focus(label) }
  }
}

test "every sort of field shows the bill's figure after Undo and Redo by key" {
  set_time_limit(120s)
  (label, text, before, after) = each(
    ("Title", " Spring ", "", "Spring"),
    ("Giant maze fee $ each", "40", "0.00", "40.00"),
    ("Folding $ per 1,000 (8-page batch)", "1,000.5", "14.00", "1000.50"),
    ("Inks", "Full color", "spot", "full"),
  )
  tab = open_empty()
  start = saved_issue(tab)
  tab.type(label, text)
  if label != "Inks" { tab.press("enter") }
  changed = saved_issue(tab)
  tab.press_in(label, "control+z")
  expect tab.value(label) == before and saved_issue(tab) == start and changed != start
  tab.press("control+shift+z")
  expect tab.value(label) == after and saved_issue(tab) == changed
}

test "Ctrl+Z in a kind's form leaves the fields behind it alone" {
  set_time_limit(120s)
  tab = open_empty()
  enter(tab, "Copies to post", "5000")
  tab.click("New kind")
  tab.type("Name", "Sudoku")
  for _ in 0..3 { tab.press("control+z") }
  expect tab.value("Name") == ""
  tab.click("Cancel")
  expect tab.value("Copies to post") == "5000" and tab.is_visible("Stapled, 7,000 copies")
  tab.reload()
  expect tab.browser_messages().is_empty()
}

const labels: List<Text> = ["Full-page ad count", "Copies to post", "Title"]

fn figures_of(issue: Issue) -> List<Text> {
  ["{issue.lineup.count(:full_ad)}", "{issue.job.order.posted_copies}", issue.title]
}

type Step = type_over | type_on | mistype | clear | enter | leave | undo | redo

// Keys and Enter are drawn more often, so that they often follow each other.
const steps: List<Step> = Step.all + [Step.enter, Step.undo, Step.undo, Step.undo, Step.redo]

test "the keys do what Undo and Redo do, unless an entry is open, and then touch only its text" {
  set_time_limit(120s)
  var rng = random.new(u64(each(0..12)))
  tab = open_empty()
  var at = rng.below(labels.size), is_open = false
  var issue = saved_issue(tab), past = List<Issue>(), future = List<Issue>()
  tab.focus(labels[at])
  for _ in 0..30 {
    step = steps[rng.below(steps.size)]
    label = labels[at]
    match step {
      :type_over => tab.type(label, "{1 + rng.below(4)}")
      :type_on => tab.press("1")
      :mistype => tab.type(label, "x")
      :clear => for key in ["control+a", "1", "backspace"] { tab.press(key) }
      :enter => tab.press("enter")
      :leave => {
        at = (at + 1) % labels.size
        tab.focus(labels[at])
      }
      :undo => tab.press("control+z")
      :redo => tab.press("control+shift+z")
    }

    is_refused = tab.count(css(".refusals p"), showing: "{labels[at]}:") > 0
    if step is :enter | :leave {
      is_open = false
      if saved_issue(tab) != issue {
        past.push(replace(edit issue, saved_issue(tab)))
        future.clear()
      }
    } else if step is not :undo | :redo {
      is_open = true
    } else if not is_open and not is_refused {
      if step == :undo and past.pop() is some(before) { future.push(replace(edit issue, before)) }
      if step == :redo and future.pop() is some(after) { past.push(replace(edit issue, after)) }
    }

    expect saved_issue(tab) == issue and tab.is_focused(labels[at])
    for place, figure in figures_of(issue) {
      if place != at or not (is_open or is_refused) {
        shown = tab.value(labels[place])
        expect shown == figure or (shown.to_int() is some(number) and "{number}" == figure)
      }
    }
  }
}
