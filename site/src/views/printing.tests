// What's printed, which is the summary and the bill on one sheet.
import test_tabs { BrowserTab, css, open_tab, wait }
import ../issue { Issue }
import ../job { Fold }
import ../kinds { Kind }
import ../lineup { Lineup }
import ./driving { enter, open_issue, open_widest_names }

with test_tabs

// Both A4 and Letter have this many pixels inside margins of an inch.
const sheet_width = 601
const sheet_height = 864

// Returns all that's printed, which has to fit one sheet and have no controls.
fn printout(tab: BrowserTab) -> Text {
  tab.resize(sheet_width, sheet_height)
  tab.set_printing(true)
  expect not tab.is_visible(css("button, input, select, svg"))
  expect not tab.overflows_horizontally(css("html"))
  box = tab.bounding_box(css(".app"))
  expect box.height <= F64(sheet_height)
  tab.texts(css("body")).join(" ")
}

// The words of the summary and the bill, as the screen has them.
fn summary_and_bill(tab: BrowserTab) -> Text {
  tab.texts(css(".summary, #bill")).join(" ").replace(" Fill the spare room", "")
}

test "the whole bill is printed from every view, without the catalog or the commands" {
  set_time_limit(120s)
  tab = open_tab("/")
  tab.resize(718, 1000)  // This is as wide as A4, inside its margins.
  figures = css(".receipt dt, .receipt dd, .room li")
  on_screen = tab.texts(figures)
  expect on_screen.size == 2 * 9 + 6

  controls = ["Add Giant maze", "Undo", "Fill the spare room", "See the bill"]
  for name in ["Pages", "Pieces", "Press sheets", "Price steps", "Order and prices"] {
    tab.click(name)
    expect controls.all(label => tab.is_visible(label))

    tab.set_printing(true)
    expect tab.texts(figures) == on_screen and not controls.any(label => tab.is_visible(label))
    bill = tab.bounding_box(css("#bill"))
    expect 0.0 <= bill.x and bill.x + bill.width <= 718.0
    expect not tab.overflows_horizontally(css("#bill"))
    expect not bill.overlaps(tab.bounding_box(css(".workbench")))
    tab.set_printing(false)
  }
}

test "the list of pieces isn't printed with the bill" {
  tab = open_tab("/")
  tab.click("Pieces")
  expect tab.texts(css("tbody tr")).size == 25
  tab.set_printing(true)
  expect tab.texts(css("tbody tr")).size == 0
}

test "every view prints just the summary and the bill, on one sheet" {
  set_time_limit(120s)
  tab = open_tab("/")
  expected = summary_and_bill(tab)
  tab.click(each("Pages", "Pieces", "Press sheets", "Price steps", "Order and prices"))
  expect printout(tab) == expected
}

test "eighteen free lots with the widest names are printed on the one sheet" {
  set_time_limit(120s)
  tab = open_widest_names()
  expected = summary_and_bill(tab)
  expect printout(tab) == expected
  expect not tab.overflows_horizontally(css(".room"))
}

// These leave seventeen lots, six with the widest names, and none.
test "the setters' fees are printed on the one sheet too, beside any lots" {
  set_time_limit(120s)
  tab = open_widest_names(paid: each(1, 12, 18))
  expected = summary_and_bill(tab)
  expect expected.contains("Setters' fees") and printout(tab) == expected
}

test "six lots with the widest names are printed on the one sheet, with no line for fees" {
  set_time_limit(120s)
  tab = open_widest_names(paid: 12)
  for name in tab.texts(css(".catalog strong"))[9..15] { tab.click("Remove {name}") }
  expected = summary_and_bill(tab)
  expect tab.count(css(".room li")) == 6 and not expected.contains("Setters' fees")
  expect printout(tab) == expected
}

test "like the button that it replaces, the reason for not filling isn't printed" {
  set_time_limit(120s)
  tab = open_tab("/")
  expected = summary_and_bill(tab)
  for name in tab.texts(css(".catalog strong"))[..6] { tab.click("Use for filling: {name}") }
  expect tab.is_visible(css(".unticked"))
  expect printout(tab) == expected
}

type Overlay = menu | closeup | tooltip | refusal | warning

test "nothing that comes up over the page is printed" {
  set_time_limit(120s)
  tab = open_tab("/")
  expected = summary_and_bill(tab)
  match Overlay.all[each(0..Overlay.all.size)] {
    :menu => tab.click("Issue")
    :closeup => tab.click("Garden maze 1")
    :tooltip => {
      tab.hover("Garden maze 1")
      wait(2s)
    }
    :refusal => enter(tab, "Giant maze count", each("999", "lots"))
    :warning => tab.store(:unsent, "issue", "damaged")
  }

  expect printout(tab) == expected
}

test "if there's no bill, printing gives just the reason" {
  set_time_limit(120s)
  var issue = Issue { title: "", lineup: Lineup([Kind.full_ad; 158]) }
  var reason = "This issue needs 161 pages, and the printer binds at most 160."
  if each(false, true) {
    for fold in Fold.all { issue.job.printer.offer(fold).is_offered = false }
    reason =
      "There's no bill, because the printer offers no batches. Tick one under Order and prices."
  }

  tab = open_issue(issue)
  for label in ["Order and prices", "Issue"] { tab.click(label) }
  expect tab.is_visible("Print the bill")
  expect printout(tab) == reason
}
