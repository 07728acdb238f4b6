import test_tabs { BrowserTab, css }
import ./driving { enter, open_settings }

with test_tabs

test "each field sets its own figure, and the bill follows" {
  tab = open_settings()
  entries = [
    ("Copies to post", "800"),
    ("Copies for shops", "200"),
    ("Paper weight g/m²", "100"),
    ("Plates $ each", "10.00"),
    ("Paper $ a kg", "2.000"),
    ("Presswork $ per 1,000", "50.00"),
    ("Stapling $ per 1,000", "33.00"),
    ("Staples hold up to pages", "20"),
    ("Gluing, if thicker $ per 1,000", "99.00"),
    ("Spoiled while running %", "10.00"),
    ("Basic postage $", "0.300"),
    ("That covers up to g", "25"),
    ("The wrapper weighs g", "5"),
    ("Each further step $", "0.250"),
    ("A step covers g", "7"),
  ]
  for (label, text) in entries { enter(tab, label, text) }
  enter(tab, "Title", " Brain Food ")
  tab.type("Page size", "Digest, 148 × 210 mm")
  tab.type("Inks", "Full color")

  for (label, text) in entries { expect tab.value(label) == text }
  expect tab.is_visible("Brain Food · 24 pages")

  // A sheet weighs 49.728 g. There are 500 + 250 good ones, and 350 + 225 spoiled. A copy weighs
  // 38 + 5 g, which is three steps over the basic postage.
  expect tab.texts(css(".charges dd"))
    == ["$160.00", "$74.59", "$57.19", "$66.25", "$34.00", "$99.00", "$840.00"]
}

test "the page size and the inks change the batches and the total" {
  tab = open_settings()
  tab.type("Page size", "Large, 210 × 297 mm")
  tab.type("Inks", "Black only")
  expect tab.texts(css(".summary h2, .total dd")) == ["24 pages in batches of 16 + 8", "$3,106.21"]

  tab.type("Page size", "Digest, 148 × 210 mm")
  tab.type("Inks", "Full color")
  expect tab.texts(css(".summary h2, .total dd")) == ["32 pages in one batch", "$2,867.47"]
}

test "a title is cut at 40 characters, and one of spaces is no title" {
  set_time_limit(120s)
  cut = "Puzzles for the Long Winter Evenings, Nu"
  heading = css(".receipt hgroup p")
  tab = open_settings()
  enter(tab, "Title", "Puzzles for the Long Winter Evenings, Number 12")
  expect tab.texts(heading) == ["{cut} · 24 pages"]

  enter(tab, "Title", "   ")
  expect tab.value("Title") == "" and tab.texts(heading) == ["24 pages"]
  tab.press("control+z")
  expect tab.value("Title") == cut and tab.texts(heading) == ["{cut} · 24 pages"]
}

test "the fields in a row line up, and each has its unit beside its figure" {
  tab = open_settings()
  (title, copies) = (tab.bounding_box("Title"), tab.bounding_box("Copies to post"))
  expect (title.y + title.height / 2.0 - copies.y - copies.height / 2.0).abs() < 1.0

  (weight, unit) =
    (tab.bounding_box("Paper weight g/m²"), tab.bounding_box(css(".unit", text: "g/m²")))
  expect unit.x >= weight.x + weight.width and unit.y < weight.y + weight.height
}

test "a batch's own prices change the mix" {
  tab = open_settings()
  enter(tab, "Spoiled in setup sheets (8-page batch)", "300")
  expect tab.is_visible("713 sheets, 43.122 kg at $1.40 a kg")
  enter(tab, "Folding $ per 1,000 (8-page batch)", "100")
  expect tab.texts(css(".summary h2")) == ["32 pages in one batch"]
}

test "only the batches that are ticked are used, and with none there's no bill" {
  tab = open_settings()
  for pages in [32, 16] { tab.click("{pages}-page batch") }
  expect tab.texts(css(".summary h2")) == ["24 pages in batches of 3 × 8"]

  for pages in [8, 4] { tab.click("{pages}-page batch") }
  expect tab.has_text(css(".workbench .alert"), "the printer offers no batches")
  expect tab.count(css(".total")) == 0 and tab.count(css(".free")) == 0

  tab.click("16-page batch")
  expect tab.texts(css(".summary h2")) == ["32 pages in batches of 16 + 16"]
}

test "with no batch ticked there's no download, but a count is still taken" {
  tab = open_settings()
  for pages in [32, 16, 8, 4] { tab.click("{pages}-page batch") }
  tab.click("Issue")
  expect tab.count(css(".receipt")) == 0
  expect tab.is_visible("Print the bill") and not tab.is_visible("Download the bill as CSV")
  tab.press("escape")

  enter(tab, "Giant maze count", "5")
  expect tab.value("Giant maze count") == "5" and tab.count(css(".refusals")) == 0
  tab.click("16-page batch")
  expect tab.texts(css(".summary h2, .total dd")) == ["32 pages in batches of 16 + 16", "$3,471.86"]
}

test "an entry that makes no sense changes nothing" {
  tab = open_settings()
  for text in ["", "-5", "lots", "2.5", "1000001"] { enter(tab, "Copies to post", text) }
  enter(tab, "A step covers g", "0")
  expect tab.texts(css(".total dd")) == ["$2,938.94"]
  expect tab.is_disabled("Undo")
}

test "an order for no copies has no cost per copy" {
  tab = open_settings()
  enter(tab, "Copies to post", "0")
  expect tab.is_visible("Average per copy")
  enter(tab, "Copies for shops", "0")
  expect tab.is_visible("Total") and not tab.is_visible("Average per copy")
}

test "12.5 copies are refused, with what to type" {
  tab = open_settings()
  enter(tab, "Copies to post", "12.5")
  expect tab.is_visible("Copies to post: Enter a whole number from 0 to 1,000,000.")
}

fn charges(tab: BrowserTab) -> List<Text> { tab.texts(css(".charges div")) }

test "postage can be in tenths of a cent, which are saved" {
  tab = open_settings()
  enter(tab, "Basic postage $", "0.523")
  if each(false, true) { tab.reload() }
  expect charges(tab)[6] == "Postage 3,000 copies of 54 g at $0.523 $1,569.00"
  expect tab.texts(css(".total dd")) == ["$2,947.94"]
}

test "postage is rounded once, for all the copies, and a half goes up" {
  tab = open_settings()
  enter(tab, "Basic postage $", "0.523")
  enter(tab, "That covers up to g", "50")
  enter(tab, "Each further step $", "0.112")
  enter(tab, "Copies to post", "3001")
  expect tab.texts(css(".summary h2")) == ["32 pages in one batch"]
  expect charges(tab)[6] == "Postage 3,001 copies of 69 g at $0.635 $1,905.64"
  expect tab.texts(css(".total dd")) == ["$3,192.89"]

  tab.click("Fill the spare room")
  expect tab.texts(css(".total dd")) == ["$3,192.89"]
}

test "spoilage takes two decimals, and paper three" {
  tab = open_settings()
  enter(tab, "Spoiled while running %", "2.5")
  expect charges(tab)[2..4] == [
    "Spoiled sheets 595 sheets, 35.985 kg at $1.40 a kg $50.38",
    "Presswork 4,345 sheets at $40.00 per 1,000 $173.80",
  ]
  expect tab.texts(css(".total dd")) == ["$2,936.70"]

  enter(tab, "Paper $ a kg", "1.385")
  expect charges(tab)[1..3] == [
    "Paper 3,750 sheets, 226.800 kg at $1.385 a kg $314.12",
    "Spoiled sheets 595 sheets, 35.985 kg at $1.385 a kg $49.84",
  ]
  expect tab.texts(css(".total dd")) == ["$2,932.76"]
}
