// Setters' fees, wherever the page takes or shows them.
import test_tabs { BrowserTab, css, open_tab }
import ../issue { sample }
import ../job { Usd }
import ./driving {
  choose, create, create_sudoku, downloaded_rows, enter, open_settings, redesign, saved_text,
  store_issue,
}

with test_tabs

// It has 5 Classic crosswords and 3 Jumbo crosswords.
fn open_filled() -> BrowserTab {
  tab = open_settings()
  tab.click("Fill the spare room")
  tab
}

fn set_fee(tab: BrowserTab, name: Str, fee: Str) { enter(tab, "{name} fee $ each", fee) }

fn set_two_fees(tab: BrowserTab) {
  set_fee(tab, "Classic crossword", "40")
  set_fee(tab, "Jumbo crossword", "125.50")
}

// The lines that follow Postage, and then the total.
fn foot(tab: BrowserTab) -> List<Text> { tab.texts(css(".charges div, .total dd"))[7..] }

test "the fees are the bill's last line, and are in its total" {
  set_time_limit(120s)
  tab = open_filled()
  expect foot(tab) == ["$2,938.94"]
  unchanged = css(".summary, .charges div:nth-child(-n+7)")
  before = tab.texts(unchanged)

  set_two_fees(tab)
  if each(false, true) { tab.reload() }
  expect foot(tab) == ["Setters' fees 8 puzzles $576.50", "$3,515.44"]
  expect before.size == 8 and tab.texts(unchanged) == before
  expect tab.texts(css(".totals div")) == ["Total $3,515.44", "Average per copy $0.70"]
  expect tab.is_visible("Advertisers pay you $1,237.50, which leaves $2,277.94 for sales to cover.")
  tab.resize(360, 740)
  expect tab.texts(css(".ticker p")) == ["$3,515.44 for 24 pages"]
}

test "the fees are in the CSV, Price steps and the printout" {
  set_time_limit(120s)
  tab = open_filled()
  set_two_fees(tab)
  expect downloaded_rows(tab)[6..] == [
    "Postage|3,000 copies of 54 g at $0.52|1560.00",
    "Setters' fees|8 puzzles|576.50",
    "Total|24 pages (16 + 8)|3515.44",
    "At no extra cost (any one lot)|No other puzzle fits|",
  ]
  expect tab.downloads()[0].text().lines().has("Setters' fees,8 puzzles,576.50")

  tab.click("Price steps")
  rows = tab.texts(css("tbody tr"))
  expect rows.has("24 16 + 8 54 g $3,515.44 $0.00 Best price")
  expect rows.has("32 32 69 g $3,753.43 +$237.99 Room to grow")

  tab.set_printing(true)
  expect foot(tab) == ["Setters' fees 8 puzzles $576.50", "$3,515.44"]
}

test "in Price steps, the fees are in every total, and are the top of every bar" {
  tab = open_tab("/")
  tab.click("Price steps")
  expect tab.count(css("figure .fees")) == 0

  // The sample has two, so the dearest bar becomes $5,000.00.
  var issue = copy sample
  issue.lineup.set_fee(:giant_maze, 508.78)
  store_issue(tab, issue)
  expect tab.texts(css("tbody tr"))[4..8] == [
    "20 16 + 4 46 g $3,849.98 −$106.52 Too few pages",
    "24 16 + 8 54 g $3,956.50 $0.00 Best price",
    "28 16 + 8 + 4 61 g $4,655.49 +$698.99 Thicker is a better buy",
    "32 32 69 g $4,194.49 +$237.99 Room to grow",
  ]
  expect tab.attribute(css(".bar[data-verdict=chosen]"), "data-tip") == "$3,956.50"
  expect tab.count(css(".bar .fees")) == 10 and tab.has_text(css("figure"), "Setters' fees")
  for (part, height) in [("printing", "23.1%"), ("postage", "31.2%"), ("fees", "20.4%")] {
    expect tab.attribute(css(".bar[data-verdict=chosen] .{part}"), "style") == "height: {height};"
  }
}

// Each row's name and share.
fn shares_shown(tab: BrowserTab) -> List<(Text, Usd)> {
  tab.texts(css("tbody td")).chunks(5).list().map(cells => {
    (cells[0], Usd.read(cells[3].replace("$", "")) else panic("it's an amount"))
  })
}

test "in Pieces, each puzzle bears its own fee" {
  set_time_limit(120s)
  tab = open_filled()
  set_two_fees(tab)
  tab.click("Pieces")
  expect tab.has_text(css(".hint"), "Each puzzle bears its own fee. The rest of the bill is shared")
  var shares = shares_shown(tab)
  tab.click("Next page")
  shares += shares_shown(tab)
  expect shares.size == 31 and shares.sum(row => row.1) == 3515.44

  expected: List<(Text, Int, Usd)> = [
    ("Jumbo crossword", 3, 336.05),
    ("Classic crossword", 5, 145.28),
    ("Giant maze", 3, 175.46),
    ("Full-page ad", 1, 140.37),
  ]
  for (name, count, share) in expected {
    expect shares.count(row => row.0.starts_with(name) and (row.1 - share).units.abs() <= 1)
      == count
  }
}

test "a fee is one step of Undo, and the line goes with the last of them" {
  set_time_limit(120s)
  tab = open_filled()
  set_two_fees(tab)
  tab.click("Undo")
  expect foot(tab) == ["Setters' fees 5 puzzles $200.00", "$3,138.94"]
  expect tab.value("Jumbo crossword fee $ each") == "0.00"
  set_fee(tab, "Classic crossword", "0")
  expect foot(tab) == ["$2,938.94"]
}

test "a fee is from 0 to 100,000 in whole cents, and no advertisement has one" {
  set_time_limit(120s)
  tab = open_filled()
  for text in ["-1", "0.125", "100000.01", "ten", ""] {
    set_fee(tab, "Jumbo crossword", text)
    expect tab.is_visible(
      "Jumbo crossword fee $ each: Enter a price from 0 to 100,000, with at most 2 decimals."
    )
    expect foot(tab) == ["$2,938.94"]
    tab.click("Dismiss")
  }

  set_fee(tab, "Jumbo crossword", "100000")
  expect foot(tab) == ["Setters' fees 3 puzzles $300,000.00", "$302,938.94"]

  create(tab, "Double ad", "Advertisement", "2-page spread")
  expect tab.texts(css(".settings label")).filter(label => label.contains(" fee "))
    == tab.texts(css(".catalog strong"))[..6].map(name => "{name} fee $ each")
}

test "a kind of one's own keeps its fee through a new name, until it stops being a puzzle" {
  set_time_limit(120s)
  tab = open_filled()
  create_sudoku(tab)
  set_fee(tab, "Sudoku", "15")
  expect foot(tab) == ["$2,938.94"]

  twelve: List<Text> = ["Setters' fees 12 puzzles $180.00", "$3,356.93"]
  enter(tab, "Sudoku count", "12")
  expect foot(tab) == twelve and tab.is_visible("32 pages in one batch")

  redesign(tab, "Sudoku", "Name", "Number place")
  expect foot(tab) == twelve and tab.is_visible("32 pages in one batch")
  expect tab.value("Number place fee $ each") == "15.00"

  redesign(tab, "Number place", "Type", "Editorial")
  expect foot(tab) == ["$3,176.93"] and not tab.is_visible("Number place fee $ each")
  tab.click("Undo")
  expect foot(tab) == twelve
}

test "a fee goes to its own kind, even if another tab has changed that and this one hasn't heard" {
  tab = open_settings()
  create_sudoku(tab)
  saved = saved_text(tab)
  (before, after, is_kept) = each(
    (`"half"`, `"spread"`, true),
    (`{"puzzle":"nine"}`, `"editorial"`, false),
    ("Sudoku", "Samurai", false),
  )
  theirs = saved.replace(before, after)
  tab.store(:unsent, "issue", theirs, is_heard: false)
  enter(tab, "Sudoku fee $ each", "15")
  expect tab.is_visible("Sudoku fee $ each") == is_kept and tab.count(css(".alert")) == 0
  if is_kept {
    expect tab.has_text(css(".catalog"), "2-page spread")
    expect tab.texts(css(".outlook")).last() == "Next adds $15.00"
  } else {
    expect tab.stored(:unsent, "issue") == theirs
  }
}

test "the fees outlast the pieces" {
  set_time_limit(120s)
  tab = open_settings()
  set_two_fees(tab)
  choose(tab, "Remove every piece")
  expect tab.count(css(".charges div")) == 7
  choose(tab, "Use the sample's pieces")
  expect foot(tab) == ["Setters' fees 6 puzzles $411.00", "$3,349.94"]
}

test "a puzzle with a fee isn't called free, and filling leaves the total alone" {
  set_time_limit(120s)
  tab = open_settings()
  set_two_fees(tab)
  expect tab.texts(css(".outlook"))[..3]
    == ["8 more for free", "Next adds $40.00", "Next adds $125.50"]
  expect tab.texts(css(".room li"))
    == ["8 × Mini crossword", "10 × Pocket maze", "5 × Garden maze", "2 × Giant maze"]
  expect downloaded_rows(tab)[9..].map(row => row.cut('|').1 else "") == [
    "8 more: Mini crossword|",
    "10 more: Pocket maze|",
    "5 more: Garden maze|",
    "2 more: Giant maze|",
  ]

  tab.click("Fill the spare room")
  expect tab.is_visible("Spare 0")
  expect foot(tab) == ["Setters' fees 6 puzzles $411.00", "$3,349.94"]
}

test "the bill doesn't say that nothing fits, when a puzzle with a fee does" {
  set_time_limit(120s)
  tab = open_settings()
  for name in tab.texts(css(".catalog strong"))[..5] { set_fee(tab, name, "1") }
  tab.click("Use for filling: Giant maze")
  expect tab.has_text(css(".room"), "Only unticked puzzles fit for free. To fill")

  set_fee(tab, "Giant maze", "1")
  expect tab.texts(css(".room"))
    == ["At no extra cost Only puzzles with a fee fit in these pages with their answers."]
  expect downloaded_rows(tab)[9..]
    == ["At no extra cost (any one lot)|Only puzzles with a fee fit|"]
}

test "dropping a puzzle saves its fee, beside any pages" {
  set_time_limit(120s)
  tab = open_settings()
  set_two_fees(tab)
  set_fee(tab, "Mini crossword", "7")
  tab.click("Pieces")
  (name, saved, total) =
    each(("Mini crossword 1", "$7.00", "$3,370.94"), ("Jumbo crossword 1", "$232.02", "$3,145.92"))
  tab.click(name)
  expect tab.has_text(css(".facts"), "Dropping it would save {saved}.")
  tab.click("Drop it")
  expect tab.texts(css(".total dd")) == [total]
}
