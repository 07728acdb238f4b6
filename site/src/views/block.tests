import test_tabs { BrowserTab, css, wait }
import ../issue { Issue }
import ../kinds { Density, Design, Kind }
import ../specimens { anagram, double_ad, letters, lineup_of, monster, sudoku }
import ./driving { open_issue }

with test_tabs

fn open_pieces(kinds: [Kind]) -> BrowserTab {
  open_issue(Issue { title: "", lineup: lineup_of(kinds) })
}

test "each block gives its name and type, in Pages and on the press sheets" {
  tab = open_pieces([:own(sudoku), :own(double_ad), :own(letters)])
  blocks = tab.texts(css(".block"))
  expect blocks == [
    "Sudoku 1 Puzzle", "Double ad 1 Advertisement", "Double ad 1 Advertisement",
    "Letters 1 Editorial", "Sudoku 1",  // A ninth has room for just its name.
  ]
  expect tab.texts(css("[data-role=answers] .block.answer")) == ["Sudoku 1"]
  expect tab.attribute(css("[data-page='5'] .tile"), "aria-label") == "Double ad 1, continued"

  tab.click("Press sheets")
  expect tab.texts(css(".block")).sorted() == blocks.sorted()
}

// Expects one thing to be drawn at this share of another's area.
fn expect_share(tab: BrowserTab, part: Str, whole: Str, share: F64) {
  (small, large) = (tab.bounding_box(part), tab.bounding_box(whole))
  expect (small.width * small.height / (large.width * large.height) - share).abs() < 0.003
}

test "on a phone, a piece and every size of answer are drawn at their share of a page" {
  set_time_limit(120s)
  kinds = Density.all.map(density => {
    Kind.own(Design { ..anagram, name: "By {density.count}", purpose: :puzzle(density) })
  })

  tab = open_pieces(kinds + [Kind.own(letters)])
  tab.resize(360, 740)
  wait(1s)
  expect_share(tab, "By 1 1", "Letters 1", 0.125)
  for count in [1, 2, 3, 4, 6, 8, 9, 12, 16] {
    expect_share(tab, "Answer to By {count} 1", "Letters 1", 1.0 / F64(count))
  }
}

test "the halves of a spread meet at the spine" {
  tab = open_pieces([:own(monster)])
  tab.resize(each(360, 1280), 740)
  wait(1s)
  (left, right) = (tab.bounding_box("Monster 1"), tab.bounding_box("Monster 1, continued"))
  expect (left.x + left.width - right.x).abs() < 1.0 and (left.y - right.y).abs() < 1.0
}

test "a piece is listed by name, and opens with its answer" {
  tab = open_pieces([:own(sudoku), :own(letters)])
  tab.click("Pieces")

  // They take 11/18 of a page and 18/18, and the total is $2,260.51.
  expect tab.texts(css("tbody tr")) == ["Sudoku 1 3 7 $857.43", "Letters 1 4 $1,403.08"]
  tab.click("Sudoku 1")
  expect tab.texts(css("dialog h2, dialog .block")) == ["Sudoku 1", "Sudoku 1 Puzzle"]
  tab.click("Show the answer")
  expect tab.texts(css("dialog .block")) == ["Sudoku 1 Answer"]
}

test "a spread gives both its pages" {
  tab = open_pieces([:own(monster)])
  tab.click("Pieces")
  expect tab.texts(css("tbody tr")) == ["Monster 1 4–5 7 $2,260.51"]
  tab.click("Monster 1")
  expect tab.has_text(css(".facts"), "On pages 4–5, with its answer on page 7.")
}
