import test_tabs { becomes_true, css, open_tab, wait }
import ./driving {
  add, bill, choose, create, create_sudoku, on_page, outlook, page_split, piece_count,
}

with test_tabs

test "the flatplan shows each piece on its page, and each answer in the back" {
  tab = open_tab("/")
  expect tab.count(css("[data-page]")) == 24
  expect piece_count(tab) == 28
  expect tab.count(css("[data-role=answers] .tile")) == 22
  expect tab.texts(css("[data-role=spare] figcaption")) == ["17 Spare", "18 Spare", "19 Spare"]
  expect tab.is_visible("22 puzzles")

  tab.click("Add Giant maze")
  expect tab.attribute(css("[data-page='17'] .tile"), "aria-label") == "Giant maze 3"
  expect tab.attribute(css("[data-page='23'] .tile"), "aria-label") == "Answer to Giant maze 3"
  expect tab.attribute(css("[data-page='23'] .walls"), "d")
    == tab.attribute(css("[data-page='17'] .walls"), "d")
  expect tab.count(css("[data-page='23'] .route")) == 1
  expect tab.count(css("[data-role=body] .route")) == 0
}

test "pointing at a puzzle lights up its answer" {
  tab = open_tab("/")
  tab.hover("Garden maze 2")
  expect tab.attribute(css("[data-role=answers] .lit"), "aria-label") == "Answer to Garden maze 2"
}

test "pieces are drawn at their share of the page, and the bill is a tap away" {
  tab = open_tab("/")
  tab.resize(360, 740)
  wait(1s)
  (top, left, right) = (
    tab.bounding_box("Garden maze 1"),
    tab.bounding_box("Mini crossword 1"),
    tab.bounding_box("Quarter-page ad 1"),
  )
  expect (top.width - 2.0 * left.width).abs() < 1.0 and (top.height - left.height).abs() < 1.0
  expect (left.y - top.y - top.height).abs() < 1.0 and (right.x - left.x - left.width).abs() < 1.0

  tab.click("See the bill")
  expect becomes_true(3s, () => tab.bounding_box(css("#bill")).y.abs() < 100.0)
}

test "no piece or solution is drawn over another, or off its page" {
  set_time_limit(120s)
  tab = open_tab("/")
  wait(1s)
  for number in [4, 20, 21] {
    page = tab.bounding_box(css("[data-page='{number}'] .page"))
    count = tab.count(css("[data-page='{number}'] .tile"))
    expect count >= 3

    tiles = List.filled_by(
      count,
      at => tab.bounding_box(css("[data-page='{number}'] .tile:nth-of-type({at + 1})")),
    )
    for at, tile in tiles {
      expect page.x <= tile.x and tile.x + tile.width <= page.x + page.width
      expect page.y <= tile.y and tile.y + tile.height <= page.y + page.height
      for other in tiles[..at] {
        across = min(tile.x + tile.width, other.x + other.width) - max(tile.x, other.x)
        down = min(tile.y + tile.height, other.y + other.height) - max(tile.y, other.y)
        expect across < 0.5 or down < 0.5
      }
    }
  }
}

test "answers share a page only with those of their own grid" {
  set_time_limit(120s)
  tab = open_tab("/")
  create_sudoku(tab)
  create(tab, "Word search", "Puzzle", "1 page", answers: "6")
  create(tab, "Kakuro", "Puzzle", "1/4 page", answers: "12")
  choose(tab, "Remove every piece")
  for name in ["Mini crossword", "Sudoku", "Word search"] { add(tab, name) }
  expect bill(tab) == "8 pages, $2,260.51"
  expect on_page(tab, 5) == ["Answer to Mini crossword 1"]
  expect on_page(tab, 6) == ["Answer to Word search 1"]
  expect on_page(tab, 7) == ["Answer to Sudoku 1"]

  expect outlook(tab, "Kakuro") == "1 more for free"
  add(tab, "Kakuro")
  expect on_page(tab, 6) == ["Answer to Word search 1", "Answer to Kakuro 1"]
}

test "spreads alone leave page 3 empty, until another piece takes it" {
  set_time_limit(120s)
  tab = open_tab("/")
  create(tab, "Monster", "Puzzle", "2-page spread", answers: "1")
  choose(tab, "Remove every piece")
  add(tab, "Monster", count: 3)
  expect on_page(tab, 3).is_empty()
  for (number, left) in [(1, 4), (2, 6), (3, 8)] {
    expect on_page(tab, left) == ["Monster {number}"]
    expect on_page(tab, left + 1) == ["Monster {number}, continued"]
  }

  expect page_split(tab) == ["7", "3", "3"] and bill(tab) == "16 pages, $2,463.43"
  expect outlook(tab, "Monster") == "1 more for free"
  expect outlook(tab, "Full-page ad") == "4 more for free"

  add(tab, "Full-page ad")
  expect on_page(tab, 3) == ["Full-page ad 1"] and page_split(tab) == ["7", "3", "3"]
}
