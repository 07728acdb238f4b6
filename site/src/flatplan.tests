import ./issue { sample }
import ./kinds { Kind }
import ./specimens { Fees, Sketch, kakuro, lineup_of, monster, sudoku, with_fees, word_search }

test "a small piece goes back to fill an earlier gap" {
  plan = Flatplan(Lineup([:mini_crossword, :giant_maze, :half_ad, :pocket_maze]), 8)
  expect plan.roles
    == [:front_cover, :contents, :body, :body, :spare, :spare, :answers(:plain), :back_cover]
  expect plan.placed.map(it => (it.slot.page, it.slot.row, it.slot.column))
    == [(3, 0, 0), (4, 0, 0), (3, 2, 0), (3, 0, 2)]
}

// Marks a slot's cells as used, and expects them to be on the page and empty.
fn occupy(edit used: Set<(Int, Int, Int)>, slot: Slot, rows: Int, columns: Int) {
  for row in slot.row..slot.row + slot.rows {
    for column in slot.column..slot.column + slot.columns {
      expect 0 <= row < rows and 0 <= column < columns
      expect not used.has((slot.page, row, column))
      used.add((slot.page, row, column))
    }
  }
}

test "every piece and solution has its own space, in the pages counted for it" (
  sketch: Sketch,
  spare: u8,
) {
  lineup = sketch.lineup()
  plan = Flatplan(lineup, lineup.pages_needed() + spare)
  expect plan.placed.map(placed => placed.piece) == lineup.pieces

  var used = Set<(Int, Int, Int)>()
  for placed in plan.placed {
    kind = placed.piece.kind
    expect placed.slot.cells() == kind.size().cells and plan.roles[placed.slot.page - 1] == :body
    if kind.size() == :spread {
      left = placed.slot.page
      expect left % 2 == 0 and plan.roles[left] == :body
      for page in [left, left + 1] {
        occupy(edit used, Slot { ..placed.slot, page, columns: 4 }, 4, 4)
      }
    } else {
      occupy(edit used, placed.slot, 4, 4)
    }

    expect (placed.answer is not none) == kind.is_puzzle()
    answer = placed.answer else continue
    to_a_page = kind.answer()?.count else panic("it's a puzzle")
    (grid, rows, columns) = match to_a_page {
      9 => (Grid.ninths, 12, 12)
      3 | 6 | 12 => (Grid.thirds, 12, 4)
      else => (Grid.plain, 4, 4)
    }

    expect answer.cells() * to_a_page == rows * columns
    expect plan.roles[answer.page - 1] == :answers(grid)
    occupy(edit used, answer, rows, columns)
  }
}

test "fees don't change the layout" (sketch: Sketch, fees: Fees, spare: u8) {
  lineup = sketch.lineup()
  pages = lineup.pages_needed() + spare
  expect Flatplan(with_fees(lineup, fees), pages) == Flatplan(lineup, pages)
}

test "pieces are numbered within their kind" {
  plan = Flatplan(Lineup([:half_ad, :pocket_maze, :half_ad, :garden_maze]), 8)
  expect plan.placed.map(it => it.name())
    == ["Half-page ad 1", "Pocket maze 1", "Half-page ad 2", "Garden maze 1"]
}

test "each grid has its own answer pages, in order" {
  lineup = lineup_of([:own(sudoku), :own(word_search), :mini_crossword, :own(kakuro)])
  expect Flatplan(lineup, 8).placed.filter_map(it => it.answer?.page) == [7, 6, 5, 6]
}

// Returns the page that each piece starts on, and how many pages they take.
fn body_of(kinds: [Kind]) -> (List<Int>, Int) {
  plan = Flatplan(lineup_of(kinds), 32)
  (plan.placed.map(it => it.slot.page), plan.roles.count(role => role == :body))
}

test "page 3 stays empty only if every piece is a spread" {
  spread = Kind.own(monster)
  expect body_of([spread, spread]) == ([4, 6], 5)
  expect body_of([spread, spread, :quarter_ad]) == ([4, 6, 3], 5)
  expect body_of([]) == ([], 0)
}

test "pieces keep their order, unless a spread would then cost an empty page" {
  spread = Kind.own(monster)
  expect body_of([:full_ad, spread, :full_ad]) == ([3, 4, 6], 4)
  expect body_of([:full_ad, :full_ad, :full_ad, spread]) == ([3, 4, 5, 6], 5)
  expect body_of([:full_ad, :half_ad, spread]) == ([3, 6, 4], 4)
  expect body_of([:full_ad, :half_ad, spread, :full_ad, :half_ad]) == ([3, 4, 6, 5, 4], 5)
}

fn corner(slot: Slot) -> Text { "{slot.page}:{slot.row}{slot.column}" }

test "the sample is laid out as it was by the last build that had only nine kinds" {
  corners = Flatplan(sample.lineup, 24).placed.map(it => {
    if it.answer is some(answer) { "{corner(it.slot)}/{corner(answer)}" } else { corner(it.slot) }
  })

  expect corners == [
    "3:00/20:00", "4:00/20:20", "4:20/20:30", "4:22", "5:00/20:22", "6:00/21:00",
    "6:20/21:02", "6:22/21:03", "7:00", "8:00/21:12", "8:20/21:20", "9:00/21:22",
    "9:02/21:32", "9:20", "10:00/22:00", "11:00/22:20", "11:20", "11:22/22:30",
    "12:00/22:22", "12:20/23:00", "13:00/23:02", "14:00", "14:20/23:20", "15:00/21:33",
    "15:02/23:10", "15:20", "15:22/23:22", "16:00/23:32",
  ]
}
