import ./specimens { Sketch, kakuro, lineup_of, sudoku, word_search }

test "a small piece goes back to fill an earlier gap" {
  plan = Flatplan(Lineup([:mini_crossword, :giant_maze, :half_ad, :pocket_maze]), 8)
  expect plan.roles
    == [:front_cover, :contents, :body, :body, :spare, :spare, :answers(:plain), :back_cover]
  expect plan.placed.map(it => (it.slot.page, it.slot.row, it.slot.column))
    == [(3, 0, 0), (4, 0, 0), (3, 2, 0), (3, 0, 2)]
}

// Marks a slot's cells as used, and expects them to be on the page and empty.
fn occupy(edit used: Set<(Int, Int, Int)>, slot: Slot, rows: Int, columns: Int) {
  for row in slot.row..slot.row + slot.rows {
    for column in slot.column..slot.column + slot.columns {
      expect 0 <= row < rows and 0 <= column < columns
      expect not used.has((slot.page, row, column))
      used.add((slot.page, row, column))
    }
  }
}

test "every piece and solution has its own space, in the pages counted for it" (
  sketch: Sketch,
  spare: u8,
) {
  lineup = sketch.lineup()
  plan = Flatplan(lineup, lineup.pages_needed() + spare)
  expect plan.placed.map(placed => placed.piece) == lineup.pieces

  var used = Set<(Int, Int, Int)>()
  for placed in plan.placed {
    kind = placed.piece.kind
    expect placed.slot.cells() == kind.share().cells and plan.roles[placed.slot.page - 1] == :body
    occupy(edit used, placed.slot, 4, 4)

    expect (placed.answer is not none) == kind.is_puzzle()
    answer = placed.answer else continue
    to_a_page = kind.answer()?.count else panic("it's a puzzle")
    (grid, rows, columns) = match to_a_page {
      9 => (Grid.ninths, 12, 12)
      3 | 6 | 12 => (Grid.thirds, 12, 4)
      else => (Grid.plain, 4, 4)
    }

    expect answer.cells() * to_a_page == rows * columns
    expect plan.roles[answer.page - 1] == :answers(grid)
    occupy(edit used, answer, rows, columns)
  }
}

test "pieces are numbered within their kind" {
  plan = Flatplan(Lineup([:half_ad, :pocket_maze, :half_ad, :garden_maze]), 8)
  expect plan.placed.map(it => it.name())
    == ["Half-page ad 1", "Pocket maze 1", "Half-page ad 2", "Garden maze 1"]
}

test "each grid has its own answer pages, in order" {
  lineup = lineup_of([:own(sudoku), :own(word_search), :mini_crossword, :own(kakuro)])
  expect Flatplan(lineup, 8).placed.filter_map(it => it.answer?.page) == [7, 6, 5, 6]
}
