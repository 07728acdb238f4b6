// The flatplan, which is a publisher's map of what goes on each page.
import ./answers { is_in_grid, place_answers }
import ./body { are_clear, has_size, last_page, place_pieces }
import ./kinds { Density, Extent, Grid }
import ./lineup { Lineup, Piece, answer_pages_for, body_pages_for, grid_pages_for }
import ./packing { Slot, are_apart }

pub type Role = front_cover | contents | body | spare | answers(Grid) | back_cover

// `number` counts the pieces of the same kind, so that each has a name.
pub data Placed { piece: Piece, number: Int, slot: Slot, answer: Slot? }

pub fn Placed.name(self) -> Text { "{@piece.kind.label()} {@number}" }

pub fn Placed.pages(self) -> Text {
  if @piece.kind.is_spread() { "{@slot.page}–{@slot.page + 1}" } else { "{@slot.page}" }
}

// No two pieces overlap, and no two solutions do.
pub spec fn none_overlap(placed: [Placed]) -> Bool {
  every later in 0..placed.size {
    every earlier in 0..later {
      are_clear(placed[earlier].slot, placed[later].slot)
        and if placed[earlier].answer is some(a) and placed[later].answer is some(b) {
          are_apart(a, b)
        }
    }
  }
}

// Pages are numbered from 1, so the first of the `roles` is that of page 1.
pub data Flatplan { roles: List<Role>, placed: List<Placed> }

// The slot has this size, and lies within the pages that are kept for the pieces.
pub spec fn Flatplan.holds(self, slot: Slot, size: Extent) -> Bool {
  has_size(slot, size)
    and 1 <= slot.page <= last_page(slot) <= @roles.size
    and @roles[slot.page - 1] == :body
    and @roles[last_page(slot) - 1] == :body
}

// The slot is just the share of a page that such an answer takes, on a page of its own grid.
pub spec fn Flatplan.holds_answer(self, slot: Slot, density: Density) -> Bool {
  is_in_grid(slot, density.grid)
    and slot.area() * density.count == density.grid.cells()
    and 1 <= slot.page <= @roles.size
    and @roles[slot.page - 1] == :answers(density.grid)
}

// The grids follow one another, and the last ends just before the back cover.
pub spec fn first_page_of(grid: Grid, pieces: [Piece], pages: Int) -> Int {
  match grid {
    :plain => pages - answer_pages_for(pieces)
    :thirds => pages - grid_pages_for(pieces, :thirds) - grid_pages_for(pieces, :ninths)
    :ninths => pages - grid_pages_for(pieces, :ninths)
  }
}

// The spare pages go between the body and the answers, so that the answers stay in the back.
pub fn Flatplan.new(lineup: Lineup, pages: Int) -> Flatplan {
  require pages >= lineup.pages_needed()
  claim result.roles.size == pages

  // Every piece is drawn at its full size in the body, and every puzzle's solution among the
  // answers.
  claim result.placed.map(it => it.piece) == lineup.pieces
  claim every it in result.placed { result.holds(it.slot, it.piece.kind.size()) }
  claim every it in result.placed {
    match it.answer {
      some(slot) => it.piece.kind.answer() is some(density) and result.holds_answer(slot, density)
      none => not it.piece.kind.is_puzzle()
    }
  }

  claim none_overlap(result.placed)

  // The answer pages are the last before the back cover.
  spec answer_pages = answer_pages_for(lineup.pieces)
  claim every grid: Grid {
    every at in 0..pages {
      (result.roles[at] == :answers(grid))
        == (0
          <= at + 1 - first_page_of(grid, lineup.pieces, pages)
          < grid_pages_for(lineup.pieces, grid))
    }
  }

  // The covers and the contents keep their pages, and just the pages that nothing needs are spare.
  spec body_pages = body_pages_for(lineup.pieces)
  claim result.roles[0] == :front_cover
    and result.roles[1] == :contents
    and result.roles[pages - 1] == :back_cover
  claim every at in 0..pages {
    (result.roles[at] == :spare) == (2 + body_pages <= at < pages - 1 - answer_pages)
  }

  space = lineup.space()
  var roles: List<Role> = [:front_cover, :contents]
  roles.grow_by(space.body_pages(), :body)
  roles.grow_by(pages - space.pages(), :spare)

  pieces = lineup.pieces
  var answers = List<List<Slot?>>()
  for grid in Grid.all {
    answers.push(place_answers(pieces, grid, roles.size + 1))
    roles.grow_by(space.grid_pages(grid), :answers(grid))
  }

  roles.push(:back_cover)

  slots = place_pieces(pieces)
  placed = List.filled_by(pieces.size, at => {
    piece = pieces[at]
    Placed {
      piece,
      number: pieces[..at].count(earlier => earlier.kind == piece.kind) + 1,
      slot: slots[at],
      answer: if piece.kind.answer() is some(density) {
        answers[Int(density.grid)][at]
      } else {
        none
      },
    }
  })

  Flatplan { roles, placed }
}
