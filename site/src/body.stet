// Lays out the pieces. After page 3, the body's pages face each other in pairs. A spread takes the
// next pair, and the other pieces open a pair whenever they run out of room. If they need only one
// page of their last pair, that page moves to the end, so that it leaves none empty.
import ./kinds { Extent, cells_of, page_cells }
import ./lineup { Piece, body_pages_for, pages_for }
import ./packing { Slot, are_apart, pack }

// The body follows the front cover and the contents.
const first_page = 3

// A spread's slot is two pages wide, and runs on from its own page to the next.
spec fn is_spread(slot: Slot) -> Bool { slot.columns == 8 }

pub spec fn last_page(slot: Slot) -> Int {
  if is_spread(slot) { slot.page + 1 } else { slot.page }
}

// The slot has all the cells that this size takes. A spread has an even page and the next.
pub spec fn has_size(slot: Slot, size: Extent) -> Bool {
  if size == :spread {
    slot.page % 2 == 0
      and slot.row == 0
      and slot.column == 0
      and slot.rows == 4
      and slot.columns == 8
  } else {
    slot.is_on_its_page() and slot.area() == size.cells
  }
}

// They have no cell in common, and nothing shares either page of a spread.
pub spec fn are_clear(a: Slot, b: Slot) -> Bool {
  if is_spread(a) or is_spread(b) {
    last_page(a) < b.page or last_page(b) < a.page
  } else {
    are_apart(a, b)
  }
}

pub fn place_pieces(pieces: [Piece]) -> List<Slot> {
  claim result.size == pieces.size
  claim every at in 0..pieces.size { has_size(result[at], pieces[at].kind.size()) }
  claim every slot in result {
    first_page <= slot.page and last_page(slot) < first_page + body_pages_for(pieces)
  }

  claim every later in 0..result.size {
    every earlier in 0..later { are_clear(result[earlier], result[later]) }
  }

  packed = pack(pieces.map(piece => piece.kind.size().share))
  folios = number_pages(pieces)
  var slots = List<Slot>(), spreads = 0
  for found in packed {
    if found is some(slot) {
      slots.push(Slot { ..slot, page: folios.singles[slot.page] })
    } else {
      slots.push(Slot { page: folios.spreads[spreads], row: 0, column: 0, rows: 4, columns: 8 })
      spreads += 1
    }
  }

  slots
}

// The number of each page that the other pieces were packed on, and of each spread's left page.
type Folios { singles: List<Int>, spreads: List<Int> }

fn number_pages(pieces: [Piece]) -> Folios {
  wanted = pieces.sum(piece => cells_of(piece.kind.size().share)).ceil_div(page_cells)
  var singles: List<Int> = [first_page], spreads = List<Int>()
  var next = first_page + 1, cells = 0
  for piece in pieces {
    cells += cells_of(piece.kind.size().share)
    if piece.kind.is_spread() {
      spreads.push(next)
      next += 2
    } else if cells > singles.size * page_cells and singles.size + 2 <= wanted {
      singles.push(next)
      singles.push(next + 1)
      next += 2
    }
  }

  if singles.size < wanted { singles.push(next) }
  Folios { singles, spreads }
}
