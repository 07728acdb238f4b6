// Lays out the pieces. After page 3, the body's pages face each other in pairs. A spread takes the
// next pair, and the other pieces open a pair whenever they run out of room. If they need only one
// page of their last pair, that page moves to the end, so that it leaves none empty.
import ./kinds { Extent, cells_of, page_cells }
import ./lineup { Piece, body_pages_for, pages_for }
import ./packing { Slot, are_apart, pack }

// The body follows the front cover and the contents.
const first_page = 3

// A spread's slot is two pages wide, and runs on from its own page to the next.
spec fn is_spread(slot: Slot) -> Bool { slot.columns == 8 }

pub spec fn last_page(slot: Slot) -> Int {
  if is_spread(slot) { slot.page + 1 } else { slot.page }
}

// The slot has all the cells that this size takes. A spread has an even page and the next.
pub spec fn has_size(slot: Slot, size: Extent) -> Bool {
  if size == :spread {
    slot.page % 2 == 0
      and slot.row == 0
      and slot.column == 0
      and slot.rows == 4
      and slot.columns == 8
  } else {
    slot.is_on_its_page() and slot.area() == size.cells
  }
}

// They have no cell in common, and nothing shares either page of a spread.
pub spec fn are_clear(a: Slot, b: Slot) -> Bool {
  if is_spread(a) or is_spread(b) {
    last_page(a) < b.page or last_page(b) < a.page
  } else {
    are_apart(a, b)
  }
}

pub fn place_pieces(pieces: [Piece]) -> List<Slot> {
  claim result.size == pieces.size
  claim every at in 0..pieces.size { has_size(result[at], pieces[at].kind.size()) }
  claim every slot in result {
    first_page <= slot.page and last_page(slot) < first_page + body_pages_for(pieces)
  }

  claim every later in 0..result.size {
    every earlier in 0..later { are_clear(result[earlier], result[later]) }
  }

  packed = pack(pieces.map(piece => piece.kind.size().share))
  folios = number_pages(pieces)
  proof count_pages(pieces)
  prove every at in 0..pieces.size {
    match packed[at] {
      some(slot) => has_size(slot, pieces[at].kind.size())
        and not pieces[at].kind.is_spread()
        and 0 <= slot.page < folios.singles.size
      none => pieces[at].kind.is_spread()
    }
  }

  var slots = List<Slot>(), spreads = 0
  for at, found in packed {
    invariant slots.size == at and spreads == spread_count(pieces[..at])
    invariant every done in 0..at { has_size(slots[done], pieces[done].kind.size()) }
    invariant every slot in slots { first_page <= slot.page and last_page(slot) < folios.next() }
    invariant every done in 0..at { folios.has_set(slots[done], packed[done], spreads) }

    // Nothing that's been placed so far overlaps.
    invariant every later in 0..at {
      every earlier in 0..later { are_clear(slots[earlier], slots[later]) }
    }

    slot = if found is some(single) {
      Slot { ..single, page: folios.singles[single.page] }
    } else {
      Slot { page: folios.spreads[spreads], row: 0, column: 0, rows: 4, columns: 8 }
    }

    prove every done in 0..at { are_clear(slots[done], slot) }
    slots.push(slot)
    if found is none { spreads += 1 }
  }

  slots
}

// The number of each page that the other pieces were packed on, and of each spread's left page.
type Folios { singles: List<Int>, spreads: List<Int> }

// No page is skipped, so this is the first that hasn't been given out.
fn Folios.next(self) -> Int { first_page + @singles.size + 2 * @spreads.size }

// No page has been given out twice, and each spread starts on an even one.
spec fn Folios.are_sound(self) -> Bool {
  is_rising(@singles)
    and is_rising(@spreads)
    and (every page in @singles { first_page <= page < @next() })
    and (every left in @spreads { left % 2 == 0 and first_page <= left and left + 1 < @next() })
    and every left in @spreads {
      every page in @singles { page < left or page > left + 1 }
    }
}

spec fn is_rising(pages: [Int]) -> Bool {
  every later in 0..pages.size {
    every earlier in 0..later { pages[earlier] < pages[later] }
  }
}

// The slot is the packed one on its real page, or else is one of the first `spreads` spreads.
spec fn Folios.has_set(self, slot: Slot, packed: Slot?, spreads: Int) -> Bool {
  match packed {
    some(single) => 0 <= single.page < @singles.size
      and not is_spread(slot)
      and slot == Slot { ..single, page: @singles[single.page] }
    none => is_spread(slot)
      and any at in 0..min(spreads, @spreads.size) { slot.page == @spreads[at] }
  }
}

spec fn single_cells(pieces: [Piece]) -> Int {
  pieces.sum(piece => cells_of(piece.kind.size().share))
}

spec fn spread_count(pieces: [Piece]) -> Int { pieces.count(piece => piece.kind.is_spread()) }

fn number_pages(pieces: [Piece]) -> Folios {
  claim result.are_sound()
  claim result.singles.size == max(pages_for(single_cells(pieces)), 1)
  claim result.spreads.size == spread_count(pieces)

  wanted = pieces.sum(piece => cells_of(piece.kind.size().share)).ceil_div(page_cells)
  var folios = Folios { singles: [first_page], spreads: [] }, cells = 0
  for at, piece in pieces {
    invariant folios.are_sound() and folios.singles.size % 2 == 1
    invariant cells == single_cells(pieces[..at])
      and folios.spreads.size == spread_count(pieces[..at])
    invariant cells <= folios.singles.size * page_cells or folios.singles.size + 2 > wanted

    cells += cells_of(piece.kind.size().share)
    left = folios.next()
    if piece.kind.is_spread() {
      folios.spreads.push(left)
    } else if cells > folios.singles.size * page_cells and folios.singles.size + 2 <= wanted {
      folios.singles.push(left)
      folios.singles.push(left + 1)
    }
  }

  if folios.singles.size < wanted { folios.singles.push(folios.next()) }
  folios
}

// Counting the spreads apart from the other pieces gives the same pages.
proof fn count_pages(pieces: [Piece]) {
  claim pieces.is_empty()
    or body_pages_for(pieces) == max(pages_for(single_cells(pieces)), 1) + 2 * spread_count(pieces)

  count_cells(pieces)
}

proof fn count_cells(pieces: [Piece]) {
  claim pieces.sum(piece => piece.kind.size().cells)
    == single_cells(pieces) + 2 * page_cells * spread_count(pieces)
  claim (single_cells(pieces) == 0) == every piece in pieces { piece.kind.is_spread() }

  if pieces.size > 0 { count_cells(pieces[..pieces.size - 1]) }
}
