// Places pieces on pages, one after another, without moving any that are already there.
//
// A piece takes the smallest gap that holds it, and halves that until it fits. So there's never
// more than one gap of each size, all of them together are less than a page, and the pieces fill
// exactly the pages that adding up their cells would predict.
import ./kinds { Share, cells_of, page_cells }

// A rectangle of cells on one page. Rows and columns count from 0.
pub data Slot { page: Int, row: Int, column: Int, rows: Int, columns: Int }

pub fn Slot.cells(self) -> Int { @rows * @columns }

pub spec fn Slot.area(self) -> Int { @rows * @columns }

pub spec fn Slot.is_on_its_page(self) -> Bool {
  0 <= @row < @row + @rows <= 4 and 0 <= @column < @column + @columns <= 4
}

// They have no cell in common.
pub spec fn are_apart(a: Slot, b: Slot) -> Bool {
  a.page != b.page
    or a.row + a.rows <= b.row
    or b.row + b.rows <= a.row
    or a.column + a.columns <= b.column
    or b.column + b.columns <= a.column
}

pub spec fn all_apart(slots: [Slot?]) -> Bool {
  every later in 0..slots.size {
    every earlier in 0..later {
      if slots[earlier] is some(a) and slots[later] is some(b) { are_apart(a, b) }
    }
  }
}

// Returns a slot for each share that isn't none, on pages that count from 0.
pub fn pack(shares: [Share?]) -> List<Slot?> {
  claim result.size == shares.size and all_apart(result)
  claim every at in 0..shares.size {
    match result[at] {
      some(slot) => slot.is_on_its_page()
        and slot.area() == cells_of(shares[at])
        and 0 <= slot.page * page_cells < shares.sum(cells_of)
      none => shares[at] is none
    }
  }

  var packer = Packer {}, slots = List<Slot?>()
  for at, wanted in shares {
    invariant slots.size == at and all_apart(slots)
    invariant packer.cells_used() == shares[..at].sum(cells_of)
    invariant every done in 0..at {
      match slots[done] {
        some(slot) => is_from(packer, slot, cells_of(shares[done]))
        none => shares[done] is none
      }
    }

    slots.push(wanted.map(share => packer.place(share)))
  }

  slots
}

spec fn is_from(packer: Packer, slot: Slot, cells: Int) -> Bool {
  slot.is_on_its_page() and slot.area() == cells and packer.is_taken(slot) and slot.page >= 0
}

// The shapes that come of halving a page.
spec fn Slot.is_regular(self) -> Bool {
  @is_on_its_page() and (@rows, @columns) is (4, 4) | (2, 4) | (2, 2) | (1, 2) | (1, 1)
}

// A square of cells is cut across, and a strip is cut down its middle.
fn Slot.halves(self) -> (Slot, Slot) {
  proved require @is_regular() and @area() > 1
  claim result.0.is_regular() and result.1.is_regular() and are_apart(result.0, result.1)
  claim 2 * result.0.area() == @area() and 2 * result.1.area() == @area()
  claim every other: Slot {
    if are_apart(other, self) { are_apart(other, result.0) and are_apart(other, result.1) }
  }

  if @rows == @columns {
    top = Slot { ..self, rows: @rows / 2 }
    (top, Slot { ..top, row: @row + top.rows })
  } else {
    left = Slot { ..self, columns: @columns / 2 }
    (left, Slot { ..left, column: @column + left.columns })
  }
}

spec fn count_sized(gaps: [Slot], cells: Int) -> Int { gaps.count(gap => gap.area() == cells) }
spec fn cells_in(gaps: [Slot]) -> Int { gaps.sum(gap => gap.area()) }

type Packer { next_page: Int = 0, gaps: List<Slot> = [] }
  claim @next_page >= 0
  claim every gap in @gaps {
    gap.is_regular() and gap.area() < page_cells and 0 <= gap.page < @next_page
  }
  claim every cells: Int { count_sized(@gaps, cells) <= 1 }
  claim every a in @gaps {
    every b in @gaps { a.area() == b.area() or are_apart(a, b) }
  }
  claim 0 <= cells_in(@gaps) < page_cells

spec fn Packer.cells_used(self) -> Int { @next_page * page_cells - cells_in(@gaps) }

// No part of this slot is still to be given out.
spec fn Packer.is_taken(self, slot: Slot) -> Bool {
  slot.page < @next_page and every gap in @gaps { are_apart(gap, slot) }
}

// Since `before`, it has given out just this slot, which overlaps nothing that was already taken.
spec fn Packer.has_given(self, slot: Slot, before: Packer) -> Bool {
  slot.page >= 0
    and @is_taken(slot)
    and @cells_used() == before.cells_used() + slot.area()
    and every other: Slot {
      if before.is_taken(other) { @is_taken(other) and are_apart(other, slot) }
    }
}

fn Packer.place(edit self, share: Share) -> Slot {
  claim result.is_on_its_page() and result.area() == share.cells
  claim @has_given(result, old self)

  var slot = @take_gap(share)
  while slot.cells() > share.cells {
    invariant slot.is_regular() and slot.area() >= share.cells and @has_given(slot, old self)
    invariant every gap in @gaps { gap.area() < share.cells or gap.area() >= slot.area() }

    (kept, left_over) = slot.halves()
    prove count_sized(@gaps, left_over.area()) == 0
    @gaps.push(left_over)
    proof add_up_by_size(@gaps)
    slot = kept
  }

  slot
}

fn Packer.take_gap(edit self, share: Share) -> Slot {
  claim result.is_regular() and result.area() >= share.cells and @has_given(result, old self)
  claim every gap in @gaps { gap.area() < share.cells or gap.area() >= result.area() }

  @gaps.sort_by(gap => gap.cells())
  if @gaps.find_where(gap => gap.cells() >= share.cells) is some(at) {
    prove count_sized(@gaps.without(at), @gaps[at].area()) == 0
    prove every gap in @gaps.without(at) { gap.area() != @gaps[at].area() }
    prove every gap in @gaps.without(at) { are_apart(gap, @gaps[at]) }
    return @gaps.remove(at)
  }

  @next_page += 1
  Slot { page: @next_page - 1, row: 0, column: 0, rows: 4, columns: 4 }
}

// Gaps of different sizes come to 1 + 2 + 4 + 8 cells at most.
proof fn add_up_by_size(gaps: [Slot]) {
  require every gap in gaps { gap.is_regular() and gap.area() < page_cells }
  claim cells_in(gaps)
    == count_sized(gaps, 1)
      + 2 * count_sized(gaps, 2)
      + 4 * count_sized(gaps, 4)
      + 8 * count_sized(gaps, 8)

  if gaps.size > 0 { add_up_by_size(gaps[..gaps.size - 1]) }
}
