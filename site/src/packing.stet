// Places pieces on pages, one after another, without moving any that are already there.
//
// A piece takes the smallest gap that holds it, and halves that until it fits. So there's never
// more than one gap of each size, all of them together are less than a page, and the pieces fill
// exactly the pages that adding up their cells would predict.
import ./kinds { Share }

// A rectangle of cells on one page. Rows and columns count from 0.
pub data Slot { page: Int, row: Int, column: Int, rows: Int, columns: Int }

pub fn Slot.cells(self) -> Int { @rows * @columns }

// A square of cells is cut across, and a strip is cut down its middle.
fn Slot.halves(self) -> (Slot, Slot) {
  if @rows == @columns {
    top = Slot { ..self, rows: @rows / 2 }
    (top, Slot { ..top, row: @row + top.rows })
  } else {
    left = Slot { ..self, columns: @columns / 2 }
    (left, Slot { ..left, column: @column + left.columns })
  }
}

pub type Packer { next_page: Int, gaps: List<Slot> }

pub fn Packer.new(first_page: Int) -> Packer { Packer { next_page: first_page, gaps: [] } }

pub fn Packer.place(edit self, share: Share) -> Slot {
  var slot = @take_gap(share)
  while slot.cells() > share.cells {
    (kept, left_over) = slot.halves()
    @gaps.push(left_over)
    slot = kept
  }

  slot
}

fn Packer.take_gap(edit self, share: Share) -> Slot {
  @gaps.sort_by(gap => gap.cells())
  if @gaps.find_where(gap => gap.cells() >= share.cells) is some(at) { return @gaps.remove(at) }

  @next_page += 1
  Slot { page: @next_page - 1, row: 0, column: 0, rows: 4, columns: 4 }
}
