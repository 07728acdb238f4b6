// Lays out the answers of one grid. Its panels are packed as if they were pages, and are then set
// on the real pages in reading order.
import ./kinds { Grid }
import ./lineup { Piece, grid_pages_for }
import ./packing { Slot, all_apart, pack }

// The slot lies within a page that's ruled in this grid.
pub spec fn is_in_grid(slot: Slot, grid: Grid) -> Bool {
  0 <= slot.row < slot.row + slot.rows <= 4 * grid.down
    and 0 <= slot.column < slot.column + slot.columns <= 4 * grid.across
}

// Returns where each piece's answer goes, or none if it has no answer in this grid.
pub fn place_answers(pieces: [Piece], grid: Grid, first_page: Int) -> List<Slot?> {
  claim result.size == pieces.size and all_apart(result)
  claim every at in 0..pieces.size {
    match result[at] {
      some(slot) => is_in_grid(slot, grid)
        and slot.area() == pieces[at].kind.answer_cells(grid)
        and first_page <= slot.page < first_page + grid_pages_for(pieces, grid)
      none => pieces[at].kind.answer_cells(grid) == 0
    }
  }

  packed = pack(pieces.map(piece => piece.kind.answer_share(grid)))
  packed.map(found => found.map(slot => set_on_page(slot, grid, first_page)))
}

fn set_on_page(slot: Slot, grid: Grid, first_page: Int) -> Slot {
  panel = slot.page
  match grid {
    :plain => Slot { ..slot, page: first_page + panel }
    // A third is wide and low, so it's turned on its side, and is first cut down its middle.
    :thirds => Slot {
      page: first_page + panel / 3,
      row: panel % 3 * 4 + slot.column,
      column: slot.row,
      rows: slot.columns,
      columns: slot.rows,
    }
    :ninths => Slot {
      ..slot,
      page: first_page + panel / 9,
      row: panel % 9 / 3 * 4 + slot.row,
      column: panel % 3 * 4 + slot.column,
    }
  }
}
