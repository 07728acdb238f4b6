// The flatplan, which is a publisher's map of what goes on each page.
import ./lineup { Lineup, Piece, pages_for }
import ./packing { Packer, Slot, are_apart }

// The body follows the front cover and the contents.
const first_body_page = 3

pub type Role = front_cover | contents | body | spare | answers | back_cover

// `number` counts the pieces of the same kind, so that each has a name.
pub data Placed { piece: Piece, number: Int, slot: Slot, answer: Slot? }

pub fn Placed.name(self) -> Text { "{@piece.kind.label()} {@number}" }

// The slot has this many cells, and lies within one of the `count` pages that start at `first`.
spec fn fits(slot: Slot, cells: Int, first: Int, count: Int) -> Bool {
  slot.is_on_its_page() and slot.area() == cells and first <= slot.page < first + count
}

// No two pieces overlap, and no two solutions do.
pub spec fn none_overlap(placed: [Placed]) -> Bool {
  every later in 0..placed.size {
    every earlier in 0..later {
      are_apart(placed[earlier].slot, placed[later].slot)
        and if placed[earlier].answer is some(a) and placed[later].answer is some(b) {
          are_apart(a, b)
        }
    }
  }
}

// Pages are numbered from 1, so the first of the `roles` is that of page 1.
pub data Flatplan { roles: List<Role>, placed: List<Placed> }

// The slot has this many cells, and lies within a page that's kept for this role.
pub spec fn Flatplan.holds(self, slot: Slot, cells: Int, role: Role) -> Bool {
  slot.is_on_its_page()
    and slot.area() == cells
    and 1 <= slot.page <= @roles.size
    and @roles[slot.page - 1] == role
}

// The spare pages go between the body and the answers, so that the answers stay in the back.
pub fn Flatplan.new(lineup: Lineup, pages: Int) -> Flatplan {
  require pages >= lineup.pages_needed()
  claim result.roles.size == pages

  // Every piece is drawn at its full size in the body, and every puzzle's solution among the
  // answers.
  claim result.placed.map(it => it.piece) == lineup.pieces
  claim every it in result.placed { result.holds(it.slot, it.piece.kind.share().cells, :body) }
  claim every it in result.placed {
    match it.answer {
      some(slot) => result.holds(slot, it.piece.kind.answer_cells(), :answers)
      none => not it.piece.kind.is_puzzle()
    }
  }

  claim none_overlap(result.placed)

  // The answer pages are the last before the back cover.
  spec answer_pages = pages_for(lineup.pieces.sum(piece => piece.kind.answer_cells()))
  claim every at in 0..pages {
    (result.roles[at] == :answers) == (pages - 1 - answer_pages <= at < pages - 1)
  }

  // The covers and the contents keep their pages, and just the pages that nothing needs are spare.
  spec body_pages = pages_for(lineup.pieces.sum(piece => piece.kind.share().cells))
  claim result.roles[0] == :front_cover
    and result.roles[1] == :contents
    and result.roles[pages - 1] == :back_cover
  claim every at in 0..pages {
    (result.roles[at] == :spare) == (2 + body_pages <= at < pages - 1 - answer_pages)
  }

  space = lineup.space()
  var roles: List<Role> = [:front_cover, :contents]
  roles.grow_by(space.body_pages(), :body)
  roles.grow_by(pages - space.pages(), :spare)
  roles.grow_by(space.answer_pages(), :answers)
  roles.push(:back_cover)

  Flatplan { roles, placed: place_all(lineup.pieces, pages - space.answer_pages()) }
}

fn place_all(pieces: [Piece], first_answer_page: Int) -> List<Placed> {
  spec body_pages = pages_for(pieces.sum(piece => piece.kind.share().cells))
  spec answer_pages = pages_for(pieces.sum(piece => piece.kind.answer_cells()))
  claim result.map(it => it.piece) == pieces and none_overlap(result)
  claim every it in result {
    fits(it.slot, it.piece.kind.share().cells, first_body_page, body_pages)
  }

  claim every it in result {
    match it.answer {
      some(slot) => fits(slot, it.piece.kind.answer_cells(), first_answer_page, answer_pages)
      none => not it.piece.kind.is_puzzle()
    }
  }

  var body = Packer(first_body_page), answers = Packer(first_answer_page)
  var placed = List<Placed>()
  for at, piece in pieces {
    invariant placed.map(it => it.piece) == pieces[..at]
    invariant body.first_page == first_body_page and answers.first_page == first_answer_page
    invariant body.cells_used() == pieces[..at].sum(it => it.kind.share().cells)
    invariant answers.cells_used() == pieces[..at].sum(it => it.kind.answer_cells())
    invariant every it in placed { is_from(body, it.slot, it.piece.kind.share().cells) }
    invariant every it in placed {
      match it.answer {
        some(slot) => is_from(answers, slot, it.piece.kind.answer_cells())
        none => not it.piece.kind.is_puzzle()
      }
    }

    invariant none_overlap(placed)

    placed.push(Placed {
      piece,
      number: pieces[..at].count(earlier => earlier.kind == piece.kind) + 1,
      slot: body.place(piece.kind.share()),
      answer: piece.kind.answer().map(density => answers.place(density.share)),
    })
  }

  placed
}

spec fn is_from(packer: Packer, slot: Slot, cells: Int) -> Bool {
  slot.is_on_its_page()
    and slot.area() == cells
    and slot.page >= packer.first_page
    and packer.is_taken(slot)
}
