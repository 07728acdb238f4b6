// The flatplan, which is a publisher's map of what goes on each page.
import ./lineup { Lineup, Piece }
import ./packing { Packer, Slot }

// The body follows the front cover and the contents.
const first_body_page = 3

pub type Role = front_cover | contents | body | spare | answers | back_cover

// `number` counts the pieces of the same kind, so that each has a name.
pub data Placed { piece: Piece, number: Int, slot: Slot, answer: Slot? }

pub fn Placed.name(self) -> Text { "{@piece.kind.label} {@number}" }

// Pages are numbered from 1, so the first of the `roles` is that of page 1.
pub data Flatplan { roles: List<Role>, placed: List<Placed> }

// The spare pages go between the body and the answers, so that the answers stay in the back.
pub fn Flatplan.new(lineup: Lineup, pages: Int) -> Flatplan {
  require pages >= lineup.pages_needed()
  claim result.roles.size == pages

  space = lineup.space()
  var roles: List<Role> = [:front_cover, :contents]
  roles.grow_by(space.body_pages(), :body)
  roles.grow_by(pages - space.pages(), :spare)
  roles.grow_by(space.answer_pages(), :answers)
  roles.push(:back_cover)

  Flatplan { roles, placed: place_all(lineup.pieces, pages - space.answer_pages()) }
}

fn place_all(pieces: [Piece], first_answer_page: Int) -> List<Placed> {
  var body = Packer(first_body_page), answers = Packer(first_answer_page)
  var placed = List<Placed>()
  for at, piece in pieces {
    placed.push(Placed {
      piece,
      number: pieces[..at].count(earlier => earlier.kind == piece.kind) + 1,
      slot: body.place(piece.kind.share),
      answer: piece.kind.answer.map(share => answers.place(share)),
    })
  }

  placed
}
