// Each piece's share of the bill, as the Pieces view shows it.
import ./bill { Bill }
import ./job { Usd }
import ./lineup { Lineup, Piece }
import ./quote { Quote }

// Each puzzle bears its own fee, and only the rest of the bill is shared by space.
pub fn shares_of_bill(quote: Quote, lineup: Lineup) -> List<Usd> {
  spec pieces = lineup.pieces
  claim result.size == pieces.size
  claim pieces.is_empty() or result.sum(share => share.units) == Bill(quote, lineup).total().units

  // Less its own fee, each share is within a cent of its exact proportion of the quote.
  spec whole = pieces.sum(piece => piece.kind.parts())
  claim every at in 0..pieces.size {
    -whole
      < (result[at].units - lineup.catalog.fee(pieces[at].kind).units) * whole
        - quote.total.units * pieces[at].kind.parts()
      < whole
  }

  by_space = split_by_space(quote.total, lineup.pieces)
  List.filled_by(by_space.size, at => by_space[at] + lineup.catalog.fee(lineup.pieces[at].kind))
}

// Divides a total among the pieces by the space that each takes, counting its answer.
fn split_by_space(total: Usd, pieces: [Piece]) -> List<Usd> {
  claim result.size == pieces.size
  claim pieces.is_empty() or result.sum(share => share.units) == total.units

  // Each share is less than a cent from the exact proportion.
  spec whole = pieces.sum(piece => piece.kind.parts())
  claim every at in 0..pieces.size {
    -whole < result[at].units * whole - total.units * pieces[at].kind.parts() < whole
  }

  if pieces.is_empty() { return [] }
  weights: List<Int> = pieces.map(piece => piece.kind.parts())
  total.split_by_weights(weights) else panic("every piece takes some space")
}
