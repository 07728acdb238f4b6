import ./bill { Bill }
import ./job { Job }
import ./specimens { Fees, Sketch, anagram, letters, lineup_of, monster, picked, sudoku, with_fees }

const usual = Tariff(Job {})
const no_fees = Catalog()

test "a puzzle only fits for free if its solution does too" {
  // Of 8 pages, 3 are fixed, 3 1/4 have pieces, and the answers fill 1 to the last cell.
  space = Lineup([:jumbo_crossword, :jumbo_crossword, :full_ad, :quarter_ad]).space()
  expect outlook(usual, space, no_fees, :quarter_ad) == :free(3)
  expect outlook(usual, space, no_fees, :half_ad) == :free(1)
  expect outlook(usual, space, no_fees, :pocket_maze) is :costs(_)
}

test "spare pages are shared between puzzles and their solutions" {
  // Of 16 pages, 7 are spare.
  space = Lineup([Kind.full_ad; 6]).space()
  expect outlook(usual, space, no_fees, :full_ad) == :free(7)
  expect outlook(usual, space, no_fees, :jumbo_crossword) == :free(4)
  expect outlook(usual, space, no_fees, :pocket_maze) == :free(20)
}

test "a puzzle with a fee isn't free, and the next one adds that fee" {
  var lineup = Lineup([Kind.full_ad; 6])
  lineup.set_fee(:jumbo_crossword, 0.01)
  expect outlook(usual, lineup.space(), lineup.catalog, :jumbo_crossword) == :costs(0.01)
  expect outlook(usual, lineup.space(), lineup.catalog, :pocket_maze) == :free(20)
  expect fits_at_a_fee(usual, lineup.space(), lineup.catalog)

  // Two pages are spare, which is just enough, and then one. 20 pages cost $368.99 more than 16.
  lineup.set_count(:full_ad, 11)
  expect fits_at_a_fee(usual, lineup.space(), lineup.catalog)
  lineup.add(:full_ad)
  expect outlook(usual, lineup.space(), lineup.catalog, :jumbo_crossword) == :costs(369)
  expect not fits_at_a_fee(usual, lineup.space(), lineup.catalog)
}

test "nothing can be added to the thickest magazine once it's full" {
  expect outlook(usual, Lineup([Kind.full_ad; 157]).space(), no_fees, :quarter_ad) == :unprintable
}

fn total(tariff: Tariff, lineup: Lineup) -> Usd? {
  tariff.quote_for(lineup.pages_needed()).map(quote => Bill(quote, lineup).total())
}

test "adding pieces does what the outlook said" (
  job: Job,
  sketch: Sketch,
  fees: Fees,
  pick: u8,
  full_pages: u8,
) {
  tariff = Tariff(job)
  var lineup = with_fees(sketch.lineup(), fees)
  for _ in 0..full_pages { lineup.add(:full_ad) }
  kind = picked(lineup, pick)
  before = total(tariff, lineup)
  said = outlook(tariff, lineup.space(), lineup.catalog, kind)
  lineup.add(kind)

  match said {
    :unprintable => expect total(tariff, lineup) is none
    :costs(extra) => expect total(tariff, lineup) == before.map(paid => paid + extra)
    :free(count) => {
      for _ in 0..count {
        expect total(tariff, lineup) == before
        lineup.add(kind)
      }

      expect total(tariff, lineup) != before
    }
  }
}

test "filling only adds puzzles, and leaves room for no other" (
  job: Job,
  sketch: Sketch,
  fees: Fees,
) {
  (tariff, lineup) = (Tariff(job), with_fees(sketch.lineup(), fees))
  full = filled(lineup, tariff)
  expect total(tariff, full) == total(tariff, lineup)
  expect full.pieces[..lineup.pieces.size] == lineup.pieces
  expect full.pieces[lineup.pieces.size..].all(piece => piece.kind.is_puzzle())
  for kind in lineup.catalog.kinds().filter(kind => kind.is_puzzle()) {
    expect outlook(tariff, full.space(), full.catalog, kind) is not :free(_)
  }
}

test "dropping a piece saves what was said" (job: Job, sketch: Sketch, fees: Fees) {
  (tariff, lineup) = (Tariff(job), with_fees(sketch.lineup(), fees))
  kinds = lineup.pieces.map(piece => piece.kind)
  before = total(tariff, lineup) else return
  for at, piece in lineup.pieces {
    others = Lineup(kinds[..at] + kinds[at + 1..], catalog: lineup.catalog)
    after = total(tariff, others) else panic("fewer pieces fit too")
    expect saving(tariff, lineup, piece.id) == before - after
  }
}

test "in an issue that's too thick to bind, a count can only be kept or lowered" {
  lineup = Lineup([Kind.full_ad; 170])
  expect largest_count(lineup, :full_ad) == 170 and largest_count(lineup, :pocket_maze) == 0
}

test "filling goes round the ticked puzzles, larger first and then in the catalog's order" {
  var lineup = lineup_of(List.filled(22, Kind.own(letters)))
  for design in [anagram, sudoku, monster] { lineup.create_kind(design) }
  for kind in [Kind.jumbo_crossword, :giant_maze, :classic_crossword, :mini_crossword] {
    lineup.set_tick(kind, false)
  }

  // Seven pages are spare. One round takes 3 3/8 for the puzzles, and 2 + 1 for their answers.
  expect filled(lineup, usual).pieces[22..].map(piece => piece.kind.label())
    == ["Monster", "Garden maze", "Sudoku", "Pocket maze", "Anagram", "Garden maze", "Anagram"]
}
