import ./job { Job }
import ./specimens { Sketch, anagram, letters, lineup_of, monster, picked, sudoku }

const usual = Tariff(Job {})

test "a puzzle only fits for free if its solution does too" {
  // Of 8 pages, 3 are fixed, 3 1/4 have pieces, and the answers fill 1 to the last cell.
  space = Lineup([:jumbo_crossword, :jumbo_crossword, :full_ad, :quarter_ad]).space()
  expect outlook(usual, space, :quarter_ad) == :free(3)
  expect outlook(usual, space, :half_ad) == :free(1)
  expect outlook(usual, space, :pocket_maze) is :costs(_)
}

test "spare pages are shared between puzzles and their solutions" {
  // Of 16 pages, 7 are spare.
  space = Lineup([Kind.full_ad; 6]).space()
  expect outlook(usual, space, :full_ad) == :free(7)
  expect outlook(usual, space, :jumbo_crossword) == :free(4)
  expect outlook(usual, space, :pocket_maze) == :free(20)
}

test "nothing can be added to the thickest magazine once it's full" {
  expect outlook(usual, Lineup([Kind.full_ad; 157]).space(), :quarter_ad) == :unprintable
}

fn total(tariff: Tariff, lineup: Lineup) -> Usd? { tariff.quote_for(lineup.pages_needed())?.total }

test "adding pieces does what the outlook said" (
  job: Job,
  sketch: Sketch,
  pick: u8,
  full_pages: u8,
) {
  tariff = Tariff(job)
  var lineup = sketch.lineup()
  for _ in 0..full_pages { lineup.add(:full_ad) }
  kind = picked(lineup, pick)
  before = total(tariff, lineup)
  said = outlook(tariff, lineup.space(), kind)
  lineup.add(kind)

  match said {
    :unprintable => expect total(tariff, lineup) is none
    :costs(extra) => expect total(tariff, lineup) == before.map(paid => paid + extra)
    :free(count) => {
      for _ in 0..count {
        expect total(tariff, lineup) == before
        lineup.add(kind)
      }

      expect total(tariff, lineup) != before
    }
  }
}

test "filling only adds puzzles, and leaves room for no other" (job: Job, sketch: Sketch) {
  (tariff, lineup) = (Tariff(job), sketch.lineup())
  full = filled(lineup, tariff)
  expect full.pieces[..lineup.pieces.size] == lineup.pieces
  expect full.pieces[lineup.pieces.size..].all(piece => piece.kind.is_puzzle())
  for kind in lineup.catalog.kinds().filter(kind => kind.is_puzzle()) {
    expect outlook(tariff, full.space(), kind) is not :free(_)
  }
}

test "dropping a piece saves what was said" (job: Job, sketch: Sketch) {
  (tariff, lineup) = (Tariff(job), sketch.lineup())
  kinds = lineup.pieces.map(piece => piece.kind)
  before = total(tariff, lineup) else return
  for at, piece in lineup.pieces {
    others = Lineup(kinds[..at] + kinds[at + 1..], catalog: lineup.catalog)
    after = total(tariff, others) else panic("fewer pieces fit too")
    expect saving(tariff, lineup, piece.id) == before - after
  }
}

test "in an issue that's too thick to bind, a count can only be kept or lowered" {
  lineup = Lineup([Kind.full_ad; 170])
  expect largest_count(lineup, :full_ad) == 170 and largest_count(lineup, :pocket_maze) == 0
}

test "filling goes round the ticked puzzles, larger first and then in the catalog's order" {
  var lineup = lineup_of(List.filled(22, Kind.own(letters)))
  for design in [anagram, sudoku, monster] { lineup.create_kind(design) }
  for kind in [Kind.jumbo_crossword, :giant_maze, :classic_crossword, :mini_crossword] {
    lineup.set_tick(kind, false)
  }

  // Seven pages are spare. One round takes 3 3/8 for the puzzles, and 2 + 1 for their answers.
  expect filled(lineup, usual).pieces[22..].map(piece => piece.kind.label())
    == ["Monster", "Garden maze", "Sudoku", "Pocket maze", "Anagram", "Garden maze", "Anagram"]
}
