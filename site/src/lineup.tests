import ./kinds { Density, built_in }
import ./model
import ./specimens { Sketch, anagram, letters, lineup_of }

expect Lineup([]).pages_needed() == 3

test "a puzzle brings an answer page with it, and an advertisement doesn't" {
  expect Lineup([:pocket_maze]).pages_needed() == 5
  expect Lineup([:quarter_ad]).pages_needed() == 4
}

test "solutions share a page until it's full" {
  expect Lineup([:jumbo_crossword, :jumbo_crossword]).space().answer_pages() == 1
  expect Lineup([:jumbo_crossword, :jumbo_crossword, :pocket_maze]).space().answer_pages() == 2
}

// The claims take these sizes as given, so only a test can notice a slip in the table.
test "each kind has its size, and so has its solution" {
  spaces = built_in.map(kind => (kind, Lineup([kind]).space()))
  expect spaces.map(((kind, space)) => "{kind.label()}: {space.body} + {space.plain}") == [
    "Mini crossword: 4 + 2",
    "Classic crossword: 8 + 4",
    "Jumbo crossword: 16 + 8",
    "Pocket maze: 4 + 1",
    "Garden maze: 8 + 2",
    "Giant maze: 16 + 4",
    "Quarter-page ad: 4 + 0",
    "Half-page ad: 8 + 0",
    "Full-page ad: 16 + 0",
  ]
}

test "one of everything" {
  expect Lineup(built_in).space() == Space { body: 84, spreads: 0, plain: 21, thirds: 0, ninths: 0 }
  expect Lineup(built_in).pages_needed() == 3 + 6 + 2
}

test "removing a kind takes its newest piece, and that id isn't used again" {
  var lineup = Lineup([:giant_maze, :half_ad, :giant_maze])
  lineup.remove_last(:giant_maze)
  lineup.remove_last(:full_ad)
  lineup.add(:pocket_maze)
  lineup.remove(3)
  expect lineup.pieces.map(piece => piece.id) == [1, 2, 4]
}

test "a lower count drops the newest of that kind, and a higher one adds at the end" {
  var lineup = Lineup([:half_ad, :giant_maze, :half_ad, :pocket_maze, :half_ad])
  lineup.set_count(:half_ad, 1)
  expect lineup.pieces.map(piece => piece.id) == [1, 2, 4]
  lineup.set_count(:giant_maze, 3)
  expect lineup.pieces.map(piece => piece.id) == [1, 2, 4, 6, 7]
}

test "changing a kind changes all its pieces, and deleting it removes them" {
  var lineup = lineup_of([:own(anagram), :half_ad, :own(anagram)])
  lineup.change_kind(anagram, letters)
  expect lineup == lineup_of([:own(letters), :half_ad, :own(letters)])
  expect lineup.change_kind(anagram, letters) fails Refusal.gone

  lineup.delete_kind(letters)
  expect lineup.pieces == [Piece { id: 2, kind: :half_ad }] and lineup.catalog == Catalog()
}

test "a change may need 160 pages, but not 161" {
  var lineup = lineup_of(List.filled(158, Kind.own(anagram)))
  expect lineup.change_kind(anagram, letters) fails Refusal.too_thick(161)
  lineup.remove_last(:own(anagram))
  lineup.change_kind(anagram, letters)
  expect lineup.pages_needed() == 160
}

test "an answer page holds just as many as the kind says" (density: Density) {
  kind = Kind.own(Design { ..anagram, purpose: :puzzle(density) })
  expect lineup_of(List.filled(density.count, kind)).space().answer_pages() == 1
  expect lineup_of(List.filled(density.count + 1, kind)).space().answer_pages() == 2
}

expect Density.all.map(density => density.count) == [1, 2, 3, 4, 6, 8, 9, 12, 16]

test "the pages needed agree with a plain count" (sketch: Sketch) {
  lineup = sketch.lineup()
  expect lineup.pages_needed() == model.pages_needed(lineup.pieces.map(piece => piece.kind))
}
