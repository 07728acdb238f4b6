import ./job { Job }
import ./specimens { kakuro, letters, lineup_of, sudoku }
import ./tariff { Tariff }

test "a cent that's left over goes to the first of equal pieces" {
  expect split_by_space(1, Lineup([:half_ad, :half_ad, :half_ad]).pieces) == [0.34, 0.33, 0.33]
  expect split_by_space(0, Lineup([:half_ad, :giant_maze]).pieces) == [0, 0]
  expect split_by_space(1, []).is_empty()
}

// These take 1/2 + 1/9, 1/4 + 1/12 and 1 page, which is as 11 to 6 to 18.
test "a ninth is a ninth" {
  pieces = lineup_of([:own(sudoku), :own(kakuro), :own(letters)]).pieces
  expect split_by_space(35_000, pieces) == [11_000, 6000, 18_000]
}

// The quote's $2,260.51 is shared as 11 to 6 to 18.
test "a puzzle bears its own fee, and no fee that's for another kind" {
  quote = Tariff(Job {}).quote_for(8) else panic("it fits")
  var lineup = lineup_of([:own(sudoku), :own(kakuro), :own(letters)])
  lineup.set_fee(:giant_maze, 99)
  lineup.set_fee(:own(kakuro), 1000)
  expect shares_of_bill(quote, lineup) == [710.45, 1387.51, 1162.55]
}
