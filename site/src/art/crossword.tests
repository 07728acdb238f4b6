type Side = Int where 7 <= it <= 15

// Reads the grid as a solver would, taking every run of two or more letters as a word.
fn runs(grid: Crossword) -> List<(Square, Int, Text)> {
  var found = List<(Square, Int, Text)>()
  for start, _ in grid.letters {
    for direction in Direction.all {
      if grid.letters.has(start.moved(direction, -1)) { continue }
      var word = ""
      while grid.letters.get(start.moved(direction, word.size)) is some(letter) {
        word.push_char(Char(letter))
      }

      if word.size > 1 { found.push((start, Int(direction), word)) }
    }
  }

  found.sorted()
}

test "the words in the grid are exactly those that have clues" (side: Side, seed: Int) {
  grid = Crossword(side, seed)
  clued = grid.lights.map(light => (light.start, Int(light.direction), light.entry.word))
  expect runs(grid) == clued.sorted()
  expect grid.lights.size >= 3
  expect grid.letters.all((square, _) => 0 <= square.x < side and 0 <= square.y < side)
}

test "squares are numbered from 1, in reading order" (side: Side, seed: Int) {
  numbers = Crossword(side, seed).numbered()
  expect numbers.keys() == numbers.keys().sorted_by(square => (square.y, square.x))
  expect numbers.values() == List.filled_by(numbers.size, at => at + 1)
}

test "words spread over the grid" { expect Crossword(11, each(1..=100)).letters.size >= 45 }
