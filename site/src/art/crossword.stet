// Makes the crosswords that stand in for the publisher's own, by crossing words from a short list.
import random

pub data Entry { word: Text, clue: Text }

const clue_file: Str = embed "clues.txt"

const entries: List<Entry> = clue_file.lines().map(line => {
  (word, clue) = line.cut(' ')
  Entry { word, clue: clue else panic("each line has a word and a clue") }
})

pub data Square { y: Int, x: Int }

// Squares are numbered in reading order.
Square is Ordered

pub table Direction | label: Str | dx: Int | dy: Int {
  across            | "Across"   | 1       | 0
  down              | "Down"     | 0       | 1
}

fn Direction.turned(self) -> Direction {
  if self == :across { :down } else { :across }
}

fn Square.moved(self, direction: Direction, steps: Int) -> Square {
  Square { x: @x + direction.dx * steps, y: @y + direction.dy * steps }
}

// A light is a setter's name for the run of squares that one word fills.
pub data Light { entry: Entry, start: Square, direction: Direction }

pub type Crossword {
  pub readonly side: Int,
  pub readonly letters: Map<Square, u8>,
  pub readonly lights: List<Light>,
}

// The first few words can fence off part of a grid, so this keeps the fuller of two tries.
pub fn Crossword.new(side: Int, seed: Int) -> Crossword {
  require side >= 7

  var rng = random.new(seed)
  first = grow(side, edit rng)
  second = grow(side, edit rng)
  if first.letters.size >= second.letters.size { first } else { second }
}

fn grow(side: Int, edit rng: random.Rng) -> Crossword {
  var words = entries.filter(entry => entry.word.size <= side)
  rng.shuffle(edit words)

  // Long words go in first, while there's room, and short ones fill in round them.
  words.sort_by(entry => entry.word.size < 5)

  var grid = Crossword { side, letters: Map(), lights: [] }
  grid.write(Light { entry: words[0], start: Square { x: 0, y: side / 2 }, direction: :across })

  // Each word gets a second try, when there's more for it to cross.
  for entry in words + words {
    if grid.lights.any(light => light.entry.word == entry.word) { continue }
    if grid.find_crossing(entry) is some(light) { grid.write(light) }
  }

  grid.lights.sort_by(light => light.start)
  grid
}

// Returns the squares where words start. The first is numbered 1, and so on.
pub fn Crossword.numbered(self) -> Map<Square, Int> {
  var numbers = Map<Square, Int>()
  for light in @lights {
    if not numbers.has(light.start) { numbers[light.start] = numbers.size + 1 }
  }

  numbers
}

fn Crossword.write(edit self, light: Light) {
  for at, letter in light.entry.word.bytes {
    @letters[light.start.moved(light.direction, at)] = letter
  }

  @lights.push(light)
}

fn Crossword.find_crossing(self, entry: Entry) -> Light? {
  for crossed in @lights {
    direction = crossed.direction.turned()
    for along, letter in crossed.entry.word.bytes {
      at = entry.word.bytes.find(letter) else continue
      start = crossed.start.moved(crossed.direction, along).moved(direction, -at)
      if @has_room(entry.word, start, direction) { return Light { entry, start, direction } }
    }
  }

  none
}

// A word may touch the others only where it crosses them.
fn Crossword.has_room(self, word: Str, start: Square, direction: Direction) -> Bool {
  end = start.moved(direction, word.size - 1)
  if min(start.x, start.y) < 0 or max(end.x, end.y) >= @side { return false }
  if @letters.has(start.moved(direction, -1)) or @letters.has(end.moved(direction, 1)) {
    return false
  }

  for at, letter in word.bytes {
    square = start.moved(direction, at)
    is_allowed = match @letters.get(square) {
      some(there) => there == letter and not @letters.has(square.moved(direction, 1))
      none => [-1, 1].all(step => not @letters.has(square.moved(direction.turned(), step)))
    }

    if not is_allowed { return false }
  }

  true
}
