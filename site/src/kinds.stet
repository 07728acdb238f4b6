// What can go into an issue, and how much of a page each thing takes.
import json { Json }

// Space is counted in cells, of which a page has four across and four down.
pub const page_cells = 16

pub type Cells = Int where 0 <= it <= page_cells

// Each share is half of the next, which is what lets any mix of them fill pages without gaps.
pub table Share | cells: Cells | label: Str {
  sixteenth     | 1            | "1/16"
  eighth        | 2            | "1/8"
  quarter       | 4            | "1/4"
  half          | 8            | "1/2"
  whole         | 16           | "1"
}

pub table Family | label: Str {
  crossword      | "Crosswords"
  maze           | "Mazes"
  advert         | "Advertisements"
}

pub type Kind =
  | mini_crossword
  | classic_crossword
  | jumbo_crossword
  | pocket_maze
  | garden_maze
  | giant_maze
  | quarter_ad
  | half_ad
  | full_ad

pub Kind is Json

pub const built_in: List<Kind> = [
  :mini_crossword, :classic_crossword, :jumbo_crossword, :pocket_maze, :garden_maze, :giant_maze,
  :quarter_ad, :half_ad, :full_ad,
]

table traits(kind: Kind) -> (Str, Family, Share, Share?) {
  :mini_crossword    => ("Mini crossword", :crossword, :quarter, :eighth)
  :classic_crossword => ("Classic crossword", :crossword, :half, :quarter)
  :jumbo_crossword   => ("Jumbo crossword", :crossword, :whole, :half)
  :pocket_maze       => ("Pocket maze", :maze, :quarter, :sixteenth)
  :garden_maze       => ("Garden maze", :maze, :half, :eighth)
  :giant_maze        => ("Giant maze", :maze, :whole, :quarter)
  :quarter_ad        => ("Quarter-page ad", :advert, :quarter, none)
  :half_ad           => ("Half-page ad", :advert, :half, none)
  :full_ad           => ("Full-page ad", :advert, :whole, none)
}

pub fn Kind.label(self) -> Str { traits(self).0 }
pub fn Kind.family(self) -> Family { traits(self).1 }
pub fn Kind.share(self) -> Share { traits(self).2 }

// The share of a page that a puzzle's solution takes in the back.
pub fn Kind.answer(self) -> Share? { traits(self).3 }

pub fn Kind.is_puzzle(self) -> Bool { @family() != :advert }

pub fn Kind.answer_cells(self) -> Cells {
  // Every puzzle has space for its solution, and nothing else does.
  claim (result > 0) == @is_puzzle()

  @answer()?.cells else 0
}
