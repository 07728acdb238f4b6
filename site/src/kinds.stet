// What can go into an issue, and how much of a page each thing takes.
import json { Json }

// Space is counted in cells, of which a page has four across and four down.
pub const page_cells = 16

pub type Cells = Int where 0 <= it <= page_cells

// Each share is half of the next, which is what lets any mix of them fill pages without gaps.
pub table Share | cells: Cells | label: Str {
  sixteenth     | 1            | "1/16"
  eighth        | 2            | "1/8"
  quarter       | 4            | "1/4"
  half          | 8            | "1/2"
  whole         | 16           | "1"
}

// Only an answer can be as small as a sixteenth.
pub type PieceShare = Share where it != :sixteenth

// How many answers go to a page.
pub table Density | count: Int | share: Share {
  one             | 1          | :whole
  two             | 2          | :half
  four            | 4          | :quarter
  eight           | 8          | :eighth
  sixteen         | 16         | :sixteenth
}

pub type Purpose = puzzle(Density) | advert | editorial

// A kind that the publisher has defined.
pub data Design { name: Text, purpose: Purpose, share: PieceShare }

// How a kind is drawn, and where it's listed.
pub table Family | label: Str {
  crossword      | "Crosswords"
  maze           | "Mazes"
  advert         | "Advertisements"
  own            | "My kinds"
}

pub type Kind =
  | mini_crossword
  | classic_crossword
  | jumbo_crossword
  | pocket_maze
  | garden_maze
  | giant_maze
  | quarter_ad
  | half_ad
  | full_ad
  | own(Design)

pub Kind is Json

pub const built_in: List<Kind> = [
  :mini_crossword, :classic_crossword, :jumbo_crossword, :pocket_maze, :garden_maze, :giant_maze,
  :quarter_ad, :half_ad, :full_ad,
]

table traits(kind: Kind) -> (Str, Family, PieceShare, Purpose) {
  :mini_crossword    => ("Mini crossword", :crossword, :quarter, :puzzle(:eight))
  :classic_crossword => ("Classic crossword", :crossword, :half, :puzzle(:four))
  :jumbo_crossword   => ("Jumbo crossword", :crossword, :whole, :puzzle(:two))
  :pocket_maze       => ("Pocket maze", :maze, :quarter, :puzzle(:sixteen))
  :garden_maze       => ("Garden maze", :maze, :half, :puzzle(:eight))
  :giant_maze        => ("Giant maze", :maze, :whole, :puzzle(:four))
  :quarter_ad        => ("Quarter-page ad", :advert, :quarter, :advert)
  :half_ad           => ("Half-page ad", :advert, :half, :advert)
  :full_ad           => ("Full-page ad", :advert, :whole, :advert)
  :own(design)       => (design.name, :own, design.share, design.purpose)
}

pub fn Kind.label(self) -> Str { traits(self).0 }
pub fn Kind.family(self) -> Family { traits(self).1 }
pub fn Kind.share(self) -> PieceShare { traits(self).2 }
pub fn Kind.purpose(self) -> Purpose { traits(self).3 }

pub fn Kind.is_puzzle(self) -> Bool { @purpose() is :puzzle(_) }

pub fn Kind.answer(self) -> Density? {
  if @purpose() is :puzzle(density) { density } else { none }
}

pub fn Kind.answer_cells(self) -> Cells {
  // Every puzzle has space for its solution, and nothing else does.
  claim (result > 0) == @is_puzzle()

  @answer()?.share.cells else 0
}
