// What can go into an issue, and how much of a page each thing takes.
import json { Json }

// Space is counted in cells, of which a page has four across and four down.
pub const page_cells = 16

pub type Cells = Int where 0 <= it <= page_cells

// Each share is half of the next, which is what lets any mix of them fill pages without gaps.
pub table Share | cells: Cells {
  sixteenth     | 1
  eighth        | 2
  quarter       | 4
  half          | 8
  whole         | 16
}

pub fn cells_of(share: Share?) -> Cells { share?.cells else 0 }

pub type PieceCells = Int where 1 <= it <= 2 * page_cells

// The size of a piece. `share` is what it takes of one page, unless it's a spread across two.
pub table Extent | cells: PieceCells | share: Share? | label: Str {
  eighth         | 2                 | :eighth       | "1/8 page"
  quarter        | 4                 | :quarter      | "1/4 page"
  half           | 8                 | :half         | "1/2 page"
  whole          | 16                | :whole        | "1 page"
  spread         | 32                | none          | "2-page spread"
}

// An answer page is ruled in one grid of equal panels, and each panel has cells as a page does. The
// grids go in the back in this order.
pub table Grid | across: Int | down: Int {
  plain        | 1           | 1
  thirds       | 1           | 3
  ninths       | 3           | 3
}

pub table Grid.cells(self) -> Int {
  :plain  => page_cells
  :thirds => 3 * page_cells
  :ninths => 9 * page_cells
}

// How many answers go to a page. Each takes `share` of one of its grid's panels.
pub table Density | count: Int | grid: Grid | share: Share {
  one             | 1          | :plain     | :whole
  two             | 2          | :plain     | :half
  three           | 3          | :thirds    | :whole
  four            | 4          | :plain     | :quarter
  six             | 6          | :thirds    | :half
  eight           | 8          | :plain     | :eighth
  nine            | 9          | :ninths    | :whole
  twelve          | 12         | :thirds    | :quarter
  sixteen         | 16         | :plain     | :sixteenth
}

claim every grid: Grid { grid.cells() == grid.across * grid.down * page_cells }
claim every density: Density { density.count * density.share.cells == density.grid.cells() }

pub type Purpose = puzzle(Density) | advert | editorial

// A purpose without its details. The page calls this a kind's type.
pub table Category | label: Str {
  puzzle           | "Puzzle"
  advert           | "Advertisement"
  editorial        | "Editorial"
}

pub table Purpose.category(self) -> Category {
  :puzzle(_) => :puzzle
  :advert    => :advert
  :editorial => :editorial
}

// A kind that the publisher has defined.
pub data Design { name: Text, purpose: Purpose, size: Extent }

// How a kind is drawn, and where it's listed.
pub table Family | label: Str {
  crossword      | "Crosswords"
  maze           | "Mazes"
  advert         | "Advertisements"
  own            | "My kinds"
}

pub type Kind =
  | mini_crossword
  | classic_crossword
  | jumbo_crossword
  | pocket_maze
  | garden_maze
  | giant_maze
  | quarter_ad
  | half_ad
  | full_ad
  | own(Design)

pub Kind is Json

pub const built_in: List<Kind> = [
  :mini_crossword, :classic_crossword, :jumbo_crossword, :pocket_maze, :garden_maze, :giant_maze,
  :quarter_ad, :half_ad, :full_ad,
]

table traits(kind: Kind) -> (Str, Family, Extent, Purpose) {
  :mini_crossword    => ("Mini crossword", :crossword, :quarter, :puzzle(:eight))
  :classic_crossword => ("Classic crossword", :crossword, :half, :puzzle(:four))
  :jumbo_crossword   => ("Jumbo crossword", :crossword, :whole, :puzzle(:two))
  :pocket_maze       => ("Pocket maze", :maze, :quarter, :puzzle(:sixteen))
  :garden_maze       => ("Garden maze", :maze, :half, :puzzle(:eight))
  :giant_maze        => ("Giant maze", :maze, :whole, :puzzle(:four))
  :quarter_ad        => ("Quarter-page ad", :advert, :quarter, :advert)
  :half_ad           => ("Half-page ad", :advert, :half, :advert)
  :full_ad           => ("Full-page ad", :advert, :whole, :advert)
  :own(design)       => (design.name, :own, design.size, design.purpose)
}

pub fn Kind.label(self) -> Str { traits(self).0 }
pub fn Kind.family(self) -> Family { traits(self).1 }
pub fn Kind.size(self) -> Extent { traits(self).2 }
pub fn Kind.purpose(self) -> Purpose { traits(self).3 }

pub fn Kind.is_puzzle(self) -> Bool { @purpose() is :puzzle(_) }
pub fn Kind.is_spread(self) -> Bool { @size() == :spread }

pub fn Kind.answer(self) -> Density? {
  if @purpose() is :puzzle(density) { density } else { none }
}

// The share of a panel that its answer takes, if it has one in this grid.
pub fn Kind.answer_share(self, grid: Grid) -> Share? {
  if @answer() is some(density) and density.grid == grid { density.share } else { none }
}

pub fn Kind.answer_cells(self, grid: Grid) -> Cells {
  // Every puzzle has space for its solution, in its own grid alone, and nothing else does.
  claim if @purpose() is :puzzle(density) and density.grid == grid {
    result * density.count == grid.cells()
  } else {
    result == 0
  }

  cells_of(@answer_share(grid))
}

// Every piece and every answer is a whole number of these parts of a page.
pub const page_parts = 144

// All the space that one piece takes, with its answer.
pub fn Kind.parts(self) -> Int {
  // Nothing is rounded, so a ninth is a ninth.
  spec for_answer = result - @size().cells * page_parts / page_cells
  claim if @purpose() is :puzzle(density) {
    for_answer * density.count == page_parts
  } else {
    for_answer == 0
  }

  9 * (@size().cells + @answer_cells(:plain)) + 3 * @answer_cells(:thirds) + @answer_cells(:ninths)
}
