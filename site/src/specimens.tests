// Kinds of a publisher's own, for tests to use.
import ./catalog { Catalog }
import ./job { Price }
import ./kinds { Design, Kind, Extent, Purpose }
import ./lineup { Lineup }

pub const anagram = Design { name: "Anagram", purpose: :puzzle(:sixteen), size: :eighth }
pub const sudoku = Design { name: "Sudoku", purpose: :puzzle(:nine), size: :half }
pub const word_search = Design { name: "Word search", purpose: :puzzle(:six), size: :whole }
pub const kakuro = Design { name: "Kakuro", purpose: :puzzle(:twelve), size: :quarter }
pub const monster = Design { name: "Monster", purpose: :puzzle(:one), size: :spread }
pub const double_ad = Design { name: "Double ad", purpose: :advert, size: :spread }
pub const letters = Design { name: "Letters", purpose: :editorial, size: :whole }

pub type Shapes = List<(Purpose, Extent)> where it.size <= 12

// Any lineup, in a form that can be generated. Each pick stands for a kind in the catalog.
pub data Sketch { shapes: Shapes, picks: List<u8> }

pub fn Sketch.lineup(self) -> Lineup {
  var lineup = Lineup([])
  for at, (purpose, size) in @shapes {
    lineup.create_kind(Design { name: "Kind {at + 1}", purpose, size })
  }

  for pick in @picks { lineup.add(picked(lineup, pick)) }
  lineup
}

// Each pick stands for a kind in the catalog, which gets that fee if it's a puzzle.
pub type Fees = List<(u8, Price)> where it.size <= 6

pub fn with_fees(take lineup: Lineup, fees: [(u8, Price)]) -> Lineup {
  for (pick, fee) in fees {
    kind = picked(lineup, pick)
    if kind.is_puzzle() { lineup.set_fee(kind, fee) }
  }

  lineup
}

// Small picks are the commonest, so they stand for the publisher's own kinds.
pub fn picked(lineup: Lineup, pick: u8) -> Kind {
  kinds = lineup.catalog.kinds().reversed()
  kinds[pick % kinds.size]
}

// Creates each kind where it's first named.
pub fn lineup_of(kinds: [Kind]) -> Lineup {
  var lineup = Lineup([])
  for kind in kinds {
    if kind is :own(design) and not lineup.catalog.has(kind) { lineup.create_kind(design) }
    lineup.add(kind)
  }

  lineup
}

pub fn named(name: Str) -> Design { Design { ..letters, name } }

pub fn catalog_of(names: [Str]) -> Catalog {
  var catalog = Catalog()
  for name in names { catalog.create(named(name)) }
  catalog
}
