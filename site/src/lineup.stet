// The pieces that the publisher has picked, and the pages that they need.
import json { Json }
import ./catalog { Catalog, Refusal, max_designs }
import ./job { Price, Usd }
import ./kinds { Design, Grid, Kind, page_cells, page_parts }
import ./names { may_be_entered }
import ./tariff { max_pages }

// Every issue has a front cover, a contents page and a back cover.
pub const fixed_pages = 3

// The cells that the pieces take in the body of the magazine, and their solutions in each grid.
// `spreads` counts the pieces that take two pages, whose cells are among the body's.
pub data Space { body: Size, spreads: Size, plain: Size, thirds: Size, ninths: Size }

// The whole pages that these cells take. They hold them all, and one page fewer wouldn't.
pub spec fn pages_for(cells: Int) -> Int {
  claim if cells >= 0 { (result - 1) * page_cells < cells <= result * page_cells }

  (cells + page_cells - 1) / page_cells
}

// If every piece is a spread, page 3 stays empty. Otherwise a spread never costs an empty page.
pub spec fn body_pages_for(pieces: [Piece]) -> Int {
  are_all_spreads = pieces.size > 0 and every piece in pieces { piece.kind.is_spread() }
  pages_for(pieces.sum(piece => piece.kind.size().cells)) + (if are_all_spreads { 1 } else { 0 })
}

// The whole pages that the answers in one grid take.
pub spec fn grid_pages_for(pieces: [Piece], grid: Grid) -> Int {
  spec taken = pieces.sum(piece => piece.kind.answer_cells(grid))
  claim result >= 0 and (result - 1) * grid.cells() < taken <= result * grid.cells()

  (pieces.sum(piece => piece.kind.answer_cells(grid)) + grid.cells() - 1) / grid.cells()
}

pub spec fn answer_pages_for(pieces: [Piece]) -> Int {
  grid_pages_for(pieces, :plain) + grid_pages_for(pieces, :thirds) + grid_pages_for(pieces, :ninths)
}

// No spread can use page 3, so that counts even if nothing else is on it.
pub fn Space.body_pages(self) -> Int {
  filled = @body.ceil_div(page_cells)
  if @spreads > 0 { max(filled, 2 * @spreads + 1) } else { filled }
}

pub fn Space.grid_pages(self, grid: Grid) -> Size {
  cells = match grid {
    :plain => @plain
    :thirds => @thirds
    :ninths => @ninths
  }

  cells.ceil_div(grid.cells())
}

pub fn Space.answer_pages(self) -> Int {
  @grid_pages(:plain) + @grid_pages(:thirds) + @grid_pages(:ninths)
}

// The answers start on a fresh page, so that no solution shares a page with a puzzle.
pub fn Space.pages(self) -> Int { fixed_pages + @body_pages() + @answer_pages() }

// Returns the space that would be taken with `count` more of this kind.
pub fn Space.plus(self, kind: Kind, count: Size = 1) -> Space {
  Space {
    body: @body + count * kind.size().cells,
    spreads: if kind.is_spread() { @spreads + count } else { @spreads },
    plain: @plain + count * kind.answer_cells(:plain),
    thirds: @thirds + count * kind.answer_cells(:thirds),
    ninths: @ninths + count * kind.answer_cells(:ninths),
  }
}

pub data Piece { key id: Size, kind: Kind }

pub type Lineup {
  pub readonly pieces: List<Piece>,
  next_id: Size,
  pub readonly catalog: Catalog = Catalog(),
}
  // No piece is left with a kind that has since been changed or deleted.
  claim every piece in @pieces { @catalog.has(piece.kind) }
  // No two pieces have the same id.
  claim every piece in @pieces { piece.id < @next_id }
  // allow(slow-guard): The thickest magazine holds only 1,256 pieces.
  claim every later in 0..@pieces.size {
    every earlier in 0..later { @pieces[earlier].id < @pieces[later].id }
  }

pub Lineup is Json

pub fn Lineup.new(kinds: [Kind], take catalog: Catalog = Catalog()) -> Lineup {
  require every kind in kinds { catalog.has(kind) }
  claim result.pieces.map(piece => piece.kind) == kinds and result.catalog == catalog
  claim result.has_ids_to_spare()

  var lineup = Lineup { pieces: [], next_id: 1, catalog }
  for kind in kinds { lineup.add(kind) }
  lineup
}

// Half of all the ids that there are. Nobody could use up the rest in one visit.
const many_ids = 1 << 55

pub fn Lineup.has_ids_to_spare(self) -> Bool { @next_id <= many_ids + @pieces.size }

pub fn Lineup.space(self) -> Space {
  claim result.plain + result.thirds + result.ninths
    >= @pieces.count(piece => piece.kind.is_puzzle())

  Space {
    body: @pieces.sum(piece => piece.kind.size().cells),
    spreads: @pieces.count(piece => piece.kind.is_spread()),
    plain: @pieces.sum(piece => piece.kind.answer_cells(:plain)),
    thirds: @pieces.sum(piece => piece.kind.answer_cells(:thirds)),
    ninths: @pieces.sum(piece => piece.kind.answer_cells(:ninths)),
  }
}

pub fn Lineup.pages_needed(self) -> Int {
  // Beside the fixed pages, there's room for every piece and every solution.
  claim (result - fixed_pages) * page_parts >= @pieces.sum(piece => piece.kind.parts())

  // Each grid of answers starts on a fresh page, and neither they nor the pieces get one too many.
  claim result == fixed_pages + body_pages_for(@pieces) + answer_pages_for(@pieces)

  @space().pages()
}

// What the setters are paid for these pieces, at the catalog's fees.
pub spec fn fee_cents(pieces: [Piece], catalog: Catalog) -> Int {
  pieces.sum(piece => catalog.fee(piece.kind).units)
}

pub fn Lineup.fees(self) -> Usd {
  claim result >= 0 and result.units == fee_cents(@pieces, @catalog)

  Usd.units(@pieces.sum(piece => @catalog.fee(piece.kind).units))
}

pub fn Lineup.count(self, kind: Kind) -> Size {
  claim result == of_kind(@pieces, kind).size

  @pieces.count(piece => piece.kind == kind)
}

// The pieces of every other kind, in their order.
pub spec fn apart_from(pieces: [Piece], kind: Kind) -> [Piece] {
  pieces.filter(piece => piece.kind != kind)
}

pub spec fn of_kind(pieces: [Piece], kind: Kind) -> [Piece] {
  pieces.filter(piece => piece.kind == kind)
}

pub fn Lineup.add(edit self, kind: Kind) {
  require @catalog.has(kind)
  claim @catalog == old @catalog
  claim @pieces == old @pieces + [Piece { id: old @next_id, kind }]
  claim @space() == (old @space()).plus(kind)

  @pieces.push(Piece { id: @next_id, kind })
  @next_id += 1
}

// Does nothing if the piece has already gone.
pub fn Lineup.remove(edit self, id: Int) {
  claim @pages_needed() <= old @pages_needed()

  // All the other pieces stay, in their order.
  claim @pieces == (old @pieces).filter(piece => piece.id != id)
  claim @catalog == old @catalog

  at = @pieces.find_where(piece => piece.id == id) else return
  spec before = @space()
  _ = @pieces.remove(at)
  prove @space().body <= before.body and @space().spreads <= before.spreads
  prove @space().plain <= before.plain
  prove @space().thirds <= before.thirds
  prove @space().ninths <= before.ninths
  prove @space().body_pages() <= before.body_pages()
  prove @space().answer_pages() <= before.answer_pages()
}

pub fn Lineup.set_count(edit self, kind: Kind, wanted: Size) {
  require @catalog.has(kind)
  claim @catalog == old @catalog
  claim @count(kind) == wanted
  claim apart_from(@pieces, kind) == apart_from(old @pieces, kind)

  // New pieces go at the end, and the newest are the first to be dropped.
  claim if wanted >= old @count(kind) {
    (old @pieces).is_prefix_of(@pieces)
  } else {
    of_kind(@pieces, kind).is_prefix_of(of_kind(old @pieces, kind))
  }

  present = @count(kind)
  for count in present..wanted {
    invariant @count(kind) == count

    @add(kind)
  }

  for step in wanted..present {
    invariant @count(kind) == max(present, wanted) - (step - wanted)

    @remove_last(kind)
  }
}

pub fn Lineup.remove_last(edit self, kind: Kind) {
  claim @catalog == old @catalog
  claim @count(kind) == max(old @count(kind) - 1, 0)
  claim apart_from(@pieces, kind) == apart_from(old @pieces, kind)
  claim of_kind(@pieces, kind).is_prefix_of(of_kind(old @pieces, kind))

  id = @pieces.last_where(piece => piece.kind == kind)?.id else return
  @remove(id)
}

// The publisher's own kinds stay, since the next issue is likely to use them too.
pub fn Lineup.start_over(edit self, kinds: [Kind]) {
  require every kind in kinds { @catalog.has(kind) }
  claim @pieces.map(piece => piece.kind) == kinds and @catalog == old @catalog

  self = Lineup(kinds, catalog: @catalog)
}

pub fn Lineup.create_kind(edit self, design: Design) fails Refusal {
  spec designs = old @catalog.designs
  claim succeeds == (designs.size < max_designs and may_be_entered(design.name, designs))
  claim @pieces == old @pieces
  claim if fails {
    self == old self
  } else {
    @catalog.designs == old @catalog.designs + [design] and @count(:own(design)) == 0
  }

  @catalog.create(design)
}

// The same pieces, where those of one kind have become another.
pub spec fn recast(pieces: [Piece], before: Kind, after: Kind) -> [Piece] {
  pieces.map(piece => if piece.kind == before { Piece { ..piece, kind: after } } else { piece })
}

// A change is refused only for its name, for its pages, or because the kind has gone.
pub spec fn Lineup.allows_change(self, before: Design, after: Design) -> Bool {
  wanted = recast(@pieces, :own(before), :own(after))
  @catalog.designs.find(before) is some(at)
    and may_be_entered(after.name, @catalog.designs.without(at))
    and fixed_pages + body_pages_for(wanted) + answer_pages_for(wanted) <= max_pages
}

pub fn Lineup.change_kind(edit self, before: Design, after: Design) fails Refusal {
  claim if fails { self == old self }
  claim if succeeds { @pages_needed() <= max_pages }
  claim succeeds == (old self).allows_change(before, after)

  // The kind keeps its place in the catalog, and its pieces keep theirs.
  claim if succeeds {
    @pieces == recast(old @pieces, :own(before), :own(after))
      and (old @catalog.designs).find(before) is some(at)
      and @catalog.designs == (old @catalog.designs).with_item_at(at, after)
  }

  // It keeps its fee for as long as it's a puzzle.
  claim if succeeds and after.purpose is :puzzle(_) {
    @catalog.fee(:own(after)) == (old @catalog).fee(:own(before))
  }

  var catalog = @catalog
  catalog.change(@catalog.designs.find(before) else fail Refusal.gone, after)
  pieces = @pieces.map(piece => {
    if piece.kind == :own(before) { Piece { ..piece, kind: :own(after) } } else { piece }
  })

  changed = Lineup { pieces, next_id: @next_id, catalog }
  if changed.pages_needed() > max_pages { fail Refusal.too_thick(changed.pages_needed()) }
  self = changed
}

pub fn Lineup.delete_kind(edit self, design: Design) {
  claim @pieces == apart_from(old @pieces, :own(design))
  claim @catalog.designs == (old @catalog.designs).filter(other => other != design)
  claim every kind: Kind {
    kind == :own(design) or @catalog.fee(kind) == (old @catalog).fee(kind)
  }

  @pieces.retain(piece => piece.kind != :own(design))
  @catalog.delete(design)
}

pub fn Lineup.set_tick(edit self, kind: Kind, is_ticked: Bool) {
  require @catalog.has(kind)
  claim @catalog.is_ticked(kind) == is_ticked
  claim @pieces == old @pieces and @catalog.designs == old @catalog.designs

  @catalog.set_tick(kind, is_ticked)
}

pub fn Lineup.set_fee(edit self, kind: Kind, fee: Price) {
  require @catalog.has(kind) and kind.is_puzzle()
  claim @catalog.fee(kind) == fee
  claim every other: Kind {
    other == kind or @catalog.fee(other) == (old @catalog).fee(other)
  }

  // The page count, the batches and the layout all follow from the pieces, which stay as they are.
  claim @pieces == old @pieces and @pages_needed() == old @pages_needed()
  claim @catalog.designs == old @catalog.designs

  @catalog.set_fee(kind, fee)
}
