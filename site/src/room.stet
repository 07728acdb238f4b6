// What else would fit in the pages that are already paid for.
import ./catalog { Catalog }
import ./job { Usd }
import ./kinds { Grid, Kind }
import ./lineup { Lineup, Piece, Space, fee_cents }
import ./tariff { Tariff, max_pages }

// What adding more of one kind would do to the bill.
pub type Outlook = free(count: Size) | costs(extra: Usd) | unprintable

// The bill's total for these pieces, with the setters' fees, or none if there's no bill.
pub spec fn cents_due(tariff: Tariff, lineup: Lineup) -> Int? {
  quote = try tariff.quote_for(lineup.pages_needed())
  quote.total.units + fee_cents(lineup.pieces, lineup.catalog)
}

pub fn outlook(tariff: Tariff, space: Space, catalog: Catalog, kind: Kind) -> Outlook {
  // A puzzle with a fee is never free, however much room there is.
  claim if result is :free(_) { catalog.fee(kind) == 0 }

  // Adding any number up to the free count leaves the whole quote as it is.
  claim if result is :free(count) {
    count > 0 and every added in 0..=count {
      tariff.quote_for(space.plus(kind, added).pages()) == tariff.quote_for(space.pages())
    }
  }

  // The count isn't too modest either, since one more would outgrow the pages.
  claim if result is :free(count) {
    tariff.quote_for(space.pages()) is some(now)
      and space.plus(kind, count + 1).pages() > now.pages()
  }

  // Whatever isn't called free does raise the total, by just the amount that's shown.
  claim if result is :costs(extra) {
    extra > 0
      and tariff.quote_for(space.pages()) is some(now)
      and tariff.quote_for(space.plus(kind).pages()) is some(next)
      and next.total.units + catalog.fee(kind).units == now.total.units + extra.units
  }

  claim (result is :unprintable)
    == (tariff.quote_for(space.pages()) is none
      or tariff.quote_for(space.plus(kind).pages()) is none)

  quote = tariff.quote_for(space.pages()) else return :unprintable
  fitting = count_fitting(space, kind, quote.pages())
  prove fitting + 1 <= space.plus(kind, fitting + 1).body  // So one more is still a Size.
  fee = catalog.fee(kind)
  if fitting > 0 {
    return if fee == 0 { :free(fitting) } else { :costs(fee) }
  }

  thicker = tariff.quote_for(space.plus(kind).pages()) else return :unprintable
  :costs(thicker.total - quote.total + fee)
}

// The claims above count space as the code does, with `plus`. This one is about real pieces, so it
// would notice a slip there too.
pub proof fn free_pieces_cost_nothing(
  tariff: Tariff,
  before: Lineup,
  added: List<Piece>,
  after: Lineup,
  kind: Kind,
) {
  require after.pieces == before.pieces + added and every piece in added { piece.kind == kind }
  require after.catalog == before.catalog
  claim if outlook(tariff, before.space(), before.catalog, kind) returns said {
    if said is :free(count) and added.size <= count {
      tariff.quote_for(after.pages_needed()) == tariff.quote_for(before.pages_needed())
        and cents_due(tariff, after) == cents_due(tariff, before)
    }
  }

  // And one that isn't free adds just what was said to the total, with its fee.
  claim if outlook(tariff, before.space(), before.catalog, kind) returns said {
    if said is :costs(extra) and added.size == 1 {
      cents_due(tariff, before) is some(due) and cents_due(tariff, after) == some(due + extra.units)
    }
  }

  // The body and each grid grow by one piece's space for each piece, and so do the fees.
  same_kind_adds_up(added, kind, :plain)
  same_kind_adds_up(added, kind, :thirds)
  same_kind_adds_up(added, kind, :ninths)
  prove after.space().body == before.space().body + added.size * kind.size().cells
  prove after.space().plain == before.space().plain + added.size * kind.answer_cells(:plain)
  prove after.space().thirds == before.space().thirds + added.size * kind.answer_cells(:thirds)
  prove after.space().ninths == before.space().ninths + added.size * kind.answer_cells(:ninths)
  prove after.space() == before.space().plus(kind, added.size)

  same_fee_adds_up(added, kind, before.catalog)
  same_fees(after.pieces, after.catalog, before.catalog)
  prove fee_cents(after.pieces, after.catalog)
    == fee_cents(before.pieces, before.catalog) + added.size * before.catalog.fee(kind).units
}

proof fn same_fee_adds_up(pieces: [Piece], kind: Kind, catalog: Catalog) {
  require every piece in pieces { piece.kind == kind }
  claim fee_cents(pieces, catalog) == pieces.size * catalog.fee(kind).units

  if pieces.size > 0 { same_fee_adds_up(pieces[..pieces.size - 1], kind, catalog) }
}

// Equal catalogs may hold their fees in different orders.
proof fn same_fees(pieces: [Piece], catalog: Catalog, other: Catalog) {
  require catalog == other
  claim fee_cents(pieces, catalog) == fee_cents(pieces, other)

  if pieces.size > 0 { same_fees(pieces[..pieces.size - 1], catalog, other) }
}

proof fn same_kind_adds_up(pieces: [Piece], kind: Kind, grid: Grid) {
  require every piece in pieces { piece.kind == kind }
  claim pieces.sum(piece => piece.kind.size().cells) == pieces.size * kind.size().cells
  claim pieces.sum(piece => piece.kind.answer_cells(grid)) == pieces.size * kind.answer_cells(grid)

  if pieces.size > 0 { same_kind_adds_up(pieces[..pieces.size - 1], kind, grid) }
}

pub data Lot { key kind: Kind, count: Size }

// What the bill says under "At no extra cost".
pub type SpareRoom = free(lots: List<Lot>, others_fit_at_a_fee: Bool) | only_at_a_fee | nothing

pub fn spare_room(tariff: Tariff, space: Space, catalog: Catalog) -> SpareRoom {
  // It has all the free lots, and only says something else if there are none.
  claim if result is :free(listed, _) {
    listed.size > 0 and listed == free_lots(tariff, space, catalog)
  } else {
    free_lots(tariff, space, catalog).is_empty()
  }

  lots = free_lots(tariff, space, catalog)
  at_a_fee = fits_at_a_fee(tariff, space, catalog)
  if not lots.is_empty() { return :free(lots, at_a_fee) }
  if at_a_fee { :only_at_a_fee } else { :nothing }
}

// The puzzles that the bill lists as free.
fn free_lots(tariff: Tariff, space: Space, catalog: Catalog) -> List<Lot> {
  // It has just the kinds of puzzle that are free, in the catalog's order, each with its own count.
  claim result.map(lot => lot.kind) == catalog.kinds()
    .filter(kind => kind.is_puzzle() and outlook(tariff, space, catalog, kind) is :free(_))
  claim every lot in result {
    outlook(tariff, space, catalog, lot.kind) == :free(lot.count)
  }

  // Adding any one lot leaves the whole quote as it is, and owes no setter a fee.
  claim every lot in result { catalog.fee(lot.kind) == 0 }
  claim every lot in result {
    tariff.quote_for(space.plus(lot.kind, lot.count).pages()) == tariff.quote_for(space.pages())
  }

  kinds = catalog.kinds()
  var lots = List<Lot>()
  for at, kind in kinds {
    invariant lots.map(lot => lot.kind) == kinds[..at].filter(
      it => it.is_puzzle() and outlook(tariff, space, catalog, it) is :free(_)
    )

    if kind.is_puzzle() and outlook(tariff, space, catalog, kind) is :free(count) {
      lots.push(Lot { kind, count })
    }
  }

  lots
}

// Whether there's room for a puzzle that only its fee keeps from being free.
fn fits_at_a_fee(tariff: Tariff, space: Space, catalog: Catalog) -> Bool {
  quote = tariff.quote_for(space.pages()) else return false
  catalog.kinds().any(kind => catalog.fee(kind) > 0 and space.plus(kind).pages() <= quote.pages())
}

// Returns what the bill would fall by without this piece, or none if there's no bill.
pub fn saving(tariff: Tariff, lineup: Lineup, id: Int) -> Usd? {
  // Dropping a piece never makes the bill go up.
  claim if result is some(saved) { saved >= 0 }
  claim (result is none) == (tariff.quote_for(lineup.pages_needed()) is none)

  // The bill for all the other pieces is lower by just the amount that's shown.
  claim every others: Lineup {
    if result is some(saved) and others.pieces == lineup.pieces.filter(piece => piece.id != id) {
      tariff.quote_for(lineup.pages_needed()) is some(before)
        and tariff.quote_for(others.pages_needed()) is some(after)
        and after.total.units + fee_cents(others.pieces, lineup.catalog)
          == before.total.units + fee_cents(lineup.pieces, lineup.catalog) - saved.units
    }
  }

  var rest = copy lineup
  rest.remove(id)
  now = try tariff.quote_for(lineup.pages_needed())
  then = try tariff.quote_for(rest.pages_needed())
  now.total - then.total + lineup.fees() - rest.fees()
}

fn count_fitting(space: Space, kind: Kind, pages: Int) -> Size {
  proved require space.pages() <= pages
  claim every added in 0..=result { space.pages() <= space.plus(kind, added).pages() <= pages }
  claim space.plus(kind, result + 1).pages() > pages

  var count: Size = 0
  while space.plus(kind, count + 1).pages() <= pages { count += 1 }
  count
}

// The most of one kind that the issue may have, at any price.
pub fn largest_count(lineup: Lineup, kind: Kind) -> Int {
  // A count can always be kept or lowered, and can be raised just as far as the printer binds.
  claim result >= lineup.count(kind)
  claim every added: u32 {
    if added > 0 {
      (lineup.count(kind) + added <= result)
        == (lineup.space().plus(kind, added).pages() <= max_pages)
    }
  }

  space = lineup.space()
  if space.pages() > max_pages { return lineup.count(kind) }
  lineup.count(kind) + count_fitting(space, kind, max_pages)
}

// Returns the lineup with an assortment of the ticked puzzles added, until no more fit for free.
pub fn filled(lineup: Lineup, tariff: Tariff) -> Lineup {
  claim tariff.quote_for(result.pages_needed()) == tariff.quote_for(lineup.pages_needed())
  claim cents_due(tariff, result) == cents_due(tariff, lineup)

  // The publisher's own pieces all stay where they were, and only ticked puzzles with no fee are
  // added.
  claim lineup.pieces.is_prefix_of(result.pieces) and result.catalog == lineup.catalog
  claim every at in lineup.pieces.size..result.pieces.size {
    result.pieces[at].kind.is_puzzle()
      and lineup.catalog.is_ticked(result.pieces[at].kind)
      and lineup.catalog.fee(result.pieces[at].kind) == 0
  }

  // No other such puzzle would fit in those pages. Without a bill, nothing is added.
  claim if tariff.quote_for(lineup.pages_needed()) is some(paid) {
    every kind: Kind {
      if lineup.catalog.has(kind)
          and kind.is_puzzle()
          and lineup.catalog.is_ticked(kind)
          and lineup.catalog.fee(kind) == 0 {
        result.space().plus(kind).pages() > paid.pages()
      }
    }
  } else {
    result == lineup
  }

  quote = tariff.quote_for(lineup.pages_needed()) else return lineup
  filling_order = lineup.catalog.filling_order()
  var fuller = lineup
  loop {
    size_before = fuller.pieces.size
    for at, kind in filling_order {
      invariant lineup.pages_needed() <= fuller.pages_needed() <= quote.pages()
      invariant fee_cents(fuller.pieces, fuller.catalog) == fee_cents(lineup.pieces, lineup.catalog)
      invariant if fuller.pieces.size == size_before {
        every tried in filling_order[..at] { fuller.space().plus(tried).pages() > quote.pages() }
      }

      if fuller.space().plus(kind).pages() <= quote.pages() { fuller.add(kind) }
    }

    if fuller.pieces.size == size_before { return fuller }
  }
}
