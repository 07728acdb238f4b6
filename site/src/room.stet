// What else would fit in the pages that are already paid for.
import ./job { Usd }
import ./kinds { Grid, Kind, page_cells }
import ./lineup { Lineup, Piece, Space }
import ./tariff { Tariff, max_pages }

// What adding more of one kind would do to the bill.
pub type Outlook = free(count: Size) | costs(extra: Usd) | unprintable

pub fn outlook(tariff: Tariff, space: Space, kind: Kind) -> Outlook {
  // Adding any number up to the free count leaves the whole quote as it is.
  claim if result is :free(count) {
    count > 0 and every added in 0..=count {
      tariff.quote_for(space.plus(kind, added).pages()) == tariff.quote_for(space.pages())
    }
  }

  // The count isn't too modest either, since one more would outgrow the pages.
  claim if result is :free(count) {
    tariff.quote_for(space.pages()) is some(now)
      and space.plus(kind, count + 1).pages() > now.pages()
  }

  // Whatever isn't called free does raise the total, by just the amount that's shown.
  claim if result is :costs(extra) {
    extra > 0
      and tariff.quote_for(space.pages()) is some(now)
      and tariff.quote_for(space.plus(kind).pages()) is some(next)
      and next.total.units == now.total.units + extra.units
  }

  claim (result is :unprintable)
    == (tariff.quote_for(space.pages()) is none
      or tariff.quote_for(space.plus(kind).pages()) is none)

  quote = tariff.quote_for(space.pages()) else return :unprintable
  fitting = count_fitting(space, kind, quote.pages())
  prove fitting + 1 <= space.plus(kind, fitting + 1).body  // So one more is still a Size.
  if fitting > 0 { return :free(fitting) }

  thicker = tariff.quote_for(space.plus(kind).pages()) else return :unprintable
  :costs(thicker.total - quote.total)
}

// The claims above count space as the code does, with `plus`. This one is about real pieces, so it
// would notice a slip there too.
pub proof fn free_pieces_cost_nothing(
  tariff: Tariff,
  before: Lineup,
  added: List<Piece>,
  after: Lineup,
  kind: Kind,
) {
  require after.pieces == before.pieces + added and every piece in added { piece.kind == kind }
  claim if outlook(tariff, before.space(), kind) returns said {
    if said is :free(count) and added.size <= count {
      tariff.quote_for(after.pages_needed()) == tariff.quote_for(before.pages_needed())
    }
  }

  same_kind_adds_up(added, kind, :plain)
  same_kind_adds_up(added, kind, :thirds)
  same_kind_adds_up(added, kind, :ninths)
  prove after.space().body == before.space().body + added.size * kind.size().cells
  prove after.space().plain == before.space().plain + added.size * kind.answer_cells(:plain)
  prove after.space().thirds == before.space().thirds + added.size * kind.answer_cells(:thirds)
  prove after.space().ninths == before.space().ninths + added.size * kind.answer_cells(:ninths)
  prove after.space() == before.space().plus(kind, added.size)
}

proof fn same_kind_adds_up(pieces: [Piece], kind: Kind, grid: Grid) {
  require every piece in pieces { piece.kind == kind }
  claim pieces.sum(piece => piece.kind.size().cells) == pieces.size * kind.size().cells
  claim pieces.sum(piece => piece.kind.answer_cells(grid)) == pieces.size * kind.answer_cells(grid)

  if pieces.size > 0 { same_kind_adds_up(pieces[..pieces.size - 1], kind, grid) }
}

pub data Lot { key kind: Kind, count: Size }

// The puzzles that the bill lists as free.
pub fn free_lots(tariff: Tariff, space: Space, kinds: [Kind]) -> List<Lot> {
  // It has just the kinds of puzzle that are free, in the catalog's order, each with its own count.
  claim result.map(lot => lot.kind)
    == kinds.filter(kind => kind.is_puzzle() and outlook(tariff, space, kind) is :free(_))
  claim every lot in result { outlook(tariff, space, lot.kind) == :free(lot.count) }

  // Adding any one lot leaves the whole quote as it is.
  claim every lot in result {
    tariff.quote_for(space.plus(lot.kind, lot.count).pages()) == tariff.quote_for(space.pages())
  }

  var lots = List<Lot>()
  for at, kind in kinds {
    invariant lots.map(lot => lot.kind)
      == kinds[..at].filter(it => it.is_puzzle() and outlook(tariff, space, it) is :free(_))

    if kind.is_puzzle() and outlook(tariff, space, kind) is :free(count) {
      lots.push(Lot { kind, count })
    }
  }

  lots
}

// Returns what the bill would fall by without this piece, or none if there's no bill.
pub fn saving(tariff: Tariff, lineup: Lineup, id: Int) -> Usd? {
  // Dropping a piece never makes the bill go up.
  claim if result is some(saved) { saved >= 0 }
  claim (result is none) == (tariff.quote_for(lineup.pages_needed()) is none)

  // The bill for all the other pieces is lower by just the amount that's shown.
  claim every others: Lineup {
    if result is some(saved) and others.pieces == lineup.pieces.filter(piece => piece.id != id) {
      tariff.quote_for(lineup.pages_needed()) is some(before)
        and tariff.quote_for(others.pages_needed()) is some(after)
        and after.total.units == before.total.units - saved.units
    }
  }

  var rest = copy lineup
  rest.remove(id)
  now = try tariff.quote_for(lineup.pages_needed())
  now.total - (try tariff.quote_for(rest.pages_needed())).total
}

fn count_fitting(space: Space, kind: Kind, pages: Int) -> Size {
  proved require space.pages() <= pages
  claim every added in 0..=result { space.pages() <= space.plus(kind, added).pages() <= pages }
  claim space.plus(kind, result + 1).pages() > pages

  var count: Size = 0
  while space.plus(kind, count + 1).pages() <= pages { count += 1 }
  count
}

// The most of one kind that the issue may have, at any price.
pub fn largest_count(lineup: Lineup, kind: Kind) -> Int {
  // A count can always be kept or lowered, and can be raised just as far as the printer binds.
  claim result >= lineup.count(kind)
  claim every added: u32 {
    if added > 0 {
      (lineup.count(kind) + added <= result)
        == (lineup.space().plus(kind, added).pages() <= max_pages)
    }
  }

  space = lineup.space()
  if space.pages() > max_pages { return lineup.count(kind) }
  lineup.count(kind) + count_fitting(space, kind, max_pages)
}

// Returns the lineup with an assortment of the ticked puzzles added, until no more fit for free.
pub fn filled(lineup: Lineup, tariff: Tariff) -> Lineup {
  claim tariff.quote_for(result.pages_needed()) == tariff.quote_for(lineup.pages_needed())

  // The publisher's own pieces all stay where they were, and only ticked puzzles are added.
  claim lineup.pieces.is_prefix_of(result.pieces) and result.catalog == lineup.catalog
  claim every at in lineup.pieces.size..result.pieces.size {
    result.pieces[at].kind.is_puzzle() and lineup.catalog.is_ticked(result.pieces[at].kind)
  }

  // No other ticked puzzle would fit in those pages. Without a bill, nothing is added.
  claim if tariff.quote_for(lineup.pages_needed()) is some(paid) {
    every kind: Kind {
      if lineup.catalog.has(kind) and kind.is_puzzle() and lineup.catalog.is_ticked(kind) {
        result.space().plus(kind).pages() > paid.pages()
      }
    }
  } else {
    result == lineup
  }

  quote = tariff.quote_for(lineup.pages_needed()) else return lineup
  filling_order = lineup.catalog.filling_order()
  var fuller = lineup
  loop {
    size_before = fuller.pieces.size
    for at, kind in filling_order {
      invariant lineup.pages_needed() <= fuller.pages_needed() <= quote.pages()
      invariant if fuller.pieces.size == size_before {
        every tried in filling_order[..at] { fuller.space().plus(tried).pages() > quote.pages() }
      }

      if fuller.space().plus(kind).pages() <= quote.pages() { fuller.add(kind) }
    }

    if fuller.pieces.size == size_before { return fuller }
  }
}
