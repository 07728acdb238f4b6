// Everything that the publisher has entered about one issue.
import json { Json }
import ./catalog { Refusal }
import ./job { Job, Price, Usd, nearest }
import ./kinds { Design, Kind, page_cells }
import ./lineup { Lineup, apart_from, recast }

pub data Issue {
  title: Text,
  lineup: Lineup,
  job: Job = Job {},
  ad_page_price: Price = 450,
  // This counts the saves that have changed the publisher's kinds. It's all that tells a kind from
  // one just like it that has taken its place, and is only compared for equality, so it may wrap.
  kinds_revision: u32 = 0,
}

pub Issue is Json { is_saved = true }

pub fn read_saved(text: Str) -> Issue? {
  // Whatever was saved, pieces can be added to it.
  claim if result is some(issue) { issue.lineup.has_ids_to_spare() }

  // It's all there, and only if the ids were running out do the pieces get new ones.
  claim match json.try_decode<Issue>(text) {
    none => result is none
    some(saved) => result is some(issue)
      and issue == Issue { ..saved, lineup: issue.lineup }
      and issue.lineup.catalog == saved.lineup.catalog
      and issue.lineup.pieces.map(piece => piece.kind)
        == saved.lineup.pieces.map(piece => piece.kind)
      and if saved.lineup.has_ids_to_spare() { issue == saved }
  }

  issue = try json.try_decode<Issue>(text)
  if issue.lineup.has_ids_to_spare() { return issue }
  kinds = issue.lineup.pieces.map(piece => piece.kind)
  Issue { ..issue, lineup: Lineup(kinds, catalog: issue.lineup.catalog) }
}

// Returns what to save in this issue's place. The revision goes forward even if `next` is from
// Undo.
pub fn Issue.followed_by(self, take next: Issue) -> Issue {
  claim result == Issue { ..next, kinds_revision: result.kinds_revision }
  claim (result.kinds_revision == @kinds_revision)
    == (next.lineup.catalog.designs == @lineup.catalog.designs)

  are_kinds_changed = next.lineup.catalog.designs != @lineup.catalog.designs
  Issue { ..next, kinds_revision: @kinds_revision +% (if are_kinds_changed { 1 } else { 0 }) }
}

// A kind as its form found it. The designs are kept too, since an older build keeps no revision.
pub data Seen { design: Design, designs: List<Design>, revision: u32 }

pub fn Issue.seen(self, design: Design) -> Seen {
  claim result.design == design and @is_as_seen(result)

  Seen { design, designs: @lineup.catalog.designs, revision: @kinds_revision }
}

pub fn Issue.is_as_seen(self, seen: Seen) -> Bool {
  @kinds_revision == seen.revision and @lineup.catalog.designs == seen.designs
}

// A save that changes the kinds makes every open form stale, even if the next puts them back. Any
// other save leaves the forms as they were.
pub proof fn forms_go_stale(issue: Issue, design: Design, next: Issue, last: Issue) {
  spec seen = issue.seen(design)
  spec are_kinds_kept = next.lineup.catalog.designs == issue.lineup.catalog.designs
  claim issue.followed_by(next).is_as_seen(seen) == are_kinds_kept
  claim are_kinds_kept or not issue.followed_by(next).followed_by(last).is_as_seen(seen)
}

fn Issue.check_seen(self, seen: Seen) fails Refusal {
  if @is_as_seen(seen) { return }
  fail if @lineup.catalog.named(seen.design.name) is none {
    Refusal.gone
  } else {
    Refusal.out_of_date
  }
}

pub fn Issue.change_kind(edit self, seen: Seen, after: Design) fails Refusal {
  claim succeeds
    == ((old self).is_as_seen(seen) and (old @lineup).allows_change(seen.design, after))

  // It never writes over a design that the form didn't show, or touches any but its own.
  claim if fails {
    self == old self
  } else {
    (old @lineup.catalog.designs) == seen.designs
      and seen.designs.find(seen.design) is some(at)
      and @lineup.catalog.designs == seen.designs.with_item_at(at, after)
      and @lineup.pieces == recast(old @lineup.pieces, :own(seen.design), :own(after))
      and self == Issue { ..old self, lineup: @lineup }
  }

  claim every kind: Kind {
    kind == :own(seen.design)
      or kind == :own(after)
      or @lineup.catalog.fee(kind) == (old @lineup.catalog).fee(kind)
  }

  @check_seen(seen)
  @lineup.change_kind(seen.design, after)
}

pub fn Issue.delete_kind(edit self, seen: Seen) fails Refusal {
  claim succeeds == (old self).is_as_seen(seen)
  claim if fails {
    self == old self
  } else {
    @lineup.catalog.designs == seen.designs.filter(other => other != seen.design)
      and @lineup.pieces == apart_from(old @lineup.pieces, :own(seen.design))
      and self == Issue { ..old self, lineup: @lineup }
  }

  claim every kind: Kind {
    kind == :own(seen.design) or @lineup.catalog.fee(kind) == (old @lineup.catalog).fee(kind)
  }

  @check_seen(seen)
  @lineup.delete_kind(seen.design)
}

// Advertisers pay by the page. That's kept off the bill, whose total a free piece mustn't change.
pub fn Issue.ad_income(self) -> Usd {
  spec adverts = @lineup.pieces.filter(piece => piece.kind.purpose() == :advert)
  spec sold = adverts.sum(piece => piece.kind.size().cells)
  claim result.units == nearest(@ad_page_price.units * sold, page_cells)

  cells = @lineup.pieces.sum(piece => if piece.kind.purpose() == :advert {
    piece.kind.size().cells
  } else {
    0
  })

  (@ad_page_price * cells).div(page_cells, :half_up)
}

// What a first visit shows, so that there's something to try at once.
pub const sample = Issue {
  title: "Twists & Clues",
  lineup: Lineup([
    :jumbo_crossword, :garden_maze, :mini_crossword, :quarter_ad, :giant_maze, :classic_crossword,
    :pocket_maze, :pocket_maze, :full_ad, :garden_maze, :classic_crossword, :mini_crossword,
    :pocket_maze, :half_ad, :jumbo_crossword, :garden_maze, :quarter_ad, :mini_crossword,
    :classic_crossword, :garden_maze, :giant_maze, :half_ad, :classic_crossword, :pocket_maze,
    :mini_crossword, :quarter_ad, :pocket_maze, :garden_maze,
  ]),
}
