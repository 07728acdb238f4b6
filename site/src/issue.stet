// Everything that the publisher has entered about one issue.
import json { Json }
import ./job { Job, Price, Usd, nearest }
import ./kinds { page_cells }
import ./lineup { Lineup }

pub data Issue { title: Text, lineup: Lineup, job: Job = Job {}, ad_page_price: Price = 450 }
pub Issue is Json { is_saved = true }

pub fn read_saved(text: Str) -> Issue? {
  // Whatever was saved, pieces can be added to it.
  claim if result is some(issue) { issue.lineup.has_ids_to_spare() }

  // It's all there, and only if the ids were running out do the pieces get new ones.
  claim match json.try_decode<Issue>(text) {
    none => result is none
    some(saved) => result is some(issue)
      and issue == Issue { ..saved, lineup: issue.lineup }
      and issue.lineup.catalog == saved.lineup.catalog
      and issue.lineup.pieces.map(piece => piece.kind)
        == saved.lineup.pieces.map(piece => piece.kind)
      and if saved.lineup.has_ids_to_spare() { issue == saved }
  }

  issue = try json.try_decode<Issue>(text)
  if issue.lineup.has_ids_to_spare() { return issue }
  kinds = issue.lineup.pieces.map(piece => piece.kind)
  Issue { ..issue, lineup: Lineup(kinds, catalog: issue.lineup.catalog) }
}

// Advertisers pay by the page. That's kept off the bill, whose total a free piece mustn't change.
pub fn Issue.ad_income(self) -> Usd {
  spec adverts = @lineup.pieces.filter(piece => piece.kind.purpose() == :advert)
  spec sold = adverts.sum(piece => piece.kind.size().cells)
  claim result.units == nearest(@ad_page_price.units * sold, page_cells)

  cells = @lineup.pieces.sum(piece => if piece.kind.purpose() == :advert {
    piece.kind.size().cells
  } else {
    0
  })

  (@ad_page_price * cells).div(page_cells, :half_up)
}

// What a first visit shows, so that there's something to try at once.
pub const sample = Issue {
  title: "Twists & Clues",
  lineup: Lineup([
    :jumbo_crossword, :garden_maze, :mini_crossword, :quarter_ad, :giant_maze, :classic_crossword,
    :pocket_maze, :pocket_maze, :full_ad, :garden_maze, :classic_crossword, :mini_crossword,
    :pocket_maze, :half_ad, :jumbo_crossword, :garden_maze, :quarter_ad, :mini_crossword,
    :classic_crossword, :garden_maze, :giant_maze, :half_ad, :classic_crossword, :pocket_maze,
    :mini_crossword, :quarter_ad, :pocket_maze, :garden_maze,
  ]),
}
