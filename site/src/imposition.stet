// Imposition is the printer's job of arranging pages on a sheet, so that they fold into order.
import ./job { Fold }
import ./quote { Quote }

// The page numbers on each side of a sheet, in rows from the top.
pub data Sheet { front: List<List<Int>>, back: List<List<Int>> }

// Returns the sheet for one of a quote's batches, with the magazine's own page numbers.
pub fn impose(quote: Quote, index: Size) -> Sheet {
  folded = unfold(quote.mix.batches[index].fold)
  Sheet {
    front: folded.front.map(row => row.map(page => number_in_issue(quote, index, page))),
    back: folded.back.map(row => row.map(page => number_in_issue(quote, index, page))),
  }
}

// Glued batches are stacked, but stapled ones go inside one another, with the first outermost.
fn number_in_issue(quote: Quote, index: Size, page: Int) -> Int {
  before = quote.mix.batches[..index].sum(batch => batch.fold.pages)
  size = quote.mix.batches[index].fold.pages
  match quote.finishing.binding {
    :glued => before + page
    :stapled if page <= size / 2 => before / 2 + page
    :stapled => quote.pages() - before / 2 - (size - page)
  }
}

// Opens a folded batch, to the left and upward by turns. Each opening halves the pages in a pile,
// and shows each pile's bottom page beside its top one.
fn unfold(fold: Fold) -> Sheet {
  var front: List<List<Int>> = [[1]]
  var pile = fold.pages, opens_left = true
  while pile > 2 {
    front = if opens_left {
      front.map(row => undersides(row, pile).reversed() + row)
    } else {
      front.map(row => undersides(row, pile)).reversed() + front
    }

    (pile, opens_left) = (pile / 2, not opens_left)
  }

  Sheet { back: front.map(row => undersides(row, pile).reversed()), front }
}

fn undersides(tops: [Int], pile: Int) -> List<Int> {
  tops.map(page => page + pile - 1 - 2 * ((page - 1) % pile))
}
