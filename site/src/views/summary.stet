// How many pages are printed, and what they go to.
import ../desk
import ../lineup { fixed_pages }
import ../quote { Quote }
import ../wording { batch_sizes, page_count }

table Use | label: Str {
  fixed   | "Covers and contents"
  body    | "Puzzles and ads"
  answers | "Answers"
  spare   | "Spare"
}

fn caption(use: Use) -> Text {
  has_editorial = desk.lineup.pieces.any(piece => piece.kind.purpose() == :editorial)
  if use == :body and has_editorial { "Puzzles, ads and editorial" } else { use.label }
}

pub view Summary(quote: Quote) {
  live uses: List<(Use, Int)> = [
    (:fixed, fixed_pages),
    (:body, desk.space.body_pages()),
    (:answers, desk.space.answer_pages()),
    (:spare, quote.pages() - desk.needed),
  ]

  <section class="summary">
    <h2>
      "{page_count(quote.pages())} "
      <small>
        if quote.mix.batches.size == 1 {
          "in one batch"
        } else {
          "in batches of {batch_sizes(quote.mix)}"
        }
      </small>
    </h2>
    <div class="bar" aria-hidden="true">
      for (use, pages) in @uses key use {
        if pages > 0 { <span data-use={use} style.flex-grow="{pages}"></span> }
      }
    </div>
    <ul>
      for (use, pages) in @uses key use { <li data-use={use}>"{caption(use)} " <b>{pages}</b></li> }
    </ul>
  </section>
}
