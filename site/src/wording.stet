// How figures are put into words, wherever the page shows them.
import ./job { Usd }
import ./kinds { Kind }
import ./mix { Mix }

pub fn dollars(amount: Usd) -> Text {
  cents = amount.units.abs()
  sign = if amount < 0 { "−" } else { "" }
  "{sign}${(cents / 100).with_commas()}.{(cents % 100).zero_pad(2)}"
}

pub fn page_count(pages: Int) -> Text { pages.with_noun("page", "pages") }

pub fn batch_sizes(mix: Mix) -> Text { mix.batches.map(batch => "{batch.fold.pages}").join(" + ") }

pub fn space_taken(kind: Kind) -> Text {
  answer = kind.answer else return "{kind.share.label} page"
  "{kind.share.label} page + {answer.label} for its answer"
}

expect dollars(1234.05) == "$1,234.05"
expect dollars(-0.5) == "−$0.50"
expect space_taken(:garden_maze) == "1/2 page + 1/8 for its answer"
expect space_taken(:full_ad) == "1 page"
