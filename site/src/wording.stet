// How figures are put into words, wherever the page shows them.
import ./bill { Bill, Charge }
import ./catalog { Refusal, max_designs }
import ./job { FineUsd, Fold, Job, Usd }
import ./kinds { Kind }
import ./mix { Mix }
import ./names { max_name_length }
import ./tariff { max_pages }

pub fn dollars(amount: Usd) -> Text {
  cents = amount.units.abs()
  sign = if amount < 0 { "−" } else { "" }
  "{sign}${(cents / 100).with_commas()}.{(cents % 100).zero_pad(2)}"
}

// The third decimal is left out if it's zero.
fn fine_dollars(rate: FineUsd) -> Text {
  require rate >= 0

  (cents, tenths) = (Usd.units(rate.units / 10), rate.units % 10)
  if tenths == 0 { dollars(cents) } else { "{dollars(cents)}{tenths}" }
}

pub fn page_count(pages: Int) -> Text { pages.with_noun("page", "pages") }

// A size that comes three times or more is written once, as in "4 × 32 + 16".
pub fn batch_sizes(mix: Mix) -> Text {
  var terms = List<Text>()
  for fold in Fold.all {
    count = mix.batches.count(batch => batch.fold == fold)
    if count >= 3 {
      terms.push("{count} × {fold.pages}")
    } else {
      terms.grow_by(count, "{fold.pages}")
    }
  }

  terms.join(" + ")
}

// Says what's being paid for, so that the amount can be checked.
pub fn charge_detail(charge: Charge, bill: Bill, job: Job) -> Text {
  (batches, finishing, printer) = (bill.quote.mix.batches, bill.quote.finishing, job.printer)
  good = batches.sum(batch => batch.good_sheets)
  spoiled = batches.sum(batch => batch.spoiled_sheets)
  good_weight = kilograms(batches.sum(batch => batch.good_grams))
  spoiled_weight = kilograms(batches.sum(batch => batch.spoiled_grams))
  paper_rate = "{fine_dollars(printer.paper_per_kg)} a kg"
  copies = copy_count(job.order.copies())

  match charge {
    :plates => "{batches.sum(batch => batch.plates)} plates at {dollars(printer.plate)}"
    :paper => "{sheet_count(good)}, {good_weight} at {paper_rate}"
    :spoilage => "{sheet_count(spoiled)}, {spoiled_weight} at {paper_rate}"
    :press => "{sheet_count(good + spoiled)} at {dollars(printer.press)} per 1,000"
    :folding => "{batches.size.with_noun("batch", "batches")} for {copies}"
    :binding => "{finishing.binding.label}, {copies}"
    :postage => "{copy_count(job.order.posted_copies)} of {finishing.grams} g at {fine_dollars(finishing.stamp)}"
    :fees => bill.paid_puzzles.with_noun("puzzle", "puzzles")
  }
}

fn kilograms(grams: Int) -> Text {
  "{(grams / 1000).with_commas()}.{(grams % 1000).zero_pad(3)} kg"
}

fn sheet_count(sheets: Int) -> Text { sheets.with_noun("sheet", "sheets") }
fn copy_count(copies: Int) -> Text { copies.with_noun("copy", "copies") }

pub fn space_taken(kind: Kind) -> Text {
  answer = kind.answer() else return "{kind.size().label}"
  fraction = if answer.count == 1 { "1" } else { "1/{answer.count}" }
  "{kind.size().label} + {fraction} for its answer"
}

pub fn reason(refusal: Refusal) -> Text {
  match refusal {
    :bad_name(:blank) => "Enter a name of 1 to {max_name_length} characters."
    :bad_name(:too_long) => "That name is too long. Enter one of 1 to {max_name_length} characters."
    :bad_name(:taken(other)) => "There's already a kind named “{other}”. Enter a different name."
    :catalog_full => "You have {max_designs} kinds of your own, which is the most allowed. Delete one to create another."
    :too_thick(pages) => "That change would need {pages.with_commas()} pages, and the printer binds at most {max_pages}."
    :gone => "This kind has been renamed or deleted in another tab."
    :out_of_date =>
      "Another tab has changed your kinds since this form was opened. Cancel, and open it again."
  }
}

expect dollars(1234.05) == "$1,234.05"
expect dollars(-0.5) == "−$0.50"
expect fine_dollars(1.4) == "$1.40"
expect fine_dollars(0.005) == "$0.005"
expect fine_dollars(1999.999) == "$1,999.999"
expect kilograms(1_234_005) == "1,234.005 kg"
expect space_taken(:garden_maze) == "1/2 page + 1/8 for its answer"
expect space_taken(:full_ad) == "1 page"
