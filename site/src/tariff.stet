// A quote for every page count that the printer can make, and the choice among them.
import ./batch { Batch, on_offer }
import ./job { Fold, Job }
import ./mix { are_among, cents_for, cheapest_mixes, pages_in }
import ./quote { Finishing, Quote }

// The thickest magazine that the printer binds.
pub const max_pages = 160

// Any one size of batch can make it, so whatever fits the limit can be printed.
claim every fold: Fold { max_pages % fold.pages == 0 }

// A tariff knows nothing about the content. That's why filling spare space can't move a price.
pub type Tariff { pub readonly job: Job, pub readonly quotes: List<Quote> }
  claim every quote in @quotes { is_printable(quote, @job) }
  claim every quote in @quotes {
    0 < quote.pages() <= max_pages and is_priced_for(quote, @job)
  }
  claim every later in 0..@quotes.size {
    every earlier in 0..later { @quotes[earlier].pages() < @quotes[later].pages() }
  }

// The page count is made of whole batches that the printer offers.
pub spec fn is_printable(quote: Quote, job: Job) -> Bool {
  quote.pages() == pages_in(quote.mix.batches)
    and every batch in quote.mix.batches { job.printer.offer(batch.fold).is_offered }
}

// The printer offers each of these batches, and it has this job's prices.
pub spec fn can_be_ordered(batches: [Batch], job: Job) -> Bool {
  every batch in batches {
    job.printer.offer(batch.fold).is_offered and batch == Batch(job, batch.fold)
  }
}

// The binding and the postage are for the pages that are printed, spare ones included.
pub spec fn is_priced_for(quote: Quote, job: Job) -> Bool {
  can_be_ordered(quote.mix.batches, job) and quote.finishing == Finishing(job, quote.pages())
}

pub fn Tariff.new(job: Job) -> Tariff {
  claim result.job == job

  // However the batches on offer are combined, a quote has those pages from a mix that's no dearer.
  claim every other: List<Batch> {
    if are_among(other, on_offer(job)) and 0 < pages_in(other) <= max_pages {
      any quote in result.quotes {
        quote.pages() == pages_in(other) and quote.mix.cost.units <= cents_for(other)
      }
    }
  }

  var quotes = List<Quote>()
  mixes = cheapest_mixes(on_offer(job), max_pages)
  for pages, found in mixes {
    invariant every quote in quotes { quote.pages() < pages }
    invariant every done in 1..pages {
      if mixes[done] is some(mix) {
        any quote in quotes { quote.mix == mix }
      }
    }

    if found is some(mix) and pages > 0 { quotes.push(Quote(job, mix)) }
  }

  Tariff { job, quotes }
}

// Of two quotes with the same total, the one with more room is the better.
fn beats(quote: Quote, other: Quote) -> Bool {
  quote.total < other.total or (quote.total == other.total and quote.pages() > other.pages())
}

// Returns the cheapest quote that has at least this many pages, which isn't always the thinnest.
pub fn Tariff.quote_for(self, needed: Int) -> Quote? {
  claim (result is none) == every quote in @quotes { quote.pages() < needed }
  claim if result is some(chosen) {
    @quotes.has(chosen) and chosen.pages() >= needed and is_printable(chosen, @job)
  }

  claim if result is some(chosen) {
    every other in @quotes { other.pages() < needed or chosen.total <= other.total }
  }

  claim if result is some(chosen) {
    every other in @quotes {
      other.pages() <= chosen.pages() or chosen.total < other.total
    }
  }

  var best: Quote? = none
  for quote in @quotes {
    if quote.pages() < needed { continue }
    if best is some(found) and not beats(quote, found) { continue }
    best = quote
  }

  best
}

// The whole promise, from the job to the chosen quote. Take any batches that could be ordered, and
// that hold the content. Then there is a quote, and having those bound and posted is no cheaper.
pub proof fn no_order_is_cheaper(job: Job, needed: Int, other: List<Batch>, pages: Int) {
  require can_be_ordered(other, job) and pages == pages_in(other)
  require 0 < needed <= pages <= max_pages

  spec finishing = Finishing(job, pages)
  claim Tariff(job).quote_for(needed) is some(chosen)
    and chosen.total.units
      <= cents_for(other) + finishing.binding_cost.units + finishing.postage.units
}
