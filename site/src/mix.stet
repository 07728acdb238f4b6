// Finds the cheapest way to make up each page count from whole batches. Taking the largest batch
// first would usually do, but a printer's prices can make two small ones cheaper than one large.
import ./batch { Batch }
import ./job { Usd }

pub type Mix { pub readonly batches: List<Batch>, pub readonly pages: Int, pub readonly cost: Usd }
  claim @pages == pages_in(@batches)
  claim @cost.units == cents_for(@batches)

pub spec fn pages_in(batches: [Batch]) -> Int { batches.sum(batch => batch.fold.pages) }
pub spec fn cents_for(batches: [Batch]) -> Int { batches.sum(batch => batch.cost.units) }

pub spec fn are_among(batches: [Batch], offered: [Batch]) -> Bool {
  every batch in batches { offered.has(batch) }
}

// `found` is a mix, and costs no more than this.
pub spec fn is_within(found: Mix?, cents: Int) -> Bool {
  found is some(mix) and mix.cost.units <= cents
}

spec fn is_made_of(found: Mix?, pages: Int, offered: [Batch]) -> Bool {
  if found is some(mix) { mix.pages == pages and are_among(mix.batches, offered) }
}

// Adding this batch to a smaller mix doesn't make `pages` for less than `found` does.
spec fn is_unbeaten(found: Mix?, pages: Int, batch: Batch, mixes: [Mix?]) -> Bool {
  if batch.fold.pages <= pages and mixes[pages - batch.fold.pages] is some(rest) {
    is_within(found, rest.cost.units + batch.cost.units)
  }
}

// Returns the cheapest mix for each page count up to `max_pages`, or none where no mix adds up to
// it.
pub fn cheapest_mixes(offered: [Batch], max_pages: Size) -> List<Mix?> {
  claim result.size == max_pages + 1
  claim every pages in 0..result.size { is_made_of(result[pages], pages, offered) }
  claim every other: List<Batch> {
    if are_among(other, offered) and 0 <= pages_in(other) <= max_pages {
      is_within(result[pages_in(other)], cents_for(other))
    }
  }

  var mixes: List<Mix?> = [Mix { batches: [], pages: 0, cost: 0 }]
  while mixes.size <= max_pages {
    // No mix so far can be improved by adding one batch to a smaller mix.
    invariant every pages in 0..mixes.size {
      every batch in offered { is_unbeaten(mixes[pages], pages, batch, mixes) }
    }

    mixes.push(next_mix(mixes, offered))
  }

  prove every other: List<Batch> {
    if are_among(other, offered) and 0 <= pages_in(other) <= max_pages {
      is_within(mixes[pages_in(other)], cents_for(other))
    }
  } by {
    nothing_is_cheaper(mixes, offered, other)
  }

  mixes
}

// Returns the cheapest mix for the first page count that `smaller` doesn't cover.
fn next_mix(smaller: [Mix?], offered: [Batch]) -> Mix? {
  proved require every count in 0..smaller.size { is_made_of(smaller[count], count, offered) }
  claim is_made_of(result, smaller.size, offered)
  claim every batch in offered { is_unbeaten(result, smaller.size, batch, smaller) }

  pages = smaller.size
  var best: Mix? = none
  for batch in offered {
    invariant is_made_of(best, pages, offered)

    if batch.fold.pages > pages { continue }
    rest = smaller[pages - batch.fold.pages] else continue
    cost = batch.cost + rest.cost
    if best is some(found) and found.cost <= cost { continue }
    best = Mix { batches: [batch] + rest.batches, pages, cost }
  }

  best
}

// If no single batch improves on the mixes, then by induction no list of batches does.
proof fn nothing_is_cheaper(mixes: [Mix?], offered: [Batch], other: [Batch]) {
  require mixes.size > 0 and is_within(mixes[0], 0)
  require every pages in 0..mixes.size {
    every batch in offered { is_unbeaten(mixes[pages], pages, batch, mixes) }
  }

  claim if are_among(other, offered) and 0 <= pages_in(other) < mixes.size {
    is_within(mixes[pages_in(other)], cents_for(other))
  }

  if other.size > 0 { nothing_is_cheaper(mixes, offered, other[..other.size - 1]) }
}
