// The price of a whole magazine: its batches, and then binding and postage.
import ./job { FineUsd, Job, Usd, nearest, per_thousand }
import ./mix { Mix }

pub table Binding | label: Str {
  stapled         | "Stapled"
  glued           | "Glued"
}

// What's done to the folded batches. `grams` and `stamp` are for one copy, in its wrapper.
pub data Finishing { binding: Binding, binding_cost: Usd, grams: Int, stamp: FineUsd, postage: Usd }

pub fn Finishing.new(job: Job, pages: Int) -> Finishing {
  claim (result.binding == :stapled) == (pages <= job.printer.max_stapled_pages)

  // Every copy is bound, but only those that are posted pay postage. The stamp is in tenths of a
  // cent, and only the whole charge is rounded.
  spec copies = job.order.posted_copies + job.order.shop_copies
  spec price = if result.binding == :stapled { job.printer.stapling } else { job.printer.gluing }
  claim result.binding_cost.units == nearest(price.units * copies, 1000)
  claim result.postage.units == nearest(result.stamp.units * job.order.posted_copies, 10)

  // The stamp is for the wrapper and the leaves, whose weight is rounded up to a gram.
  spec micrograms = pages / 2 * job.order.trim.width * job.order.trim.height * job.order.grammage
  spec unwrapped = result.grams - job.post.wrapper_grams
  claim (unwrapped - 1) * 1_000_000 < micrograms <= unwrapped * 1_000_000
  claim result.stamp == job.post.stamp(result.grams)

  (binding, rate) = if pages <= job.printer.max_stapled_pages {
    (Binding.stapled, job.printer.stapling)
  } else {
    (Binding.glued, job.printer.gluing)
  }

  // The post office rounds a weight up.
  grams = job.order.micrograms(pages).ceil_div(1_000_000) + job.post.wrapper_grams
  stamp = job.post.stamp(grams)

  Finishing {
    binding,
    binding_cost: per_thousand(rate, job.order.copies()),
    grams,
    stamp,
    postage: Usd.units((stamp.units * job.order.posted_copies + 5) / 10),
  }
}

pub type Quote { pub readonly mix: Mix, pub readonly finishing: Finishing, pub readonly total: Usd }
  claim @total == @mix.cost + @finishing.binding_cost + @finishing.postage
  claim @finishing.binding_cost >= 0 and @finishing.postage >= 0

pub fn Quote.new(job: Job, mix: Mix) -> Quote {
  finishing = Finishing(job, mix.pages)
  Quote { mix, finishing, total: mix.cost + finishing.binding_cost + finishing.postage }
}

pub fn Quote.pages(self) -> Int { @mix.pages }
