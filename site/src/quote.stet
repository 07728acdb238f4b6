// The price of a whole magazine: its batches, and then binding and postage.
import ./job { Job, Usd, per_thousand }
import ./mix { Mix }

pub table Binding | label: Str {
  stapled         | "Stapled"
  glued           | "Glued"
}

// What's done to the folded batches. `grams` and `stamp` are for one copy, in its wrapper.
pub data Finishing { binding: Binding, binding_cost: Usd, grams: Int, stamp: Usd, postage: Usd }

pub fn Finishing.new(job: Job, pages: Int) -> Finishing {
  (binding, rate) = if pages <= job.printer.max_stapled_pages {
    (Binding.stapled, job.printer.stapling)
  } else {
    (Binding.glued, job.printer.gluing)
  }

  // The post office rounds a weight up.
  grams = job.order.micrograms(pages).ceil_div(1_000_000) + job.post.wrapper_grams
  stamp = job.post.stamp(grams)

  Finishing {
    binding,
    binding_cost: per_thousand(rate, job.order.copies()),
    grams,
    stamp,
    postage: stamp * job.order.posted_copies,
  }
}

pub type Quote { pub readonly mix: Mix, pub readonly finishing: Finishing, pub readonly total: Usd }
  claim @total == @mix.cost + @finishing.binding_cost + @finishing.postage

pub fn Quote.new(job: Job, mix: Mix) -> Quote {
  finishing = Finishing(job, mix.pages)
  Quote { mix, finishing, total: mix.cost + finishing.binding_cost + finishing.postage }
}

pub fn Quote.pages(self) -> Int { @mix.pages }
