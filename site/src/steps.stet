// The page counts near the chosen one, each with the reason that it wasn't chosen.
import ./quote { Quote }
import ./tariff { Tariff }

const steps_shown = 10

pub table Verdict | label: Str {
  too_thin        | "Too few pages"
  chosen          | "Best price"
  beaten          | "Thicker is a better buy"
  roomier         | "Room to grow"
}

pub data Step { quote: Quote, verdict: Verdict }

pub spec fn is_judged_fairly(step: Step, tariff: Tariff, needed: Int) -> Bool {
  quote = step.quote
  is_chosen = tariff.quote_for(needed) == quote
  is_undercut = any other in tariff.quotes {
    other.pages() > quote.pages() and other.total <= quote.total
  }

  match step.verdict {
    :too_thin => quote.pages() < needed
    :chosen => is_chosen
    :beaten => quote.pages() >= needed and is_undercut
    :roomier => quote.pages() >= needed and not is_chosen and not is_undercut
  }
}

pub fn steps_around(tariff: Tariff, needed: Int) -> List<Step> {
  claim every step in result {
    tariff.quotes.has(step.quote) and is_judged_fairly(step, tariff, needed)
  }

  // The chosen page count is listed, and none is skipped between two that are.
  claim if tariff.quote_for(needed) is some(best) {
    any step in result { step.quote == best }
  }

  claim every at in 1..result.size {
    every other in tariff.quotes {
      not (result[at - 1].quote.pages() < other.pages() < result[at].quote.pages())
    }
  }

  claim result.is_empty() or result.size == min(steps_shown, tariff.quotes.size)

  quotes = tariff.quotes
  chosen = tariff.quote_for(needed) else return []
  thinner = quotes.find(chosen) else panic("the chosen quote is one of the tariff's")
  start = max(min(thinner - steps_shown / 2, quotes.size - steps_shown), 0)

  steps = quotes[start..min(start + steps_shown, quotes.size)].map(quote => Step {
    quote,
    verdict: verdict(tariff, needed, quote),
  })

  prove steps[thinner - start].quote == chosen
  prove every at in 0..steps.size { steps[at].quote == quotes[start + at] }
  steps
}

fn verdict(tariff: Tariff, needed: Int, quote: Quote) -> Verdict {
  if quote.pages() < needed { return :too_thin }
  if tariff.quote_for(needed) == quote { return :chosen }
  if tariff.quote_for(quote.pages()) == quote { :roomier } else { :beaten }
}
