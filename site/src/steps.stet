// The page counts near the chosen one, each with the reason that it wasn't chosen.
import ./quote { Quote }
import ./tariff { Tariff }

const steps_shown = 10

pub table Verdict | label: Str {
  too_thin        | "Too few pages"
  chosen          | "Best price"
  beaten          | "Thicker is a better buy"
  roomier         | "Room to grow"
}

pub data Step { quote: Quote, verdict: Verdict }

pub fn steps_around(tariff: Tariff, needed: Int) -> List<Step> {
  quotes = tariff.quotes
  chosen = tariff.quote_for(needed) else return []
  thinner = quotes.count(quote => quote.pages() < chosen.pages())
  start = max(min(thinner - steps_shown / 2, quotes.size - steps_shown), 0)

  quotes[start..min(start + steps_shown, quotes.size)].map(quote => Step {
    quote,
    verdict: verdict(tariff, needed, quote),
  })
}

fn verdict(tariff: Tariff, needed: Int, quote: Quote) -> Verdict {
  if quote.pages() < needed { return :too_thin }
  if tariff.quote_for(needed) == quote { return :chosen }
  if tariff.quote_for(quote.pages()) == quote { :roomier } else { :beaten }
}
