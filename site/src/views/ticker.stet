// On a narrow screen the bill is out of sight, so this keeps its total in view.
import ../quote { Quote }
import ../wording { dollars, page_count }

pub view Ticker(quote: Quote) {
  <div class="ticker">
    <p><b>{dollars(quote.total)}</b> " for {page_count(quote.pages())}"</p>
    <button class="link" on.click={Window.scroll_to("bill")}>"See the bill"</button>
  </div>
}
