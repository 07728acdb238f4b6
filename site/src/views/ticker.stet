// On a narrow screen the bill is out of sight, so this keeps its total in view.
import ../bill { Bill }
import ../wording { dollars, page_count }

pub view Ticker(bill: Bill) {
  <div class="ticker">
    <p><b>{dollars(bill.total())}</b> " for {page_count(bill.quote.pages())}"</p>
    <button class="link" on.click={Window.scroll_to("bill")}>"See the bill"</button>
  </div>
}
