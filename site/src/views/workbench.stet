// The middle of the page, where tabs show the issue in different ways.
import widgets/tabs { Panel, Tabs }
import ../desk
import ../tariff { max_pages }
import ./pages { Pages }
import ./pieces { Pieces }
import ./settings { Settings }
import ./sheets { Sheets }
import ./staircase { Staircase }
import ./summary { Summary }

table Aspect | label: Str {
  pages      | "Pages"
  pieces     | "Pieces"
  sheets     | "Press sheets"
  steps      | "Price steps"
  settings   | "Order and prices"
}

pub view Workbench() {
  var aspect = Aspect.pages

  if desk.quote is some(quote) { <Summary quote={quote}/> } else { <NoQuote/> }
  <div class="aspects">
    <Tabs
      id="aspects"
      aria-label="Views of the issue"
      items={Aspect.all}
      selected={@aspect}
      on.select={@aspect = value}
    >
      view label(tab) { {tab.label} }
    </Tabs>
    <Panel id="aspects">
      match @aspect {
        :pages => if desk.plan is some(plan) { <Pages plan={plan}/> }
        :pieces => if desk.quote is some(quote) and desk.plan is some(plan) {
          <Pieces plan={plan} quote={quote} lineup={desk.lineup}/>
        }
        :sheets => if desk.quote is some(quote) and desk.plan is some(plan) {
          <Sheets quote={quote} plan={plan}/>
        }
        :steps => if desk.bill is some(bill) { <Staircase chosen={bill}/> }
        :settings => <Settings/>
      }
    </Panel>
  </div>
}

view NoQuote() {
  <p class="alert warning" role="alert">
    if desk.tariff.quotes.is_empty() {
      "There's no bill, because the printer offers no batches. Tick one under Order and prices."
    } else {
      "This issue needs {desk.needed} pages, and the printer binds at most {max_pages}."
    }
  </p>
}
