// What a few pages more or less would cost, as a chart and as a table.
import fields
import extra/data_table { column }
import ../bill { Bill }
import ../desk
import ../job { Usd }
import ../steps { Verdict, steps_around }
import ../wording { batch_sizes, dollars, page_count }

data Stair { bill: Bill, verdict: Verdict }

pub view Staircase(chosen: Bill) {
  live steps = steps_around(desk.tariff, desk.needed)
  live stairs =
    @steps.map(step => Stair { bill: chosen.with_quote(step.quote), verdict: step.verdict })

  <p class="hint">
    "The content needs {page_count(desk.needed)}. Every batch takes its own plates and setup, so a thicker magazine is sometimes the cheaper one."
  </p>
  <Chart stairs={@stairs} has_fees={chosen.fees > 0}/>
  <StepTable stairs={@stairs} chosen={chosen}/>
}

view Chart(stairs: [Stair], has_fees: Bool) {
  live highest = stairs.map(stair => stair.bill.total()).max() else 0

  <figure aria-label="The total for each page count">
    <div class="bars">
      for stair in stairs key stair.bill.quote.pages() {
        quote = stair.bill.quote
        <div class="bar" data-verdict={stair.verdict} data-tip={dollars(stair.bill.total())}>
          if has_fees {
            <span class="fees" style.height="{percent(stair.bill.fees, @highest)}%"></span>
          }
          <span class="postage" style.height="{percent(quote.finishing.postage, @highest)}%"></span>
          <span
            class="binding"
            style.height="{percent(quote.finishing.binding_cost, @highest)}%"
          ></span>
          <span class="printing" style.height="{percent(quote.mix.cost, @highest)}%"></span>
          <b>{quote.pages()}</b>
        </div>
      }
    </div>
    <figcaption>
      <i class="printing"></i>
      "Printing and folding"
      <i class="binding"></i>
      "Binding"
      <i class="postage"></i>
      "Postage"
      if has_fees {
        <i class="fees"></i>
        "Setters' fees"
      }
    </figcaption>
  </figure>
}

fn percent(part: Usd, whole: Usd) -> F64 {
  if whole == 0 { 0.0 } else { (1000.0 * F64(part.units) / F64(whole.units)).round() / 10.0 }
}

data Row { pages: Int, batches: Text, grams: Int, total: Usd, change: Usd, verdict: Verdict }
Row is fields.Fields

const columns = [
  column("pages", "Pages"),
  column("batches", "Batches", sortable: false, cell_class: "wrap"),
  column("grams", "Weight"),
  column("total", "Total"),
  column("change", "Change"),
  column("verdict", "Verdict", sortable: false, cell_class: "wrap"),
]

view StepTable(stairs: [Stair], chosen: Bill) {
  live rows = stairs.map(Stair { bill, verdict } => Row {
    pages: bill.quote.pages(),
    batches: batch_sizes(bill.quote.mix),
    grams: bill.quote.finishing.grams,
    total: bill.total(),
    change: bill.total() - chosen.total(),
    verdict,
  })

  live table = data_table.table(@rows, row => "{row.pages}", columns)

  <data_table.Table table={@table} label="Page counts" class="ledger">
    view cell(row, field) {
      match field {
        "grams" => "{row.grams} g"
        "total" => "{dollars(row.total)}"
        "change" => if row.change > 0 { "+{dollars(row.change)}" } else { {dollars(row.change)} }
        "verdict" => <span class="verdict" data-verdict={row.verdict}>{row.verdict.label}</span>
        else => "{@table.cell_text(row, field)}"
      }
    }
  </data_table.Table>
}
