// Every piece in the issue, with its pages and its share of the bill.
import fields
import icons { Icon }
import extra/data_table { actions_column, column }
import ../desk
import ../flatplan { Flatplan }
import ../job { Usd }
import ../lineup { Lineup }
import ../quote { Quote }
import ../shares { shares_of_bill }
import ../wording { dollars }

// Rows are sorted by `page`, which is the first of the `pages` that are shown.
data Row { id: Int, name: Text, page: Int, pages: Text, answer_page: Int?, share: Usd }
Row is fields.Fields

const columns = [
  column("name", "Piece"),
  column("page", "Page"),
  column("answer_page", "Answer on"),
  column("share", "Share of the bill"),
  actions_column("Drop"),
]

fn rows_of(plan: Flatplan, quote: Quote, lineup: Lineup) -> List<Row> {
  shares = shares_of_bill(quote, lineup)
  List.filled_by(shares.size, at => {
    placed = plan.placed[at]
    Row {
      id: placed.piece.id,
      name: placed.name(),
      page: placed.slot.page,
      pages: placed.pages(),
      answer_page: placed.answer?.page,
      share: shares[at],
    }
  })
}

pub view Pieces(plan: Flatplan, quote: Quote, lineup: Lineup) {
  live table =
    data_table.table(rows_of(plan, quote, lineup), row => "{row.id}", columns, default_sort: "page")

  <p class="hint">
    if lineup.fees() > 0 {
      "Each puzzle bears its own fee. The rest of the bill"
    } else {
      "The whole bill"
    }
    " is shared out by the space that each piece takes, counting its answer."
  </p>
  <data_table.Table
    table={@table}
    label="Pieces in the issue"
    empty="There's nothing in this issue yet. Add a crossword or a maze."
    class="ledger"
  >
    view cell(row, field) {
      match field {
        "name" => <button class="link" on.click={desk.open(row.id)}>{row.name}</button>
        "page" => "{row.pages}"
        "share" => "{dollars(row.share)}"
        "actions" => <button
          class="icon small ghost"
          aria-label="Drop {row.name}"
          on.click={desk.remove(row.id)}
        >
          <Icon name={icons.x}/>
        </button>
        else => "{@table.cell_text(row, field)}"
      }
    }
  </data_table.Table>
  <data_table.Footer table={@table}/>
}
