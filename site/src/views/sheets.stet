// Each batch as it comes off the press, before it's folded.
import ../flatplan { Flatplan }
import ../imposition { impose }
import ../quote { Quote }
import ../wording { dollars }
import ./miniature { Miniature }

// Each side of a press sheet has this many pages across, and as many down.
const sheet_side = 4

pub view Sheets(quote: Quote, plan: Flatplan) {
  <p class="hint">
    "A small batch repeats across its sheet. Once that is cut and folded, the pages fall into order. "
    match quote.finishing.binding {
      :stapled => "The batches then go inside one another, and are stapled."
      :glued => "The batches are then stacked, and glued along the spine."
    }
  </p>
  for index, batch in quote.mix.batches key index {
    sheet = impose(quote, index)
    <section class="batch">
      <header>
        <h3>"Batch {index + 1}: {batch.fold.pages} pages"</h3>
        <b>{dollars(batch.cost)}</b>
      </header>
      <p>
        "{batch.fold.per_sheet.with_noun("copy", "copies")} to a sheet · {batch.plates} plates · "
        "{batch.good_sheets.with_noun("good sheet", "good sheets")} · "
        "{batch.spoiled_sheets.with_commas()} spoiled"
      </p>
      <Side label="Front" rows={sheet.front} plan={plan}/>
      <Side label="Back" rows={sheet.back} plan={plan}/>
    </section>
  }
}

// A small batch repeats across the sheet, and only its first copy is drawn in full.
view Side(label: Str, rows: [List<Int>], plan: Flatplan) {
  <figure>
    <div class="side">
      for y in 0..sheet_side {
        row = rows[y % rows.size]
        for x in 0..sheet_side {
          number = row[x % row.size]
          // Pages meet head to head wherever a fold runs across the sheet.
          <div class="position" class.upside-down={rows.size > 1 and y % 2 == 0}>
            if y < rows.size and x < row.size { <Miniature plan={plan} number={number}/> }
            <span class="folio">{number}</span>
          </div>
        }
      }
    </div>
    <figcaption>{label}</figcaption>
  </figure>
}
