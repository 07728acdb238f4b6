// The bill as a CSV file.
import csv
import ./bill { Bill, lines }
import ./job { Job }
import ./room { Lot }
import ./wording { batch_sizes, charge_detail }

pub fn spreadsheet(bill: Bill, job: Job, free_lots: [Lot], fits_at_a_fee: Bool) -> Text {
  var writer = csv.Writer.for_people(',')
  writer.write_row(["Charge", "Detail", "Amount"])
  for line in lines(bill) {
    writer.write_row([line.charge.label, charge_detail(line.charge, bill, job), "{line.amount}"])
  }

  pages = "{bill.quote.pages()} pages ({batch_sizes(bill.quote.mix)})"
  writer.write_row(["Total", pages, "{bill.total()}"])

  free = "At no extra cost (any one lot)"
  for lot in free_lots {
    writer.write_row([free, "{lot.count} more: {lot.kind.label()}", ""])
  }

  if free_lots.is_empty() {
    reason = if fits_at_a_fee { "Only puzzles with a fee fit" } else { "No other puzzle fits" }
    writer.write_row([free, reason, ""])
  }

  // Without a byte-order mark, Excel garbles "5 × 32", or a name such as "Rätsel".
  text = writer.take_text()
  if text.is_ascii() { text } else { "\u{feff}{text}" }
}
