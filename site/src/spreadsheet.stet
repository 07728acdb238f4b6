// The bill as a CSV file.
import csv
import ./bill { Bill, lines }
import ./job { Job }
import ./room { SpareRoom }
import ./wording { batch_sizes, charge_detail }

pub fn spreadsheet(bill: Bill, job: Job, spare_room: SpareRoom) -> Text {
  var writer = csv.Writer.for_people(',')
  writer.write_row(["Charge", "Detail", "Amount"])
  for line in lines(bill) {
    writer.write_row([line.charge.label, charge_detail(line.charge, bill, job), "{line.amount}"])
  }

  pages = "{bill.quote.pages()} pages ({batch_sizes(bill.quote.mix)})"
  writer.write_row(["Total", pages, "{bill.total()}"])

  free = "At no extra cost (any one lot)"
  match spare_room {
    :free(lots, _) => for lot in lots {
      writer.write_row([free, "{lot.count} more: {lot.kind.label()}", ""])
    }
    :only_at_a_fee => writer.write_row([free, "Only puzzles with a fee fit", ""])
    :nothing => writer.write_row([free, "No other puzzle fits", ""])
  }

  // Without a byte-order mark, Excel garbles "5 × 32", or a name such as "Rätsel".
  text = writer.take_text()
  if text.is_ascii() { text } else { "\u{feff}{text}" }
}
