import ./kinds { Design }
import ./lineup { Lineup }
import ./room { Lot }
import ./specimens { sudoku }
import ./tariff { Tariff }

test "a spreadsheet can read any name" {
  bill = Bill(Tariff(Job {}).quote_for(8) else panic("it fits"), Lineup([]))
  lot = Lot { kind: :own(Design { ..sudoku, name: `Rätsel, "hard"` }), count: 2 }
  text = spreadsheet(bill, Job {}, :free([lot], false))
  expect text.starts_with("\u{feff}Charge") and text.contains(`,"2 more: Rätsel, ""hard""",`)
  expect spreadsheet(bill, Job {}, :free([Lot { kind: :own(sudoku), count: 2 }], false))
    .starts_with("Charge")
}
