import csv
import test_tabs { open_tab }

data Row { charge: Text, amount: Text }

Row is csv.Csv {
  charge as "Charge"
  amount as "Amount"
}

test "the download has each line of the bill, and the total" with test_tabs {
  tab = open_tab("/")
  tab.click("Issue")
  tab.click("Download the bill as CSV")
  [file] = tab.downloads() else panic("there's one download")
  expect csv.decode<Row>(file.text(), ',').map(row => "{row.charge} {row.amount}") == [
    "Plates 440.00",
    "Paper 317.52",
    "Spoiled sheets 51.90",
    "Presswork 174.52",
    "Folding 170.00",
    "Binding 225.00",
    "Postage 1560.00",
    "Total 2938.94",
  ]
}
