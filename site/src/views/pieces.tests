import test_tabs { BrowserTab, css, open_tab }
import ./driving { choose }

with test_tabs

fn rows(tab: BrowserTab) -> List<Text> {
  tab.texts(css("tbody td")).chunks(5).list().map(cells => cells[..4].join(" | "))
}

test "each piece has its pages and its share, and can be dropped" {
  tab = open_tab("/")
  choose(tab, "Remove every piece")
  tab.click("Pieces")
  expect tab.is_visible("There's nothing in this issue yet. Add a crossword or a maze.")

  // Eight pages cost $2,260.51, and these take 16 + 8, 8 and 4 + 1 cells.
  for name in ["Jumbo crossword", "Half-page ad", "Pocket maze"] { tab.click("Add {name}") }
  expect rows(tab) == [
    "Jumbo crossword 1 | 3 | 7 | $1,466.28",
    "Half-page ad 1 | 4 |  | $488.76",
    "Pocket maze 1 | 4 | 7 | $305.47",
  ]

  tab.click("Drop Jumbo crossword 1")
  expect rows(tab) == ["Half-page ad 1 | 3 |  | $1,391.08", "Pocket maze 1 | 3 | 7 | $869.43"]
}
