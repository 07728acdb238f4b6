import test_tabs { open_tab }
import ./driving { choose, downloaded_rows, enter }

with test_tabs

test "the download has each line of the bill, the total, and what's free" {
  expect downloaded_rows(open_tab("/")) == [
    "Plates|8 plates at $55.00|440.00",
    "Paper|3,750 sheets, 226.800 kg at $1.40 a kg|317.52",
    "Spoiled sheets|613 sheets, 37.074 kg at $1.40 a kg|51.90",
    "Presswork|4,363 sheets at $40.00 per 1,000|174.52",
    "Folding|2 batches for 5,000 copies|170.00",
    "Binding|Stapled, 5,000 copies|225.00",
    "Postage|3,000 copies of 54 g at $0.52|1560.00",
    "Total|24 pages (16 + 8)|2938.94",
    "At no extra cost (any one lot)|8 more: Mini crossword|",
    "At no extra cost (any one lot)|4 more: Classic crossword|",
    "At no extra cost (any one lot)|2 more: Jumbo crossword|",
    "At no extra cost (any one lot)|10 more: Pocket maze|",
    "At no extra cost (any one lot)|5 more: Garden maze|",
    "At no extra cost (any one lot)|2 more: Giant maze|",
  ]
}

test "once the spare room is filled, the download says that nothing else fits" {
  tab = open_tab("/")
  tab.click("Fill the spare room")
  expect downloaded_rows(tab)[7..]
    == ["Total|24 pages (16 + 8)|2938.94", "At no extra cost (any one lot)|No other puzzle fits|"]
}

test "the download starts with a byte-order mark just when it isn't plain ASCII" {
  set_time_limit(120s)
  is_thick = each(false, true)
  tab = open_tab("/")
  if is_thick {
    tab.click("Fill the spare room")
    choose(tab, "Remove every piece")
    enter(tab, "Full-page ad count", "157")
  }

  expect downloaded_rows(tab).has("Total|160 pages (5 × 32)|11859.65") == is_thick
  start = if is_thick { "\u{feff}Charge" } else { "Charge" }
  expect tab.downloads()[0].body.starts_with(start)
}
