import ./lineup { Lineup }
import ./tariff { Tariff }

test "the bill for batches of 32 and 8, worked out by hand" {
  quote = Tariff(Job {}).quote_for(38) else panic("it fits")
  printed = lines(quote).map(line => "{line.charge.detail(quote, Job {})}: {line.amount}")
  expect printed == [
    "8 plates at $55.00: 440.00",
    "6,250 sheets at $1.40 a kg: 529.20",
    "788 sheets lost in setup and running: 66.72",
    "7,038 sheets at $40.00 per 1,000: 281.52",
    "2 batches for 5,000 copies: 220.00",
    "Stapled, 5,000 copies: 225.00",
    "3,000 copies of 84 g at $0.74: 2220.00",
  ]
  expect quote.total == 3982.44
}

test "a cent that's left over goes to the first of equal pieces" {
  expect shares(1, Lineup([:half_ad, :half_ad, :half_ad]).pieces) == [0.34, 0.33, 0.33]
  expect shares(0, Lineup([:half_ad, :giant_maze]).pieces) == [0, 0]
  expect shares(1, []).is_empty()
}
