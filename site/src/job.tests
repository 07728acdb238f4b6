test "postage goes up a step at the first gram over each limit" {
  stamps = [1, 60, 61, 80, 81].map(grams => Post {}.stamp(grams))
  expect stamps == [0.52, 0.52, 0.63, 0.63, 0.74]
}

// Sixteen leaves of 0.054 m², at 70 g/m², weigh 60.48 g.
expect Order {}.micrograms(32) == 60_480_000

expect per_thousand(4.99, 1) == 0
expect per_thousand(5, 1) == 0.01
