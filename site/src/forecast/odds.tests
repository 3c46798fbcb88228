const wide = Ruler { enough: 1e9, bins: 32 }

test "a few equal gifts keep their exact totals" {
  // With two expected, there's none 13.5% of the time, one 27.1%, two 27.1% and three 18.0%.
  total = Odds.of_arrivals([Arrival { expected: 2.0, amount: 33_333 }], wide)
  for (target, chance) in [(1, 0.865), (33_333, 0.865), (99_999, 0.323), (100_000, 0.143)] {
    expect (total.chance_of_reaching(target) - chance).abs() < 0.005
  }

  expect [0.9, 0.5, 0.1].map(it => total.reached_with(it, 0, 1_000_000)) == [0, 66_666, 133_332]
}

test "a gift that's enough by itself counts only as a chance of getting there" {
  total =
    Odds.of_arrivals([Arrival { expected: 0.1, amount: 900 }], Ruler { enough: 500.0, bins: 32 })
  expect total.chance_of_reaching(500).to_fixed(1) == "0.1" and total.reached_with(0.5, 0, 500) == 0
  expect total.mean_shortfall(500).to_fixed(0) == "452"
}

test "a total that's all or nothing has no outcome in between" {
  total = Odds.all_or_nothing(0.25)
  expect [0.1, 0.25, 0.5].map(it => total.reached_with(it, 0, 800)) == [800, 800, 0]
  expect total.chance_of_reaching(800) == 0.25 and total.mean_shortfall(800) == 600.0
}

test "tries add up as coins do" {
  total = Odds.of_tries(3, 0.5, 10, wide)
  expect [0, 10, 20, 30, 31].map(it => total.chance_of_reaching(it))
    == [1.0, 0.875, 0.5, 0.125, 0.0]
  expect Odds.of_tries(7, 1.0, 10, wide).reached_with(0.99, 0, 100) == 70
  expect Odds.of_tries(0, 0.5, 10, wide) == nothing and Odds.of_arrivals([], wide) == nothing
}

test "merging keeps the list short, and loses none of the chance or the mean" (
  drawn: List<(u8, u16)>,
) {
  arrivals = drawn.map(((tenths, amount)) => Arrival { expected: F64(tenths) / 10.0, amount })
  total = Odds.of_arrivals(arrivals, Ruler { enough: 1e15, bins: 8 })
  expect total.outcomes.size <= 3 * 8 + 1
  expect (total.outcomes.sum(it => it.chance) - 1.0).abs() < 1e-6
  mean = arrivals.sum(it => it.expected * F64(it.amount))
  expect (total.outcomes.sum(it => it.chance * it.amount.mean) - mean).abs() <= mean * 1e-6
}
