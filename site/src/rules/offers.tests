import ./rule_fixtures { bonus, gift, matching }

test "an hour includes its first minute and not its closing one" {
  lunch = Offer { ..matching(100_000), opens: 360, closes: 420 }
  expect lunch.obstacle(gift(500, minute: 359)) == :too_early
  expect lunch.due(gift(500, minute: 360)) == 500
  expect lunch.due(gift(500, minute: 419)) == 500
  expect lunch.obstacle(gift(500, minute: 420)) == :too_late
}

test "an offer for one audience leaves out the other" {
  welcome = matching(100_000, Match { audience: :first_time })
  expect welcome.due(gift(500, is_first_time: true)) == 500
  expect welcome.obstacle(gift(500)) == :not_first_time

  loyalty = matching(100_000, Match { audience: :returning })
  expect loyalty.due(gift(500)) == 500
  expect loyalty.obstacle(gift(500, is_first_time: true)) == :not_returning
}

test "the smallest gift and the most per gift are exact to the cent" {
  offer = matching(100_000, Match { rate: :double, smallest_gift: 1_000, most_per_gift: 5_001 })
  expect offer.obstacle(gift(999)) == :too_small
  expect offer.due(gift(1_000)) == 2_000
  expect offer.due(gift(2_501)) == 5_001
}

expect matching(100_000, Match { rate: :half }).due(gift(2_575)) == 1_287
expect matching(100_000, Match { rate: :triple }).due(gift(101)) == 303
expect matching(100_000).due(Gift { ..gift(500), status: :failed }) == 0
expect bonus(100_000, 1).due(gift(500)) == 0

test "each rate's label says what it pays on a dollar" {
  for rate in Rate.all {
    cents = Match { rate }.on(100)
    expect rate.label == if cents < 100 { "{cents}¢ per $1" } else { "{money.exact(cents)} per $1" }
  }
}
