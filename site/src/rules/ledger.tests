import ./offers { Match }
import ./rule_fixtures { gift, matching }

fn two_sponsors() -> Ledger {
  Ledger([matching(10_000), matching(50_000, Match { rate: :double, audience: :first_time })])
}

test "overlapping offers each match the gift itself" {
  var ledger = two_sponsors()
  ledger.receive(gift(6_000, is_first_time: true))
  ledger.receive(gift(4_001))
  expect ledger.pools[0].shares == [6_000, 4_000]
  expect ledger.pools[1].shares == [12_000, 0]
}

test "a failed gift releases its match once, and can't be confirmed afterward" {
  var ledger = two_sponsors()
  ledger.receive(gift(6_000, is_first_time: true))
  ledger.receive(gift(4_001))
  expect ledger.fail_gift(0)
    == [Release { cents: 6_000, passed_on: 1 }, Release { cents: 12_000, passed_on: 0 }]
  expect ledger.fail_gift(0).all(release => release.cents == 0)
  ledger.confirm(0)
  expect ledger.gifts[0].status == :failed
  expect ledger.pools.map(pool => pool.used) == [4_001, 0]
}

test "an extension matches later gifts, but can't reach back" {
  var ledger = Ledger([Offer { ..matching(10_000), closes: 60 }])
  expect ledger.extend(0, 120)
  ledger.receive(gift(100, minute: 119))
  ledger.receive(gift(100, minute: 120))
  expect not ledger.extend(0, 180)
  expect ledger.pools[0].shares == [100, 0]
}

test "an extension moves one offer's closing time, and never makes it earlier" {
  morning = Offer { ..matching(10_000), closes: 60 }
  var ledger = Ledger([morning, morning, morning])
  expect ledger.extend(1, 61)
  expect not ledger.extend(1, each(0, 60, 61))
  expect ledger.pools.map(pool => pool.offer) == [morning, Offer { ..morning, closes: 61 }, morning]
}

type Step = give(cents: u8, is_first_time: Bool) | confirm(u8) | fail_gift(u8)

test "the shares are always as if the failed gifts had never come" (steps: List<Step>) {
  var ledger = Ledger([
    matching(301, Match { rate: :half }),
    matching(500, Match { rate: :double, audience: :first_time, most_per_gift: 333 }),
  ])
  for step in steps {
    count = ledger.gifts.size
    match step {
      :give(cents, is_first_time) => ledger.receive(gift(cents, is_first_time: is_first_time))
      :confirm(pick) => if count > 0 { ledger.confirm(pick % count) }
      :fail_gift(pick) => if count > 0 { ledger.fail_gift(pick % count) }
    }

    var general_left = 301, welcome_left = 500
    for id, given in ledger.gifts {
      cents = if given.status == :failed { 0 } else { given.cents }
      general = min(cents / 2, general_left)
      welcome = if given.is_first_time { min(min(cents * 2, 333), welcome_left) } else { 0 }
      expect ledger.pools[0].shares[id] == general and ledger.pools[1].shares[id] == welcome
      general_left -= general
      welcome_left -= welcome
    }
  }
}
