import ./offers { Offer }
import ./rule_fixtures { bonus, gift, matching }

const hundred_donors = Statement { topic: :donors, figure: 100 }

// 99 people have given twice each, and the gift of a hundredth, whose id is 0, is pending.
fn one_short() -> Ledger {
  var ledger = Ledger([bonus(5_000, donors: 100)])
  ledger.receive(gift(100, donor: 100))
  for i in 0..198 { ledger.confirm(ledger.receive(gift(100, donor: i % 99))) }
  ledger
}

test "a milestone waits for the last person's payment, and goes out once" {
  var ledger = one_short(), bulletin = Bulletin()
  expect bulletin.drafts(ledger, 5) == []
  expect statements.premature(ledger, 5) == [hundred_donors]
  expect not bulletin.publish(hundred_donors, ledger, 5)

  ledger.confirm(0)
  unlocked = Statement { topic: :unlocked(0), figure: 5_000 }
  expect bulletin.drafts(ledger, 5) == [hundred_donors, unlocked]
  expect statements.premature(ledger, 5) == []
  expect bulletin.publish(hundred_donors, ledger, 5)
  expect not bulletin.publish(hundred_donors, ledger, 5)
  expect bulletin.drafts(ledger, 5) == [unlocked]
}

test "a chargeback calls for a correction, and the milestone can then be regained" {
  var ledger = one_short(), bulletin = Bulletin()
  ledger.confirm(0)
  expect bulletin.publish(hundred_donors, ledger, 5)
  expect not bulletin.correct(0, ledger, 6)

  ledger.fail_gift(0)
  expect bulletin.correct(0, ledger, 7)
  expect not bulletin.correct(0, ledger, 8)
  expect bulletin.posts[0].correction == Correction { figure: 99, minute: 7 }

  ledger.confirm(ledger.receive(gift(100, donor: 101)))
  expect bulletin.drafts(ledger, 9).has(hundred_donors)
}

test "a call to action promises only unheld money, and only while the offer is open" {
  var ledger = Ledger([Offer { ..matching(200_000), opens: 60, closes: 120 }])
  ledger.receive(gift(1, minute: 60))
  expect Bulletin().drafts(ledger, 59) == []
  expect Bulletin().drafts(ledger, 60) == [Statement { topic: :match_left(0), figure: 150_000 }]
  expect Bulletin().drafts(ledger, 120) == []
}

test "a total is rounded down, and a match isn't unlocked while a cent is pending" {
  var ledger = Ledger([matching(1_250_000)])
  ledger.confirm(ledger.receive(gift(1_249_999)))
  last_cent = ledger.receive(gift(1))
  expect Bulletin().drafts(ledger, 0) == []

  ledger.confirm(last_cent)
  expect Bulletin().drafts(ledger, 0) == [
    Statement { topic: :raised, figure: 2_500_000 },
    Statement { topic: :unlocked(0), figure: 1_250_000 },
  ]
}

test "nothing is published about an offer that doesn't exist" {
  var bulletin = Bulletin()
  expect not bulletin.publish(Statement { topic: :match_left(1), figure: 1 }, one_short(), 0)
  expect not bulletin.publish(Statement { topic: :unlocked(1), figure: 1 }, one_short(), 0)
}

test "part of a match isn't published as the whole of it" {
  var ledger = Ledger([matching(1_000)]), bulletin = Bulletin()
  ledger.confirm(ledger.receive(gift(999)))
  expect not bulletin.publish(Statement { topic: :unlocked(0), figure: 999 }, ledger, 0)

  ledger.confirm(ledger.receive(gift(1)))
  expect not bulletin.publish(Statement { topic: :unlocked(0), figure: 999 }, ledger, 0)
  expect bulletin.publish(Statement { topic: :unlocked(0), figure: 1_000 }, ledger, 0)
}

test "the next milestone is news, but a lower one and a second call to action aren't" {
  var ledger = Ledger([matching(200_000)]), bulletin = Bulletin()
  for donor in 0..200 { ledger.confirm(ledger.receive(gift(1, donor: donor))) }
  large = ledger.receive(gift(100_000))
  expect bulletin.publish(Statement { topic: :donors, figure: 200 }, ledger, 0)
  expect bulletin.publish(Statement { topic: :match_left(0), figure: 50_000 }, ledger, 0)
  expect not bulletin.publish(hundred_donors, ledger, 0)

  ledger.fail_gift(large)
  for donor in 200..300 {
    ledger.confirm(ledger.receive(gift(1, donor: donor, is_first_time: true)))
  }

  expect bulletin.drafts(ledger, 0) == [
    Statement { topic: :donors, figure: 300 },
    Statement { topic: :first_time_donors, figure: 100 },
  ]
}

test "every kind of milestone is flagged when it's lost, and a call to action never is" {
  var ledger = Ledger([bonus(5_000, donors: 100), matching(2_000_000)]), bulletin = Bulletin()
  expect bulletin.publish(Statement { topic: :match_left(1), figure: 2_000_000 }, ledger, 0)
  for donor in 0..100 {
    ledger.confirm(ledger.receive(gift(12_475, donor: donor, is_first_time: true)))
  }

  for draft in bulletin.drafts(ledger, 0) { expect bulletin.publish(draft, ledger, 0) }
  expect bulletin.posts_to_correct(ledger, 0) == []

  ledger.fail_gift(0)
  expect bulletin.posts_to_correct(ledger, 1) == [1, 2, 3, 4]
  for post in 0..6 { expect bulletin.correct(post, ledger, 1) == (1 <= post <= 4) }
  expect bulletin.posts.filter_map(post => post.correction?.figure) == [2_470_050, 99, 99, 0]
}

test "a total is shown as waiting when pending gifts and their match would reach it" {
  var ledger = Ledger([matching(1_250_000)])
  ledger.confirm(ledger.receive(gift(1_000_000)))
  ledger.receive(gift(249_999))
  expect statements.premature(ledger, 0) == []

  ledger.receive(gift(1))
  expect statements.premature(ledger, 0) == [Statement { topic: :raised, figure: 2_500_000 }]
}
