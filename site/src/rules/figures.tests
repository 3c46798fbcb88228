import ./rule_fixtures { bonus, gift, matching, unclaimed }

test "pending and failed money stays out of the total" {
  var ledger = Ledger([matching(1_000)])
  ledger.confirm(ledger.receive(gift(300, donor: 1, is_first_time: true)))
  ledger.confirm(ledger.receive(gift(50, donor: 2)))
  ledger.fail_gift(ledger.receive(gift(200, donor: 3)))
  ledger.receive(gift(410, donor: 4, is_first_time: true))
  expect raised(ledger) == 700 and pending(ledger) == 820 and given(ledger, :failed) == 200
  expect owed(ledger, 0) == 350 and held(ledger, 0) == 410 and unclaimed(ledger, 0) == 240
  expect donors(ledger) == 2 and first_time_donors(ledger) == 1
}

test "a bonus needs distinct confirmed people, and a chargeback can lock it again" {
  var ledger = Ledger([bonus(5_000, donors: 2)])
  ledger.confirm(ledger.receive(gift(100, donor: 1)))
  ledger.confirm(ledger.receive(gift(100, donor: 1)))
  second_person = ledger.receive(gift(100, donor: 2))
  expect matched(ledger) == 0

  ledger.confirm(second_person)
  expect matched(ledger) == 5_000

  ledger.fail_gift(0)
  expect matched(ledger) == 5_000

  ledger.fail_gift(second_person)
  expect matched(ledger) == 0
}

test "a first-time donor who gives twice counts once, until both gifts have failed" {
  var ledger = Ledger([])
  for _ in 0..2 {
    ledger.confirm(ledger.receive(gift(100, is_first_time: true)))
  }

  expect first_time_donors(ledger) == 1

  ledger.fail_gift(0)
  expect first_time_donors(ledger) == 1

  ledger.fail_gift(1)
  expect first_time_donors(ledger) == 0
}
