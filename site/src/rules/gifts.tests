import ./rule_fixtures { gift }

test "a person counts once, and only for a confirmed gift inside the hours" {
  given = [
    Gift { ..gift(100, donor: 1, minute: 10), status: :confirmed },
    Gift { ..gift(200, donor: 1, minute: 11), status: :confirmed },
    Gift { ..gift(100, donor: 2, minute: 12), status: :failed },
    gift(100, donor: 3, minute: 13),
    Gift { ..gift(100, donor: 4, minute: 20), status: :confirmed },
  ]
  expect confirmed_donors(given, 10, 20) == Set.of([1])
  expect hopeful_donors(given, 10, 20) == Set.of([1, 3])
  expect confirmed_donors(given, 12, 21) == Set.of([4])
}
