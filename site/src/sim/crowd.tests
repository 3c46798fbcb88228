import ./plan { Appeal, Booking }

fn whole_day(seed: Int, bookings: [Booking] = []) -> List<Pledge> {
  prompts = plan.prompts_for(bookings)
  var made = List<Pledge>()
  for minute in 0..day.length { made.append(pledges(seed, minute, prompts)) }
  made
}

expect whole_day(1) != whole_day(2)

test "an appeal adds gifts, and takes none away" {
  quiet = whole_day(1)
  prompted = whole_day(1, [Booking { appeal: :social, minute: 120 }])
  expect quiet.all(made => prompted.has(made))
  expect prompted.size > quiet.size + 30
}

test "a day has failed payments, and people who give twice" {
  made = whole_day(1)
  expect made.any(it => not it.will_clear)
  expect Set.of(made.map(it => it.gift.donor)).size < made.size
  expect made.all(it => it.gift.is_first_time == (group_of(it.gift.donor) == :newcomers))
}

test "days average the plan's 449 gifts" {
  var total = 0
  for seed in 0..40 { total += whole_day(seed).size }
  expect 425 < total / 40 < 475
}

fn fingerprint(made: [Pledge]) -> Int {
  var hash = 0
  for it in made {
    for number in [it.gift.donor, it.gift.cents, it.gift.minute, it.settles, Int(it.will_clear)] {
      hash = (hash * 31 + number) % 1_000_000_007
    }
  }

  hash
}

// A save holds only its seed, so it would open as another day if these changed.
test "the sample's days never change" {
  bookings = Appeal.all.map(appeal => Booking { appeal, minute: 60 + Int(appeal) * 180 })
  expect [1, 6, 999_999_999].map(seed => fingerprint(whole_day(seed, bookings)))
    == [509_958_349, 334_516_842, 63_893_229]
}
