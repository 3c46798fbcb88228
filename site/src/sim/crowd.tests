import ./plan { Booking }

fn whole_day(seed: Int, bookings: [Booking] = []) -> List<Pledge> {
  prompts = plan.prompts_for(bookings)
  var made = List<Pledge>()
  for minute in 0..day.length { made.append(pledges(seed, minute, prompts)) }
  made
}

expect whole_day(1) != whole_day(2)

test "an appeal adds gifts, and takes none away" {
  quiet = whole_day(1)
  prompted = whole_day(1, [Booking { appeal: :social, minute: 120 }])
  expect quiet.all(made => prompted.has(made))
  expect prompted.size > quiet.size + 30
}

test "a day has failed payments, and people who give twice" {
  made = whole_day(1)
  expect made.any(it => not it.will_clear)
  expect Set.of(made.map(it => it.gift.donor)).size < made.size
  expect made.all(it => it.gift.is_first_time == (group_of(it.gift.donor) == :newcomers))
}

test "days average the plan's 449 gifts" {
  var total = 0
  for seed in 0..40 { total += whole_day(seed).size }
  expect 425 < total / 40 < 475
}
