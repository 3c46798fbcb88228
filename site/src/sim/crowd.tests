import ./sim_fixtures { SmallOffice, sample_with }
import ./plan { Appeal, Booking }

fn whole_day(seed: Int, bookings: [Booking] = [], office: Office = offices.sample) -> List<Pledge> {
  prompts = plan.prompts_for(bookings)
  var made = List<Pledge>()
  for minute in 0..day.length { made.append(pledges(seed, office, minute, prompts)) }
  made
}

expect whole_day(1) != whole_day(2)

test "an appeal adds gifts, and takes none away" {
  quiet = whole_day(1)
  prompted = whole_day(1, [Booking { appeal: :social, minute: 120 }])
  expect quiet.all(made => prompted.has(made))
  expect prompted.size > quiet.size + 30
}

test "a day has failed payments, and people who give twice" {
  made = whole_day(1)
  expect made.any(it => not it.will_clear)
  expect Set.of(made.map(it => it.gift.donor)).size < made.size
  expect made.all(it => it.gift.is_first_time == (group_of(it.gift.donor) == :newcomers))
}

test "days average the plan's 449 gifts" {
  var total = 0
  for seed in 0..40 { total += whole_day(seed).size }
  expect 425 < total / 40 < 475
}

fn fingerprint(made: [Pledge]) -> Int {
  var hash = 0
  for it in made {
    for number in [it.gift.donor, it.gift.cents, it.gift.minute, it.settles, Int(it.will_clear)] {
      hash = (hash * 31 + number) % 1_000_000_007
    }
  }

  hash
}

// A save holds only its seed, so it would open as another day if these changed.
test "the sample's days never change" {
  bookings = Appeal.all.map(appeal => Booking { appeal, minute: 60 + Int(appeal) * 180 })
  expect [1, 6, 999_999_999].map(seed => fingerprint(whole_day(seed, bookings)))
    == [509_958_349, 334_516_842, 63_893_229]
}

const every_appeal: List<Booking> = Appeal.all.map(appeal => Booking { appeal, minute: 360 })

fn gifts_from(group: Group, made: [Pledge]) -> List<Gift> {
  made.map(it => it.gift).filter(gift => group_of(gift.donor) == group)
}

test "a larger usual gift changes only the sizes of that group's gifts" {
  (usual, doubled) = (whole_day(6), whole_day(6, office: sample_with(:patrons, 60, 14, 1_000)))
  expect usual.size == 456 and gifts_from(:patrons, usual).size == 15
  expect doubled == usual.map(it => {
    factor = if group_of(it.gift.donor) == :patrons { 2 } else { 1 }
    Pledge { ..it, gift: Gift { ..it.gift, cents: it.gift.cents * factor } }
  })
}

test "the failure rate decides only which payments fail" {
  percent = each(0, 1, 15, 30)
  made = whole_day(6, office: Office { ..offices.sample, failing_percent: percent })
  expect made.map(it => (it.gift, it.settles)) == whole_day(6).map(it => (it.gift, it.settles))
  failed = made.count(it => not it.will_clear)
  expect (failed * 100 / made.size - percent).abs() <= 3 and (failed == 0) == (percent == 0)
}

test "a group's gifts fit its own figures, whatever the others' are" (
  seed: u16,
  drawn: SmallOffice,
  group: Group,
) {
  figures = drawn.office().figures(group)
  given = gifts_from(group, whole_day(seed, every_appeal, office: drawn.office()))
  expect Set.of(given.map(gift => gift.donor)).size <= figures.people
  expect given.all(
    gift => figures.usual_dollars * 20 <= gift.cents <= figures.usual_dollars * 1_000
  )

  among_others = sample_with(group, figures.people, figures.gifts, figures.usual_dollars)
  expect gifts_from(group, whole_day(seed, every_appeal, office: among_others)) == given
}

test "the social push draws from first-time prospects in proportion to their people" {
  (people, expected) = each((2_400, 84), (4_800, 168))
  office = sample_with(:newcomers, people, 0, 25)
  var total = 0
  for seed in 0..100 {
    made = whole_day(seed, [Booking { appeal: :social, minute: 360 }], office: office)
    total += gifts_from(:newcomers, made).size
  }

  expect (total / 100 - expected).abs() <= expected / 20
}
