import ../forecast/advice
import ../forecast/evidence { Evidence }
import ../forecast/forecasts
import ../rules/day
import ../rules/offers { Match }
import ../rules/rule_fixtures { bonus, matching, unclaimed }
import ./lead_gifts { LeadCents }
import ./offices { GroupFigures }
import ./plan { Appeal, Booking }
import ./rehearsals { Rehearsal }
import ./scripts { Script }
import ./sim_fixtures { SmallOffice, mean_unused, sample_with }

expect shortfall(offices.sample, bonus(100, donors: 4_560)) is none
expect shortfall(offices.sample, bonus(100, donors: 4_561)) == :too_few_people(4_561, 4_560)

test "a match is within reach if a group that it's for can just make its smallest gift" {
  (audience, largest) =
    each((Audience.first_time, 25_000), (:returning, 500_000), (:everyone, 500_000))
  expect shortfall(offices.sample, matching(100, Match { audience, smallest_gift: largest }))
    is none
  expect shortfall(offices.sample, matching(100, Match { audience, smallest_gift: largest + 1 }))
    == :gifts_too_small(largest + 1, largest)
}

test "a group counts if it has people, even if it expects no gifts without an appeal" {
  offer = matching(100, Match { smallest_gift: 500_000 })
  expect shortfall(sample_with(:patrons, 1, 0, 500), offer) is none
  expect shortfall(sample_with(:patrons, 0, 0, 500), offer) == :gifts_too_small(500_000, 50_000)
}

test "a bonus that's just out of reach has no chance, and no move is suggested for it" {
  // Nearly all 200 people give, so the curve alone would give 201 a fair chance.
  keen = GroupFigures { people: 50, gifts: 250, usual_dollars: 50 }
  office = Office { groups: [keen, keen, keen, keen], failing_percent: 0 }
  rehearsal = Rehearsal(Script { office, offers: [bonus(100_000_000, donors: 201)] })
  forecast = forecasts.for_offers(Evidence.seen_in(rehearsal))[0]
  expect forecast.least == mean_unused(rehearsal, 0) == 100_000_000
  expect forecast.chance_all_used == 0.0
  expect advice.best(rehearsal) is none

  expect advice.best(Rehearsal(Script { office, offers: [bonus(100_000_000, donors: 200)] }))
    is not none
}

test "an offer that's out of reach is forecast as wholly unused, and stays so" (
  seed: u16,
  drawn: SmallOffice,
  audience: Audience,
  group: Group,
  lead: LeadCents,
) {
  office = drawn.office()
  offers = [
    bonus(100_000, donors: office.people() + 1),
    matching(100_000, Match {
      audience,
      smallest_gift: office.figures(group).usual_dollars * 1_000 + 1,
    }),
  ]
  var rehearsal = Rehearsal(Script { seed, office, offers })
  for appeal in Appeal.all { rehearsal.make(:book(Booking { appeal, minute: 360 })) }
  for minute in 0..=day.length by 180 {
    rehearsal.run_until(minute)
    rehearsal.make(:ring_in(lead))
    for id, forecast in forecasts.for_offers(Evidence.seen_in(rehearsal)) {
      if shortfall(office, offers[id]) is none { continue }
      expect forecast.least == forecast.unused == mean_unused(rehearsal, id) == 100_000
      expect unclaimed(rehearsal.ledger, id) == 100_000
    }
  }
}
