import ../rules/day { Minute }
import ../rules/figures
import ../rules/ledger { Ledger }
import ../rules/offers { Match, Terms }
import ../rules/rule_fixtures { bonus, matching, unclaimed }
import ../sim/offices { GroupFigures, Office }
import ../sim/plan { Booking }
import ../sim/rehearsals { Rehearsal }
import ../sim/scripts { Script }
import ../sim/sim_fixtures { mean_unused, sample_with }
import ../sim/sponsors
import ./projections

fn of(rehearsal: Rehearsal) -> List<Forecast> { for_offers(Evidence.seen_in(rehearsal)) }

test "before any gift, the forecast is the plan's" {
  // The plan has 170 first-time gifts that average $43.336, and 96% clear, which makes $7,072.42.
  ledger = Ledger([matching(1_000_000, Match { audience: :first_time }), matching(100_000)])
  expect for_offers(Evidence(offices.sample, ledger, [], 0)).map(it => it.unused / 100)
    == [2_927, 0]
}

test "the forecast starts from the office's own figures" {
  // 100 first-time gifts average $173.34375, and 70% clear, which makes $12,134.06. That's the
  // average, so the cap is one that's never reached.
  office = Office { ..sample_with(:newcomers, 500, 100, 100), failing_percent: 30 }
  offers = [matching(5_000_000, Match { audience: :first_time })]
  expect mean_unused(Rehearsal(Script { office, offers }), 0) / 100 == 37_865
}

test "a group with no people leaves a bonus to the others" {
  // The other three groups are expected to bring 244 people.
  ledger = Ledger([bonus(100, donors: 100), bonus(100, donors: 400)])
  expect for_offers(Evidence(sample_with(:newcomers, 0, 0, 25), ledger, [], 0)).map(it => it.unused)
    == [0, 100]
}

test "a lead gift and its match are counted, but no more gifts are expected because of it" {
  var rehearsal = Rehearsal(Script { now: day.at_hour(12) })
  (before, coming) = (of(rehearsal), projections.periods(rehearsal).map(it => it.expected))
  given = projections.totals(rehearsal).map(it => it.given)
  rehearsal.make(:ring_in(800_000))

  // Tidewater Bank matches $1,000 of it, and Okafor and Marlowe Trust none.
  after = of(rehearsal)
  expect before[2].unused - after[2].unused == 100_000
  expect after[1] == before[1] and after[3] == before[3]
  expect projections.periods(rehearsal).map(it => it.expected) == coming
  expect projections.totals(rehearsal).map(it => it.given - 800_000) == given
}

test "at midnight, the forecast is what happened" {
  rehearsal = Rehearsal(Script { seed: each(1..4), now: day.length })
  for id, forecast in of(rehearsal) {
    expect forecast.least == forecast.unused == forecast.most == unclaimed(rehearsal.ledger, id)
  }
}

test "an offer that no gift is likely to suit isn't final while it's open" {
  ledger = Ledger([matching(100_000, Match { smallest_gift: 99_000_000 })])
  expect not for_offers(Evidence(offices.sample, ledger, [], 0))[0].is_final
}

test "a range never counts money that's already owed as unused" {
  var rehearsal = Rehearsal(Script {})
  for minute in 0..day.length {
    rehearsal.run_until(minute)
    for id, forecast in of(rehearsal) {
      expect forecast.most + figures.owed(rehearsal.ledger, id) <= rehearsal.script.offers[id].cap
    }
  }
}

// The sample and the usual offers, with their people, gifts, caps and target times `tenths` / 10.
// No group can have more than 10,000 people.
fn scaled(seed: Int, tenths: Int) -> Script {
  var groups = offices.sample.groups
  for edit group in groups {
    group = GroupFigures {
      ..group,
      people: min(group.people * tenths / 10, 10_000),
      gifts: (group.gifts * tenths + 5) / 10,
    }
  }

  offered = sponsors.usual_offers.map(offer => {
    terms: Terms = if offer.terms is :bonus(target) {
      :bonus(target * tenths / 10)
    } else {
      offer.terms
    }

    Offer { ..offer, cap: offer.cap * tenths / 10, terms }
  })

  Script { seed, office: Office { ..offices.sample, groups }, offers: offered }
}

data Record { ranges: Int = 0, hits: Int = 0, chances: F64 = 0.0, filled: Int = 0 }

// Each day's forecast is read once, at some time up to 12:36 pm, and compared with its midnight.
fn record_over(days: Int, tenths: Int) -> Record {
  var record = Record {}
  for seed in 0..days {
    var rehearsal = Rehearsal(scaled(seed, tenths))
    rehearsal.make(:book(Booking { appeal: :social, minute: 150 }))
    rehearsal.make(:book(Booking { appeal: :newsletter, minute: 360 }))
    rehearsal.make(:book(Booking { appeal: :win_back, minute: 500 }))
    rehearsal.run_until(seed % 100 * 4)
    predicted = of(rehearsal)
    rehearsal.run_until(day.length)
    for id, forecast in predicted {
      unused = unclaimed(rehearsal.ledger, id)
      record.chances += forecast.chance_all_used
      if unused == 0 { record.filled += 1 }
      if 0 < forecast.least < forecast.most {
        record.ranges += 1
        if forecast.least <= unused <= forecast.most { record.hits += 1 }
      }
    }
  }

  record
}

test "over many days, the ranges hold about eight times in ten, and the chances add up" {
  set_time_limit(120s)
  record = record_over(100, tenths: 10)
  expect record.ranges > 150 and 72 <= record.hits * 100 / record.ranges <= 88
  expect (record.chances - F64(record.filled)).abs() < 15.0
}

// README.md gives these shares, measured over 1,000 days.
test "the ranges hold for offices a tenth and ten times the sample's size" {
  set_time_limit(120s)
  (tenths, percent) = each((1, 88), (100, 79))
  record = record_over(120, tenths: tenths)
  expect record.ranges > 150 and (record.hits * 100 / record.ranges - percent).abs() <= 3
  expect (record.chances - F64(record.filled)).abs() < 15.0
}

test "a closed offer's range doesn't count on gifts that can no longer come" {
  rehearsal = Rehearsal(Script { now: day.at_hour(21) })
  expect of(rehearsal)[3].least == unclaimed(rehearsal.ledger, 3)
}

// The most that the sponsor could still come to owe.
fn best_case(rehearsal: Rehearsal, id: Size) -> Int {
  var ledger = copy rehearsal.ledger
  if rehearsal.now() < ledger.pools[id].offer.closes { return ledger.pools[id].offer.cap }
  for gift in 0..ledger.gifts.size { ledger.confirm(gift) }
  figures.owed(ledger, id)
}

// An hour brings some 25 gifts, so some of these just fill and some just miss. Those for large
// gifts vary most.
fn close_calls(closes: Minute) -> List<Offer> {
  hours = closes / 60
  [
    matching(hours * 200_000),
    matching(hours * 30_000, Match { smallest_gift: 100_000 }),
    matching(hours * 50_000, Match { audience: :first_time, most_per_gift: 5_000 }),
    bonus(100_000, donors: hours * 20),
    bonus(100_000, donors: 1),
  ].map(offer => Offer { ..offer, closes })
}

test "no forecast is outside what can still happen" (seed: u16, hour: u8) {
  closes = (Int(hour) % 18 + 1) * 60
  var rehearsal = Rehearsal(Script { seed, offers: close_calls(closes) })
  for minute in 0..=day.length by 20 {
    rehearsal.run_until(minute)
    for id, forecast in of(rehearsal) {
      cap = rehearsal.script.offers[id].cap
      (least, most) = (cap - best_case(rehearsal, id), cap - figures.owed(rehearsal.ledger, id))
      expect least <= forecast.least <= forecast.unused <= forecast.most <= most
      expect least <= mean_unused(rehearsal, id) <= most
      expect forecast.is_final == (least == most)
      if least > 0 { expect forecast.chance_all_used == 0.0 }
      if most == 0 { expect forecast.chance_all_used == 1.0 }
    }
  }
}
