import ../rules/offers { Match }
import ../rules/rule_fixtures { matching }
import ../sim/offices { Office }
import ../sim/scripts { Script }
import ../sim/sim_fixtures { sample_with }

test "before the day, the projection is the plan's 449 gifts" {
  rehearsal = Rehearsal(Script {})
  expect periods(rehearsal).sum(period => period.total()).to_fixed(1) == "449.0"

  // The usual gifts come to $24,500, the sizes average 1.7334375 of usual, and 96% clear. That
  // makes $40,770.45, less 5¢ because ten of those gifts are $12.87 and not $12.875.
  expect totals(rehearsal).last()?.given == 4_077_040
}

test "the projection ends where the offers' forecasts do" {
  rehearsal = Rehearsal(Script { now: 400 })
  unused = forecasts.for_offers(Evidence.seen_in(rehearsal)).sum(forecast => forecast.unused)
  expect totals(rehearsal).first()?.minute == 405
  expect totals(rehearsal).last()?.matched == 8_100_000 - unused
}

test "the projection follows the office's gifts, sizes and failure rate" {
  office = Office { ..sample_with(:patrons, 60, 114, 1_000), failing_percent: 25 }
  rehearsal = Rehearsal(Script { office })
  expect periods(rehearsal).sum(period => period.total()).to_fixed(1) == "549.0"

  // The usual gifts come to $131,500, the sizes average 1.7334375 of usual, and 75% clear.
  expect (totals(rehearsal).last()?.given else 0) / 100 == 170_960
}

test "a match that hangs on one large gift rises to its middle outcome" {
  // One gift fills it. That comes on 56% of days, or on 30% if there are only 6 major gifts.
  (major_gifts, paid) = each((14, 500_000), (6, 0))
  offers = [matching(500_000, Match { smallest_gift: 500_000 })]
  office = sample_with(:patrons, 60, major_gifts, 500)
  matched = totals(Rehearsal(Script { office, offers })).map(it => it.matched)
  expect matched == matched.sorted() and matched[0] <= paid / 100 and matched.last() == paid
}
