import ./offices { Office }
import ./sample_offices { sample_with }
import ./scripts { Script }

test "before the day, the projection is the plan's 449 gifts" {
  rehearsal = Rehearsal(Script {})
  expect periods(rehearsal).sum(period => period.total()).to_fixed(1) == "449.0"

  // The usual gifts come to $24,500, the sizes average 1.7334375 of usual, and 96% clear. That
  // makes $40,770.45, less 5¢ because ten of those gifts are $12.87 and not $12.875.
  expect totals(rehearsal).last()?.given == 4_077_040
}

test "the projection ends where the offers' forecasts do" {
  rehearsal = Rehearsal(Script { now: 400 })
  unused =
    forecasts.for_offers(offices.sample, rehearsal.ledger, [], 400).sum(forecast => forecast.unused)
  expect totals(rehearsal).first()?.minute == 405
  expect totals(rehearsal).last()?.matched == 8_100_000 - unused
}

test "the projection follows the office's gifts, sizes and failure rate" {
  office = Office { ..sample_with(:patrons, 60, 114, 1_000), failing_percent: 25 }
  rehearsal = Rehearsal(Script { office })
  expect periods(rehearsal).sum(period => period.total()).to_fixed(1) == "549.0"

  // The usual gifts come to $131,500, the sizes average 1.7334375 of usual, and 75% clear.
  expect (totals(rehearsal).last()?.given else 0) / 100 == 170_960
}
