import ./scripts { Script }

test "before the day, the projection is the plan's 449 gifts" {
  rehearsal = Rehearsal(Script {})
  expect periods(rehearsal).sum(period => period.total()).to_fixed(1) == "449.0"

  // The usual gifts come to $24,500, the sizes average 1.7334375 of usual, and 96% clear. That
  // makes $40,770.45, less 5¢ because ten of those gifts are $12.87 and not $12.875.
  expect totals(rehearsal).last()?.given == 4_077_040
}

test "the projection ends where the offers' forecasts do" {
  rehearsal = Rehearsal(Script { now: 400 })
  unused = forecasts.for_offers(rehearsal.ledger, [], 400).sum(forecast => forecast.unused)
  expect totals(rehearsal).first()?.minute == 405
  expect totals(rehearsal).last()?.matched == 8_100_000 - unused
}
