import ./rule_fixtures { gift, matching }

test "released money goes to the gifts that were cut short, oldest first" {
  var given: List<Gift> = [gift(7_000), gift(5_001), gift(6_000), gift(100)]
  var pool = Pool(matching(10_000))
  for next in given { pool.add(next) }
  expect pool.shares == [7_000, 3_000, 0, 0] and pool.left() == 0

  given[0].status = :failed
  expect pool.release(0) == 7_000
  expect pool.shares == [0, 3_000, 0, 0] and pool.left() == 7_000

  expect pool.top_up(given) == 7_000
  expect pool.shares == [0, 5_001, 4_999, 0]
}
