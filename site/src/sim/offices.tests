test "a save can't hold figures that the form would refuse" {
  saved = json.encode(sample)
  (was, edited) = each(
    (`"people":2400`, `"people":10001`),
    (`"gifts":14`, `"gifts":301`),
    (`"gifts":170`, `"gifts":4722`),
    (`"usual_dollars":25`, `"usual_dollars":0`),
    (`"failing_percent":4`, `"failing_percent":31`),
  )
  expect json.try_decode<Office>(saved) == sample
  expect json.try_decode<Office>(saved.replace(was, edited)) is none
}
