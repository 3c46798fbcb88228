expect [" 2400 ", "2,400", "0", "1,000,000"].map(whole) == [2_400, 2_400, 0, 1_000_000]
expect ["25", "$25", " $ 25.00 ", "$1,000"].map(whole_dollars) == [25, 25, 25, 1_000]
expect ["4", "4%", " 4 % "].map(whole_percent) == [4, 4, 4]
expect ["$5,000", "1,250.5", "$.05", "7."].map(dollars) == [5_000, 1_250.50, 0.05, 7]

test "what could be a slip isn't read as any number" {
  typed = each(
    "",
    " ",
    "$",
    "%",
    ".",
    "abc",
    "5,00",
    "5,0000",
    ",500",
    "0,500",
    "1,,000",
    "1000,000",
    "1.000",
    "5 000",
    "$$5",
    "5$",
    "1.0,0",
    "99999999999999999999",
  )
  expect whole(typed) is none and whole_dollars(typed) is none and whole_percent(typed) is none
  expect dollars(typed) is none
}

expect ["-1", "2.5", "1e3", "$5", "5%"].all(typed => whole(typed) is none)
expect ["-1", "$25.50", "1e3", "5%"].all(typed => whole_dollars(typed) is none)
expect ["-1", "+5", "$+5", "1e3", "1_000"].all(typed => dollars(typed) is none)

test "a number is read back as the page writes it" (number: u32) {
  expect whole(Int(number).with_commas()) == Int(number)
  expect dollars(money.with_cents(number))?.units == Int(number)
}
