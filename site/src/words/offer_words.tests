import ../rules/rule_fixtures { bonus, matching }

expect roughly(0) == "$0"
expect roughly(1) == "$1"
expect roughly(45_500) == "$460"
expect roughly(1_234_999) == "$12,300"

test "a verdict tells a prediction from a result" {
  short = Forecast {
    unused: 200_001,
    least: 0,
    most: 500_000,
    chance_all_used: 0.254,
    is_final: false,
  }

  expect verdict(matching(900_000), short) == Verdict {
    headline: "About $2,000 will go unused",
    detail: "Likely $0 to $5,000",
    is_good: false,
  }

  expect verdict(bonus(200_001, 5), short) == Verdict {
    headline: "Likely to be missed",
    detail: "25% chance of claiming it all",
    is_good: false,
  }

  expect verdict(matching(900_000), Forecast { ..short, is_final: true }).headline
    == "$2,000.01 went unused"
  expect verdict(matching(900_000), Forecast { ..short, unused: 0 }).headline == "On course to fill"
}

test problem_text {
  :bad_cap           => "Total in dollars must be an amount from $0.01 to $10,000,000, such as $1,250.50."
  :bad_smallest_gift => "Smallest gift must be an amount from $0.01 to $10,000,000, or else empty."
  :bad_most_per_gift => "Most per gift must be an amount from $0.01 to $10,000,000, or else empty."
  :no_donors         => "Say how many donors unlock the bonus."
  :bad_donors        => "Donors needed must be a whole number from 1 to 100,000."
}
