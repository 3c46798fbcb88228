import test_tabs { css }
import ../reckoning { reckon }
import ../steps { open_at, skip_hours }

with test_tabs

test "the offers show their terms, and the plan's forecast" {
  tab = open_at(6)
  expect tab.texts(css(".offer .hours"))
    == ["all day", "until 1 pm", "noon to 1 pm", "7 pm to 9 pm", "until 8 pm"]
  expect tab.texts(css(".offer .hours.open")) == ["all day", "until 1 pm", "until 8 pm"]
  expect tab.texts(css(".offer .terms small")) == [
    "50¢ per $1 for everyone, up to $250 a gift",
    "$2 per $1 for first-time donors",
    "$1 per $1 for everyone, up to $1,000 a gift",
    "$1 per $1 for returning donors giving $100 or more, up to $2,000 a gift",
    "$20,000 bonus at 500 confirmed donors",
  ]

  // 6.7 eighteenths of the plan's $7,072 in first-time gifts come by 1 pm. Doubled, that's $5,265.
  expect tab.texts(css(".verdict strong"))[1] == "About $10,700 will go unused"
  expect tab.texts(css(".verdict strong"))[4] == "Likely to be missed"
}

test "each offer shows what it owes and what it holds" {
  tab = open_at(13)
  sums = reckon(420)
  expect tab.texts(css(".progress strong"))
    == sums.owed.map(money.with_cents) + ["{sums.people.size}"]
  expect tab.texts(css(".sponsor-2 .progress small")) == ["{money.with_cents(sums.held[2])} held"]
  width = F64(sums.people.size * 2) / 10.0
  expect (tab.attribute(css(".sponsor-4 .meter .confirmed"), "style") else "").contains("{width}%")
}

test "at midnight, each offer says what went unused" {
  tab = open_at(24)
  left = reckon(day.length).left
  expect tab.texts(css(".verdict strong")) == [
    "Fully claimed",
    "{money.exact(left[1])} went unused",
    "{money.exact(left[2])} went unused",
    "{money.exact(left[3])} went unused",
    "$20,000 went unused",
  ]
  expect tab.texts(css(".totals .unused dd"))
    == [money.with_cents(left.sum() + 2_000_000), "of the $81,000 that sponsors offered"]
}

test "an extended offer goes on matching, and can't be extended again" {
  tab = open_at(12)
  tab.click("Extend Tidewater Bank")
  expect tab.texts(css(".sponsor-2 .hours")) == ["noon to 2 pm"]
  expect tab.texts(css(".offer .actions")) == ["", "Extend", "Extended", "Extend", "Extend"]

  skip_hours(tab, 4)
  var owed = 0
  for pledge in reckoning.pledges_before(480) {
    if pledge.gift.minute >= 360 and pledge.will_clear { owed += min(pledge.gift.cents, 100_000) }
  }

  expect tab.texts(css(".sponsor-2 .progress strong")) == [money.with_cents(owed)]
  expect tab.texts(css(".offer .actions")) == ["", "Closed", "Closed", "Extend", "Extend"]
}

test "a bonus shows the people who are pending beyond those who are confirmed" {
  tab = open_at(13)
  standing = reckoning.pledges_before(420).filter(it => it.will_clear or it.settles > 420)
  people = Set.of(standing.map(it => it.gift.donor)).size
  expect tab.texts(css(".sponsor-4 .progress small"))
    == ["{people - reckon(420).people.size} pending"]
  style = tab.attribute(css(".sponsor-4 .meter .pending"), "style") else ""
  expect style.contains(" {F64(people * 2) / 10.0}%")
}

test "a bonus that has closed out of reach is given no chance, though payments are pending" {
  tab = open_at(20)
  expect tab.texts(css(".sponsor-4 .progress p")) == ["316 of 500 people 8 pending"]
  expect tab.texts(css(".sponsor-4 .verdict")) == ["$20,000 went unused"]
}
