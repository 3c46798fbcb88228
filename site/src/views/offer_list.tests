import test_tabs { BrowserTab, css }
import ../reckoning { reckon }
import ../steps {
  downloaded_gifts, gifts, open_at, people, save_figures, skip_hours, start_over, total_raised,
  usual_gift,
}

with test_tabs

test "the offers show their terms, and the plan's forecast" {
  tab = open_at(6)
  expect tab.texts(css(".offer .hours"))
    == ["all day", "until 1 pm", "noon to 1 pm", "7 pm to 9 pm", "until 8 pm"]
  expect tab.texts(css(".offer .hours.open")) == ["all day", "until 1 pm", "until 8 pm"]
  expect tab.texts(css(".offer .terms small")) == [
    "50¢ per $1 for everyone, up to $250 a gift",
    "$2 per $1 for first-time donors",
    "$1 per $1 for everyone, up to $1,000 a gift",
    "$1 per $1 for returning donors giving $100 or more, up to $2,000 a gift",
    "$20,000 bonus at 500 confirmed donors",
  ]

  // 6.7 eighteenths of the plan's $7,072 in first-time gifts come by 1 pm. Doubled, that's $5,265.
  expect tab.texts(css(".verdict strong"))[1] == "About $10,700 will go unused"
  expect tab.texts(css(".verdict strong"))[4] == "Likely to be missed"
}

test "each offer shows what it owes and what it holds" {
  tab = open_at(13)
  sums = reckon(420)
  expect tab.texts(css(".progress strong"))
    == sums.owed.map(money.with_cents) + ["{sums.people.size}"]
  expect tab.texts(css(".sponsor-2 .progress small")) == ["{money.with_cents(sums.held[2])} held"]
  width = F64(sums.people.size * 2) / 10.0
  expect (tab.attribute(css(".sponsor-4 .meter .confirmed"), "style") else "").contains("{width}%")
}

test "at midnight, each offer says what went unused" {
  tab = open_at(24)
  left = reckon(day.length).left
  expect tab.texts(css(".verdict strong")) == [
    "Fully claimed",
    "{money.exact(left[1])} went unused",
    "{money.exact(left[2])} went unused",
    "{money.exact(left[3])} went unused",
    "$20,000 went unused",
  ]
  expect tab.texts(css(".totals .unused dd"))
    == [money.with_cents(left.sum() + 2_000_000), "of the $81,000 that sponsors offered"]
}

test "an extended offer goes on matching, and can't be extended again" {
  tab = open_at(12)
  tab.click("Extend Tidewater Bank")
  expect tab.texts(css(".sponsor-2 .hours")) == ["noon to 2 pm"]
  expect tab.texts(css(".offer .actions")) == ["", "Extend", "Extended", "Extend", "Extend"]

  skip_hours(tab, 4)
  var owed = 0
  for pledge in reckoning.pledges_before(480) {
    if pledge.gift.minute >= 360 and pledge.will_clear { owed += min(pledge.gift.cents, 100_000) }
  }

  expect tab.texts(css(".sponsor-2 .progress strong")) == [money.with_cents(owed)]
  expect tab.texts(css(".offer .actions")) == ["", "Closed", "Closed", "Extend", "Extend"]
}

test "a bonus shows the people who are pending beyond those who are confirmed" {
  tab = open_at(13)
  standing = reckoning.pledges_before(420).filter(it => it.will_clear or it.settles > 420)
  people = Set.of(standing.map(it => it.gift.donor)).size
  expect tab.texts(css(".sponsor-4 .progress small"))
    == ["{people - reckon(420).people.size} pending"]
  style = tab.attribute(css(".sponsor-4 .meter .pending"), "style") else ""
  expect style.contains(" {F64(people * 2) / 10.0}%")
}

test "a bonus that has closed out of reach is given no chance, though payments are pending" {
  tab = open_at(20)
  expect tab.texts(css(".sponsor-4 .progress p")) == ["316 of 500 people 8 pending"]
  expect tab.texts(css(".sponsor-4 .verdict")) == ["$20,000 went unused"]
}

const out_of_reach = "Out of reach with these donors"

fn verdict_in(tab: BrowserTab, offer: Int) -> List<Text> {
  tab.texts(css(".sponsor-{offer} .verdict > *"))
}

test "with no first-time prospects, their offer is out of reach and no appeal finds one" {
  tab = open_at(6)
  save_figures(tab, [(people(:newcomers), "0"), (gifts(:newcomers), "0")])
  expect verdict_in(tab, 1)
    == [out_of_reach, "There are no first-time prospects. All $16,000 will go unused."]

  skip_hours(tab, 18)
  expect downloaded_gifts(tab).size == 274 and total_raised(tab) == "$57,074.75"
  expect tab.texts(css(".totals dd"))[4..6] == ["244", "0 giving for the first time"]
  expect verdict_in(tab, 1)
    == ["$16,000 went unused", "{out_of_reach}. There are no first-time prospects."]

  start_over(tab, "With the same donors")
  tab.click("Send now: Social push")
  skip_hours(tab, 18)
  given = downloaded_gifts(tab)
  expect given.size > 274 and given.all(row => not row[2].starts_with("1"))
  expect tab.texts(css(".totals dd"))[5] == "0 giving for the first time"
}

test "one person, or one dollar, brings an offer within reach" {
  tab = open_at(6)
  save_figures(tab, [
    (people(:newcomers), "300"), (people(:regulars), "150"), (people(:lapsed), "45"),
    (people(:patrons), "4"),
  ])
  expect verdict_in(tab, 4)
    == [out_of_reach, "It needs 500 people, and there are 499. All $20,000 will go unused."]
  expect tab.is_visible("Extend The Board")

  save_figures(tab, [(people(:patrons), "5")])
  expect verdict_in(tab, 4) == ["Likely to be missed", "1% chance of claiming it all"]

  save_figures(tab, [
    (people(:patrons), "0"), (gifts(:patrons), "0"), (usual_gift(:regulars), "$9"),
    (usual_gift(:lapsed), "$9"),
  ])
  expect verdict_in(tab, 3) == [
    out_of_reach,
    "It needs a gift of $100, and its donors give at most $90. All $18,000 will go unused.",
  ]

  save_figures(tab, [(usual_gift(:regulars), "$10")])
  expect verdict_in(tab, 3)[0] == "About $17,800 will go unused"
}
