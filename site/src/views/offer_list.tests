import test_tabs { css }
import ../reckoning { reckon }
import ../steps {
  add_offer, downloaded_gifts, forecast_unused, gifts, open_at, people, remove_all_offers,
  save_figures, skip_hours, start_over, total_and_note, total_raised, usual_gift, verdict_in,
}

with test_tabs

test "the offers show their terms, and the plan's forecast" {
  tab = open_at(6)
  expect tab.texts(css(".offer .hours"))
    == ["all day", "until 1 pm", "noon to 1 pm", "7 pm to 9 pm", "until 8 pm"]
  expect tab.texts(css(".offer .hours.open")) == ["all day", "until 1 pm", "until 8 pm"]
  expect tab.texts(css(".offer .terms small")) == [
    "50¢ per $1 for everyone, up to $250 a gift",
    "$2 per $1 for first-time donors",
    "$1 per $1 for everyone, up to $1,000 a gift",
    "$1 per $1 for returning donors giving $100 or more, up to $2,000 a gift",
    "$20,000 bonus at 500 confirmed donors",
  ]

  // 6.7 eighteenths of the plan's $7,072 in first-time gifts come by 1 pm. Doubled, that's $5,265,
  // and the middle day brings a little less.
  expect tab.texts(css(".verdict strong"))[1] == "About $10,800 will go unused"
  expect tab.texts(css(".verdict strong"))[4] == "Likely to be missed"
}

test "each offer shows what it owes and what it holds" {
  tab = open_at(13)
  sums = reckon(420)
  expect tab.texts(css(".progress strong"))
    == sums.owed.map(money.with_cents) + ["{sums.people.size}"]
  expect tab.texts(css(".sponsor-2 .progress small")) == ["{money.with_cents(sums.held[2])} held"]
  width = F64(sums.people.size * 2) / 10.0
  expect (tab.attribute(css(".sponsor-4 .meter .confirmed"), "style") else "").contains("{width}%")
}

test "at midnight, each offer says what went unused" {
  tab = open_at(24)
  left = reckon(day.length).left
  expect tab.texts(css(".verdict strong")) == [
    "Fully claimed",
    "{money.exact(left[1])} went unused",
    "{money.exact(left[2])} went unused",
    "{money.exact(left[3])} went unused",
    "$20,000 went unused",
  ]
  expect total_and_note(tab, "Left unused")
    == [money.with_cents(left.sum() + 2_000_000), "of the $81,000 that sponsors offered"]
}

test "an extended offer goes on matching, and can't be extended again" {
  tab = open_at(12)
  tab.click("Extend Tidewater Bank")
  expect tab.texts(css(".sponsor-2 .hours")) == ["noon to 2 pm"]
  expect tab.texts(css(".offer .actions")) == ["", "Extend", "Extended", "Extend", "Extend"]

  skip_hours(tab, 4)
  var owed = 0
  for pledge in reckoning.pledges_before(480) {
    if pledge.gift.minute >= 360 and pledge.will_clear { owed += min(pledge.gift.cents, 100_000) }
  }

  expect tab.texts(css(".sponsor-2 .progress strong")) == [money.with_cents(owed)]
  expect tab.texts(css(".offer .actions")) == ["", "Closed", "Closed", "Extend", "Extend"]
}

test "a bonus shows the people who are pending beyond those who are confirmed" {
  tab = open_at(13)
  standing = reckoning.pledges_before(420).filter(it => it.will_clear or it.settles > 420)
  people = Set.of(standing.map(it => it.gift.donor)).size
  expect tab.texts(css(".sponsor-4 .progress small"))
    == ["{people - reckon(420).people.size} pending"]
  style = tab.attribute(css(".sponsor-4 .meter .pending"), "style") else ""
  expect style.contains(" {F64(people * 2) / 10.0}%")
}

test "a bonus that has closed out of reach is given no chance, though payments are pending" {
  tab = open_at(20)
  expect tab.texts(css(".sponsor-4 .progress p")) == ["316 of 500 people 8 pending"]
  expect tab.texts(css(".sponsor-4 .verdict")) == ["$20,000 went unused"]
}

const out_of_reach = "Out of reach with these donors"

test "with no first-time prospects, their offer is out of reach and no appeal finds one" {
  set_time_limit(120s)
  tab = open_at(6)
  save_figures(tab, [(people(:newcomers), "0"), (gifts(:newcomers), "0")])
  expect verdict_in(tab, 1)
    == [out_of_reach, "There are no first-time prospects. All $16,000 will go unused."]

  skip_hours(tab, 18)
  expect downloaded_gifts(tab).size == 274 and total_raised(tab) == "$57,074.75"
  expect total_and_note(tab, "Confirmed donors") == ["244", "0 giving for the first time"]
  expect verdict_in(tab, 1)
    == ["$16,000 went unused", "{out_of_reach}. There are no first-time prospects."]

  start_over(tab, "With the same donors")
  tab.click("Send now: Social push")
  skip_hours(tab, 18)
  given = downloaded_gifts(tab)
  expect given.size > 274 and given.all(row => not row[2].starts_with("1"))
  expect total_and_note(tab, "Confirmed donors")[1] == "0 giving for the first time"
}

test "one person, or one dollar, brings an offer within reach" {
  tab = open_at(6)
  save_figures(tab, [
    (people(:newcomers), "300"), (people(:regulars), "150"), (people(:lapsed), "45"),
    (people(:patrons), "4"),
  ])
  expect verdict_in(tab, 4)
    == [out_of_reach, "It needs 500 people, and there are 499. All $20,000 will go unused."]
  expect tab.is_visible("Extend The Board")

  save_figures(tab, [(people(:patrons), "5")])
  expect verdict_in(tab, 4) == ["Likely to be missed", "1% chance of claiming it all"]

  save_figures(tab, [
    (people(:patrons), "0"), (gifts(:patrons), "0"), (usual_gift(:regulars), "$9"),
    (usual_gift(:lapsed), "$9"),
  ])
  expect verdict_in(tab, 3) == [
    out_of_reach,
    "It needs a gift of $100, and its donors give at most $90. All $18,000 will go unused.",
  ]

  save_figures(tab, [(usual_gift(:regulars), "$10")])
  expect verdict_in(tab, 3)[0] == "About $17,800 will go unused"
}

// The first whole number in the text, such as 1,700 in "About $1,700 will go unused".
fn number_in(text: Str) -> Int {
  word = text.words().list().first_where(it => it.bytes.any(byte => byte.is_digit()))
    else panic("no number")
  word.replace("$", "").replace(",", "").replace("%", "").to_int() else panic("not a number")
}

test "a match that waits on one rare gift is forecast to go unused" {
  set_time_limit(120s)
  (tab, without) = (open_at(6), test_tabs.open_tab("/", browser: "other"))
  add_offer(tab, "Big Fund", "500", terms: [
    ("Opens", "noon"), ("Closes", "1 pm"), ("Rate", "$2 per $1"), ("Smallest gift", "5,000"),
  ])
  for _ in 0..2 {
    expect verdict_in(tab, 5) == ["About $500 will go unused", "Likely $500 to $500"]
    expect number_in(forecast_unused(tab)) == number_in(forecast_unused(without)) + 500
    skip_hours(tab, 6)
    skip_hours(without, 6)
  }

  skip_hours(tab, 6)
  expect verdict_in(tab, 5)[0] == "$500 went unused"
}

test "a match that fills on 13% of days, and pays nothing on the rest, is forecast as all unused" {
  tab = open_at(6)
  add_offer(tab, "Big Fund", "1,000", terms: [
    ("Opens", "7 pm"), ("Closes", "9 pm"), ("Smallest gift", "2,500"),
  ])
  expect verdict_in(tab, 5) == ["About $1,000 will go unused", "Likely $0 to $1,000"]
}

test "a match that one gift fills on 56% of days is on course" {
  tab = open_at(6)
  add_offer(tab, "Big Fund", "5,000", terms: [("Smallest gift", "5,000")])
  expect verdict_in(tab, 5)[0] == "On course to fill"
  expect 51 <= number_in(verdict_in(tab, 5)[1]) <= 61
}

test "a small office's match for one hour isn't carried by major donors who seldom give" {
  tab = open_at(6)
  remove_all_offers(tab)
  save_figures(tab, [
    (people(:newcomers), "240"), (people(:regulars), "90"), (people(:lapsed), "120"),
    (people(:patrons), "6"), (gifts(:newcomers), "17"), (gifts(:regulars), "22"),
    (gifts(:lapsed), "5"), (gifts(:patrons), "3"), (usual_gift(:patrons), "$5,000"),
  ])
  add_offer(tab, "Big Fund", "2,000", terms: [("Opens", "noon"), ("Closes", "1 pm")])
  headline = verdict_in(tab, 0)[0]
  expect headline.ends_with("will go unused") and 1_700 <= number_in(headline) <= 1_900
  expect tab.texts(css(".next-move strong")) == ["Set the personal calls for noon"]
  gain = tab.texts(css(".next-move p"))[0].cut_text("On average").1 else ""
  expect 500 <= number_in(gain) <= 700
}

test "the usual offers' forecasts are near the simulation's middle outcomes" {
  tab = open_at(6)
  expect verdict_in(tab, 0)[0] == "On course to fill" and number_in(verdict_in(tab, 0)[1]) >= 95
  for (offer, middle) in [(1, 10_800), (2, 12_300), (3, 14_000)] {
    expect (number_in(verdict_in(tab, offer)[0]) - middle).abs() <= 400
  }

  skip_hours(tab, 18)
  expect total_raised(tab) == "$72,092.87"
}
