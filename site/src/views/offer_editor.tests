import test_tabs { BrowserTab, css, wait }
import ../reckoning
import ../steps {
  add_bonus, add_offer, change_offer, clock, gifts, open_at, open_desk, refusal, remove_all_offers,
  remove_offer, save_figures, save_form, skip_hours, usual_gift,
}

with test_tabs

test "a half-filled offer is turned back, and a new cap holds to the cent" {
  tab = open_at(6)
  tab.click("Add an offer")
  tab.type("Sponsor", "Corner Bakery")
  tab.click("Save")
  expect refusal(tab) == ["Say how much the sponsor will give."]

  tab.type("Total in dollars", "100.01")
  tab.click("Save")
  skip_hours(tab, 2)
  expect tab.texts(css(".sponsor-5 .progress p")) == ["$100.01 of $100.01"]
  expect not tab.is_visible("Add an offer") and not tab.is_visible("Change Corner Bakery")
}

test "an offer needs a sponsor, and has to close after it opens" {
  tab = open_at(6)
  tab.click("Add an offer")
  tab.click("Save")
  expect refusal(tab) == ["Name the sponsor."]

  save_form(tab, [
    ("Sponsor", "Big Fund"), ("Total in dollars", "$500"), ("Opens", "noon"), ("Closes", "noon"),
  ])
  expect refusal(tab) == ["The offer has to close after it opens."]

  save_form(tab, [("Closes", "12:30 pm")])
  expect tab.texts(css(".sponsor-5 .hours")) == ["noon to 12:30 pm"]
}

test "no offer can be added once there are eight" {
  tab = open_at(6)
  for sponsor in ["Sixth", "Seventh"] { add_offer(tab, sponsor, "500") }
  expect tab.is_visible("Add an offer")

  add_offer(tab, "Eighth", "500")
  expect tab.count(css(".offer")) == 8 and not tab.is_visible("Add an offer")

  remove_offer(tab, "Seventh")
  expect tab.is_visible("Add an offer")
}

test "canceling a change leaves the offer as it was" {
  tab = open_at(6)
  tab.click("Change The Board")
  tab.type("Donors needed", "7")
  tab.press("escape")
  tab.click("Change The Board")
  expect tab.value("Donors needed") == "500"

  tab.type("Donors needed", "7")
  tab.click("Save")
  expect tab.texts(css(".sponsor-4 .verdict strong")) == ["On course to unlock"]
}

test "removing an offer keeps the appeals, and doesn't hand its extension to the next one" {
  tab = open_at(6)
  tab.type("Time for Newsletter", "7:00 pm")
  tab.click("Extend Tidewater Bank")
  remove_offer(tab, "Tidewater Bank")
  expect tab.texts(css(".offer .hours")) == ["all day", "until 1 pm", "7 pm to 9 pm", "until 8 pm"]
  expect tab.value("Time for Newsletter") == "780"
}

test "a day can run with no offers" {
  tab = open_at(6)
  remove_all_offers(tab)
  skip_hours(tab, 18)
  expect tab.is_visible("There are no offers, so no gift is matched.")
}

test "opening the form just after the start stops the clock, until it's started again" {
  tab = open_at(6)
  tab.click("Start the day")
  tab.click("Add an offer")
  wait(each(0s, 5s))
  tab.click("Cancel")
  wait(5s)
  expect clock(tab) == "6:00 am" and tab.is_visible("Start the day")

  tab.click("3×")
  tab.click("Start the day")
  wait(1100ms)
  tab.click("Pause")
  expect clock(tab) == "6:12 am"
}

test "each field of the form sets its own term" {
  tab = open_at(6)
  add_offer(tab, "Corner Bakery", "900", terms: [
    ("Opens", "7:30 am"), ("Closes", "noon"), ("Rate", "$3 per $1"), ("For", "returning donors"),
    ("Smallest gift", "20.01"), ("Most per gift", "75"),
  ])
  expect tab.texts(css(".sponsor-5 .hours")) == ["7:30 am to noon"]
  expect tab.texts(css(".sponsor-5 .terms small"))
    == ["$3 per $1 for returning donors giving $20.01 or more, up to $75 a gift"]
}

test "a bonus for one hour shows only the people who gave in it" {
  tab = open_at(6)
  change_offer(tab, "The Board", [("Opens", "7 am"), ("Closes", "8 am")])
  skip_hours(tab, 4)
  counted = reckoning.pledges_before(120).filter(it => it.gift.minute >= 60 and it.will_clear)
  people = Set.of(counted.map(it => it.gift.donor)).size
  expect tab.texts(css(".sponsor-4 .progress p")) == ["{people} of 500 people"]
}

test "no more of an offer is forecast to go unused than was offered" {
  tab = open_at(6)

  // That puts the offer within reach, though no gift is expected to suit it.
  save_figures(tab, [(gifts(:patrons), "0"), (usual_gift(:patrons), "600")])
  change_offer(tab, "Marlowe Trust", [("Total in dollars", "1250"), ("Smallest gift", "6000")])
  expect tab.texts(css(".sponsor-3 .verdict strong")) == ["About $1,250 will go unused"]
}

const alder_call = "As of 6:00 am, Alder & Finch has at least $12,000 left to match gifts until midnight: 50¢ per $1 for everyone, up to $250 a gift."
const okafor_call = "As of 6:00 am, Okafor Family Fund has at least $16,000 left to match gifts until 2 pm: $2 per $1 for first-time donors."

// Each offer's hours, and then the announcements that have gone out.
fn plan_in(tab: BrowserTab) -> List<Text> {
  open_desk(tab, "Announcements")
  tab.texts(css(".offer .hours")) + tab.texts(css(".published p"))
}

test "saving an offer unchanged, changing another and adding one all keep the plan" {
  tab = open_at(6)
  tab.click("Extend Tidewater Bank")
  open_desk(tab, "Announcements")
  tab.click(css(".draft:first-child button"))
  hours: List<Text> = ["all day", "until 1 pm", "noon to 2 pm", "7 pm to 9 pm", "until 8 pm"]

  for sponsor in ["Tidewater Bank", "Alder & Finch", "Marlowe Trust"] {
    change_offer(tab, sponsor, [])
    expect plan_in(tab) == hours + [alder_call]
  }

  change_offer(tab, "Marlowe Trust", [("Total in dollars", "9000")])
  expect plan_in(tab) == hours + [alder_call]
  expect tab.texts(css(".sponsor-3 .progress p")) == ["$0.00 of $9,000"]

  add_bonus(tab, "Early Birds", 1_000, donors: 9)
  expect plan_in(tab) == hours + ["all day", alder_call]
}

test "removing or changing an offer undoes only its own extension and announcement" {
  tab = open_at(6)
  tab.click("Extend Tidewater Bank")
  tab.click("Extend Okafor Family Fund")
  open_desk(tab, "Announcements")
  for _ in 0..2 { tab.click(css(".draft:first-child button")) }
  expect tab.texts(css(".published p")) == [okafor_call, alder_call]

  remove_offer(tab, "Alder & Finch")
  kept: List<Text> = ["until 2 pm", "noon to 2 pm", "7 pm to 9 pm", "until 8 pm", okafor_call]
  expect plan_in(tab) == kept

  tab.reload()
  expect plan_in(tab) == kept

  tab.click("Skip an hour")
  tab.click("Back an hour")
  expect plan_in(tab) == kept

  change_offer(tab, "Okafor Family Fund", [("Total in dollars", "8000")])
  expect plan_in(tab) == ["until 1 pm", "noon to 2 pm", "7 pm to 9 pm", "until 8 pm"]
  expect tab.is_visible("Extend Okafor Family Fund") and not tab.is_visible("Extend Tidewater Bank")
  expect tab.texts(css(".draft p")) == [
    "As of 6:00 am, Okafor Family Fund has at least $8,000 left to match gifts until 1 pm: $2 per $1 for first-time donors.",
  ]
}

test "the form warns of what it undoes only for an offer that exists" {
  tab = open_at(6)
  tab.click("Add an offer")
  expect tab.texts(css("dialog p")) == []

  tab.click("Cancel")
  tab.click("Change Marlowe Trust")
  expect tab.texts(css("dialog p"))
    == ["Changing or removing this offer undoes its own extension and announcements."]
}

test "twin offers keep their own plans as they move up, in another tab too" {
  (tab, other) = (open_at(6), open_at(6))
  for _ in 0..2 { add_offer(tab, "Twin", "900", terms: [("Closes", "noon")]) }

  // The call goes out before the extension, so it has to go on saying noon.
  open_desk(tab, "Announcements")
  tab.click(css(".draft:nth-child(4) button"))
  tab.click(css(".sponsor-6 .actions button"))
  call =
    "As of 6:00 am, Twin has at least $500 left to match gifts until noon: $1 per $1 for everyone."
  expect plan_in(other)[5..] == ["until noon", "until 1 pm", call]

  tab.click(css(".sponsor-5 .revise"))
  tab.click("Remove")
  expect plan_in(tab)[5..] == ["until 1 pm", call] and plan_in(other) == plan_in(tab)

  remove_offer(other, "Twin")
  expect plan_in(tab).size == 5 and plan_in(other) == plan_in(tab)
}

test "the form takes thousands commas, and a dollar sign on dollars" {
  tab = test_tabs.open_blank_tab()
  tab.set_language(each("en-US", "de"))
  tab.visit("/")
  change_offer(tab, "Marlowe Trust", [
    ("Total in dollars", "$5,000"), ("Smallest gift", "$1,000.50"), ("Most per gift", "1,500"),
  ])
  expect tab.texts(css(".sponsor-3 .progress p")) == ["$0.00 of $5,000"]
  expect tab.texts(css(".sponsor-3 .terms small"))
    == ["$1 per $1 for returning donors giving $1,000.50 or more, up to $1,500 a gift"]

  change_offer(tab, "The Board", [("Donors needed", "1,200")])
  expect tab.texts(css(".sponsor-4 .progress p")) == ["0 of 1,200 people"]
}

test "an amount that can't be read stops the form, and isn't taken as a blank" {
  tab = open_at(6)
  change_offer(tab, "Marlowe Trust", [("Most per gift", each("5,00", "$0", "$10,000,001"))])
  expect tab.count(css("dialog")) == 1
  expect tab.has_text(css(".sponsor-3 .terms small"), "up to $2,000 a gift")
}

const amount_range = "from $0.01 to $10,000,000"

test "a refused figure gets a sentence with its field and its range, and nothing is saved" {
  (field, typed, range) = each(
    ("Total in dollars", "1e3", amount_range),
    ("Total in dollars", "+5", amount_range),
    ("Total in dollars", "5,00", amount_range),
    ("Total in dollars", "20,000,000", amount_range),
    ("Smallest gift", "0", amount_range),
    ("Most per gift", "1e2", amount_range),
    ("Donors needed", "0", "from 1 to 100,000"),
  )
  tab = open_at(6)
  tab.click("Add an offer")
  tab.type("Sponsor", "Big Fund")
  if field == "Donors needed" { tab.type("Kind", "Bonus at a number of donors") }
  tab.type("Total in dollars", "500")
  tab.type(field, typed)
  tab.click("Save")
  expect tab.count(css(".offer")) == 5 and tab.value(field) == typed and tab.is_focused(field)
  said = refusal(tab)
  expect said.size == 1 and said[0].starts_with(field) and said[0].contains(range)
}

test "a total is taken from a cent to ten million dollars" {
  (typed, shown) =
    each(("0.01", "$0.01"), ("$1,250.50", "$1,250.50"), ("10,000,000", "$10,000,000"))
  tab = open_at(6)
  change_offer(tab, "Alder & Finch", [("Total in dollars", typed)])
  expect tab.texts(css(".sponsor-0 .progress p")) == ["$0.00 of {shown}"]
}
