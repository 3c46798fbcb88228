import test_tabs { css, role }
import ../reckoning
import ../steps { open_at, skip_hours }

with test_tabs

test "a half-filled offer is turned back, and a new cap holds to the cent" {
  tab = open_at(6)
  tab.click("Add an offer")
  tab.type("Sponsor", "Corner Bakery")
  tab.click("Save")
  expect tab.texts(css("dialog [role=alert]")) == ["Say how much the sponsor will give."]

  tab.type("Total in dollars", "100.01")
  tab.click("Save")
  skip_hours(tab, 2)
  expect tab.texts(css(".sponsor-5 .progress p")) == ["$100.01 of $100.01"]
  expect not tab.is_visible("Add an offer") and not tab.is_visible("Change Corner Bakery")
}

test "canceling a change leaves the offer as it was" {
  tab = open_at(6)
  tab.click("Change The Board")
  tab.type("Donors needed", "7")
  tab.press("escape")
  tab.click("Change The Board")
  expect tab.value("Donors needed") == "500"

  tab.type("Donors needed", "7")
  tab.click("Save")
  expect tab.texts(css(".sponsor-4 .verdict strong")) == ["On course to unlock"]
}

test "removing an offer keeps the appeals, and doesn't hand its extension to the next one" {
  tab = open_at(6)
  tab.type("Time for Newsletter", "7:00 pm")
  tab.click("Extend Tidewater Bank")
  tab.click("Change Tidewater Bank")
  tab.click("Remove")
  expect tab.texts(css(".offer .hours")) == ["all day", "until 1 pm", "7 pm to 9 pm", "until 8 pm"]
  expect tab.value("Time for Newsletter") == "780"
}

test "a day can run with no offers" {
  tab = open_at(6)
  for sponsor in tab.texts(css(".offer h3")) {
    tab.click("Change {sponsor}")
    tab.click("Remove")
  }

  skip_hours(tab, 18)
  expect tab.is_visible("There are no offers, so no gift is matched.")
}

test "opening the form just after the start stops the clock" {
  tab = open_at(6)
  tab.click("Start the day")
  tab.click("Add an offer")
  test_tabs.wait(5s)
  tab.click("Cancel")
  expect tab.texts(css("[role=timer]")) == ["6:00 am"]
}

test "each field of the form sets its own term" {
  tab = open_at(6)
  tab.click("Add an offer")
  tab.type("Sponsor", "Corner Bakery")
  tab.type("Total in dollars", "900")
  tab.type("Opens", "7:30 am")
  tab.type("Closes", "noon")
  tab.type("Rate", "$3 per $1")
  tab.type("For", "returning donors")
  tab.type("Smallest gift", "20.01")
  tab.type("Most per gift", "75")
  tab.click("Save")
  expect tab.texts(css(".sponsor-5 .hours")) == ["7:30 am to noon"]
  expect tab.texts(css(".sponsor-5 .terms small"))
    == ["$3 per $1 for returning donors giving $20.01 or more, up to $75 a gift"]
}

test "a bonus for one hour shows only the people who gave in it" {
  tab = open_at(6)
  tab.click("Change The Board")
  tab.type("Opens", "7 am")
  tab.type("Closes", "8 am")
  tab.click("Save")
  skip_hours(tab, 4)
  counted = reckoning.pledges_before(120).filter(it => it.gift.minute >= 60 and it.will_clear)
  people = Set.of(counted.map(it => it.gift.donor)).size
  expect tab.texts(css(".sponsor-4 .progress p")) == ["{people} of 500 people"]
}

test "no more of an offer is forecast to go unused than was offered" {
  tab = open_at(6)
  tab.click("Change Marlowe Trust")
  tab.type("Total in dollars", "1250")
  tab.type("Smallest gift", "6000")
  tab.click("Save")
  expect tab.texts(css(".sponsor-3 .verdict strong")) == ["About $1,250 will go unused"]
}
