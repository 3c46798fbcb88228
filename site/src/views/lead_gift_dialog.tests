import test_tabs { BrowserTab, css, wait }
import ../steps {
  change_offer, charge_back, clock, donors, downloaded_gifts, gifts, open_at, open_desk, open_gift,
  open_with_early_birds, people, refusal, ring_in, save_figures, skip_hours, total_raised,
  undo_hour, usual_gift,
}
import ../words/gift_words { donor_name }

with test_tabs

// A gift's row of the download, less its number and its donor's name.
fn downloaded(tab: BrowserTab, number: Int) -> Text {
  cells = downloaded_gifts(tab)[number - 1]
  (cells[1..3] + cells[4..]).join(" | ")
}

test "a gift that's rung in is confirmed, matched and counted, and says where it came from" {
  tab = open_at(7)
  expect total_raised(tab) == "$652.25" and donors(tab) == "9"

  ring_in(tab, "$1,000")
  expect total_raised(tab) == "$1,902.25" and donors(tab) == "10"
  expect downloaded(tab, 11)
    == "7:00 am | 40000 | 1000.00 | confirmed | 250.00 | 0.00 | 0.00 | 0.00 | 0.00"

  tab.click("Gift 11, from {donor_name(40_000)}")
  expect tab.texts(css("dialog hgroup p"))
    == ["Confirmed Given at 7:00 am by returning donor 40000. Rung in by staff."]

  tab.click("Close")
  open_gift(tab, 10, "Noor Vance")
  expect tab.count(css("dialog")) == 1 and not tab.screen().contains("Rung in by staff.")
}

test "a gift at noon draws Tidewater Bank's match, and isn't in the day without staff" {
  set_time_limit(120s)
  tab = open_at(12)
  marlowe = tab.texts(css(".sponsor-3 .verdict"))
  expect total_raised(tab) == "$19,560.65"

  ring_in(tab, "8000")
  expect downloaded(tab, 131)
    == "12:00 pm | 40000 | 8000.00 | confirmed | 250.00 | 0.00 | 1000.00 | 0.00 | 0.00"
  expect total_raised(tab) == "$28,810.65"
  expect tab.texts(css(".sponsor-3 .verdict")) == marlowe and marlowe.size == 1

  skip_hours(tab, 12)
  expect downloaded_gifts(tab).size == 457 and donors(tab) == "417"
  expect tab.texts(css(".outcome strong")) == ["$81,092.87", "$72,092.87"]
}

test "a gift at 1 pm has just missed Tidewater Bank" {
  set_time_limit(120s)
  tab = open_at(13)
  ring_in(tab, "$8,000")
  expect tab.texts(css("tbody tr:first-child .share")) == ["Alder & Finch $250"]

  skip_hours(tab, 11)
  expect tab.texts(css(".outcome strong")) == ["$80,092.87", "$72,092.87"]
}

test "two gifts in one minute come from two donors, and each is matched on its own terms" {
  set_time_limit(120s)
  tab = open_at(19)
  expect total_raised(tab) == "$53,947.01" and donors(tab) == "284"

  ring_in(tab, "$99.99")
  ring_in(tab, "$100")
  expect [downloaded(tab, 312), downloaded(tab, 313)] == [
    "7:00 pm | 40000 | 99.99 | confirmed | 0.00 | 0.00 | 0.00 | 0.00 | 0.00",
    "7:00 pm | 40001 | 100.00 | confirmed | 0.00 | 0.00 | 0.00 | 100.00 | 0.00",
  ]
  expect total_raised(tab) == "$54,247.00" and donors(tab) == "286"
}

test "a gift can unlock a bonus and be charged back, and its donor isn't used again" {
  tab = open_with_early_birds(donors: 10, hour: 7)
  ring_in(tab, "$50")
  expect total_raised(tab) == "$1,727.25"

  charge_back(tab, 11, donor_name(40_000))
  open_desk(tab, "Failures")
  expect tab.texts(css(".failure small"))[0]
    == "Charged back at 7:00 am. Released $25. That took back the $1,000 bonus from Early Birds."
  expect total_raised(tab) == "$652.25"

  ring_in(tab, "$50")
  expect downloaded(tab, 12).starts_with("7:00 am | 40001 | 50.00 | confirmed")
}

test "a gift lasts through a reload, until staff go back to its minute" {
  tab = open_at(7)
  ring_in(tab, "$1,000")
  skip_hours(tab, 2)
  tab.reload()
  expect downloaded(tab, 11).starts_with("7:00 am | 40000 | 1000.00 | confirmed")

  tab.click("Back an hour")
  expect downloaded(tab, 11).starts_with("7:00 am | 40000 | 1000.00 | confirmed")

  undo_hour(tab)
  expect downloaded_gifts(tab).size == 10 and total_raised(tab) == "$652.25"
}

test "any other amount is refused, with the reason, and nothing is recorded" {
  tab = open_at(7)
  ring_in(tab, each("$0.99", "$100,000.01", "5,00", "12.345", "", "-5", "1e3"))
  expect refusal(tab) == ["Enter an amount from $1 to $100,000, such as $8,000 or $99.50."]
  expect tab.is_focused("Amount")

  tab.type("Amount", "500")
  expect refusal(tab).is_empty()

  tab.click("Cancel")
  expect tab.count(css("dialog")) == 0 and total_raised(tab) == "$652.25"

  tab.reload()
  expect downloaded_gifts(tab).size == 10
}

test "the least and the most are accepted" {
  (amount, total) = each(("$1", "$653.75"), ("$100,000", "$100,902.25"))
  tab = open_at(7)
  ring_in(tab, amount)
  expect tab.count(css("dialog")) == 0 and total_raised(tab) == total
}

test "a gift counts toward milestones" {
  tab = open_at(7)
  ring_in(tab, "$25,000")
  open_desk(tab, "Announcements")
  expect tab.texts(css(".draft")).any(draft => draft.contains("$25,000"))
}

test "no gift can be rung in at 6 am or at midnight" {
  set_time_limit(120s)
  expect open_at(each(6, 24)).is_disabled("Ring in a gift")
}

test "a gift is refused when there's no major donor for it to come from" {
  (count, why) = each(
    (0, "There are no major donors for it to come from."),
    (
      1,
      "Every major donor already has a gift in the ledger, so there's nobody for it to come from.",
    ),
  )
  tab = open_at(6)
  save_figures(tab, [(people(:patrons), "{count}"), (gifts(:patrons), "0")])
  skip_hours(tab, 1)
  for _ in 0..count { ring_in(tab, "$500") }
  before = total_raised(tab)
  ring_in(tab, "$500")
  expect refusal(tab) == [why] and total_raised(tab) == before
}

test "a gift that an offer out of reach would match is refused, until the offer is within reach" {
  tab = open_at(6)
  change_offer(tab, "Alder & Finch", [("Smallest gift", "$6,000")])
  skip_hours(tab, 1)
  before = total_raised(tab)
  ring_in(tab, "$8,000")
  expect refusal(tab)[0]
    .starts_with("Alder & Finch would match this gift, but that offer is out of reach")
  expect total_raised(tab) == before

  tab.click("Cancel")
  tab.click("Back an hour")
  save_figures(tab, [(usual_gift(:patrons), "$600")])
  skip_hours(tab, 1)
  ring_in(tab, "$8,000")
  expect tab.texts(css("tbody tr:first-child .share")) == ["Alder & Finch $250"]
}

test "the clock waits while the form is open, and then goes on" {
  tab = open_at(7)
  tab.click("Resume")
  wait(1100ms)
  tab.click("Ring in a gift")
  wait(5s)
  expect clock(tab) == "7:04 am"

  tab.type("Amount", "1000")
  tab.press_in("Amount", "enter")
  wait(1100ms)
  expect clock(tab) == "7:08 am"
  expect downloaded_gifts(tab).filter(row => row[2] == "40000").map(row => row[1]) == ["7:04 am"]
}

test "tabs share the gifts, and a form closes when the other tab changes the day" {
  (first, second) = (open_at(7), open_at(6))
  first.click("Resume")
  second.click("Ring in a gift")
  wait(5s)
  expect clock(first) == "7:00 am"

  ring_in(first, "$1,000")
  expect second.count(css("dialog")) == 0 and total_raised(second) == "$1,902.25"

  ring_in(second, "$100")
  expect downloaded_gifts(first)[10..].map(row => row[2]) == ["40000", "40001"]
}
