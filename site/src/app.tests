import json
import test_tabs { css, open_tab, wait }
import ./reckoning { reckon }
import ./rules/money { exact, with_cents }
import ./rules/offers { Match, Offer }
import ./rules/rule_fixtures { bonus, matching }
import ./rules/statements { Statement }
import ./sim/drills { Drill }
import ./sim/rehearsals { Rehearsal }
import ./sim/offices { Group }
import ./sim/sim_fixtures { sample_with }
import ./sim/scripts { Script }
import ./steps {
  clock, donors, forecast_unused, gifts, open_at, open_desk, people, run_drill, save_figures,
  skip_hours, start_over, total_and_note, total_pending, total_raised,
}

with test_tabs

test "README.md's example runs as shown" {
  set_time_limit(120s)
  tab = open_at(6)
  expect forecast_unused(tab) == "$57,100"
  expect tab.texts(css(".next-move strong")) == ["Set the social push for noon"]

  tab.click("Do it")
  expect forecast_unused(tab) == "$48,500"

  skip_hours(tab, 6)
  expect total_raised(tab) == "$19,560.65" and donors(tab) == "117"
  expect total_pending(tab) == "$2,232.78"

  open_desk(tab, "Announcements")
  tab.click(css(".draft:first-child button"))
  expect tab.texts(css(".published p")) == ["We've reached 100 donors today. Thank you, every one!"]

  run_drill(tab, "Stolen cards")
  expect tab.is_visible("25 payments failed. Released $1,855.98.")
  expect total_raised(tab) == "$14,288.67" and donors(tab) == "93"
  expect tab.is_visible("No longer true")

  tab.click("Correct")
  tab.click("Extend Tidewater Bank")
  expect tab.texts(css(".sponsor-2 .hours")) == ["noon to 2 pm"]

  skip_hours(tab, 12)
  expect tab.texts(css(".outcome p"))
    == ["Your day 493 donors $89,575.02", "If you'd done nothing 416 donors $72,092.87"]
}

test "the clock runs, changes speed, pauses and stops at midnight" {
  tab = open_tab("/")
  tab.click("Start the day")
  wait(1100ms)
  tab.click("Pause")
  wait(5s)
  expect clock(tab) == "6:04 am"

  tab.click("8×")
  tab.click("Resume")
  wait(1100ms)
  expect clock(tab) == "6:36 am"

  skip_hours(tab, 17)
  wait(5s)
  expect clock(tab) == "12:00 am" and tab.is_disabled("Day over")

  tab.click("Back an hour")
  expect clock(tab) == "11:00 pm" and not tab.is_disabled("Resume")
}

test "the totals agree with a separate reckoning" {
  tab = open_at(13)
  sums = reckon(420)
  expect total_and_note(tab, "Raised and confirmed") == [
    with_cents(sums.given + sums.owed.sum()),
    "{exact(sums.given)} given + {exact(sums.owed.sum())} matched",
  ]
  expect total_and_note(tab, "Pending, not counted yet")
    == [with_cents(sums.pending + sums.held.sum()), "{sums.pending_gifts} gifts and the match held"]
  expect total_and_note(tab, "Confirmed donors")
    == ["{sums.people.size}", "{sums.newcomers.size} giving for the first time"]
}

// The cents in each amount such as "$1,250.50" that the text has.
fn amounts_in(text: Str) -> List<Int> {
  text.split('$').list()[1..].map(rest => {
    digits = rest.cut(' ').0.replace(",", "")
    money.Dollars.read(digits)?.units else panic("not an amount")
  })
}

test "no prediction on the page names more money than was offered" {
  cap = each(1, 50, 1_500, 99_999, 109_999, 125_000, 999_999_999)
  (office, offer) = each(
    (sample_with(:patrons, 60, 0, 600), matching(cap, Match { smallest_gift: 600_000 })),
    (offices.sample, matching(cap, Match { smallest_gift: 200_000 })),
    (offices.sample, Offer { ..bonus(cap, donors: 30), opens: 360, closes: 390 }),
    (offices.sample, bonus(cap, donors: 5_000)),
  )
  tab = open_tab("/")
  tab.store(:local, "rehearsal", json.encode(Script { office, offers: [offer] }))
  shown = tab.texts(css(".verdict > *, .unused dd, .next-move p")).flat_map(it => amounts_in(it))
  expect shown.size >= 2 and shown.max() == cap
}

test "a day when nobody gives reads sensibly" {
  tab = open_at(6)
  save_figures(tab, Group.all.map(group => (gifts(group), "0")))
  expect tab.is_visible("Heading for about $0")

  skip_hours(tab, 1)
  expect tab.is_visible("Nobody has given yet.")

  skip_hours(tab, 17)
  open_desk(tab, "Failures")
  expect tab.is_visible("Nobody gave today.") and tab.is_visible("No payment failed today.")
  expect tab.is_visible("You claimed 0% of the sponsors' money")
  expect tab.texts(css(".outcome p"))
    == ["Your day 0 donors $0.00", "If you'd done nothing 0 donors $0.00"]
  expect tab.texts(css(".totals dt + dd")) == ["$0.00", "$0.00", "0", "$81,000.00"]

  start_over(tab, "With the same donors")
  save_figures(tab, Group.all.map(group => (people(group), "0")) + [("Payments that fail", "0")])
  expect tab.texts(css(".verdict strong")) == List.filled(5, Text("Out of reach with these donors"))
  expect tab.is_visible("No move that's left would claim much more from the sponsors.")
  expect tab.has_text(
    css(".job"),
    "None will by itself, but you can fail any gift from the ledger.",
  )
}

// What's saved after a press on a page at noon, which has a post to correct and a draft to publish.
fn saved_after(desk: Str, target: Str, is_double: Bool) -> Text? {
  tab = open_tab("/", browser: "{is_double}")
  var rehearsal = Rehearsal(Script { now: 360 })
  rehearsal.make(:publish(Statement { topic: :donors, figure: 100 }))
  for id in Drill.stolen_cards.targets(rehearsal.ledger.gifts) { rehearsal.make(:fail_gift(id)) }
  script = json.encode(rehearsal.script)
  tab.store(:local, "rehearsal", script)
  open_desk(tab, desk)
  if is_double { tab.double_click(target) } else { tab.click(target) }
  expect tab.stored(:local, "rehearsal") != script
  tab.stored(:local, "rehearsal")
}

test "a double click on a button that makes a move does just what one click does" {
  set_time_limit(120s)
  buttons: List<(Text, Text)> = [
    ("Appeals", "Do it"),
    ("Appeals", "Send now: Newsletter"),
    ("Appeals", "Extend The Board"),
    ("Announcements", "Correct"),
    ("Announcements", css(".overtaken + .draft button")),
  ]
  (desk, target) = each(buttons + Drill.all.map(drill => (Text("Failures"), Text(drill.title))))
  expect saved_after(desk, target, is_double: true) == saved_after(desk, target, is_double: false)
}

test "random use never breaks the page" {
  set_time_limit(120s)
  tab = open_at(each(6, 12, 24))
  tab.run_random_steps(60)
  expect tab.count(css("h1")) == 1
}

test "the page fits a phone and a small laptop" {
  set_time_limit(120s)
  tab = open_at(8)
  for width in [360, 1024] {
    tab.resize(width, 800)
    expect not tab.overflows_horizontally(css("html"))
  }
}
