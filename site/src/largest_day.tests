// The largest day that the forms allow. `stet profile site/src/largest_day.tests --only reloaded`
// times it.
import json
import test_tabs { css, open_tab, wait }
import ./rules/day
import ./rules/figures
import ./rules/money
import ./rules/offers { Match }
import ./rules/rule_fixtures { bonus, matching }
import ./sim/offices { GroupFigures, Office }
import ./sim/plan { Appeal, Booking }
import ./sim/rehearsals { Rehearsal }
import ./sim/scripts { Script }
import ./steps { all_totals, clock, open_desk, open_saved, ring_in, total_raised, undo_hour }

with test_tabs

// Its matches fill and its bonuses unlock late in the day, which is when that costs most. Staff
// send every appeal, and publish every draft three times an hour, when they also ring in `leads` of
// the largest gifts.
fn largest_until(end: Int, leads: Int = 0) -> Rehearsal {
  crowded = GroupFigures { people: 10_000, gifts: 1_250, usual_dollars: 10_000 }
  office = Office { groups: [crowded, crowded, crowded, crowded], failing_percent: 30 }
  offered = List.filled_by(4, i => bonus(money.max_cents, donors: 2_000 + i * 1_000))
    + List.filled_by(4, i => matching(money.max_cents, Match {
      most_per_gift: 160_000 + i * 20_000,
    }))

  var rehearsal = Rehearsal(Script { office, offers: offered })
  for appeal in Appeal.all {
    rehearsal.make(:book(Booking { appeal, minute: 360 + Int(appeal) * 120 }))
  }

  for minute in 0..=end by 20 {
    rehearsal.run_until(minute)
    for _ in 0..leads { rehearsal.make(:ring_in(10_000_000)) }
    for draft in rehearsal.bulletin.drafts(rehearsal.ledger, minute) {
      rehearsal.make(:publish(draft))
    }
  }

  rehearsal
}

test "the largest day can be played, reloaded and gone back in" {
  set_time_limit(120s)
  late = largest_until(day.at_hour(23))
  expect late.ledger.gifts.size > 10_000 and late.bulletin.posts.size > 100
  raised = money.with_cents(figures.raised(late.ledger))
  tab = open_saved(json.encode(late.script))
  expect total_raised(tab) == raised

  open_desk(tab, "Announcements")
  tab.click("Resume")
  wait(1100ms)
  expect clock(tab) == "11:04 pm"

  open_desk(tab, "Failures")
  for label in ["Processor outage", "Stolen cards", "Skip an hour"] {
    before = all_totals(tab)
    tab.click(label)
    expect all_totals(tab) != before
  }

  undo_hour(tab)
  expect total_raised(tab) == raised
}

test "the largest day takes one more lead gift after a hundred others" {
  set_time_limit(120s)
  late = largest_until(day.at_hour(23), leads: 2)
  expect late.ledger.gifts.count(gift => gift.is_rung_in) > 100
  raised = figures.raised(late.ledger)
  tab = open_saved(json.encode(late.script))
  expect total_raised(tab) == money.with_cents(raised)

  ring_in(tab, "$100,000")
  expect tab.texts(css("tbody td:nth-child(4)"))[0] == "$100,000.00"
  expect total_raised(tab) != money.with_cents(raised)

  tab.click("Skip an hour")
  undo_hour(tab)
  expect clock(tab) == "11:00 pm"
}

test "a second tab keeps up with the largest day" {
  set_time_limit(120s)
  first = open_saved(json.encode(largest_until(day.at_hour(23)).script))
  second = open_tab("/")
  first.click("Resume")
  wait(1100ms)
  expect clock(second) == "11:04 pm"
  expect all_totals(second) == all_totals(first)
}
