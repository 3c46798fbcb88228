import test_tabs { css }
import ../reckoning { reckon }
import ../steps {
  donors, open_at, open_desk, remove_all_offers, run_drill, skip_hours, total_raised,
}

with test_tabs

test "the debrief compares the day with one where staff did nothing" {
  set_time_limit(120s)
  sums = reckon(day.length)
  idle_total = money.with_cents(sums.given + sums.owed.sum())
  tab = open_at(6)
  tab.click("Do it")
  skip_hours(tab, 18)
  raised = total_raised(tab)
  expect tab.texts(css(".outcome strong")) == [raised, idle_total] and raised != idle_total

  tab.click("Try the same donors")
  tab.click("Yes, start over")
  skip_hours(tab, 18)
  expect tab.texts(css(".outcome strong")) == [idle_total, idle_total]
  expect tab.texts(css(".outcome small"))[1] == "{sums.people.size} donors"
  expect tab.is_visible("You claimed {sums.owed.sum() / 81_000}% of the sponsors' money")

  tab.click("Try new donors")
  tab.click("Yes, start over")
  skip_hours(tab, 18)
  expect not tab.texts(css(".outcome strong")).has(idle_total)
}

test "the debrief warns of an untrue announcement until it's corrected" {
  set_time_limit(120s)
  tab = open_at(24)
  open_desk(tab, "Announcements")
  tab.click(css(".draft:nth-child(2) button"))
  announced = reckon(day.length).people.size / 100 * 100
  warning = "1 announcement still needs correcting."
  while (donors(tab).to_int() else panic("not a count")) >= announced {
    expect not tab.is_visible(warning)
    run_drill(tab, "Stolen cards")
  }

  expect tab.is_visible(warning)
  tab.click("Correct")
  expect not tab.is_visible(warning)
}

test "trying again asks first, and the day is kept if the answer is no" {
  set_time_limit(120s)
  tab = open_at(24)
  tab.click(each("Try the same donors", "Try new donors"))
  expect tab.is_visible("Start the day over?")

  tab.click("Cancel")
  tab.reload()
  expect tab.is_visible("Day over")
}

test "a day with no offers and no appeals is just what the donors gave" {
  set_time_limit(120s)
  tab = open_at(6)
  remove_all_offers(tab)
  skip_hours(tab, 18)
  expect tab.texts(css(".debrief h2")) == ["That's the day"]
  expect tab.texts(css(".outcome p"))
    == ["Your day 416 donors $46,278.07", "If you'd done nothing 416 donors $46,278.07"]
  expect tab.texts(css(".appeal .badge")) == List.filled(5, Text("Never sent"))
}
