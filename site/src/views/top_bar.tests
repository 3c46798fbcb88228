import test_tabs { css, wait }
import ../steps { clock, open_at, remove_offer, ring_in, skip_hours, total_raised, undo_hour }

with test_tabs

test "starting over asks first, and keeps the offers unless told not to" {
  tab = open_at(6)
  remove_offer(tab, "The Board")
  skip_hours(tab, 1)
  for (answer, time) in [("Cancel", "7:00 am"), ("Yes, start over", "6:00 am")] {
    tab.click("Start over")
    tab.click("With the same donors")
    tab.click(answer)
    expect clock(tab) == time and tab.count(css(".offer")) == 4
  }

  tab.click("Start over")
  tab.click("With the original offers")
  tab.click("Yes, start over")
  expect tab.count(css(".offer")) == 5
}

test "going back to 6 am keeps the plan that was made before the start" {
  tab = open_at(6)
  tab.type("Time for Newsletter", "7:00 pm")
  skip_hours(tab, 1)
  tab.type("Time for Text blast", "7:00 pm")
  undo_hour(tab)
  expect tab.value("Time for Newsletter") == "780" and tab.value("Time for Text blast") == ""
}

test "going back asks first if it would undo a move, and only then" {
  tab = open_at(12)
  ring_in(tab, "$8,000")
  tab.click("Send now: Newsletter")
  skip_hours(tab, 1)
  tab.click("Back an hour")
  expect tab.is_visible("The hour's moves will be lost.")

  tab.click("Cancel")
  tab.reload()
  expect clock(tab) == "1:00 pm" and total_raised(tab) == "$58,787.97"

  undo_hour(tab)
  expect clock(tab) == "12:00 pm" and total_raised(tab) == "$19,560.65"

  tab.click("Back an hour")
  expect clock(tab) == "11:00 am" and tab.count(css("dialog")) == 0
}

test "going back doesn't ask about the plan that was made at 6 am, which it keeps" {
  tab = open_at(6)
  tab.click("Send now: Newsletter")
  skip_hours(tab, 1)
  tab.click("Back an hour")
  expect clock(tab) == "6:00 am" and tab.count(css("dialog")) == 0
  expect tab.is_visible("Sent at 6 am")
}

test "the clock stops while going back asks" {
  tab = open_at(8)
  tab.click("Extend The Board")
  tab.click("Resume")
  tab.click("Back an hour")
  wait(5s)
  tab.press("escape")
  expect clock(tab) == "8:00 am" and tab.is_visible("Resume") and tab.is_visible("Extended")
}

test "a yes doesn't undo what another tab did while the question was open" {
  (tab, other) = (open_at(7), open_at(6))
  tab.click("Extend The Board")
  tab.click("Back an hour")
  other.click("Send now: Newsletter")
  tab.click("Yes, go back")
  expect tab.is_visible("Another tab changed the rehearsal, so it didn't go back.")
  expect clock(tab) == "7:00 am" and tab.is_visible("Sent at 7 am")
}

test "a double click skips two hours" {
  tab = open_at(6)
  tab.double_click("Skip an hour")
  expect clock(tab) == "8:00 am"
}
