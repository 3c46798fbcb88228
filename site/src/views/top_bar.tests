import test_tabs { css }
import ../steps { open_at, skip_hours }

with test_tabs

test "starting over asks first, and keeps the offers unless told not to" {
  tab = open_at(6)
  tab.click("Change The Board")
  tab.click("Remove")
  skip_hours(tab, 1)
  for (answer, time) in [("Cancel", "7:00 am"), ("Yes, start over", "6:00 am")] {
    tab.click("Start over")
    tab.click("With the same donors")
    tab.click(answer)
    expect tab.texts(css("[role=timer]")) == [time] and tab.count(css(".offer")) == 4
  }

  tab.click("Start over")
  tab.click("With the original offers")
  tab.click("Yes, start over")
  expect tab.count(css(".offer")) == 5
}

test "going back to 6 am keeps the plan that was made before the start" {
  tab = open_at(6)
  tab.type("Time for Newsletter", "7:00 pm")
  skip_hours(tab, 1)
  tab.type("Time for Text blast", "7:00 pm")
  tab.click("Back an hour")
  expect tab.value("Time for Newsletter") == "780" and tab.value("Time for Text blast") == ""
}
