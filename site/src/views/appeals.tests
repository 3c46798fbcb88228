import test_tabs { css }
import ../steps { open_at, skip_hours, undo_hour }

with test_tabs

test "a booked appeal improves the forecast, and canceling it takes that back" {
  tab = open_at(6)
  forecast = css(".sponsor-1 .verdict strong")
  tab.type("Time for Social push", "8:00 am")

  // 70 more first-time gifts average $43.34, 96% clear, and they're doubled. That's $5,820.
  expect tab.texts(forecast) == ["About $4,900 will go unused"]
  expect tab.attribute(css(".flag"), "aria-label") == "Social push at 8 am"

  tab.type("Time for Social push", "Set a time")
  expect tab.texts(forecast) == ["About $10,800 will go unused"] and tab.count(css(".flag")) == 0
}

test "appeals go out on time, and one that follows closely is weaker" {
  tab = open_at(8)
  tab.click("Send now: Newsletter")
  tab.type("Time for Text blast", "8:30 am")
  expect tab.texts(css(".strength")) == ["100% of usual strength", "67% of usual strength"]
  expect tab.texts(css(".appeal .badge")) == ["Sent at 8 am"]

  skip_hours(tab, 1)
  expect tab.texts(css(".appeal .badge")) == ["Sent at 8 am", "Sent at 8:30 am"]

  undo_hour(tab)
  expect tab.count(css(".appeal .badge")) == 0 and tab.is_visible("Send now: Newsletter")
}
