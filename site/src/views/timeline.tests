import test_tabs { css }
import ../reckoning { pledges_before, reckon }
import ../sim/offices { Group }
import ../steps { forecast_unused, gifts, open_at, save_figures }

with test_tabs

test "the running total is drawn from the confirmed figures" {
  tab = open_at(24)
  expect tab.texts(css(".running-total .scale")) == ["Total raised, from $0 to $75,000"]
  for minute in [420, day.length] {
    sums = reckon(minute)
    for (layer, cents) in [("given", sums.given), ("matched", sums.given + sums.owed.sum())] {
      drawn = tab.attribute(css("polygon.{layer}"), "points") else ""
      expect drawn.contains(" {minute},{(100.0 - F64(cents) / 75_000.0).to_fixed(1)} ")
    }
  }
}

test "a bar is as tall as its quarter hour's gifts" {
  tab = open_at(24)
  expect tab.texts(css(".pace .scale")) == ["Gifts every 15 minutes, from 0 to 20"]
  cleared = pledges_before(375).count(pledge => pledge.gift.minute >= 360 and pledge.will_clear)
  expect tab.attribute(css("rect.given[x='361']"), "height") == "{cleared * 5}"
}

test "an offer's lane covers its hours, and grows when it's extended" {
  tab = open_at(6)
  tab.click("Extend Tidewater Bank")
  style = tab.attribute(css(".lane.sponsor-2"), "style") else ""
  expect style.contains("margin-left: 33.33%") and style.contains("width: 11.11%")
}

test "failed gifts are stacked on the others" {
  tab = open_at(24)
  made = pledges_before(30).filter(pledge => pledge.gift.minute >= 15)
  expect made.any(pledge => not pledge.will_clear)
  expect tab.attribute(css("rect.failed[x='16']"), "height") == "{made.size * 5}"
}

test "before the start, the timeline shows the plan" {
  tab = open_at(6)

  // The plan has $40,770 in gifts, and the rest of the $81,000 in match.
  expect forecast_unused(tab) == "$57,100"
  expect tab.is_visible("Heading for about $64,700")

  // A quarter of an average hour has 449 / 72 gifts, on a scale that goes to 10.
  expect (tab.attribute(css("rect.expected[x='121']"), "height") else "").starts_with("62.36")
}

test "a small office's day fills the chart" {
  tab = open_at(6)
  save_figures(
    tab,
    Group.all.map(group => (gifts(group), if group == :regulars { "20" } else { "0" })),
  )

  // Twenty gifts that average $86.67 come to $1,664 once 4% have failed, and draw $1,162 in match.
  // On the middle day, each offer pays less than its average.
  expect tab.texts(css(".running-total .scale > *"))
    == ["Total raised, from $0 to $5,000", "Heading for about $2,600"]
}
