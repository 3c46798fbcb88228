import test_tabs { css, wait }
import ../sim/plan { Appeal }
import ../steps { clock, gifts, open_at, people, remove_offer, save_figures }

with test_tabs

test "each suggestion can be taken, until none is left" {
  tab = open_at(6)
  expect tab.texts(css(".next-move strong")) == ["Set the social push for noon"]
  tab.click("Do it")
  expect tab.value("Time for Social push") == "360"
  for _ in 0..8 { tab.click("Do it") }
  expect tab.count(css(".flag")) == 5
  expect tab.is_visible("No move that's left would claim much more from the sponsors.")
}

test "a suggestion is withdrawn once its time has come" {
  tab = open_at(11)
  expect tab.has_text(css(".next-move strong"), "for noon")
  tab.click("Resume")
  wait(15_100ms)
  expect clock(tab) == "12:00 pm"
  expect not tab.has_text(css(".next-move strong"), "for noon")
}

test "removing the offer that's suggested leaves a suggestion about the others" {
  tab = open_at(6)
  for _ in 0..6 { tab.click("Do it") }
  expect tab.texts(css(".next-move strong")) == ["Extend The Board to 9 pm"]
  remove_offer(tab, "The Board")
  expect tab.texts(css(".next-move strong")) == ["Extend Okafor Family Fund to 2 pm"]
}

test "an extension is worth the match that its extra hour would bring" {
  tab = open_at(6)
  for appeal in Appeal.all { tab.type("Time for {appeal.title}", "11:30 pm") }

  // With $1,000 as the most for each, the plan's gifts come to $36,545. 1 pm has 1.1 eighteenths.
  expect tab.texts(css(".next-move strong")) == ["Extend Tidewater Bank to 2 pm"]
  expect tab.has_text(css(".next-move p"), "On average, that claims $2,200 more.")
}

test "the suggestion follows the office's figures as soon as they're saved" {
  tab = open_at(6)
  save_figures(tab, [(people(:newcomers), "0"), (gifts(:newcomers), "0")])
  expect tab.texts(css(".next-move strong")) == ["Set the newsletter for noon"]
}

test "a double click takes only the suggestion that was shown" {
  tab = open_at(6)
  tab.double_click("Do it")
  expect tab.count(css(".flag")) == 1 and tab.value("Time for Social push") == "360"
}
