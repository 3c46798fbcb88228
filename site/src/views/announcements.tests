import test_tabs { css }
import ../reckoning { reckon }
import ../steps { donors, open_at, open_desk, run_drill, run_minutes, skip_hours }

with test_tabs

test "a draft is published once, and can then be copied" {
  tab = open_at(13)
  open_desk(tab, "Announcements")
  expect tab.texts(css(".draft p")) == [
    "Together we've reached $25,000 today, counting our sponsors' matches. Thank you!",
    "We've reached 100 donors today. Thank you, every one!",
    "As of 1:00 pm, Alder & Finch has at least $4,500 left to match gifts until midnight: 50¢ per $1 for everyone, up to $250 a gift.",
  ]
  sums = reckon(420)
  expect tab.texts(css(".draft small"))[1] == "Ready · the figure is {sums.people.size}"
  expect sums.people.size / 100 == 1
    and sums.left[0] / 50_000 == 9
    and (sums.given + sums.owed.sum()) / 2_500_000 == 1

  tab.click(css(".draft:nth-child(2) button"))
  expect tab.count(css(".draft")) == 2 and tab.texts(css(".count")) == ["2"]
  tab.click("Copy")
  expect tab.copied() == "We've reached 100 donors today. Thank you, every one!"
}

test "a donor milestone is held back until the minute that it's confirmed" {
  var minute = 0
  while reckon(minute + 10).people.size < 100 { minute += 10 }
  while reckon(minute + 1).people.size < 100 { minute += 1 }

  tab = open_at(6 + minute / 60)
  run_minutes(tab, minute % 60)
  open_desk(tab, "Announcements")
  milestone = "We've reached 100 donors today. Thank you, every one!"
  expect not tab.is_visible(milestone)
  expect tab.texts(css(".held p")) == [
    "100 donors would rely on pending payments. The confirmed figure is {reckon(minute).people.size}.",
  ]

  run_minutes(tab, 1)
  expect tab.is_visible(milestone) and tab.count(css(".held")) == 0
}

test "a call to action keeps the time and the figure that it went out with" {
  tab = open_at(13)
  open_desk(tab, "Announcements")
  call = tab.texts(css(".draft p"))[2]
  tab.click(css(".draft:nth-child(3) button"))
  skip_hours(tab, 3)
  expect call.starts_with("As of 1:00 pm") and tab.texts(css(".published p")) == [call]
}

test "a correction goes to the post that's untrue, and keeps its own time and figure" {
  tab = open_at(12)
  open_desk(tab, "Announcements")
  tab.click(css(".draft:nth-child(2) button"))
  tab.click(css(".draft:first-child button"))
  run_drill(tab, "Stolen cards")
  text = "Correction: we announced 100 donors. After reversed payments, the confirmed figure at 12:00 pm is {donors(tab)}."
  expect tab.texts(css(".overtaken p")) == [text]

  tab.click("Correct")
  run_minutes(tab, 5)
  run_drill(tab, "Stolen cards")
  expect tab.texts(css(".published small")) == ["Corrected at 12:00 pm", "Published at 12:00 pm"]
  expect tab.texts(css(".published p"))[0]
    == "We've reached 100 donors today. Thank you, every one! {text}"
}

test "an extension changes the deadline in a draft, but not in what has gone out" {
  tab = open_at(12)
  open_desk(tab, "Announcements")
  tab.click("Extend Okafor Family Fund")
  expect tab.texts(css(".draft p")).count(text => text.contains(" until 2 pm: $2 per $1")) == 1

  call = tab.texts(css(".draft p"))[3]
  expect call.contains("Tidewater Bank") and call.contains(" until 1 pm: ")
  tab.click(css(".draft:nth-child(4) button"))
  tab.click("Extend Tidewater Bank")
  expect tab.texts(css(".published p")) == [call]
}

test "a call to action in an offer's last minute says when it closes" {
  tab = open_at(12)
  run_minutes(tab, 59)
  open_desk(tab, "Announcements")
  expect tab.texts(css(".draft p")).last()
    == "As of 12:59 pm, Tidewater Bank has at least $11,000 left to match gifts until 1 pm: $1 per $1 for everyone, up to $1,000 a gift."
}
