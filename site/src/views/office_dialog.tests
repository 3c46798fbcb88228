import test_tabs { BrowserTab, css, role, wait }
import ../steps {
  clock, donors, downloaded_gifts, forecast_unused, gifts, open_at, open_desk, people, save_figures,
  skip_hours, start_over, total_raised, usual_gift, verdict_in,
}

with test_tabs

const sample_summary = "About 449 gifts, worth $42,500, before appeals and matching."

fn summary_in(tab: BrowserTab) -> Text { tab.texts(css(".summary"))[0] }

fn entries_in(tab: BrowserTab) -> List<Text> {
  labels = Group.all.flat_map(group => [people(group), gifts(group), usual_gift(group)])
  labels.map(label => tab.value(label)) + [tab.value("Payments that fail")]
}

const sample_entries: List<Text> = [
  "2,400", "170", "$25", "900", "220", "$50", "1,200", "45", "$50", "60", "14", "$500", "4%",
]

test "the form opens with the sample, which gives the usual day" {
  tab = open_at(6)
  tab.click("Our donors")
  expect entries_in(tab) == sample_entries and summary_in(tab) == sample_summary

  tab.click("Save")
  expect tab.is_visible("Using the sample's figures")
  skip_hours(tab, 18)
  expect downloaded_gifts(tab).size == 456
  expect donors(tab) == "416" and total_raised(tab) == "$72,092.87"
}

test "a doubled usual gift reaches the forecast, the day and the debrief" {
  tab = open_at(6)
  expect forecast_unused(tab) == "$57,100"

  tab.click("Our donors")
  tab.type(usual_gift(:patrons), "$1,000")
  expect summary_in(tab) == "About 449 gifts, worth $54,600, before appeals and matching."

  tab.click("Save")
  expect tab.is_visible("Using your figures")
  expect forecast_unused(tab) == "$56,000"
  expect verdict_in(tab, 2)[0] == "About $12,000 will go unused"
  expect verdict_in(tab, 3)[0] == "About $13,100 will go unused"

  skip_hours(tab, 18)
  expect downloaded_gifts(tab).size == 456
  expect tab.texts(css(".sponsor-3 .progress strong")) == ["$5,009.00"]
  expect tab.texts(css(".outcome strong")) == ["$88,707.87", "$88,707.87"]
}

test "with no failing payments every gift is confirmed, and a drill still works" {
  tab = open_at(6)
  save_figures(tab, [("Payments that fail", "0%")])
  skip_hours(tab, 18)
  expect downloaded_gifts(tab).map(row => row[5]) == List.filled(456, Text("confirmed"))
  expect donors(tab) == "431" and total_raised(tab) == "$75,083.12"

  open_desk(tab, "Failures")
  tab.click("Chargeback")
  expect tab.count(css(".failure")) == 1 and tab.has_text(css(".failure button"), "$5,000 from")
}

test "each field sets its own figure, which can be read once the day has started" {
  tab = open_at(6)
  typed: List<Text> = [
    "1,001", "12", "$13", "21", "22", "$23", "31", "32", "$33", "41", "42", "$4,300",
  ]
  labels = Group.all.flat_map(group => [people(group), gifts(group), usual_gift(group)])
  tab.click("Our donors")
  for i, label in labels { tab.type(label, typed[i]) }
  tab.type("Payments that fail", "17")
  tab.click("Save")

  skip_hours(tab, 1)
  tab.click("Our donors")
  expect tab.texts(css("dialog td + td")) == typed and tab.is_visible("Payments that fail: 17%")
  expect tab.texts(css("dialog td strong"))
    == ["First-time prospects", "Regular donors", "Lapsed donors", "Major donors"]
  expect summary_in(tab) == "About 108 gifts, worth $316,000, before appeals and matching."
}

test "the sample can be filled in again, and nothing changes until it's saved" {
  tab = open_at(6)
  save_figures(tab, [(people(:lapsed), "77"), ("Payments that fail", "9")])
  tab.click("Our donors")
  tab.type(gifts(:regulars), "many")
  tab.click("Fill in the sample")
  expect entries_in(tab) == sample_entries and summary_in(tab) == sample_summary

  tab.click("Cancel")
  tab.click("Our donors")
  expect tab.value(people(:lapsed)) == "77" and tab.value("Payments that fail") == "9%"
}

test "a figure that's refused says why beside it, and nothing is saved" {
  (label, typed, blamed, reason): (Text, Str, Text, Str) = each(
    (people(:lapsed), "10,001", people(:lapsed), "Enter a whole number from 0 to 10,000."),
    (gifts(:patrons), "301", gifts(:patrons), "Enter at most 300, which is 5 gifts a person."),
    (people(:patrons), "0", gifts(:patrons), "A group with no people can't expect gifts."),
    (
      gifts(:newcomers),
      "4,722",
      gifts(:newcomers),
      "The groups add up to 5,001 gifts. The most is 5,000.",
    ),
    (usual_gift(:regulars), "$0", usual_gift(:regulars), "Enter whole dollars from $1 to $10,000."),
    (
      usual_gift(:regulars),
      "$25.50",
      usual_gift(:regulars),
      "Enter whole dollars from $1 to $10,000.",
    ),
    ("Payments that fail", "31%", "Payments that fail", "Enter a whole number from 0% to 30%."),
    (gifts(:lapsed), "", gifts(:lapsed), "Enter a whole number from 0 to 5,000."),
  )
  tab = open_at(6)
  tab.click("Our donors")
  tab.type(label, typed)
  expect tab.texts(css(".entry small"))[0] == reason and not summary_in(tab).starts_with("About")
  expect tab.attribute(blamed, "aria-invalid") == "true"

  tab.click("Save")
  expect tab.is_focused(blamed) and tab.count(css("input:focus + small")) == 1
  expect tab.stored(:local, "rehearsal") is none
}

test "the most gifts that are allowed are accepted" {
  (group, typed) = each((Group.patrons, "300"), (Group.newcomers, "4,721"))
  tab = open_at(6)
  save_figures(tab, [(gifts(group), typed)])
  tab.click("Our donors")
  expect tab.value(gifts(group)) == typed
}

fn major_gift_in(tab: BrowserTab) -> Text {
  tab.click("Our donors")
  typed = tab.value(usual_gift(:patrons))
  tab.click("Cancel")
  typed
}

test "the figures keep the plan, and last through going back, a reload and starting over" {
  set_time_limit(120s)
  tab = open_at(6)
  tab.click("Extend Tidewater Bank")
  tab.type("Time for Newsletter", "12:00 pm")
  open_desk(tab, "Announcements")
  tab.click(css(".draft:first-child button"))
  posts = tab.texts(css(".published p"))
  save_figures(tab, [(usual_gift(:patrons), "$1,000")])
  expect tab.texts(css(".published p")) == posts and posts[0].contains("Alder & Finch")
  expect tab.texts(css(".sponsor-2 .hours")) == ["noon to 2 pm"]
  expect tab.is_visible(role(:img, "Newsletter at noon"))

  skip_hours(tab, 1)
  tab.click("Our donors")
  expect tab.is_visible("$1,000")
    and tab.count(css("dialog input")) == 0
    and not tab.is_visible("Save")

  tab.click("Close")
  tab.click("Back an hour")
  expect major_gift_in(tab) == "$1,000"

  tab.reload()
  expect major_gift_in(tab) == "$1,000"
  for how in room.Restart.all {
    start_over(tab, how.label)
    expect major_gift_in(tab) == "$1,000"
  }
}

test "the clock waits while the figures are open" {
  tab = open_at(6)
  tab.click("Start the day")
  tab.click("Our donors")
  wait(5s)
  expect clock(tab) == "6:00 am"

  tab.click("Cancel")
  wait(1100ms)
  expect clock(tab) == "6:04 am"
}

test "tabs share the figures, and a form can't undo what the other tab did" {
  (first, second) = (open_at(6), open_at(6))
  second.click("Our donors")
  second.type(usual_gift(:patrons), "700")
  first.click("Extend The Board")
  second.click("Save")
  expect major_gift_in(first) == "$700" and first.is_visible("Extended")

  second.click("Our donors")
  save_figures(first, [(usual_gift(:patrons), "800")])
  expect second.count(css("dialog")) == 0 and major_gift_in(second) == "$800"

  second.click("Our donors")
  second.type(usual_gift(:patrons), "900")
  skip_hours(first, 1)
  expect second.is_visible("$800") and not second.is_visible("Save")
}

test "the form fits a phone, with what it comes to and its Save button in view" {
  set_time_limit(120s)
  tab = open_at(6)
  tab.resize(360, 640)
  expect tab.bounding_box("Our donors").y < 400.0 and not tab.overflows_horizontally(css("html"))

  tab.click("Our donors")
  tab.type(usual_gift(:newcomers), "$10,000")
  expect not tab.overflows_horizontally(css("dialog"))
    and not tab.overflows_horizontally(css(".groups"))
  expect not tab.overflows_horizontally(usual_gift(:newcomers))
  for target in [css(".summary"), "Save"] {
    box = tab.bounding_box(target)
    expect box.y + box.height <= 640.0
  }
}
