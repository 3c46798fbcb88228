import test_tabs { BrowserTab, css, open_tab, wait }
import ./steps {
  all_totals, change_offer, clock, open_at, open_desk, open_saved, reload_from, run_drill,
  run_minutes, skip_hours, undo_hour,
}

with test_tabs

test "a reload brings back the same day, with every kind of move" {
  tab = open_at(6)
  change_offer(tab, "The Board", [("Donors needed", "50")])
  tab.click("Send now: Newsletter")
  tab.click("Extend Marlowe Trust")
  skip_hours(tab, 4)
  open_desk(tab, "Announcements")
  tab.click(css(".draft:first-child button"))
  run_minutes(tab, 7)
  open_desk(tab, "Failures")
  tab.click("Chargeback")
  open_desk(tab, "Appeals")

  before = tab.texts(css("main"))
  tab.reload()
  expect tab.texts(css("main")) == before
}

test "going back undoes the hour's posts, failures and extensions, and a reload agrees" {
  tab = open_at(12)
  open_desk(tab, "Announcements")
  at_noon = tab.texts(css("main"))
  tab.click(css(".draft:first-child button"))
  run_drill(tab, "Stolen cards")
  tab.click("Correct")
  skip_hours(tab, 1)
  tab.click("Extend Marlowe Trust")

  undo_hour(tab)
  expect tab.texts(css("main")) == at_noon

  tab.reload()
  open_desk(tab, "Announcements")
  expect tab.texts(css("main")) == at_noon
}

test "a save that's been edited can't publish what the figures don't support" {
  turns = [
    `{"topic": "donors", "figure": 100}`,
    `{"topic": "donors", "figure": 200}`,
    `{"topic": {"unlocked": 0}, "figure": 100}`,
  ].map(statement => `{"minute": 360, "move": {"publish": ` + statement + "}}")
  tab = open_saved(`{"now": 360, "turns": [` + turns.join(",") + "]}")
  open_desk(tab, "Announcements")
  expect tab.texts(css(".published p")) == ["We've reached 100 donors today. Thank you, every one!"]
}

test "two tabs share one day, and only the last to act runs the clock" {
  (first, second) = (open_tab("/"), open_tab("/"))
  second.click("Change The Board")
  first.click("Start the day")
  wait(1100ms)
  expect second.count(css("dialog")) == 0

  second.click("Send now: Newsletter")
  second.click("Resume")
  wait(1100ms)
  expect clock(first) == "6:08 am" and first.is_visible("Resume")
  expect all_totals(first) == all_totals(second)
  expect first.is_visible("Sent at 6:04 am")
}

test "a second tab can take over a running clock, and keep a gift open" {
  (first, second) = (open_at(9), open_tab("/"))
  first.click("Resume")
  wait(1100ms)
  second.click("Resume")
  wait(1100ms)
  expect second.is_visible("Pause") and first.is_visible("Resume")

  first.click(css("tbody tr:first-child button"))
  wait(5s)
  expect first.count(css("dialog")) == 1 and clock(second) == "9:08 am"
}

type Act = play | open_gift | ask_to_start_over | skip_hour | go_back | fail_payment

// Leaves open any dialog that it brings up.
fn act_in(tab: BrowserTab, act: Act) {
  match act {
    :play => tab.click(css(".play"))
    :open_gift => tab.click(css("tbody tr:first-child button"))
    :ask_to_start_over => {
      tab.click("Start over")
      tab.click("With new donors")
    }
    :skip_hour => tab.click("Skip an hour")
    :go_back => tab.click("Back an hour")
    :fail_payment => run_drill(tab, "Chargeback")
  }
}

test "the tab that acted last is in charge, whatever the other was doing" {
  set_time_limit(120s)
  (first, second) = (open_at(9), open_tab("/"))
  first.click("Resume")
  for (tab, other) in [(second, first), (first, second)] {
    wait(100ms)
    act_in(tab, each(Act.all))
    (time, button, dialogs) = (clock(tab), tab.texts(css(".play")), tab.count(css("dialog")))
    wait(600ms)
    expect tab.texts(css(".play")) == button and tab.count(css("dialog")) == dialogs
    expect (clock(tab) != time) == (button == ["Pause"] and dialogs == 0)
    expect other.texts(css(".play")) == ["Resume"]
    expect all_totals(other) == all_totals(tab)
    if dialogs > 0 { tab.press("escape") }
  }
}

test "a half-typed offer survives an appeal that's booked in another tab" {
  (first, second) = (open_tab("/"), open_tab("/"))
  second.click("Add an offer")
  second.type("Sponsor", "Corner Bakery")
  first.type("Time for Newsletter", "7:00 pm")
  expect second.count(css("dialog")) == 1 and second.value("Sponsor") == "Corner Bakery"

  second.type("Total in dollars", "900")
  second.click("Save")
  expect first.texts(css(".sponsor-5 h3")) == ["Corner Bakery"]
  expect first.value("Time for Newsletter") == "780"
}

// The form names its offer by position, and saving it goes back to 6 am. So it has to close if the
// offers have changed or the day has started.
test "a form stays open for as long as it can safely be saved" {
  (first, second) = (open_tab("/"), open_tab("/"))
  second.click(each("Add an offer", "Change Tidewater Bank"))
  second.type("Sponsor", "Corner Bakery")
  (clicks, can_be_saved): (List<Text>, Bool) = each(
    (["Do it"], true),
    (["Send now: Newsletter"], true),
    (["Extend The Board"], true),
    (["Change The Board", "Cancel"], true),
    (["Start over", "With new donors", "Yes, start over"], true),
    (["Change Alder & Finch", "Remove"], false),
    (["Skip an hour"], false),
  )
  for label in clicks { first.click(label) }
  expect (second.count(css("dialog")) == 1) == can_be_saved
  if can_be_saved { expect second.value("Sponsor") == "Corner Bakery" }
}

test "a damaged save gives a fresh day, and an impossible move is dropped" {
  tab = open_at(7)
  reload_from(tab, `{"now": 99999}`)
  expect tab.is_visible("Start the day")

  reload_from(tab, `{"now": 60, "turns": [{"minute": 0, "move": {"extend": 99}}]}`)
  expect clock(tab) == "7:00 am"
}

test "the day goes on when storage is full" {
  tab = open_at(7)
  tab.set_storage_full(true)
  run_minutes(tab, 4)
  expect clock(tab) == "7:04 am"
}

// The page wrote this, and showed these figures, before an office could enter its own donors.
const save_without_office: [u8] = embed "save_without_office.json"

test "a rehearsal that was saved with no donors' figures opens unchanged" {
  tab = open_saved(save_without_office.utf8_lossy())
  expect all_totals(tab) == [
    "$59,955.30",
    "$23,869.69 given + $36,085.61 matched",
    "$2,459.36",
    "5 gifts and the match held",
    "297",
    "172 giving for the first time",
    "$40,800",
    "of the $81,000 that sponsors offered",
  ]
  expect tab.is_visible("Heading for about $87,500")
  expect tab.texts(css(".next-move p")) == [
    "Set the newsletter for 7 pm On average, that claims $11,800 more. It does most for the offer from The Board.",
  ]
}
