// Steps that the page tests share: first what staff do, and then what they read.
import test_tabs { BrowserTab, TestFile, css, open_tab, wait }
import ./sim/offices { Group }

// Opens the page, and skips to an hour on the 24-hour clock.
pub fn open_at(hour: Int) -> BrowserTab {
  tab = open_tab("/")
  skip_hours(tab, hour - 6)
  tab
}

// Opens the page, and reloads it from a save that has this text.
pub fn open_saved(saved: Str) -> BrowserTab {
  tab = open_tab("/")
  reload_from(tab, saved)
  tab
}

pub fn reload_from(tab: BrowserTab, saved: Str) {
  tab.store(:local, "rehearsal", saved, is_heard: false)
  tab.reload()
}

pub fn skip_hours(tab: BrowserTab, hours: Int) {
  for _ in 0..hours { tab.click("Skip an hour") }
}

// Goes back over an hour that has moves in it.
pub fn undo_hour(tab: BrowserTab) {
  tab.click("Back an hour")
  tab.click("Yes, go back")
}

pub fn run_minutes(tab: BrowserTab, minutes: Int) {
  tab.click(css(".play"))
  wait(250ms * minutes + 100ms)
  tab.click("Pause")
}

pub fn open_desk(tab: BrowserTab, title: Str) {
  position = tab.texts(css("[role=tab]")).find_where(text => text.starts_with(title))
    else panic("no such tab")
  tab.click(css("[role=tab]:nth-child({position + 1})"))
}

// Runs a drill, and comes back to the announcements.
pub fn run_drill(tab: BrowserTab, title: Str) {
  open_desk(tab, "Failures")
  tab.click(title)
  open_desk(tab, "Announcements")
}

// Types into the open form's fields, by their labels, and presses Save.
pub fn save_form(tab: BrowserTab, entries: [(Text, Str)]) {
  for (label, text) in entries { tab.type(label, text) }
  tab.click("Save")
}

// It's $1 per $1 for everyone, all day, unless `terms` fills in other fields. The form stays open
// if it's refused.
pub fn add_offer(tab: BrowserTab, sponsor: Str, total: Str, terms: [(Text, Str)] = []) {
  tab.click("Add an offer")
  tab.type("Sponsor", sponsor)
  tab.type("Total in dollars", total)
  save_form(tab, terms)
}

// Adds an all-day bonus.
pub fn add_bonus(tab: BrowserTab, sponsor: Str, dollars: Int, donors: Int) {
  add_offer(tab, sponsor, "{dollars}", terms: [
    ("Kind", "Bonus at a number of donors"),
    ("Donors needed", "{donors}"),
  ])
}

pub fn change_offer(tab: BrowserTab, sponsor: Str, entries: [(Text, Str)]) {
  tab.click("Change {sponsor}")
  save_form(tab, entries)
}

pub fn remove_offer(tab: BrowserTab, sponsor: Str) {
  tab.click("Change {sponsor}")
  tab.click("Remove")
}

pub fn remove_all_offers(tab: BrowserTab) {
  for sponsor in tab.texts(css(".offer h3")) { remove_offer(tab, sponsor) }
}

// Opens the page, adds a bonus of $1,000 from Early Birds, and skips to an hour.
pub fn open_with_early_birds(donors: Int, hour: Int) -> BrowserTab {
  tab = open_tab("/")
  add_bonus(tab, "Early Birds", 1_000, donors)
  skip_hours(tab, hour - 6)
  tab
}

// Finds a gift in the ledger, and opens it.
pub fn open_gift(tab: BrowserTab, number: Int, donor: Str) {
  tab.type("Search", donor)
  wait(1s)
  tab.click("Gift {number}, from {donor}")
}

pub fn charge_back(tab: BrowserTab, number: Int, donor: Str) {
  open_gift(tab, number, donor)
  tab.click("Charge it back")
  tab.click("Close")
}

// Leaves the form open if the gift is refused.
pub fn ring_in(tab: BrowserTab, amount: Str) {
  tab.click("Ring in a gift")
  tab.type("Amount", amount)
  tab.click("Ring it in")
}

pub fn people(group: Group) -> Text { "{group.title}: people" }

pub fn gifts(group: Group) -> Text { "{group.title}: gifts expected without appeals" }

pub fn usual_gift(group: Group) -> Text { "{group.title}: usual gift" }

// Types into fields of Our donors, by their labels, and saves it.
pub fn save_figures(tab: BrowserTab, entries: [(Text, Str)]) {
  tab.click("Our donors")
  save_form(tab, entries)
  expect tab.count(css("dialog")) == 0
}

pub fn start_over(tab: BrowserTab, how: Str) {
  for label in ["Start over", how, "Yes, start over"] { tab.click(label) }
}

pub fn download(tab: BrowserTab) -> TestFile {
  tab.click("Download CSV")
  tab.downloads().last() else panic("nothing was downloaded")
}

// The rows of the downloaded ledger that are gifts, each as its cells.
pub fn downloaded_gifts(tab: BrowserTab) -> List<List<Text>> {
  download(tab)
    .text()
    .lines()[1..]
    .filter(line => not line.starts_with(","))
    .map(line => line.split(',').list().map(cell => Text(cell)))
}

pub fn clock(tab: BrowserTab) -> Text {
  [time] = tab.texts(css("[role=timer]")) else panic("the page has one clock")
  time
}

// Each headline figure, followed by the note below it.
pub fn all_totals(tab: BrowserTab) -> List<Text> { tab.texts(css(".totals dd")) }

// The headline figure that has this heading, and the note below it.
pub fn total_and_note(tab: BrowserTab, heading: Str) -> List<Text> {
  position =
    tab.texts(css(".totals dt")).find_where(text => text == heading) else panic("no such total")
  tab.texts(css(".totals > :nth-child({position + 1}) dd"))
}

pub fn total_raised(tab: BrowserTab) -> Text { total_and_note(tab, "Raised and confirmed")[0] }

pub fn total_pending(tab: BrowserTab) -> Text { total_and_note(tab, "Pending, not counted yet")[0] }

pub fn donors(tab: BrowserTab) -> Text { total_and_note(tab, "Confirmed donors")[0] }

pub fn forecast_unused(tab: BrowserTab) -> Text { total_and_note(tab, "Forecast to go unused")[0] }

// An offer's verdict: its headline, and then any detail.
pub fn verdict_in(tab: BrowserTab, offer: Int) -> List<Text> {
  tab.texts(css(".sponsor-{offer} .verdict > *"))
}

// Why the open form wasn't saved.
pub fn refusal(tab: BrowserTab) -> List<Text> { tab.texts(css("dialog [role=alert]")) }
