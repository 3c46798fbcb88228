// Steps that the page tests share.
import test_tabs { BrowserTab, css, open_tab, wait }

// Opens the page, and skips to an hour on the 24-hour clock.
pub fn open_at(hour: Int) -> BrowserTab {
  tab = open_tab("/")
  skip_hours(tab, hour - 6)
  tab
}

pub fn skip_hours(tab: BrowserTab, hours: Int) {
  for _ in 0..hours { tab.click("Skip an hour") }
}

pub fn run_minutes(tab: BrowserTab, minutes: Int) {
  tab.click(css(".play"))
  wait(250ms * minutes + 100ms)
  tab.click("Pause")
}

pub fn open_desk(tab: BrowserTab, title: Str) {
  position = tab.texts(css("[role=tab]")).find_where(text => text.starts_with(title))
    else panic("no such tab")
  tab.click(css("[role=tab]:nth-child({position + 1})"))
}

// Runs a drill, and comes back to the announcements.
pub fn run_drill(tab: BrowserTab, title: Str) {
  open_desk(tab, "Failures")
  tab.click(title)
  open_desk(tab, "Announcements")
}
