// Steps that the page tests share.
import test_tabs { BrowserTab, open_tab }

// Opens the page, and skips to an hour on the 24-hour clock.
pub fn open_at(hour: Int) -> BrowserTab {
  tab = open_tab("/")
  skip_hours(tab, hour - 6)
  tab
}

pub fn skip_hours(tab: BrowserTab, hours: Int) {
  for _ in 0..hours { tab.click("Skip an hour") }
}
