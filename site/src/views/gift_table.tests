import test_tabs { css, wait }
import ../reckoning { pledges_before, reckon }
import ../steps { open_at }

with test_tabs

test "the ledger lists the newest gifts first" {
  expect open_at(6).is_visible("Gifts will appear here once the day starts.")

  tab = open_at(9)
  newest = pledges_before(180).reversed()[..10].map(pledge => pledge.gift)
  expect tab.texts(css("tbody td:nth-child(3)")) == newest.map(gift => day.clock_time(gift.minute))
  expect tab.texts(css("tbody td:nth-child(4)")) == newest.map(gift => money.with_cents(gift.cents))
}

test "the download has every gift, and its columns add up to each sponsor's total" {
  tab = open_at(24)
  tab.click("Download CSV")
  lines = csv.rows(tab.downloads()[0].text(), ',')
  expect lines.size == pledges_before(day.length).size + 1
  expect lines[0][4..] == [
    "Amount", "Payment", "Alder & Finch", "Okafor Family Fund", "Tidewater Bank", "Marlowe Trust",
  ]

  sums = reckon(day.length)
  expect lines.filter(line => line[5] == "confirmed").sum(line => cents_in(line[4])) == sums.given
  for offer, owed in sums.owed {
    expect lines[1..].sum(line => cents_in(line[6 + offer])) == owed
  }
}

fn cents_in(cell: Str) -> Int { Dollars.read(cell)?.units else panic("not an amount") }

test "the clock waits while a gift is open" {
  tab = open_at(9)
  tab.click("Resume")
  tab.click(css("tbody tr:first-child button"))
  wait(10s)
  tab.press("escape")
  wait(600ms)
  expect tab.texts(css("[role=timer]")) == ["9:02 am"]
}
