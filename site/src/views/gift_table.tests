import csv
import test_tabs { css, wait }
import ../reckoning { pledges_before, reckon }
import ../rules/rule_fixtures { cents_in, confirmed_total }
import ../steps {
  add_bonus, charge_back, clock, download, open_at, open_desk, open_with_early_birds, skip_hours,
}

with test_tabs

test "the ledger lists the newest gifts first" {
  expect open_at(6).is_visible("Gifts will appear here once the day starts.")

  tab = open_at(9)
  newest = pledges_before(180).reversed()[..10].map(pledge => pledge.gift)
  expect tab.texts(css("tbody td:nth-child(3)")) == newest.map(gift => day.clock_time(gift.minute))
  expect tab.texts(css("tbody td:nth-child(4)")) == newest.map(gift => money.with_cents(gift.cents))
}

test "the download has every gift, and its columns add up to each sponsor's total" {
  tab = open_at(24)
  lines = csv.rows(download(tab).text(), ',')
  expect lines.size == pledges_before(day.length).size + 1
  expect lines[0][4..] == [
    "Amount", "Payment", "Alder & Finch", "Okafor Family Fund", "Tidewater Bank", "Marlowe Trust",
    "The Board",
  ]

  sums = reckon(day.length)
  expect lines.filter(line => line[5] == "confirmed").sum(line => cents_in(line[4])) == sums.given
  for offer, owed in sums.owed {
    expect lines[1..].sum(line => cents_in(line[6 + offer])) == owed
  }
}

test "the download has a row for a bonus while it's owed, and adds up to the total raised" {
  tab = open_with_early_birds(donors: 9, hour: 7)
  bonus_row = ",,,Bonus,0.00,confirmed,0.00,0.00,0.00,0.00,0.00,1000.00"
  owed = download(tab).text()
  expect confirmed_total(owed) == 165_225
  expect owed.lines()[0].ends_with(",Marlowe Trust,The Board,Early Birds")
  expect owed.lines()[10..]
    == ["10,6:45 am,30212,Noor Vance,10.00,confirmed,5.00,0.00,0.00,0.00,0.00,0.00", bonus_row]

  charge_back(tab, 10, "Noor Vance")
  lost = download(tab).text()
  expect confirmed_total(lost) == 63_725 and not lost.contains("Bonus")

  open_desk(tab, "Failures")
  tab.click("Chargeback")
  skip_hours(tab, 1)
  regained = download(tab).text()
  expect confirmed_total(regained) == 228_849 and regained.lines().last() == bonus_row
}

test "the download is marked as UTF-8, once" {
  tab = open_at(6)
  add_bonus(tab, "Fundación Peña", 1_000, donors: 9)
  skip_hours(tab, 1)
  bytes = download(tab).body
  expect bytes[..3] == [0xef, 0xbb, 0xbf] and bytes[3..].starts_with("Gift,Time,")
  expect bytes.cut('\r').0.ends_with(",Fundación Peña") and not bytes[3..].contains(bytes[..3])
}

test "the clock waits while a gift is open" {
  tab = open_at(9)
  tab.click("Resume")
  tab.click(css("tbody tr:first-child button"))
  wait(10s)
  tab.press("escape")
  wait(600ms)
  expect clock(tab) == "9:02 am"
}
