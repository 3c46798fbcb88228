import test_tabs { css, wait }
import ../reckoning { reckon }
import ../steps {
  add_bonus, charge_back, donors, open_at, open_desk, open_with_early_birds, remove_offer,
  skip_hours, total_and_note, total_pending, total_raised,
}

with test_tabs

test "there's nothing to fail before the first gift" {
  tab = open_at(6)
  open_desk(tab, "Failures")
  for drill in Drill.all { expect tab.is_disabled(drill.title) }
}

test "an outage releases all that was held, and leaves the confirmed total alone" {
  tab = open_at(13)
  sums = reckon(420)
  raised = total_and_note(tab, "Raised and confirmed")
  open_desk(tab, "Failures")
  expect tab.texts(css(".stake"))[1] == "{sums.pending_gifts} gifts, {money.exact(sums.pending)}"

  tab.click("Processor outage")
  expect tab.is_visible(
    "{sums.pending_gifts} payments failed. Released {money.exact(sums.held.sum())}."
  )
  expect total_and_note(tab, "Raised and confirmed") == raised and total_pending(tab) == "$0.00"
  expect tab.is_disabled("Processor outage")
}

test "stolen cards take back a draft, and call for a correction of what was published" {
  tab = open_at(12)
  expect 100 <= reckon(360).people.size < 120
  open_desk(tab, "Announcements")
  expect tab.texts(css(".draft p"))[0] == "We've reached 100 donors today. Thank you, every one!"
  is_published = each(false, true)
  if is_published { tab.click(css(".draft:first-child button")) }

  open_desk(tab, "Failures")
  tab.click("Stolen cards")
  open_desk(tab, "Announcements")
  expect not tab.texts(css(".draft p")).any(text => text.contains("100 donors"))
  expect tab.count(css(".overtaken"))
    == tab.count(css(".count.urgent"))
    == if is_published { 1 } else { 0 }
  if not is_published { return }

  expect not tab.is_visible("Copy")
  tab.click("Correct")
  tab.click("Copy")
  expect tab.copied()
    == "Correction: we announced 100 donors. After reversed payments, the confirmed figure at 12:00 pm is {donors(tab)}."
  expect tab.count(css(".overtaken")) == 0
}

test "the latest failure heads the list, with the match that it released" {
  tab = open_at(13)
  expect reckoning.pledges_before(420).map(it => it.gift.cents).max() == 200_000
  open_desk(tab, "Failures")
  tab.click("Chargeback")
  expect tab.texts(css(".failure button"))[0].starts_with("$2,000 from ")
  notes = tab.texts(css(".failure small"))
  expect notes.first() == "Charged back at 1:00 pm. Released $250."
  expect notes.last() == "Declined at 6:38 am. Released $5."
}

test "the latest 30 failures are listed, and the rest are left to the ledger" {
  tab = open_at(12)
  earlier = "The earlier ones are in the ledger."
  open_desk(tab, "Failures")
  for drill in ["Stolen cards", "Chargeback", "Decline"] { tab.click(drill) }
  expect tab.is_visible("30 failed payments") and tab.count(css(".failure")) == 30
  expect not tab.is_visible(earlier)

  wait(1s)
  tab.click("Decline")
  expect tab.is_visible("31 failed payments") and tab.count(css(".failure")) == 30
  expect tab.is_visible(earlier)
}

const took_back = "That took back the $1,000 bonus from Early Birds."

test "only the failure that cost a bonus names it, even once it's earned again" {
  tab = open_with_early_birds(donors: 9, hour: 7)
  expect total_raised(tab) == "$1,652.25"

  charge_back(tab, 10, "Noor Vance")
  expect total_raised(tab) == "$637.25"

  open_desk(tab, "Failures")
  tab.click("Chargeback")
  expect tab.is_visible("1 payment failed. Released $50.")
  var records: List<Text> = [
    "Charged back at 7:00 am. Released $50.",
    "Charged back at 7:00 am. Released $5. {took_back}",
    "Declined at 6:38 am. Released $5.",
  ]
  expect tab.texts(css(".failure small")) == records

  skip_hours(tab, 1)
  records.insert(0, "Declined at 7:22 am. Released $10.")
  expect total_raised(tab) == "$2,288.49" and donors(tab) == "19"
  expect tab.texts(css(".failure small")) == records

  tab.reload()
  open_desk(tab, "Failures")
  expect tab.texts(css(".failure small")) == records
}

test "a drill names the bonus that it took back, and so does just one of its records" {
  tab = open_with_early_birds(donors: 9, hour: 7)
  open_desk(tab, "Failures")
  tab.click("Stolen cards")
  expect tab.is_visible("9 payments failed. Released $290.75. {took_back}")
  expect tab.texts(css(".failure button"))[8] == "$10 from Noor Vance"
  expect tab.texts(css(".failure small")).map(text => text.contains("bonus"))
    == List.filled_by(10, row => row == 8)
}

test "a bonus is lost only with a donor's last confirmed gift" {
  tab = open_with_early_birds(donors: 69, hour: 10)
  expect donors(tab) == "69"

  open_desk(tab, "Failures")
  charge_back(tab, 55, "Hana Kowalski")
  expect not tab.texts(css(".failure small")).any(text => text.contains("bonus"))
  expect total_raised(tab) == "$11,103.05"

  charge_back(tab, 26, "Hana Kowalski")
  expect tab.texts(css(".failure small"))[0].ends_with(". {took_back}")
  expect total_raised(tab) == "$9,953.05"
}

test "bonuses are named in the offers' order, even by a gift that held no match" {
  tab = open_at(6)
  for sponsor in ["Alder & Finch", "Okafor Family Fund"] { remove_offer(tab, sponsor) }
  add_bonus(tab, "Larks", 20, donors: 2)
  add_bonus(tab, "Wrens", 30, donors: 9)
  add_bonus(tab, "Early Birds", 1_000, donors: 9)
  skip_hours(tab, 1)
  open_desk(tab, "Failures")
  tab.click("Stolen cards")
  both = "That took back the $30 bonus from Wrens. {took_back}"
  expect tab.texts(css(".failure small"))[8] == "Charged back at 7:00 am. No match was held. {both}"
  expect tab.is_visible(
    "9 payments failed. No match was held. That took back the $20 bonus from Larks. {both}"
  )
}

test "a double click runs a drill once, and a second press runs it again" {
  tab = open_at(12)
  open_desk(tab, "Failures")
  tab.double_click("Chargeback")
  expect tab.texts(css(".failure button"))[0] == "$2,000 from Jonah Rossi"
  expect total_raised(tab) == "$17,310.65"

  wait(1s)
  tab.click("Chargeback")
  expect tab.texts(css(".failure button"))[0] == "$500 from Nell Walsh"
  expect total_raised(tab) == "$16,560.65"
}
