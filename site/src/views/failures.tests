import test_tabs { css }
import ../reckoning { reckon }
import ../steps { open_at, open_desk }

with test_tabs

test "there's nothing to fail before the first gift" {
  tab = open_at(6)
  open_desk(tab, "Failures")
  for drill in Drill.all { expect tab.is_disabled(drill.title) }
}

test "an outage releases all that was held, and leaves the confirmed total alone" {
  tab = open_at(13)
  sums = reckon(420)
  raised = tab.texts(css(".raised dd"))
  open_desk(tab, "Failures")
  expect tab.texts(css(".stake"))[1] == "{sums.pending_gifts} gifts, {money.exact(sums.pending)}"

  tab.click("Processor outage")
  expect tab.is_visible(
    "{sums.pending_gifts} payments failed. Released {money.exact(sums.held.sum())}."
  )
  expect tab.texts(css(".raised dd")) == raised and tab.texts(css(".totals dd"))[2] == "$0.00"
  expect tab.is_disabled("Processor outage")
}

test "stolen cards take back a draft, and call for a correction of what was published" {
  tab = open_at(12)
  expect 100 <= reckon(360).people.size < 120
  open_desk(tab, "Announcements")
  expect tab.texts(css(".draft p"))[0] == "We've reached 100 donors today. Thank you, every one!"
  is_published = each(false, true)
  if is_published { tab.click(css(".draft:first-child button")) }

  open_desk(tab, "Failures")
  tab.click("Stolen cards")
  open_desk(tab, "Announcements")
  expect not tab.texts(css(".draft p")).any(text => text.contains("100 donors"))
  expect tab.count(css(".overtaken"))
    == tab.count(css(".count.urgent"))
    == if is_published { 1 } else { 0 }
  if not is_published { return }

  expect not tab.is_visible("Copy")
  tab.click("Correct")
  tab.click("Copy")
  donors = tab.texts(css(".totals dd"))[4]
  expect tab.copied()
    == "Correction: we announced 100 donors. After reversed payments, the confirmed figure at 12:00 pm is {donors}."
  expect tab.count(css(".overtaken")) == 0
}

test "the latest failure heads the list, with the match that it released" {
  tab = open_at(13)
  expect reckoning.pledges_before(420).map(it => it.gift.cents).max() == 200_000
  open_desk(tab, "Failures")
  tab.click("Chargeback")
  expect tab.texts(css(".failure button"))[0].starts_with("$2,000 from ")
  notes = tab.texts(css(".failure small"))
  expect notes.first() == "Charged back at 1:00 pm. Released $250."
  expect notes.last() == "Declined at 6:38 am. Released $5."
}
