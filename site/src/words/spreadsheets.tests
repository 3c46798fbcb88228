import ../rules/figures
import ../rules/gifts { Status }
import ../rules/offers { Offer }
import ../rules/rule_fixtures { bonus, cents_in, confirmed_total, matching }

type Few = Int where 1 <= it <= 3
data Offered { sponsor: Text, cap: u8, donors_needed: Few? }
data Given { donor: Few, cents: u8, status: Status }

test "any ledger's download adds up, column by column" (
  offered: List<Offered>,
  given: List<Given>,
) {
  var ledger = Ledger(offered.map(it => {
    cap = Int(it.cap) + 1
    offer = if it.donors_needed is some(donors) { bonus(cap, donors) } else { matching(cap) }
    Offer { ..offer, sponsor: it.sponsor }
  }))

  for it in given {
    id = ledger.receive(rule_fixtures.gift(it.cents, donor: it.donor))
    if it.status != :pending { ledger.confirm(id) }
    if it.status == :failed { ledger.fail_gift(id) }
  }

  text = spreadsheet(ledger)
  expect confirmed_total(text) == figures.raised(ledger)

  lines = csv.rows(text, ',')
  expect lines.all(line => line.size == 6 + offered.size)

  // Each row after the gifts is one bonus, whose column comes later than the last one's.
  columns = lines[1 + given.size..].map(line => line[6..].find_where(cell => cell != "0.00"))
  expect columns.filter_map(it => it) == figures.owed_bonuses(ledger)
    and columns.all(it => it is not none)

  confirmed = lines.filter(line => line[5] == "confirmed")
  for offer in 0..offered.size {
    expect confirmed.sum(line => cents_in(line[6 + offer])) == figures.owed(ledger, offer)
  }
}
