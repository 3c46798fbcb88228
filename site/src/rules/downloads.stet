// The rows of the ledger's download, from which the day can be reconciled.
import ./facts
import ./figures
import ./gifts { Status }
import ./ledger { Ledger }
import ./money { Cents }

// A bonus's row has no gift. `shares` has an entry for each offer, in the offers' order.
pub data Row { gift: Size?, cents: Cents, status: Status, shares: List<Cents> }

// Every gift, and then each bonus that's owed.
pub fn rows(ledger: Ledger) -> List<Row> {
  claim every row in result { row.shares.size == ledger.pools.size }
  claim every offer in 0..ledger.pools.size {
    confirmed_column(result, offer) == facts.owed(ledger, offer)
  }

  claim confirmed_amounts(result)
      + range_list(0, ledger.pools.size).sum(offer => confirmed_column(result, offer))
    == facts.raised(ledger)

  gift_rows(ledger) + bonus_rows(ledger)
}

fn gift_rows(ledger: Ledger) -> List<Row> {
  claim confirmed_amounts(result) == facts.given(ledger, :confirmed)
  claim every offer in 0..ledger.pools.size {
    confirmed_column(result, offer) == facts.share_total(ledger, offer, :confirmed)
  }

  var listed = List<Row>()
  for id, gift in ledger.gifts {
    shares = ledger.pools.map(pool => pool.shares[id])
    listed.push(Row { gift: id, cents: gift.cents, status: gift.status, shares })
  }

  listed
}

fn bonus_rows(ledger: Ledger) -> List<Row> {
  claim confirmed_amounts(result) == 0
  claim every offer in 0..ledger.pools.size {
    confirmed_column(result, offer)
      == if facts.is_owed_bonus(ledger, offer) { ledger.pools[offer].offer.cap } else { 0 }
  }

  var listed = List<Row>()
  bonuses = figures.owed_bonuses(ledger)
  for at, bonus in bonuses {
    invariant every offer in 0..ledger.pools.size {
      confirmed_column(listed, offer)
        == if bonuses[..at].has(offer) { ledger.pools[offer].offer.cap } else { 0 }
    }

    var shares = List.filled(ledger.pools.size, Cents(0))
    shares[bonus] = ledger.pools[bonus].offer.cap
    listed.push(Row { gift: none, cents: 0, status: :confirmed, shares })
  }

  listed
}

spec fn confirmed_amounts(listed: [Row]) -> Int {
  listed.sum(row => if row.status == :confirmed { Int(row.cents) } else { 0 })
}

spec fn confirmed_column(listed: [Row], offer: Int) -> Int {
  listed.sum(row => if row.status == :confirmed { Int(row.shares.get(offer) else 0) } else { 0 })
}
