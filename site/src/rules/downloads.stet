// The rows of the ledger's download, from which the day can be reconciled.
import ./facts
import ./gifts { Status }
import ./ledger { Ledger }
import ./money { Cents }

// `shares` has an entry for each offer, in the offers' order.
pub data Row { gift: Size, cents: Cents, status: Status, shares: List<Cents> }

pub fn rows(ledger: Ledger) -> List<Row> {
  claim every row in result { row.shares.size == ledger.pools.size }
  claim every offer in 0..ledger.pools.size {
    confirmed_column(result, offer) == facts.owed(ledger, offer)
  }

  claim confirmed_amounts(result)
    + range_list(0, ledger.pools.size).sum(offer => confirmed_column(result, offer))
    == facts.raised(ledger)

  List.filled_by(ledger.gifts.size, id => gift_row(ledger, id))
}

fn gift_row(ledger: Ledger, id: Size) -> Row {
  gift = ledger.gifts[id]
  shares = ledger.pools.map(pool => pool.shares[id])
  Row { gift: id, cents: gift.cents, status: gift.status, shares }
}

spec fn confirmed_amounts(listed: [Row]) -> Int {
  listed.sum(row => if row.status == :confirmed { Int(row.cents) } else { 0 })
}

spec fn confirmed_column(listed: [Row], offer: Int) -> Int {
  listed.sum(row => if row.status == :confirmed { Int(row.shares.get(offer) else 0) } else { 0 })
}
