// The totals that are read from the ledger. None is stored, so a failed gift can't linger in one.
import ./day
import ./facts { share_total }
import ./gifts { Status, confirmed_donors }
import ./ledger { Ledger }
import ./pools { Pool }

// The donors' own money, in gifts that have this status.
pub fn given(ledger: Ledger, status: Status) -> Int {
  claim result == facts.given(ledger, status)

  var total = 0
  for gift in ledger.gifts {
    if gift.status == status { total += gift.cents }
  }

  total
}

// What a sponsor owes on confirmed gifts.
pub fn owed(ledger: Ledger, offer: Size) -> Int {
  require offer < ledger.pools.size
  claim 0 <= result <= ledger.pools[offer].offer.cap
  claim result == facts.owed(ledger, offer)

  pool = ledger.pools[offer]
  match pool.offer.terms {
    :matching(_) => shares_of(ledger, offer, :confirmed)
    :bonus(target) => if donors_toward(ledger, pool) >= target { pool.offer.cap } else { 0 }
  }
}

// The bonuses that are owed, in the offers' order.
pub fn owed_bonuses(ledger: Ledger) -> List<Size> {
  claim every offer: Size { result.has(offer) == facts.is_owed_bonus(ledger, offer) }
  claim facts.is_in_offer_order(result)

  var found = List<Size>()
  for offer, pool in ledger.pools {
    if pool.offer.terms is :bonus(_) and owed(ledger, offer) > 0 { found.push(offer) }
  }

  found
}

// What's set aside from an offer for payments that are still pending.
pub fn held(ledger: Ledger, offer: Size) -> Int {
  require offer < ledger.pools.size
  claim result == share_total(ledger, offer, :pending)

  shares_of(ledger, offer, :pending)
}

fn shares_of(ledger: Ledger, offer: Size, status: Status) -> Int {
  require offer < ledger.pools.size
  claim 0 <= result <= ledger.pools[offer].used
  claim result == share_total(ledger, offer, status)

  var total = 0
  shares = ledger.pools[offer].shares
  for id, share in shares {
    invariant 0 <= total <= shares[..id].sum()

    if ledger.gifts[id].status == status { total += share }
  }

  total
}

pub fn donors_toward(ledger: Ledger, bonus: Pool) -> Size {
  claim result == facts.confirmed_people(ledger.gifts, bonus.offer.opens, bonus.offer.closes)

  confirmed_donors(ledger.gifts, bonus.offer.opens, bonus.offer.closes).size
}

// What all the sponsors owe.
pub fn matched(ledger: Ledger) -> Int {
  claim result <= ledger.pools.sum(pool => Int(pool.offer.cap))
  claim result == facts.matched(ledger)

  var total = 0
  for offer in 0..ledger.pools.size { total += owed(ledger, offer) }
  total
}

pub fn raised(ledger: Ledger) -> Int {
  claim result == facts.raised(ledger)

  given(ledger, :confirmed) + matched(ledger)
}

// Pending gifts, with the match that they hold.
pub fn pending(ledger: Ledger) -> Int {
  claim result == facts.pending(ledger)

  var total = given(ledger, :pending)
  for offer in 0..ledger.pools.size { total += held(ledger, offer) }
  total
}

pub fn donors(ledger: Ledger) -> Size {
  claim result == facts.donors(ledger)

  confirmed_donors(ledger.gifts, 0, day.length).size
}

pub fn first_time_donors(ledger: Ledger) -> Size {
  claim result == facts.first_time_donors(ledger)

  confirmed_donors(ledger.gifts.filter(gift => gift.is_first_time), 0, day.length).size
}
