// What each figure means, in terms of the gifts and their shares. Only claims read this file. It
// calls none of the code that works the figures out, so that one slip can't change both.
import ./day { Minute }
import ./gifts { Gift, Status }
import ./ledger { Ledger }

// How many different people made these gifts. Only a person's first gift adds to the count.
pub spec fn people(gifts: [Gift]) -> Int {
  last = gifts.last() else return 0
  earlier = gifts[..gifts.size - 1]
  people(earlier) + if any gift in earlier { gift.donor == last.donor } { 0 } else { 1 }
}

pub spec fn confirmed_people(gifts: [Gift], from: Minute, to: Minute) -> Int {
  people(gifts.filter(gift => gift.status == :confirmed and from <= gift.minute < to))
}

pub spec fn donors(ledger: Ledger) -> Int { confirmed_people(ledger.gifts, 0, day.length) }

pub spec fn first_time_donors(ledger: Ledger) -> Int {
  confirmed_people(ledger.gifts.filter(gift => gift.is_first_time), 0, day.length)
}

pub spec fn given(ledger: Ledger, status: Status) -> Int {
  ledger.gifts.filter(gift => gift.status == status).sum(gift => Int(gift.cents))
}

pub spec fn share_total(ledger: Ledger, offer: Int, status: Status) -> Int {
  require 0 <= offer < ledger.pools.size

  range_list(0, ledger.gifts.size).sum(id => if ledger.gifts[id].status == status {
    Int(ledger.pools[offer].shares[id])
  } else {
    0
  })
}

pub spec fn owed(ledger: Ledger, offer: Int) -> Int {
  promised = ledger.pools.get(offer)?.offer else return 0
  match promised.terms {
    :matching(_) => share_total(ledger, offer, :confirmed)
    :bonus(target) => {
      is_reached = confirmed_people(ledger.gifts, promised.opens, promised.closes) >= target
      if is_reached { promised.cap } else { 0 }
    }
  }
}

pub spec fn is_owed_bonus(ledger: Ledger, offer: Int) -> Bool {
  promised = ledger.pools.get(offer)?.offer else return false
  promised.terms is :bonus(_) and owed(ledger, offer) > 0
}

// Each of these offers comes after the one before, so none is listed twice.
pub spec fn is_in_offer_order(listed: [Size]) -> Bool {
  every later in 0..listed.size {
    every i in 0..later { listed[i] < listed[later] }
  }
}

pub spec fn matched(ledger: Ledger) -> Int {
  range_list(0, ledger.pools.size).sum(offer => owed(ledger, offer))
}

pub spec fn raised(ledger: Ledger) -> Int { given(ledger, :confirmed) + matched(ledger) }

pub spec fn pending(ledger: Ledger) -> Int {
  given(ledger, :pending)
    + range_list(0, ledger.pools.size).sum(offer => share_total(ledger, offer, :pending))
}

// What a gift that's made now could still claim.
pub spec fn match_left(ledger: Ledger, offer: Int, now: Minute) -> Int {
  promised = ledger.pools.get(offer)?.offer else return 0
  if promised.terms is :bonus(_) or now < promised.opens or now >= promised.closes { return 0 }
  promised.cap - share_total(ledger, offer, :confirmed) - share_total(ledger, offer, :pending)
}
