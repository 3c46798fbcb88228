// Small gifts and offers for the other tests to build on, and a figure that only they need.
import ./day { Minute }
import ./figures
import ./gifts { Gift }
import ./ledger { Ledger }
import ./money { Cents }
import ./offers { DonorTarget, Match, Offer }

pub fn gift(cents: Cents, donor: Int = 1, minute: Minute = 0, is_first_time: Bool = false) -> Gift {
  Gift { donor, is_first_time, cents, minute }
}

pub fn matching(cap: Cents, terms: Match = Match {}) -> Offer {
  Offer { sponsor: "Acme", cap, opens: 0, closes: day.length, terms: :matching(terms) }
}

pub fn bonus(cap: Cents, donors: DonorTarget) -> Offer {
  Offer { sponsor: "The Board", cap, opens: 0, closes: day.length, terms: :bonus(donors) }
}

// The part of an offer's cap that's neither owed nor held.
pub fn unclaimed(ledger: Ledger, offer: Size) -> Int {
  ledger.pools[offer].offer.cap - figures.owed(ledger, offer) - figures.held(ledger, offer)
}
