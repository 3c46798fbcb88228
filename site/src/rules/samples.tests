// Small gifts and offers for the other tests to build on.
import ./day { Minute }
import ./gifts { Gift }
import ./money { Cents }
import ./offers { DonorTarget, Match, Offer }

pub fn gift(cents: Cents, donor: Int = 1, minute: Minute = 0, is_first_time: Bool = false) -> Gift {
  Gift { donor, is_first_time, cents, minute }
}

pub fn matching(cap: Cents, terms: Match = Match {}) -> Offer {
  Offer { sponsor: "Acme", cap, opens: 0, closes: day.length, terms: :matching(terms) }
}

pub fn bonus(cap: Cents, donors: DonorTarget) -> Offer {
  Offer { sponsor: "The Board", cap, opens: 0, closes: day.length, terms: :bonus(donors) }
}
