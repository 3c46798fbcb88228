// Small gifts and offers for the other tests to build on, and readings that only they need.
import csv
import ./day { Minute }
import ./figures
import ./gifts { Gift }
import ./ledger { Ledger }
import ./money { Cents, Dollars }
import ./offers { DonorTarget, Match, Offer }

pub fn gift(cents: Cents, donor: Int = 1, minute: Minute = 0, is_first_time: Bool = false) -> Gift {
  Gift { donor, is_first_time, cents, minute }
}

pub fn matching(cap: Cents, terms: Match = Match {}) -> Offer {
  Offer { sponsor: "Acme", cap, opens: 0, closes: day.length, terms: :matching(terms) }
}

pub fn bonus(cap: Cents, donors: DonorTarget) -> Offer {
  Offer { sponsor: "The Board", cap, opens: 0, closes: day.length, terms: :bonus(donors) }
}

// The part of an offer's cap that's neither owed nor held.
pub fn unclaimed(ledger: Ledger, offer: Size) -> Int {
  ledger.pools[offer].offer.cap - figures.owed(ledger, offer) - figures.held(ledger, offer)
}

pub fn cents_in(cell: Str) -> Int { Dollars.read(cell)?.units else panic("not an amount") }

// What a download's confirmed rows add up to, with the sponsors' columns.
pub fn confirmed_total(text: Str) -> Int {
  csv.rows(text, ',')
    .filter(line => line[5] == "confirmed")
    .sum(line => cents_in(line[4]) + line[6..].sum(cell => cents_in(cell)))
}
