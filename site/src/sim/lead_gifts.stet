// Gifts that major donors promised in advance, and that staff ring in when they choose.
import ../rules/day { Minute }
import ../rules/gifts { Gift }
import ../rules/ledger { Ledger }
import ../rules/offers { qualifies }
import ../rules/typed_numbers
import ./crowd
import ./offices { Office }
import ./reach

pub const least_cents = 100
pub const most_cents = 10_000_000

pub type LeadCents = Int where least_cents <= it <= most_cents

pub type Refusal = outside_the_day | no_donor_left | out_of_reach(offer: Size)

pub fn read_amount(typed: Str) -> LeadCents? {
  spec cents = typed_numbers.dollars(typed)?.units
  claim (result is not none) == (cents is some(it) and 100 <= it <= 100_000 * 100)
  claim if result is some(amount) { cents == Int(amount) }

  LeadCents.of((try typed_numbers.dollars(typed)).units)
}

// At 6 am the plan is still being made, and at midnight the day is over.
pub fn is_time_for_one(now: Minute) -> Bool { 0 < now < day.length }

// The gift that ringing in this amount would make.
pub fn gift(cents: LeadCents, office: Office, ledger: Ledger, now: Minute) -> Gift fails Refusal {
  claim succeeds == is_allowed(cents, office, ledger, now)
  claim if succeeds {
    is_as_rung(result, cents, ledger, now) and crowd.is_from_office(result, office)
  }

  if not is_time_for_one(now) { fail Refusal.outside_the_day }
  donor = next_donor(office, ledger.gifts) else fail Refusal.no_donor_left
  made = Gift {
    donor,
    is_first_time: false,
    cents,
    minute: now,
    status: :confirmed,
    is_rung_in: true,
  }

  // An offer that's called out of reach must never owe a cent, even on a gift that's this large.
  for id, pool in ledger.pools {
    if pool.offer.obstacle(made) is none and reach.shortfall(office, pool.offer) is not none {
      fail Refusal.out_of_reach(id)
    }
  }

  made
}

pub spec fn is_allowed(cents: LeadCents, office: Office, ledger: Ledger, now: Minute) -> Bool {
  0 < now < 18 * 60
    and any donor in 40_000..40_000 + office.figures(:patrons).people {
      not has_given(donor, ledger.gifts)
    }
    and every pool in ledger.pools {
      reach.shortfall(office, pool.offer) is none
        or not qualifies(
          Gift { donor: 40_000, is_first_time: false, cents, minute: now },
          pool.offer,
        )
    }
}

pub spec fn is_as_rung(made: Gift, cents: Int, before: Ledger, now: Minute) -> Bool {
  made.cents == cents
    and made.minute == now
    and made.status == :confirmed
    and made.is_rung_in
    and not made.is_first_time
    and made.donor >= 40_000
    and not has_given(made.donor, before.gifts)
    and every lower in 40_000..made.donor { has_given(lower, before.gifts) }
}

spec fn has_given(donor: Int, given: [Gift]) -> Bool {
  any it in given { it.donor == donor }
}

// The lowest-numbered major donor who has no gift, not even a failed one.
fn next_donor(office: Office, given: [Gift]) -> Int? {
  donors = Set.of(given.map(it => it.donor))
  for person in 0..office.figures(:patrons).people {
    donor = crowd.donor_number(:patrons, person)
    if not donors.has(donor) { return donor }
  }

  none
}
