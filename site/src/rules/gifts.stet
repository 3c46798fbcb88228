// Gifts, and the people behind them.
import ./day { Minute }
import ./facts
import ./money { Cents }

// A simulated gift starts out pending. Even a confirmed one can fail later, by a chargeback.
pub type Status = pending | confirmed | failed

pub data Gift {
  // The person's number in the charity's records. Names aren't used, since two people can share
  // one.
  donor: Int,
  // Whether this person had never given before today.
  is_first_time: Bool,
  cents: Cents,
  minute: Minute,
  status: Status = :pending,
  // Whether staff rang it in, as a lead gift.
  is_rung_in: Bool = false,
}

// The people who have a confirmed gift that was made at `from` or later, and before `to`.
pub fn confirmed_donors(gifts: [Gift], from: Minute, to: Minute) -> Set<Int> {
  claim every person: Int {
    result.has(person) == any gift in gifts {
      gift.donor == person and gift.status == :confirmed and from <= gift.minute < to
    }
  }

  claim result.size == facts.confirmed_people(gifts, from, to)

  var people = Set<Int>()
  for gift in gifts {
    if gift.status == :confirmed and from <= gift.minute < to { people.add(gift.donor) }
  }

  people
}

// The people who would count if every pending payment cleared. This is never announced.
pub fn hopeful_donors(gifts: [Gift], from: Minute, to: Minute) -> Set<Int> {
  var people = Set<Int>()
  for gift in gifts {
    if gift.status != :failed and from <= gift.minute < to { people.add(gift.donor) }
  }

  people
}
