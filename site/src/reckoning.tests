// Works out the usual day from the raw pledges, without the ledger or the offers' code, for the
// page tests to compare with what's shown. Staff do nothing in it but fail the gifts in `failed`.
import ./rules/day { Minute }
import ./rules/gifts { Gift }
import ./sim/crowd { Pledge }
import ./sim/scripts { Script }

pub data Reckoning {
  given: Int = 0,
  pending: Int = 0,
  pending_gifts: Int = 0,
  people: Set<Int> = Set(),
  newcomers: Set<Int> = Set(),
  owed: List<Int> = [0, 0, 0, 0],
  held: List<Int> = [0, 0, 0, 0],
  left: List<Int> = [1_200_000, 1_600_000, 1_500_000, 1_800_000],
}

pub fn pledges_before(now: Minute) -> List<Pledge> {
  var made = List<Pledge>()
  for minute in 0..now {
    made.append(crowd.pledges(Script {}.seed, Script {}.office, minute, []))
  }

  made
}

pub fn reckon(now: Minute, failed: [Int] = []) -> Reckoning {
  var sums = Reckoning {}
  for id, pledge in pledges_before(now) {
    (gift, is_settled) = (pledge.gift, pledge.settles <= now)
    if failed.has(id) or (is_settled and not pledge.will_clear) { continue }
    if is_settled {
      sums.given += gift.cents
      sums.people.add(gift.donor)
      if gift.is_first_time { sums.newcomers.add(gift.donor) }
    } else {
      sums.pending += gift.cents
      sums.pending_gifts += 1
    }

    for offer, due in dues(gift) {
      share = min(due, sums.left[offer])
      sums.left[offer] -= share
      if is_settled { sums.owed[offer] += share } else { sums.held[offer] += share }
    }
  }

  sums
}

fn dues(gift: Gift) -> List<Int> {
  is_large_return = not gift.is_first_time and gift.cents >= 10_000
  [
    min(gift.cents / 2, 25_000),
    if gift.is_first_time and gift.minute < 420 { gift.cents * 2 } else { 0 },
    if 360 <= gift.minute < 420 { min(gift.cents, 100_000) } else { 0 },
    if is_large_return and 780 <= gift.minute < 900 { min(gift.cents, 200_000) } else { 0 },
  ]
}
