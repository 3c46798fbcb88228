import json
import ../rules/figures
import ../rules/offers { Match, Offer }
import ../rules/rule_fixtures { matching }
import ./plan { Booking }
import ./rehearsals { Rehearsal }
import ./sim_fixtures { SmallOffice, sample_with }
import ./scripts { Script }

fn at_hour(hour: Int, office: Office = offices.sample) -> Rehearsal {
  Rehearsal(Script { office, now: day.at_hour(hour) })
}

fn leads(rehearsal: Rehearsal) -> List<Gift> { rehearsal.ledger.gifts.filter(it => it.is_rung_in) }

test "a lead gift is confirmed and matched at once, ahead of its minute's simulated gifts" {
  var rehearsal = at_hour(7)
  expect rehearsal.make(:ring_in(100_000))
  expect figures.raised(rehearsal.ledger) == 190_225
  expect rehearsal.ledger.pools.map(pool => pool.shares[10]) == [25_000, 0, 0, 0, 0]

  rehearsal.run_until(day.length)
  expect rehearsal.ledger.gifts[10] == Gift {
    donor: 40_000,
    is_first_time: false,
    cents: 100_000,
    minute: 60,
    status: :confirmed,
    is_rung_in: true,
  }
}

test "it can be rung in from 6:01 am to 11:59 pm" {
  (now, is_made) = each((0, false), (1, true), (day.length - 1, true), (day.length, false))
  var rehearsal = Rehearsal(Script { now })
  expect rehearsal.make(:ring_in(100)) == is_made
  expect leads(rehearsal).size == rehearsal.script.turns.size == Int(is_made)
}

test "it skips each major donor who has a gift, whether it's pending, confirmed or failed" {
  status = each(gifts.Status.all)
  var ledger = Ledger([])
  for donor in [40_003, 40_000, 30_002, 40_001] {
    ledger.receive(Gift { donor, is_first_time: false, cents: 100, minute: 0, status })
  }

  expect gift(100, offices.sample, ledger, 60).donor == 40_002
  expect gift(100, sample_with(:patrons, 3, 0, 500), ledger, 60).donor == 40_002
  expect gift(100, sample_with(:patrons, 2, 0, 500), ledger, 60) fails Refusal.no_donor_left
}

test "no more gifts can be rung in than there are major donors" {
  people = each(0, 1, 3)
  var rehearsal = at_hour(7, office: sample_with(:patrons, people, 0, 500))
  for _ in 0..people { expect rehearsal.make(:ring_in(100)) }
  expect not rehearsal.make(:ring_in(100))
  expect leads(rehearsal).map(it => it.donor) == List.filled_by(people, i => 40_000 + i)
}

test "a gift is refused just when an offer that's out of reach would match it" {
  // The sample's major donors give at most $5,000.
  large = Offer { ..matching(2_000_000, Match { smallest_gift: 600_000 }), opens: 60, closes: 120 }
  (usual_dollars, now, cents, owed): (Int, Int, Int, Int?) = each(
    (500, 60, 600_000, none),
    (500, 119, 10_000_000, none),
    (500, 60, 599_999, 0),
    (500, 59, 600_000, 0),
    (500, 120, 600_000, 0),
    (600, 60, 800_000, 800_000),
  )
  office = sample_with(:patrons, 60, 0, usual_dollars)
  var rehearsal = Rehearsal(Script { office, offers: [large], now })
  expect rehearsal.make(:ring_in(cents)) == (owed is not none)
  expect figures.owed(rehearsal.ledger, 0) == (owed else 0)
}

test "an offer can still be extended in its last minute, after a gift is rung in" {
  var rehearsal = Rehearsal(Script { now: day.at_hour(13) - 1 })
  expect rehearsal.make(:ring_in(100)) and rehearsal.make(:extend(2))
}

test "a save can't hold an amount that's out of range" {
  (cents, is_read) = each((99, false), (100, true), (10_000_000, true), (10_000_001, false))
  saved = `{"now": 60, "turns": [{"minute": 60, "move": {"ring_in": ` + "{cents}" + "}}]}"
  expect (json.try_decode<Script>(saved) is not none) == is_read
}

type Rings = List<(u8, LeadCents)> where it.size <= 8

test "ringing in takes no earlier gift's match, and leaves the simulated day as it was" (
  seed: u16,
  drawn: SmallOffice,
  rings: Rings,
) {
  var plain = Rehearsal(Script { seed, office: drawn.office() })
  plain.make(:book(Booking { appeal: :calls, minute: 120 }))
  var rung = copy plain
  for (wait, cents) in rings {
    rung.run_until(min(rung.now() + wait, day.length))
    before = copy rung.ledger
    rung.make(:ring_in(cents))
    for id, pool in before.pools {
      expect rung.ledger.pools[id].shares[..before.gifts.size] == pool.shares
    }
  }

  plain.run_until(day.length)
  rung.run_until(day.length)
  expect rung.ledger.gifts.filter(it => not it.is_rung_in) == plain.ledger.gifts
  expect rung.failures.map(it => (rung.ledger.gifts[it.gift], it.minute))
    == plain.failures.map(it => (plain.ledger.gifts[it.gift], it.minute))
}
