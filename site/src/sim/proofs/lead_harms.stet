// What ringing in a gift must never do to the rest of the day.
part of rehearsals

pub fn ringing_in_takes_no_match(was: Rehearsal, cents: LeadCents) -> ProofOnly<Bool> {
  claim result

  var now = copy was
  now.make(:ring_in(cents))
  proof_only(keeps_every_gift(was.ledger, now.ledger))
}

spec fn keeps_every_gift(was: Ledger, now: Ledger) -> Bool {
  every id, gift in was.gifts {
    now.gifts.get(id) == gift and every offer, pool in was.pools {
      now.pools.get(offer) is some(after) and after.shares.get(id) == pool.shares[id]
    }
  }
}

// A pledge has who gives, when and how much, and whether the payment will fail by itself.
pub fn ringing_in_changes_no_pledge(
  was: Rehearsal,
  cents: LeadCents,
  minute: Minute,
) -> ProofOnly<Bool> {
  require minute < day.length
  claim result

  var now = copy was
  now.make(:ring_in(cents))
  before = crowd.pledges(was.script.seed, was.script.office, minute, was.prompts())
  after = crowd.pledges(now.script.seed, now.script.office, minute, now.prompts())
  proof_only(after == before and now.unsettled == was.unsettled)
}
