// The proof that adding, changing or removing one offer leaves the rest of the plan alone.
part of rehearsals

// Which of the earlier offers stands at this position afterward, just as it was.
spec fn origin(revision: Revision, offered: [Offer], at: Int) -> Int? {
  match revision {
    :add(_) => if at < offered.size { at } else { none }
    :change(id, saved) => if at != id or offered.get(id) == saved { at } else { none }
    :remove(id) => if at < id { at } else { at + 1 }
  }
}

// All that an announcement's words take from its post, for each one about this offer.
spec fn calls_for(rehearsal: Rehearsal, offer: Int) -> [(Int, Minute, Minute?)] {
  rehearsal.bulletin.posts
    .filter(post => post.statement.topic is :match_left(id) and id == offer)
    .map(post => (post.statement.figure, post.minute, post.deadline))
}

// Before the start, all that can be announced is a call to action.
spec fn has_only_calls(rehearsal: Rehearsal) -> Bool {
  every post in rehearsal.bulletin.posts {
    post.statement.topic is :match_left(offer)
      and offer < rehearsal.ledger.pools.size
      and post.correction is none
  }
}

spec fn keeps_the_rest(was: Rehearsal, now: Rehearsal, revision: Revision) -> Bool {
  now.bookings == was.bookings
    and has_only_calls(was)
    and has_only_calls(now)
    and every at, pool in now.ledger.pools {
      if origin(revision, was.script.offers, at) is some(offer) {
        was.ledger.pools.get(offer)?.offer == pool.offer
          and calls_for(now, at) == calls_for(was, offer)
      } else {
        pool.offer == now.script.offers[at] and calls_for(now, at).is_empty()
      }
    }
}

pub fn a_revision_keeps_the_rest(saved: Script, revision: Revision) -> ProofOnly<Bool> {
  require revision.fits(saved.offers)
  claim result

  planned = Rehearsal(saved)
  if planned.now() > 0 { return proof_only(true) }
  revised = Rehearsal(planned.script.revised(revision))
  proof_only(keeps_the_rest(planned, revised, revision))
}
