// The proof that saving one offer, or the donors' figures, leaves the rest of the plan alone.
part of rehearsals

// Which of the earlier offers stands at this position afterward, just as it was.
spec fn origin(revision: Revision, offered: [Offer], at: Int) -> Int? {
  match revision {
    :add(_) => if at < offered.size { at } else { none }
    :change(id, saved) => if at != id or offered.get(id) == saved { at } else { none }
    :remove(id) => if at < id { at } else { at + 1 }
    :set_office(_) => at
  }
}

// All that an announcement's words take from its post, for each one about this offer.
spec fn calls_for(rehearsal: Rehearsal, offer: Int) -> [(Int, Minute, Minute?)] {
  rehearsal.bulletin.posts
    .filter(post => post.statement.topic is :match_left(id) and id == offer)
    .map(post => (post.statement.figure, post.minute, post.deadline))
}

// Before the start, all that can be announced is a call to action.
spec fn has_only_calls(rehearsal: Rehearsal) -> Bool {
  every post in rehearsal.bulletin.posts {
    post.statement.topic is :match_left(offer)
      and offer < rehearsal.ledger.pools.size
      and post.correction is none
  }
}

// An untouched offer has its own extension and announcements, and a new or changed one has none.
spec fn keeps_the_rest(was: Rehearsal, now: Rehearsal, revision: Revision) -> Bool {
  now.bookings == was.bookings
    and has_only_calls(was)
    and has_only_calls(now)
    and every at, pool in now.ledger.pools {
      if origin(revision, was.script.offers, at) is some(offer) {
        was.ledger.pools.get(offer)?.offer == pool.offer
          and calls_for(now, at) == calls_for(was, offer)
      } else {
        pool.offer == now.script.offers[at] and calls_for(now, at).is_empty()
      }
    }
}

// It makes the plan's moves again one by one, under the old offers and the new side by side.
pub fn a_revision_keeps_the_rest(saved: Script, revision: Revision) -> ProofOnly<Bool> {
  require revision.fits(saved.offers)
  claim result

  planned = Rehearsal(saved)
  if planned.now() > 0 { return proof_only(true) }
  script = revision.apply_to(planned.script)
  turns = planned.script.turns
  var was = Rehearsal.begin(planned.script), now = Rehearsal.begin(script)
  spec start = was
  for at, turn in turns {
    invariant identical(after_turns(start, turns[..at]), some(was))
    invariant are_in_step(was, now, revision) and keeps_the_rest(was, now, revision)

    prove identical(after_turns(start, turns[..at + 1]), after_move(was, turn.move))
    spec was_before = was
    spec now_before = now
    if not was.make(turn.move) { continue }
    if revision.carry_over(turn, planned.script.offers) is some(kept) {
      proof a_kept_move_is_allowed(was_before, now, turn.move, kept, revision)
      now.make(kept.move)
      proof a_kept_move_does_the_same(was_before, was, now_before, now, turn.move, kept, revision)
    } else {
      proof a_dropped_move_touches_no_other(was_before, was, now, turn.move, revision)
    }
  }

  revised = Rehearsal(script)

  // The two that were played side by side are the real ones, before and after the revision.
  prove identical(was, planned) and identical(now, revised)
  proof_only(keeps_the_rest(planned, revised, revision))
}

// The second has made just the moves that were carried over from the first.
spec fn are_in_step(was: Rehearsal, now: Rehearsal, revision: Revision) -> Bool {
  now.is_replayable()
    and now.script.turns
      == was.script.turns.filter_map(turn => revision.carry_over(turn, was.script.offers))
    and is_revised(was, now, revision)
}

// Both are at the start, and the second has the first's offers where the revision puts them.
spec fn is_revised(was: Rehearsal, now: Rehearsal, revision: Revision) -> Bool {
  offered = was.script.offers
  was.now() == 0
    and now.now() == 0
    and revision.fits(offered)
    and now.script.offers.size
      == offered.size + match revision {
        :add(_) => 1
        :change(..) | :set_office(_) => 0
        :remove(_) => -1
      }
    and every at, offer in now.script.offers {
      if origin(revision, offered, at) is some(id) { offered.get(id) == offer }
    }
}

proof fn only_calls_are_true_at_first(rehearsal: Rehearsal, statement: Statement) {
  require rehearsal.now() == 0 and statement.is_true(rehearsal.ledger, 0)
  claim statement.topic is :match_left(offer) and offer < rehearsal.ledger.pools.size

  prove every offer in 0..rehearsal.ledger.pools.size { facts.owed(rehearsal.ledger, offer) == 0 }
}

proof fn a_kept_move_is_allowed(
  was: Rehearsal,
  now: Rehearsal,
  move: Move,
  turn: Turn,
  revision: Revision,
) {
  require is_revised(was, now, revision) and keeps_the_rest(was, now, revision) and was.allows(move)
  require revision.carry_over(Turn { minute: 0, move }, was.script.offers) == turn
  claim now.allows(turn.move)
}

proof fn a_kept_move_does_the_same(
  was: Rehearsal,
  was_after: Rehearsal,
  now: Rehearsal,
  now_after: Rehearsal,
  move: Move,
  turn: Turn,
  revision: Revision,
) {
  require is_revised(was, now, revision)
    and keeps_the_rest(was, now, revision)
    and was.allows(move)
    and now.allows(turn.move)
  require revision.carry_over(Turn { minute: 0, move }, was.script.offers) == turn
  require has_made(was, was_after, move) and has_made(now, now_after, turn.move)
  claim keeps_the_rest(was_after, now_after, revision)
}

proof fn a_dropped_move_touches_no_other(
  was: Rehearsal,
  was_after: Rehearsal,
  now: Rehearsal,
  move: Move,
  revision: Revision,
) {
  require is_revised(was, now, revision) and keeps_the_rest(was, now, revision) and was.allows(move)
  require revision.carry_over(Turn { minute: 0, move }, was.script.offers) is none
  require has_made(was, was_after, move)
  claim keeps_the_rest(was_after, now, revision)

  if move is :publish(statement) { only_calls_are_true_at_first(was, statement) }
}
