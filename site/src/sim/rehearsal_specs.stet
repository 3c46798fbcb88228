// What the claims in rehearsals.stet mean: what waiting and each move may do. None of it runs. It
// restates that code on purpose, so that one slip can't change both.
part of rehearsals

// A sponsor is held to what it offered before the day, or to that with one more hour.
spec fn is_as_agreed(offered: Offer, now: Offer) -> Bool {
  is_same_deal(offered, now)
    and (now.closes == offered.closes or now.closes == min(offered.closes + 60, day.length))
}

// Time alone extends no offer, books no appeal and publishes nothing.
pub spec fn has_only_waited(was: Rehearsal, now: Rehearsal) -> Bool {
  now.script == Script { ..was.script, now: now.now() }
    and now.ledger.offers() == was.ledger.offers()
    and now.bulletin == was.bulletin
    and now.bookings == was.bookings
}

// Just when each move can be made.
pub spec fn Rehearsal.allows(self, move: Move) -> Bool {
  match move {
    :book(booking) => @now() <= booking.minute < day.length and not @has_sent(booking.appeal)
    :cancel(appeal) => not @has_sent(appeal)
    :extend(offer) => offer < @ledger.pools.size
      and @ledger.pools[offer].offer.closes == @script.offers[offer].closes
      and @now() < @script.offers[offer].closes < day.length
    :fail_gift(id) => id < @ledger.gifts.size and @ledger.gifts[id].status != :failed
    :publish(statement) => statement.is_true(@ledger, @now()) and @bulletin.is_news(statement)
    :correct(post) =>
      post < @bulletin.posts.size and @bulletin.posts[post].is_misleading(@ledger, @now())
    :ring_in(cents) => lead_gifts.is_allowed(cents, @script.office, @ledger, @now())
  }
}

// The move is in the script, it did what it's for, and it left the rest alone.
pub spec fn has_made(was: Rehearsal, now: Rehearsal, move: Move) -> Bool {
  minute = was.now()
  has_effect = match move {
    :book(booking) =>
      now.bookings == was.bookings.filter(it => it.appeal != booking.appeal) + [booking]
    :cancel(appeal) => now.bookings == was.bookings.filter(it => it.appeal != appeal)
    :extend(offer) => now.ledger.gifts == was.ledger.gifts and every i, pool in was.ledger.pools {
      closes = if i == offer { min(pool.offer.closes + 60, day.length) } else { pool.offer.closes }
      now.ledger.pools.get(i) is some(after)
        and after.offer.closes == closes
        and after.shares == pool.shares
    }
    :fail_gift(id) => now.ledger.gifts.size == was.ledger.gifts.size
      and every i, gift in was.ledger.gifts {
        now.ledger.gifts[i] == if i == id { Gift { ..gift, status: :failed } } else { gift }
      }
      and now.failures.last() is some(failure)
      and failure.gift == id
      and names_lost_bonuses(failure, was.ledger, now.ledger)
      and failure.releases.size == now.ledger.pools.size == was.ledger.pools.size
      and every i, pool in was.ledger.pools {
        is_unwound(pool, now.ledger.pools[i], id, failure.releases[i])
      }
    :publish(statement) =>
      now.bulletin.posts == was.bulletin.posts + [Post(statement, was.ledger, minute)]
    :correct(id) => now.bulletin.posts.size == was.bulletin.posts.size
      and every i, post in was.bulletin.posts { i == id or now.bulletin.posts[i] == post }
      and was.bulletin.posts.get(id) is some(untrue)
      and now.bulletin.posts[id].correction is some(correction)
      and correction.figure == true_figure(untrue.statement.topic, was.ledger, minute)
      and correction.minute == minute
    :ring_in(cents) => now.ledger.gifts.last() is some(gift)
      and now.ledger.gifts == was.ledger.gifts + [gift]
      and lead_gifts.is_as_rung(gift, cents, was.ledger, minute)
      and now.ledger.offers() == was.ledger.offers()
      and every i, pool in was.ledger.pools {
        now.ledger.pools[i].shares[..was.ledger.gifts.size] == pool.shares
      }
  }

  has_effect
    and now.script.turns == was.script.turns + [Turn { minute, move }]
    and now.script == Script { ..was.script, turns: now.script.turns }
    and (move is :extend(_) | :fail_gift(_) | :ring_in(_) or now.ledger == was.ledger)
    and (move is :fail_gift(_) or now.failures == was.failures)
    and (move is :publish(_) | :correct(_) or now.bulletin == was.bulletin)
    and (move is :book(_) | :cancel(_) or now.bookings == was.bookings)
}

// It names a bonus just when the bonus was owed before it and isn't after it.
pub spec fn names_lost_bonuses(failure: Failure, was: Ledger, now: Ledger) -> Bool {
  facts.is_in_offer_order(failure.lost_bonuses) and every offer: Size {
    failure.lost_bonuses.has(offer)
      == (facts.is_owed_bonus(was, offer) and not facts.is_owed_bonus(now, offer))
  }
}

// No sponsor's money leaves the total unless the record accounts for it.
spec fn explains_the_fall(failure: Failure, was: Ledger, now: Ledger) -> Bool {
  every offer, release in failure.releases {
    failure.lost_bonuses.has(offer)
      or facts.owed(was, offer) - facts.owed(now, offer) <= release.cents
  }
}
