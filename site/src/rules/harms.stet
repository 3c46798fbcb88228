// What an announcement must never do to those who read it. These don't restate facts.stet, so they
// would catch a mistake that it shared with the code.
part of statements

// A donor milestone needs that many different people: no shorter list names everyone who has a
// confirmed gift of the kind that it counts.
pub proof fn milestones_count_confirmed_people(
  statement: Statement,
  ledger: Ledger,
  now: Minute,
  roll: [Int],
) {
  require statement.topic is :donors | :first_time_donors and statement.is_true(ledger, now)
  require every gift in ledger.gifts {
    if gift.status == :confirmed and (statement.topic == :donors or gift.is_first_time) {
      roll.has(gift.donor)
    }
  }

  claim roll.size >= statement.figure

  counted = if statement.topic == :donors {
    ledger.gifts
  } else {
    ledger.gifts.filter(gift => gift.is_first_time)
  }

  no_fewer_names_than_people(
    counted.filter(gift => gift.status == :confirmed and 0 <= gift.minute < day.length),
    roll,
  )
}

pub proof fn no_fewer_names_than_people(gifts: [Gift], roll: [Int]) {
  require every gift in gifts { roll.has(gift.donor) }

  claim roll.size >= facts.people(gifts)

  if gifts.last() is some(last) {
    earlier = gifts[..gifts.size - 1]
    is_repeat = any gift in earlier { gift.donor == last.donor }
    no_fewer_names_than_people(
      earlier,
      if is_repeat { roll } else { roll.filter(it => it != last.donor) },
    )
  }
}

// An offer isn't called unlocked while any of its money is unclaimed, or waits on a payment.
pub proof fn unlocked_means_all_of_it(offer: Size, figure: Int, ledger: Ledger, now: Minute) {
  require Statement { topic: :unlocked(offer), figure }.is_true(ledger, now)

  claim facts.owed(ledger, offer) >= ledger.pools[offer].offer.cap
}

// Until its payment clears, a gift adds nothing to any figure that can be announced.
pub fn a_pending_gift_adds_nothing(
  take ledger: Ledger,
  gift: Gift,
  topic: Topic,
  now: Minute,
) -> Bool {
  require gift.status == :pending
  claim result

  before = confirmed_figure(topic, ledger, now)
  spec was = ledger
  ledger.receive(gift)
  prove every offer in 0..was.pools.size {
    facts.share_total(ledger, offer, :confirmed) == facts.share_total(was, offer, :confirmed)
  }

  prove every offer in 0..was.pools.size {
    facts.share_total(ledger, offer, :pending) >= facts.share_total(was, offer, :pending)
  }

  prove every offer in 0..was.pools.size { facts.owed(ledger, offer) == facts.owed(was, offer) }
  prove facts.raised(ledger) == facts.raised(was)
  prove facts.donors(ledger) == facts.donors(was)
  prove facts.first_time_donors(ledger) == facts.first_time_donors(was)
  confirmed_figure(topic, ledger, now) <= before
}

// Someone who answers a call to action at once, and meets the offer's terms, is matched up to the
// figure that it promised.
pub fn a_call_to_action_is_honored(
  take ledger: Ledger,
  gift: Gift,
  offer: Size,
  figure: Int,
) -> Bool {
  require gift.status != :failed
  claim result

  call = Statement { topic: :match_left(offer), figure }
  if not call.is_supported(ledger, gift.minute) { return true }
  promised = copy ledger.pools[offer].offer
  if promised.obstacle(gift) is some(obstacle) {
    return obstacle is :not_first_time | :not_returning | :too_small
  }

  id = ledger.receive(gift)
  ledger.pools[offer].shares[id] >= min(promised.due(gift), figure)
}
