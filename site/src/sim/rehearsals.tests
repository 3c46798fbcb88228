import json
import ./drills { Drill }
import ./sponsors

fn until(now: Minute) -> Rehearsal { Rehearsal(Script { now }) }

test "every payment has settled by midnight" {
  rehearsal = until(day.length)
  expect rehearsal.ledger.gifts.all(gift => gift.status != :pending)
  expect rehearsal.failures.size == rehearsal.ledger.gifts.count(gift => gift.status == :failed) > 0
}

test "an appeal can be moved or canceled until it goes out, and only goes out once" {
  var rehearsal = until(60)
  expect not rehearsal.make(:book(Booking { appeal: :social, minute: 59 }))
  expect rehearsal.make(:book(Booking { appeal: :social, minute: 300 }))
  expect rehearsal.make(:book(Booking { appeal: :social, minute: 90 }))
  rehearsal.run_until(90)
  expect not rehearsal.make(:cancel(:social))
  expect not rehearsal.make(:book(Booking { appeal: :social, minute: 300 }))
  expect rehearsal.bookings == [Booking { appeal: :social, minute: 90 }]
}

test "a sponsor extends once, before closing, and not past midnight" {
  var rehearsal = until(day.at_hour(13) - 1)
  expect not rehearsal.make(:extend(0))
  expect rehearsal.make(:extend(2))
  expect not rehearsal.make(:extend(2))
  expect rehearsal.ledger.pools[2].offer.closes == day.at_hour(14)
  rehearsal.run_until(day.at_hour(13))
  expect not rehearsal.make(:extend(1))
}

test "an offer that closes in the last hour is extended only to midnight" {
  late = Offer { ..sponsors.usual_offers[0], closes: day.length - 30 }
  var rehearsal = Rehearsal(Script { offers: [late] })
  expect rehearsal.make(:extend(0))
  expect rehearsal.ledger.pools[0].offer.closes == day.length
}

test "a payment that staff failed isn't confirmed when its time comes" {
  var rehearsal = until(120)
  newest = rehearsal.ledger.gifts.size - 1
  expect rehearsal.make(:fail_gift(newest))
  expect not rehearsal.make(:fail_gift(newest))
  rehearsal.run_until(240)
  expect rehearsal.ledger.gifts[newest].status == :failed
}

test "any rehearsal plays back from its script" (steps: List<(u8, Move)>) {
  var rehearsal = until(0)
  for (wait, move) in steps {
    rehearsal.run_until(min(rehearsal.now() + wait, day.length))
    before = rehearsal
    if not rehearsal.make(move) { expect rehearsal == before }
  }

  expect Rehearsal(rehearsal.script) == rehearsal
}

// A generated Move is seldom one that can be made, so these pick from what the page would offer.
type Choice =
  | wait(u8)
  | book(Appeal, delay: u8)
  | cancel(Appeal)
  | extend(pick: u8)
  | drill(Drill)
  | publish_all
  | correct_all
  | ring_in(LeadCents)

type Choices = List<Choice> where it.size <= 16

fn choose(edit rehearsal: Rehearsal, choice: Choice) {
  (now, ledger) = (rehearsal.now(), copy rehearsal.ledger)
  moves: List<Move> = match choice {
    :wait(minutes) => return rehearsal.run_until(min(now + minutes, day.length))
    :book(appeal, delay) => [:book(Booking { appeal, minute: min(now + delay, day.length) })]
    :cancel(appeal) => [:cancel(appeal)]
    :extend(pick) => [:extend(pick % ledger.pools.size)]
    :drill(drill) => drill.targets(ledger.gifts).map(id => Move.fail_gift(id))
    :publish_all => rehearsal.bulletin.drafts(ledger, now).map(draft => Move.publish(draft))
    :correct_all => rehearsal.bulletin.posts_to_correct(ledger, now).map(id => Move.correct(id))
    :ring_in(cents) => [:ring_in(cents)]
  }

  for move in moves { rehearsal.make(move) }
}

test "a day with posts and corrections comes back from its saved text" (choices: Choices) {
  var rehearsal = until(day.at_hour(12))
  for choice in [Choice.publish_all, :drill(:stolen_cards), :correct_all] {
    choose(edit rehearsal, choice)
  }

  for choice in choices { choose(edit rehearsal, choice) }
  expect rehearsal.bulletin.posts[0].correction is not none
  expect Rehearsal(json.decode<Script>(json.encode(rehearsal.script))) == rehearsal
}

test "going back gives the day as it was when the clock got there" (choices: Choices) {
  var rehearsal = until(0), arrivals = List<Rehearsal>()
  for choice in choices {
    before = rehearsal.now()
    choose(edit rehearsal, choice)
    if rehearsal.now() > before { arrivals.push(rehearsal) }
  }

  for earlier in arrivals {
    expect Rehearsal(rehearsal.script.rewound(earlier.now())) == earlier
  }
}

test "rewinding undoes the moves since then" {
  var rehearsal = until(120)
  rehearsal.make(:fail_gift(0))
  rehearsal.run_until(180)
  expect Rehearsal(rehearsal.script.rewound(120)) == until(120)
}
