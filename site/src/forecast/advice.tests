import ../rules/figures
import ../rules/offers { Match }
import ../rules/rule_fixtures { matching }
import ../sim/scripts { Script }
import ../words/offer_words

expect booking_times(day.length - 90) == [day.length - 60, day.length - 30]
expect best(Rehearsal(Script { offers: [] })) is none
expect best(Rehearsal(Script { now: day.length })) is none

test "a first-time offer calls for the social push, at the moment it opens" {
  offer = Offer { ..matching(1_000_000, Match { audience: :first_time }), opens: 240, closes: 300 }
  suggestion = best(Rehearsal(Script { offers: [matching(100), offer] }))
  expect suggestion?.idea == :book(Booking { appeal: :social, minute: 240 })
  expect suggestion?.helps == 1
}

fn advised_day(seed: Int) -> Rehearsal {
  var rehearsal = Rehearsal(Script { seed })
  while best(rehearsal) is some(suggestion) { expect rehearsal.make(suggestion.idea.move()) }

  rehearsal.run_until(day.length)
  rehearsal
}

test "following the advice beats sending an appeal every three hours" {
  seed = each(1..6)
  var evenly = Rehearsal(Script { seed })
  for appeal in Appeal.all {
    evenly.make(:book(Booking { appeal, minute: 60 + Int(appeal) * 180 }))
  }

  evenly.run_until(day.length)
  expect figures.matched(advised_day(seed).ledger) > figures.matched(evenly.ledger)
}

test "nothing is suggested once the only offer is wholly claimed" {
  large_gifts = matching(200_000, Match { smallest_gift: 100_000 })
  rehearsal = Rehearsal(Script { seed: 1, offers: [large_gifts], now: day.at_hour(18) })
  expect figures.owed(rehearsal.ledger, 0) == large_gifts.cap
  expect best(rehearsal) is none
}

type FewOffers = List<Offer> where it.size <= 3

test "any offers can be forecast and worded, and no move gains more than is left" (
  seed: Int,
  offered: FewOffers,
  now: Minute,
) {
  rehearsal = Rehearsal(Script { seed, offers: offered, now })
  ledger = rehearsal.ledger
  for id, forecast in forecasts.for_offers(Evidence.seen_in(rehearsal)) {
    expect not offer_words.verdict(offered[id], forecast).headline.is_empty()
  }

  left = offered.sum(offer => Int(offer.cap)) - figures.matched(ledger)
  expect (best(rehearsal)?.gain else 0) <= left
}
