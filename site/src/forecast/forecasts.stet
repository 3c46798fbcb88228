// Predicts how much of each offer will go unused.
import ../rules/day
import ../rules/offers { Offer }
import ../sim/plan { Prompt }
import ../sim/reach { Shortfall }
import ./evidence { Evidence }
import ./incoming { Incoming, Precision }
import ./odds { Odds }

// The amounts are in cents. `unused` is the middle outcome. At most one day in ten leaves less than
// `least`, and at most one more than `most`. It's final once no coming gift or pending payment
// could change it.
pub data Forecast {
  unused: Int,
  least: Int,
  most: Int,
  chance_all_used: F64,
  is_final: Bool,
  out_of_reach: Shortfall? = none,
}

// A forecast for each offer, if staff do nothing more than they've booked.
pub fn for_offers(evidence: Evidence) -> List<Forecast> {
  forecaster = Forecaster(evidence, :fine)
  List.filled_by(evidence.standings.size, id => {
    forecaster.forecast(id, evidence.standings[id].offer, evidence.prompts)
  })
}

// Tries plans on the evidence, at one precision. Its methods take the offer that has this id,
// though it may close later, and whatever would prompt gifts.
pub type Forecaster { evidence: read Evidence, so_far: List<Incoming> }

pub fn Forecaster.new(evidence: Evidence, precision: Precision) -> Forecaster {
  Forecaster { evidence, so_far: evidence.standings.map(it => it.tally.so_far(precision)) }
}

fn Forecaster.forecast(self, id: Size, offer: Offer, prompts: [Prompt]) -> Forecast {
  claim result.out_of_reach == reach.shortfall(@evidence.office, offer)
  claim if result.out_of_reach is not none {
    result.least == result.unused == result.most == offer.cap
  }

  if reach.shortfall(@evidence.office, offer) is some(reason) {
    return Forecast {
      ..final_forecast(offer.cap),
      is_final: @evidence.now >= offer.closes,
      out_of_reach: reason,
    }
  }

  (owed, most_owed) = @bounds(id, offer)
  if owed == most_owed { return final_forecast(offer.cap - owed) }
  open_forecast(offer.cap, owed, most_owed, @due(id, offer, prompts))
}

// The cents that go unused on average.
pub fn Forecaster.mean_unused(self, id: Size, offer: Offer, prompts: [Prompt]) -> Int {
  claim if reach.shortfall(@evidence.office, offer) is not none { result == offer.cap }

  if reach.shortfall(@evidence.office, offer) is not none { return offer.cap }
  (owed, most_owed) = @bounds(id, offer)
  if owed == most_owed { return offer.cap - owed }

  // A curve has no ends, but the sponsor never pays less than it owes now.
  due = @due(id, offer, prompts)
  unused = due.mean_shortfall(offer.cap) - due.mean_shortfall(owed)
  unused.to_int_clamped(offer.cap - most_owed, offer.cap - owed)
}

// The least and the most that the sponsor can still come to pay.
fn Forecaster.bounds(self, id: Size, offer: Offer) -> (Int, Int) {
  standing = @evidence.standings[id]
  (standing.owed, if @evidence.now < offer.closes { offer.cap } else { standing.owed_if_cleared })
}

// The odds of the cents that the offer is due, once it has closed and every payment is in.
fn Forecaster.due(self, id: Size, offer: Offer, prompts: [Prompt]) -> Odds {
  coming = @evidence.turnout.gifts_clearing(offer, prompts, day.length)
  @evidence.standings[id].tally.due(@so_far[id], coming)
}

fn final_forecast(unused: Int) -> Forecast {
  Forecast {
    unused,
    least: unused,
    most: unused,
    chance_all_used: if unused == 0 { 1.0 } else { 0.0 },
    is_final: true,
  }
}

// The sponsor will pay from `owed` to `most_owed`.
fn open_forecast(cap: Int, owed: Int, most_owed: Int, due: Odds) -> Forecast {
  require 0 <= owed < most_owed <= cap

  // It's on course just when that's at least as likely as not.
  claim (result.unused == 0) == (result.chance_all_used >= 0.5)

  Forecast {
    unused: cap - due.reached_with(0.5, owed, most_owed),
    least: cap - due.reached_with(0.1, owed, most_owed),
    most: cap - due.reached_with(0.9, owed, most_owed),
    chance_all_used: if most_owed < cap { 0.0 } else { due.chance_of_reaching(cap) },
    is_final: false,
  }
}
