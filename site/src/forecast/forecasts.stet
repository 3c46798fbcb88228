// Predicts how much of each offer will go unused. It's given only what staff can see, which is
// their donors' figures, the ledger and the appeals, and never the seed.
import ../rules/day { Minute }
import ../rules/figures
import ../rules/gifts { Gift, hopeful_donors }
import ../rules/ledger { Ledger }
import ../rules/offers { Offer }
import ../sim/crowd { group_of }
import ../sim/offices { Group, GroupFigures, Office }
import ../sim/plan { Prompt }
import ../sim/reach { Shortfall }
import ./estimates { Estimate }
import ./incoming { Incoming, match_due, new_people }
import ./odds { Odds, Ruler }
import ./turnouts { Turnout }

// The amounts are in cents. `unused` is the middle outcome. At most one day in ten leaves less than
// `least`, and at most one more than `most`. It's final once no coming gift or pending payment
// could change it.
pub data Forecast {
  unused: Int,
  least: Int,
  most: Int,
  chance_all_used: F64,
  is_final: Bool,
  out_of_reach: Shortfall? = none,
}

// How finely the odds are worked out. An average needs less than a chance or a middle outcome does.
pub table Detail | bins: Int {
  rough          | 8
  fine           | 32
}

// What the day has shown so far. It's read once, so that many plans can be tried against it.
pub type Evidence {
  office: Office,
  now: Minute,
  detail: Detail,
  pub readonly turnout: Turnout,
  progress: List<Progress>,
}

// `confirmed` is the cents that a match's confirmed gifts are due, or else a bonus's people.
// `pending` is what the pending payments may add, and `pending_sketch` is the same as one curve.
// `people` has how many of each group have given during a bonus's hours. `owed_if_cleared` counts
// the pending payments too.
type Progress {
  confirmed: Int,
  pending: Odds,
  pending_sketch: Estimate,
  people: List<Int>,
  owed: Int,
  owed_if_cleared: Int,
}

pub fn Evidence.new(
  office: Office,
  ledger: Ledger,
  prompts: [Prompt],
  now: Minute,
  detail: Detail,
) -> Evidence {
  Evidence {
    office,
    now,
    detail,
    turnout: Turnout(office, ledger.gifts, prompts, now),
    progress: List.filled_by(
      ledger.pools.size,
      offer => progress(ledger, offer, office.failure_rate(), detail),
    ),
  }
}

fn progress(ledger: Ledger, id: Size, failure_rate: F64, detail: Detail) -> Progress {
  offer = ledger.pools[id].offer
  var confirmed = 0, people = List.filled(Group.all.size, 0)

  // How many payments are pending, by what each would add.
  var waiting = Map<Int, Int>()
  match offer.terms {
    :matching(_) => for gift in ledger.gifts {
      due = Int(offer.due(gift))
      if gift.status == :pending { waiting.get_or_insert(due, 0) += 1 } else { confirmed += due }
    }
    :bonus(_) => {
      for donor in hopeful_donors(ledger.gifts, offer.opens, offer.closes) {
        people[Int(group_of(donor))] += 1
      }

      confirmed = figures.donors_toward(ledger, ledger.pools[id])
      waiting[1] = people.sum() - confirmed
    }
  }

  ruler = Ruler { enough: F64(goal(offer) - confirmed), bins: detail.bins }
  var pending = odds.nothing, pending_sketch = Estimate {}
  for amount, count in waiting {
    pending = pending.plus(Odds.of_tries(count, 1.0 - failure_rate, amount, ruler), ruler)
    pending_sketch = pending_sketch.plus(payments(count, amount, failure_rate))
  }

  owed_if_cleared = match offer.terms {
    :matching(_) => ledger.pools[id].used
    :bonus(target) => if people.sum() >= target { offer.cap } else { 0 }
  }

  owed = figures.owed(ledger, id)
  Progress { confirmed, pending, pending_sketch, people, owed, owed_if_cleared }
}

// The cents or the people that it takes to claim all of an offer.
fn goal(offer: Offer) -> Int {
  if offer.terms is :bonus(target) { target } else { offer.cap }
}

// Some equal amounts, each of which is lost if its payment fails.
fn payments(count: Int, amount: Int, risk: F64) -> Estimate {
  Estimate { mean: F64(count) * (1.0 - risk), variance: F64(count) * risk * (1.0 - risk) }.times(
    F64(amount)
  )
}

// The least and the most that the sponsor can still come to pay.
fn Evidence.bounds(self, id: Size, offer: Offer) -> (Int, Int) {
  (@progress[id].owed, if @now < offer.closes { offer.cap } else { @progress[id].owed_if_cleared })
}

pub fn Evidence.forecast(self, id: Size, offer: Offer, prompts: [Prompt]) -> Forecast {
  claim result.out_of_reach == reach.shortfall(@office, offer)
  claim if result.out_of_reach is not none {
    result.least == result.unused == result.most == offer.cap
  }

  if reach.shortfall(@office, offer) is some(reason) {
    return Forecast {
      ..final_forecast(offer.cap),
      is_final: @now >= offer.closes,
      out_of_reach: reason,
    }
  }

  (owed, most_owed) = @bounds(id, offer)
  if owed == most_owed { return final_forecast(offer.cap - owed) }

  total = @odds(id, offer, prompts)
  match offer.terms {
    :matching(_) => match_forecast(offer.cap, owed, most_owed, total)
    :bonus(target) => bonus_forecast(offer.cap, total.chance_of_reaching(target))
  }
}

// The cents that go unused on average. `offer` is the one with this id, though it may close later,
// to try out an extension. A sketch is far quicker, but is poor for a few large gifts.
pub fn Evidence.mean_unused(
  self,
  id: Size,
  offer: Offer,
  prompts: [Prompt],
  is_sketch: Bool = false,
) -> Int {
  claim if reach.shortfall(@office, offer) is not none { result == offer.cap }

  if reach.shortfall(@office, offer) is not none { return offer.cap }
  (owed, most_owed) = @bounds(id, offer)
  if owed == most_owed { return offer.cap - owed }

  total = if is_sketch {
    odds.nothing.shifted(@sketch(id, offer, prompts, day.length))
  } else {
    @odds(id, offer, prompts)
  }

  unused = match offer.terms {
    // A curve has no ends, but the sponsor never pays less than it owes now.
    :matching(_) => total.mean_shortfall(offer.cap) - total.mean_shortfall(owed)
    :bonus(target) => F64(offer.cap) * (1.0 - total.chance_of_reaching(target))
  }

  unused.to_int_clamped(offer.cap - most_owed, offer.cap - owed)
}

// What the sponsor will owe by each of these times. It rises at the pace of the expected gifts, to
// end at the forecast.
pub fn Evidence.course(
  self,
  id: Size,
  offer: Offer,
  prompts: [Prompt],
  ends: [Minute],
) -> List<Int> {
  (owed, paid) = (@progress[id].owed, offer.cap - @forecast(id, offer, prompts).unused)
  if paid == owed { return List.filled(ends.size, paid) }
  last = min(@sketch(id, offer, prompts, day.length).mean, F64(goal(offer)))
  ends.map(end => {
    reached = @sketch(id, offer, prompts, end).mean
    if reached >= last { return paid }
    if offer.terms is :bonus(_) { return owed }
    share = (reached - F64(owed)) / (last - F64(owed))
    owed + (share * F64(paid - owed)).to_int_clamped(0, paid - owed)
  })
}

// The odds of a match's cents or a bonus's people, once it has closed and every payment is in.
fn Evidence.odds(self, id: Size, offer: Offer, prompts: [Prompt]) -> Odds {
  so_far = @progress[id]
  clearing = @turnout.gifts_clearing(offer, prompts, day.length)
  var total = Incoming(so_far.confirmed)
  for group in Group.all {
    planned = @office.figures(group)
    if planned.people == 0 { continue }
    coming = clearing[Int(group)]
    match offer.terms {
      :matching(_) => total.add_gifts(dues(offer, group, planned, so_far.owed), coming)
      :bonus(_) => total.add_people(planned.people, so_far.people[Int(group)], coming)
    }
  }

  total.odds(so_far.pending, goal(offer), @detail.bins)
}

// The same total as one curve, without the gifts that would come after `end`.
fn Evidence.sketch(self, id: Size, offer: Offer, prompts: [Prompt], end: Minute) -> Estimate {
  so_far = @progress[id]
  clearing = @turnout.gifts_clearing(offer, prompts, end)
  var total = so_far.pending_sketch.plus(Estimate { mean: F64(so_far.confirmed) })
  for group in Group.all {
    planned = @office.figures(group)
    if planned.people == 0 { continue }
    coming = clearing[Int(group)]
    total = total.plus(match offer.terms {
      :matching(_) => match_due(dues(offer, group, planned, so_far.owed), coming)
      :bonus(_) => new_people(planned.people, so_far.people[Int(group)], coming)
    })
  }

  total
}

// What the offer could still add to each of the sizes that a group's gifts come in.
fn dues(offer: Offer, group: Group, planned: GroupFigures, owed: Int) -> List<Int> {
  planned.gift_sizes().map(cents => {
    gift = Gift { donor: 0, is_first_time: group == :newcomers, cents, minute: offer.opens }
    min(Int(offer.due(gift)), offer.cap - owed)
  })
}

fn final_forecast(unused: Int) -> Forecast {
  Forecast {
    unused,
    least: unused,
    most: unused,
    chance_all_used: if unused == 0 { 1.0 } else { 0.0 },
    is_final: true,
  }
}

// The sponsor will pay from `owed` to `most_owed`.
fn match_forecast(cap: Int, owed: Int, most_owed: Int, due: Odds) -> Forecast {
  require 0 <= owed < most_owed <= cap

  // It's on course to fill just when that's at least as likely as not.
  claim (result.unused == 0) == (result.chance_all_used >= 0.5)

  Forecast {
    unused: cap - due.reached_with(0.5, owed, most_owed),
    least: cap - due.reached_with(0.1, owed, most_owed),
    most: cap - due.reached_with(0.9, owed, most_owed),
    chance_all_used: if most_owed < cap { 0.0 } else { due.chance_of_reaching(cap) },
    is_final: false,
  }
}

fn bonus_forecast(cap: Int, chance: F64) -> Forecast {
  Forecast {
    unused: if chance >= 0.5 { 0 } else { cap },
    least: if chance >= 0.1 { 0 } else { cap },
    most: if chance >= 0.9 { 0 } else { cap },
    chance_all_used: chance,
    is_final: false,
  }
}

// A forecast for each offer, if staff do nothing more than they've booked.
pub fn for_offers(
  office: Office,
  ledger: Ledger,
  prompts: [Prompt],
  now: Minute,
) -> List<Forecast> {
  evidence = Evidence(office, ledger, prompts, now, :fine)
  List.filled_by(ledger.pools.size, id => evidence.forecast(id, ledger.pools[id].offer, prompts))
}
