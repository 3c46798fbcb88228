// Predicts how much of each offer will go unused. It's given only what staff can see, which is
// their donors' figures, the ledger and the appeals, and never the seed.
import ../rules/day { Minute }
import ../rules/figures
import ../rules/gifts { Gift, hopeful_donors }
import ../rules/ledger { Ledger }
import ../rules/offers { Offer }
import ./crowd { group_of }
import ./estimates { Estimate }
import ./offices { Group, GroupFigures, Office }
import ./plan { Prompt }
import ./reach { Shortfall }

// The amounts are in cents. What goes unused is meant to be from `least` to `most` eight times in
// ten. It's final once no coming gift or pending payment could change it.
pub data Forecast {
  unused: Int,
  least: Int,
  most: Int,
  mean_unused: Int,
  chance_all_used: F64,
  is_final: Bool,
  out_of_reach: Shortfall? = none,
}

// What the day has shown so far. It's read once, so that many plans can be tried against it.
pub type Evidence {
  office: Office,
  now: Minute,
  turnouts: List<Estimate>,
  progress: List<Progress>,
}

// `so_far` is the cents that a match's gifts are due, or else a bonus's people. `people` has how
// many of each group have given during the offer's hours. `owed_if_cleared` counts the pending
// payments too.
type Progress { so_far: Estimate, people: List<Int>, owed: Int, owed_if_cleared: Int }

pub fn Evidence.new(office: Office, ledger: Ledger, prompts: [Prompt], now: Minute) -> Evidence {
  Evidence {
    office,
    now,
    turnouts: Group.all.map(group => turnout(group, office.figures(group), ledger, prompts, now)),
    progress: List.filled_by(
      ledger.pools.size,
      offer => progress(ledger, offer, office.failure_rate()),
    ),
  }
}

// How a group compares with the plan. The plan counts as some gifts' worth of evidence itself, so
// that a quiet first hour doesn't write off the day. A lead gift was promised in advance, so it
// says nothing of who else will give.
fn turnout(
  group: Group,
  planned: GroupFigures,
  ledger: Ledger,
  prompts: [Prompt],
  now: Minute,
) -> Estimate {
  plan_weight = 1.0 / (crowd.turnout_spread * crowd.turnout_spread)
  seen = plan_weight
    + F64(ledger.gifts.count(gift => group_of(gift.donor) == group and not gift.is_rung_in))
  expected = plan_weight + plan.expected_gifts(group, planned, prompts, 0, now)
  Estimate { mean: seen / expected, variance: seen / (expected * expected) }
}

fn progress(ledger: Ledger, id: Size, failure_rate: F64) -> Progress {
  offer = ledger.pools[id].offer
  var people = List.filled(Group.all.size, 0)
  for donor in hopeful_donors(ledger.gifts, offer.opens, offer.closes) {
    people[Int(group_of(donor))] += 1
  }

  var so_far = Estimate {}
  match offer.terms {
    :matching(_) => for gift in ledger.gifts {
      so_far =
        so_far.plus(payment(offer.due(gift), failure_rate, is_pending: gift.status == :pending))
    }
    :bonus(_) => {
      confirmed = figures.donors_toward(ledger, ledger.pools[id])
      for i in 0..people.sum() {
        so_far = so_far.plus(payment(1, failure_rate, is_pending: i >= confirmed))
      }
    }
  }

  owed_if_cleared = match offer.terms {
    :matching(_) => ledger.pools[id].used
    :bonus(target) => if people.sum() >= target { offer.cap } else { 0 }
  }

  Progress { so_far, people, owed: figures.owed(ledger, id), owed_if_cleared }
}

// An amount that's lost if its payment fails.
fn payment(amount: Int, failure_rate: F64, is_pending: Bool) -> Estimate {
  risk = if is_pending { failure_rate } else { 0.0 }
  worth = F64(amount)
  Estimate { mean: worth * (1.0 - risk), variance: worth * worth * risk * (1.0 - risk) }
}

// How many more gifts a group is expected to make between these times, including any that fail.
pub fn Evidence.gifts_coming(
  self,
  group: Group,
  prompts: [Prompt],
  from: Minute,
  to: Minute,
) -> Estimate {
  expected = plan.expected_gifts(group, @office.figures(group), prompts, max(@now, from), to)
  @turnouts[Int(group)].times(expected)
}

// `offer` is the one with this id, though it may close later, to try out an extension. Gifts that
// would come after `until` are left out.
pub fn Evidence.forecast(
  self,
  id: Size,
  offer: Offer,
  prompts: [Prompt],
  until: Minute = day.length,
) -> Forecast {
  claim result.out_of_reach == reach.shortfall(@office, offer)
  claim if result.out_of_reach is not none {
    result.least == result.unused == result.most == result.mean_unused == offer.cap
  }

  if reach.shortfall(@office, offer) is some(reason) {
    return Forecast {
      ..final_forecast(offer.cap),
      is_final: @now >= offer.closes,
      out_of_reach: reason,
    }
  }

  owed = @progress[id].owed
  most_owed = if @now < offer.closes { offer.cap } else { @progress[id].owed_if_cleared }
  if owed == most_owed { return final_forecast(offer.cap - owed) }

  var total = @progress[id].so_far
  end = min(offer.closes, until)
  for group in Group.all {
    planned = @office.figures(group)
    if planned.people == 0 { continue }
    coming = @gifts_coming(group, prompts, offer.opens, end).times(1.0 - @office.failure_rate())
    total = total.plus(match offer.terms {
      :matching(_) => match_due(offer, group, planned, coming)
      :bonus(_) => new_people(planned.people, @progress[id].people[Int(group)], coming)
    })
  }

  match offer.terms {
    :matching(_) => match_forecast(offer.cap, owed, most_owed, total)
    // People come whole, so the line is drawn halfway between one short and enough.
    :bonus(target) => bonus_forecast(offer.cap, total.chance_of_reaching(F64(target) - 0.5))
  }
}

// `coming` is the rate of a Poisson process, so the count and the sizes of gifts add to its
// variance.
fn match_due(offer: Offer, group: Group, planned: GroupFigures, coming: Estimate) -> Estimate {
  dues = planned.gift_sizes().map(cents => {
    F64(offer.due(Gift {
      donor: 0,
      is_first_time: group == :newcomers,
      cents,
      minute: offer.opens,
    }))
  })

  mean = dues.sum() / F64(dues.size)
  mean_square = dues.sum(due => due * due) / F64(dues.size)
  Estimate {
    mean: coming.mean * mean,
    variance: coming.mean * mean_square + coming.variance * mean * mean,
  }
}

// Some of the coming gifts will be from people who have been counted already.
fn new_people(people: Int, counted: Int, coming: Estimate) -> Estimate {
  uncounted = F64(people - counted)
  chance_of_no_gift = (-coming.mean / F64(people)).exp()
  people_per_gift = uncounted / F64(people) * chance_of_no_gift
  Estimate {
    mean: uncounted * (1.0 - chance_of_no_gift),
    variance: uncounted * chance_of_no_gift * (1.0 - chance_of_no_gift)
      + coming.variance * people_per_gift * people_per_gift,
  }
}

fn final_forecast(unused: Int) -> Forecast {
  Forecast {
    unused,
    least: unused,
    most: unused,
    mean_unused: unused,
    chance_all_used: if unused == 0 { 1.0 } else { 0.0 },
    is_final: true,
  }
}

// An estimate's curve has no ends, but the sponsor will pay from `owed` to `most_owed`.
fn match_forecast(cap: Int, owed: Int, most_owed: Int, due: Estimate) -> Forecast {
  mean_paid = F64(most_owed) - due.mean_shortfall(F64(most_owed)) + due.mean_shortfall(F64(owed))
  Forecast {
    unused: cap - due.mean.to_int_clamped(owed, most_owed),
    least: cap - (due.mean + due.margin()).to_int_clamped(owed, most_owed),
    most: cap - (due.mean - due.margin()).to_int_clamped(owed, most_owed),
    mean_unused: cap - mean_paid.to_int_clamped(owed, most_owed),
    chance_all_used: if most_owed < cap { 0.0 } else { due.chance_of_reaching(F64(cap)) },
    is_final: false,
  }
}

fn bonus_forecast(cap: Int, chance: F64) -> Forecast {
  Forecast {
    unused: if chance >= 0.5 { 0 } else { cap },
    least: if chance >= 0.1 { 0 } else { cap },
    most: if chance >= 0.9 { 0 } else { cap },
    mean_unused: (F64(cap) * (1.0 - chance)).to_int_clamped(0, cap),
    chance_all_used: chance,
    is_final: false,
  }
}

// A forecast for each offer, if staff do nothing more than they've booked.
pub fn for_offers(
  office: Office,
  ledger: Ledger,
  prompts: [Prompt],
  now: Minute,
) -> List<Forecast> {
  evidence = Evidence(office, ledger, prompts, now)
  List.filled_by(ledger.pools.size, id => evidence.forecast(id, ledger.pools[id].offer, prompts))
}
