// The simulated donors. Each group draws from a stream of its own in each minute, so one seed
// always gives the same day, and an appeal only adds gifts to those that would have come anyway.
import random { Rng }
import ../rules/day { Minute }
import ../rules/gifts { Gift }
import ./offices { Group, GroupFigures, Office }
import ./plan { Prompt }

// A gift, with what will become of its payment unless staff make it fail first.
pub data Pledge { gift: Gift, settles: Minute, will_clear: Bool }

// How far a group's turnout typically is from the plan, as a share of it.
pub const turnout_spread = 0.2

const numbers_per_group = offices.most_people

pub fn donor_number(group: Group, person: Int) -> Int {
  (Int(group) + 1) * numbers_per_group + person
}

pub fn group_of(donor: Int) -> Group { Group.all[donor / numbers_per_group - 1] }

pub spec fn first_number(group: Group) -> Int { (Int(group) + 1) * 10_000 }

// It's from one of the group's people. Unless it's a major donor's lead gift, it's from a fifth of
// their usual gift to ten times it.
pub spec fn is_from(gift: Gift, group: Group, figures: GroupFigures) -> Bool {
  first_number(group) <= gift.donor < first_number(group) + figures.people
    and gift.is_first_time == (group == :newcomers)
    and if gift.is_rung_in {
      group == :patrons and 100 <= gift.cents <= 100_000 * 100
    } else {
      figures.usual_dollars * 20 <= gift.cents <= figures.usual_dollars * 1_000
    }
}

pub spec fn is_from_office(gift: Gift, office: Office) -> Bool {
  10_000 <= gift.donor < 50_000
    and is_from(gift, group_of(gift.donor), office.figures(group_of(gift.donor)))
}

// The gifts that are made during one minute.
pub fn pledges(seed: Int, office: Office, minute: Minute, prompts: [Prompt]) -> List<Pledge> {
  require minute < day.length
  claim every made in result { made.gift.minute == minute and made.gift.status == :pending }
  claim every made in result {
    is_from_office(made.gift, office) and not made.gift.is_rung_in
  }

  claim every group: Group {
    result.filter(made => group_of(made.gift.donor) == group)
      == pledges_from(group, office.figures(group), office.failure_rate(), seed, minute, prompts)
  }

  var made = List<Pledge>()
  for at, group in Group.all {
    invariant every it in made { it.gift.minute == minute and it.gift.status == :pending }
    invariant every done: Group {
      if Int(done) < at {
        made.filter(it => group_of(it.gift.donor) == done)
          == pledges_from(done, office.figures(done), office.failure_rate(), seed, minute, prompts)
      }
    }

    drawn = pledges_from(group, office.figures(group), office.failure_rate(), seed, minute, prompts)
    spec before = made
    prove drawn.filter(it => group_of(it.gift.donor) == group) == drawn
    prove before.filter(it => group_of(it.gift.donor) == group).is_empty()
    prove every other: Group {
      other == group or drawn.filter(it => group_of(it.gift.donor) == other).is_empty()
    }

    made.extend(drawn)
  }

  made
}

// It isn't given the other groups' figures, so they can't change its gifts.
fn pledges_from(
  group: Group,
  figures: GroupFigures,
  failure_rate: F64,
  seed: Int,
  minute: Minute,
  prompts: [Prompt],
) -> List<Pledge> {
  claim every made in result {
    is_from(made.gift, group, figures)
      and group_of(made.gift.donor) == group
      and not made.gift.is_rung_in
  }

  claim every made in result { made.gift.minute == minute and made.gift.status == :pending }

  var made = List<Pledge>()
  if figures.people == 0 { return made }

  var rng = random.stream(seed, (minute + 1) * Group.all.size + Int(group))
  mean = plan.expected_gifts(group, figures, prompts, minute, minute + 1) * turnout(seed, group)
  for _ in 0..poisson(mean, rng.float()) {
    made.push(pledge(group, figures, failure_rate, minute, edit rng))
  }

  made
}

// Changing the other groups' figures never changes who gives in this one, when, or how much.
pub proof fn groups_give_independently(
  seed: Int,
  one: Office,
  other: Office,
  group: Group,
  minute: Minute,
  prompts: [Prompt],
) {
  require minute < day.length and one.failing_percent == other.failing_percent
  require one.figures(group) == other.figures(group)
  claim pledges(seed, one, minute, prompts).filter(made => group_of(made.gift.donor) == group)
    == pledges(seed, other, minute, prompts).filter(made => group_of(made.gift.donor) == group)
}

// Staff never see this, so the forecast has to learn it from the gifts.
fn turnout(seed: Int, group: Group) -> F64 {
  var rng = random.stream(seed, Int(group))
  max(1.0 + turnout_spread * rng.normal(), 0.3)
}

// Uses a single draw, so that a larger mean never gives a smaller count.
fn poisson(mean: F64, draw: F64) -> Int {
  var count = 0, chance = (-mean).exp(), rest = draw
  while rest >= chance and chance > 0.0 {
    rest -= chance
    count += 1
    chance *= mean / F64(count)
  }

  count
}

fn pledge(
  group: Group,
  figures: GroupFigures,
  failure_rate: F64,
  minute: Minute,
  edit rng: Rng,
) -> Pledge {
  donor = donor_number(group, rng.below(figures.people))
  cents = rng.choice(figures.gift_sizes()) else panic("every group has gift sizes")

  // Patrons pay by bank transfer, which is slower than a card.
  wait = if group == :patrons { rng.between(30, 60) } else { rng.between(4, 25) }
  Pledge {
    gift: Gift { donor, is_first_time: group == :newcomers, cents, minute },
    settles: min(minute + wait, day.length),
    will_clear: not rng.chance(failure_rate),
  }
}
