// How each group's giving compares with the plan, and so how many more gifts to expect from it.
import ../rules/day { Minute }
import ../rules/gifts { Gift }
import ../rules/offers { Offer }
import ../sim/crowd { group_of, turnout_spread }
import ../sim/offices { Group, Office }
import ../sim/plan { Prompt }
import ./estimates { Estimate }

// `ratios` has each group's gifts as a multiple of the plan's, in Group's order.
pub type Turnout { office: Office, now: Minute, ratios: List<Estimate> }

// The plan counts as this many gifts' worth of evidence itself, so that a quiet first hour doesn't
// write off the day.
const plan_weight = 1.0 / (turnout_spread * turnout_spread)

pub fn Turnout.new(office: Office, given: [Gift], prompts: [Prompt], now: Minute) -> Turnout {
  ratios = Group.all.map(group => {
    // A lead gift was promised in advance, so it says nothing of who else will give.
    count = given.count(gift => group_of(gift.donor) == group and not gift.is_rung_in)
    seen = plan_weight + F64(count)
    expected = plan_weight + plan.expected_gifts(group, office.figures(group), prompts, 0, now)
    Estimate { mean: seen / expected, variance: seen / (expected * expected) }
  })

  Turnout { office, now, ratios }
}

// How many more gifts a group is expected to make between these times, including any that fail.
pub fn Turnout.gifts_coming(
  self,
  group: Group,
  prompts: [Prompt],
  from: Minute,
  to: Minute,
) -> Estimate {
  expected = plan.expected_gifts(group, @office.figures(group), prompts, max(@now, from), to)
  @ratios[Int(group)].times(expected)
}

// How many more gifts will come in an offer's hours and before `end`, and clear, in Group's order.
pub fn Turnout.gifts_clearing(
  self,
  offer: Offer,
  prompts: [Prompt],
  end: Minute,
) -> List<Estimate> {
  Group.all.map(group => {
    @gifts_coming(group, prompts, offer.opens, min(offer.closes, end))
      .times(1.0 - @office.failure_rate())
  })
}
