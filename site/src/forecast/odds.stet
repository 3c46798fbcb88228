// The odds of each total that some gifts could come to. One curve can't describe a few large gifts,
// which bring either nothing or a great deal, so this keeps a list of outcomes.
import ./estimates { Estimate }

// An amount with no variance is exact.
pub data Outcome { chance: F64, amount: Estimate }

// An amount that comes at random times, and is `expected` to come this many times in all.
pub data Arrival { expected: F64, amount: Int }

// Totals are only followed up to `enough`. The likeliest are kept exactly, and the others are
// merged into this many `bins`.
pub data Ruler { enough: F64, bins: Int }

// The chance that's missing from `outcomes` is that of reaching the ruler's `enough`.
pub type Odds { outcomes: List<Outcome> }

pub const nothing = Odds { outcomes: [Outcome { chance: 1.0, amount: Estimate {} }] }

// With this chance the total is enough, and otherwise it's nothing.
pub fn Odds.all_or_nothing(chance: F64) -> Odds {
  Odds { outcomes: [Outcome { chance: 1.0 - chance, amount: Estimate {} }] }
}

// The total of `count` tries, each of which brings `amount` with this chance.
pub fn Odds.of_tries(count: Int, chance: F64, amount: Int, ruler: Ruler) -> Odds {
  one_try([Outcome { chance, amount: Estimate { mean: F64(amount) } }], ruler).times(count, ruler)
}

// The total of some Poisson processes.
pub fn Odds.of_arrivals(arrivals: [Arrival], ruler: Ruler) -> Odds {
  // Time is cut into moments so short that two will hardly ever come in one.
  expected = arrivals.sum(it => it.expected)
  var moments = 1
  while F64(moments) < 32.0 * expected { moments *= 2 }
  in_one_moment = arrivals.map(it => Outcome {
    chance: it.expected / F64(moments),
    amount: Estimate { mean: F64(it.amount) },
  })

  one_try(in_one_moment, ruler).times(moments, ruler)
}

// One of these, or else nothing.
fn one_try(take outcomes: List<Outcome>, ruler: Ruler) -> Odds {
  outcomes.push(Outcome { chance: 1.0 - outcomes.sum(it => it.chance), amount: Estimate {} })
  Odds { outcomes }.plus(nothing, ruler)
}

// The sum of `count` totals like this one.
fn Odds.times(take self, count: Int, ruler: Ruler) -> Odds {
  var total = nothing, doubled = self, rest = count
  while rest > 0 {
    if rest % 2 == 1 { total = total.plus(doubled, ruler) }
    rest /= 2
    if rest > 0 { doubled = doubled.plus(doubled, ruler) }
  }

  total
}

// The sum of two totals that vary independently.
pub fn Odds.plus(self, other: Odds, ruler: Ruler) -> Odds {
  (one, two) = (@span(), other.span())
  var bins = Bins(one.low + two.low, min(one.high + two.high, ruler.enough), ruler.bins)
  var exact = Map<Int, F64>()
  for a in @outcomes {
    for b in other.outcomes {
      (chance, amount) = (a.chance * b.chance, a.amount.plus(b.amount))
      if chance == 0.0 or amount.least() >= ruler.enough { continue }
      if amount.variance == 0.0 {
        exact.get_or_insert(amount.mean.to_int_clamped(), 0.0) += chance
      } else {
        bins.add(chance, amount)
      }
    }
  }

  // A cap is often just what a few gifts come to, so a likely amount mustn't be blurred.
  likely = (one.unusual + two.unusual) / F64(2 * ruler.bins)
  var outcomes = List<Outcome>()
  for total, chance in exact {
    amount = Estimate { mean: F64(total) }
    if chance >= likely {
      outcomes.push(Outcome { chance, amount })
    } else {
      bins.add(chance, amount)
    }
  }

  for it in bins.merged {
    if it.chance > 0.0 { outcomes.push(it) }
  }

  Odds { outcomes }
}

// `unusual` is the chance of all outcomes but the likeliest. In one moment that's nothing, by far,
// so the others are weighed against each other. `low` and `high` leave out the remotest.
data Span { unusual: F64, low: F64, high: F64 }

fn Odds.span(self) -> Span {
  var total = 0.0, likeliest = 0.0
  for it in @outcomes {
    total += it.chance
    likeliest = max(likeliest, it.chance)
  }

  var span = Span { unusual: total - likeliest, low: F64.infinity(), high: 0.0 }
  for it in @outcomes {
    if it.chance < span.unusual * 1e-6 { continue }
    span.low = min(span.low, it.amount.mean)
    span.high = max(span.high, it.amount.mean)
  }

  span
}

// Each bin keeps the chance, the mean and the variance of all that's added to it.
type Bins { low: F64, width: F64, merged: List<Outcome> }

fn Bins.new(low: F64, high: F64, count: Int) -> Bins {
  empty = Outcome { chance: 0.0, amount: Estimate {} }
  Bins { low, width: max(high - low, 1.0), merged: List.filled(count, empty) }
}

fn Bins.add(edit self, chance: F64, amount: Estimate) {
  // The lower bins are narrower, so that a rare large gift doesn't blur the small ones.
  place = (max(amount.mean - @low, 0.0) / @width).sqrt()
  edit bin = @merged[(place * F64(@merged.size)).to_int_clamped(0, @merged.size - 1)]
  bin.chance += chance
  (share, gap) = (chance / bin.chance, amount.mean - bin.amount.mean)
  bin.amount.mean += share * gap
  bin.amount.variance =
    (1.0 - share) * (bin.amount.variance + share * gap * gap) + share * amount.variance
}

pub fn Odds.shifted(self, by: Estimate) -> Odds {
  Odds { outcomes: @outcomes.map(it => Outcome { ..it, amount: it.amount.plus(by) }) }
}

// Totals are whole numbers, so the line is drawn halfway between one short and enough.
pub fn Odds.chance_of_reaching(self, target: Int) -> F64 {
  1.0 - @outcomes.sum(it => it.chance * (1.0 - it.amount.chance_of_reaching(F64(target) - 0.5)))
}

// The most, from `low` to `high`, that's reached with at least this chance.
pub fn Odds.reached_with(self, chance: F64, low: Int, high: Int) -> Int {
  require 0 <= low <= high
  claim low <= result <= high
  claim (result == high) == (low == high or @chance_of_reaching(high) >= chance)

  if @chance_of_reaching(high) >= chance { return high }
  var reached = low, missed = high
  while missed - reached > 1 {
    middle = reached + (missed - reached) / 2
    if @chance_of_reaching(middle) >= chance { reached = middle } else { missed = middle }
  }

  reached
}

// How far it falls short of the target on average, where passing the target counts as zero.
pub fn Odds.mean_shortfall(self, target: Int) -> F64 {
  @outcomes.sum(it => it.chance * it.amount.mean_shortfall(F64(target)))
}
