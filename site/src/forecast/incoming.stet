// What the gifts that are still to come will bring one offer. A group that gives often adds to a
// curve, and the others' gifts are counted out.
import ./estimates { Estimate }
import ./odds { Arrival, Odds, Ruler }

// From this many gifts or people on, a group's total is close to a normal curve.
const many = 100.0

// The largest share of a group's gifts that's taken to come in pairs. The rest come singly, or an
// odd number of gifts would have no chance. It has to be below 1, but its exact value matters
// little.
const most_paired = 0.75

// Each of `tries` is some people, and the chance that one of them gives.
pub type Incoming { curve: Estimate, arrivals: List<Arrival> = [], tries: List<(Int, F64)> = [] }

pub fn Incoming.new(confirmed: Int) -> Incoming {
  Incoming { curve: Estimate { mean: F64(confirmed) } }
}

// What some gifts are due, if each is as likely to be due any of `dues`. `coming` is the rate of a
// Poisson process, so the count and the sizes of gifts add to its variance.
pub fn match_due(dues: [Int], coming: Estimate) -> Estimate {
  mean = F64(dues.sum()) / F64(dues.size)
  mean_square = dues.sum(due => F64(due) * F64(due)) / F64(dues.size)
  Estimate {
    mean: coming.mean * mean,
    variance: coming.mean * mean_square + coming.variance * mean * mean,
  }
}

pub fn Incoming.add_gifts(edit self, dues: [Int], coming: Estimate) {
  var chances = Map<Int, F64>()
  matched = dues.filter(due => due > 0)
  for due in matched { chances.get_or_insert(due, 0.0) += 1.0 / F64(matched.size) }
  count = coming.times(F64(matched.size) / F64(dues.size))
  if count.mean == 0.0 { return }
  if count.mean >= many {
    @curve = @curve.plus(match_due(dues, coming))
    return
  }

  // An uncertain turnout spreads the count just as it would if some gifts came in pairs. That keeps
  // the amounts exact. What pairs can't account for goes to the curve.
  paired = min(count.variance, most_paired * count.mean)
  for due, chance in chances {
    @arrivals.push(Arrival { expected: chance * (count.mean - paired), amount: due })
    for other, its_chance in chances {
      @arrivals.push(Arrival { expected: chance * its_chance * paired / 2.0, amount: due + other })
    }
  }

  mean = F64(matched.sum()) / F64(matched.size)
  @curve.variance += (count.variance - paired) * mean * mean
}

// Some of the coming gifts will be from people who have been counted already.
pub fn new_people(people: Int, counted: Int, coming: Estimate) -> Estimate {
  uncounted = F64(people - counted)
  chance_of_no_gift = (-coming.mean / F64(people)).exp()
  people_per_gift = uncounted / F64(people) * chance_of_no_gift
  Estimate {
    mean: uncounted * (1.0 - chance_of_no_gift),
    variance: uncounted * chance_of_no_gift * (1.0 - chance_of_no_gift)
      + coming.variance * people_per_gift * people_per_gift,
  }
}

pub fn Incoming.add_people(edit self, people: Int, counted: Int, coming: Estimate) {
  givers = new_people(people, counted, coming)
  if givers.mean == 0.0 { return }
  if givers.mean >= many {
    @curve = @curve.plus(givers)
    return
  }

  // The tries leave out the uncertain turnout, which goes to the curve.
  chance = givers.mean / F64(people - counted)
  @tries.push((people - counted, chance))
  @curve.variance += max(givers.variance - givers.mean * (1.0 - chance), 0.0)
}

// The odds of the whole total, with what's `pending`, as far as `goal`.
pub fn Incoming.odds(self, pending: Odds, goal: Int, bins: Int) -> Odds {
  ruler = Ruler { enough: F64(goal) - @curve.least(), bins }
  var counted = pending.plus(Odds.of_arrivals(@arrivals, ruler), ruler)
  for (people, chance) in @tries {
    counted = counted.plus(Odds.of_tries(people, chance, 1, ruler), ruler)
  }

  counted.shifted(@curve)
}
