// The total that an offer's confirmed, pending and coming gifts will bring it. A group that gives
// often adds to a curve, and the others' gifts are counted out.
import ./estimates { Estimate }
import ./odds { Arrival, Odds, Ruler }

// How finely a total is worked out. A chance or a middle outcome needs `fine`, and an average only
// `rough`. A sketch counts nothing out, so it's far quicker, but is poor for a few large gifts.
pub table Precision | bins: Int? {
  sketch            | none
  rough             | 8
  fine              | 32
}

// From this many gifts or people on, a group's total is close to a normal curve.
const many = 100.0

// The largest share of a group's gifts that's taken to come in pairs. The rest come singly, or an
// odd number of gifts would have no chance. It has to be below 1, but its exact value matters
// little.
const most_paired = 0.75

// Pending payments. `counts` has how many there are, by what each would add to the total.
pub data Payments { failure_rate: F64, counts: Map<Int, Int> = Map() }

pub fn Payments.add(edit self, count: Int, worth: Int) { @counts.get_or_insert(worth, 0) += count }

fn Payments.curve(self) -> Estimate {
  var total = Estimate {}
  for worth, count in @counts {
    clearing = Estimate {
      mean: F64(count) * (1.0 - @failure_rate),
      variance: F64(count) * @failure_rate * (1.0 - @failure_rate),
    }

    total = total.plus(clearing.times(F64(worth)))
  }

  total
}

fn Payments.odds(self, ruler: Ruler) -> Odds {
  var total = odds.nothing
  for worth, count in @counts {
    total = total.plus(Odds.of_tries(count, 1.0 - @failure_rate, worth, ruler), ruler)
  }

  total
}

// The total is the sum of the curve and the three parts that are counted out. It's only followed as
// far as `goal`.
pub type Incoming {
  goal: Int,
  precision: Precision,
  pub readonly curve: Estimate,
  pending: Odds = odds.nothing,
  arrivals: List<Arrival> = [],
  // Each is some people, and the chance that one of them gives.
  tries: List<(Int, F64)> = [],
}

pub fn Incoming.new(
  goal: Int,
  confirmed: Int,
  pending: Payments,
  precision: Precision,
) -> Incoming {
  curve = Estimate { mean: F64(confirmed) }
  bins = precision.bins else return Incoming { goal, precision, curve: pending.curve().plus(curve) }
  ruler = Ruler { enough: F64(goal - confirmed), bins }
  Incoming { goal, precision, curve, pending: pending.odds(ruler) }
}

fn Incoming.suits_a_curve(self, count: Estimate) -> Bool {
  @precision == :sketch or count.mean >= many
}

// What some gifts are due, if each is as likely to be due any of `dues`. `coming` is the rate of a
// Poisson process, so the count and the sizes of gifts add to its variance.
fn match_due(dues: [Int], coming: Estimate) -> Estimate {
  mean = F64(dues.sum()) / F64(dues.size)
  mean_square = dues.sum(due => F64(due) * F64(due)) / F64(dues.size)
  Estimate {
    mean: coming.mean * mean,
    variance: coming.mean * mean_square + coming.variance * mean * mean,
  }
}

pub fn Incoming.add_gifts(edit self, dues: [Int], coming: Estimate) {
  count = coming.times(F64(dues.count(due => due > 0)) / F64(dues.size))
  if count.mean == 0.0 { return }
  if @suits_a_curve(count) {
    @curve = @curve.plus(match_due(dues, coming))
    return
  }

  var chances = Map<Int, F64>()
  matched = dues.filter(due => due > 0)
  for due in matched { chances.get_or_insert(due, 0.0) += 1.0 / F64(matched.size) }

  // An uncertain turnout spreads the count just as it would if some gifts came in pairs. That keeps
  // the amounts exact. What pairs can't account for goes to the curve.
  paired = min(count.variance, most_paired * count.mean)
  for due, chance in chances {
    @arrivals.push(Arrival { expected: chance * (count.mean - paired), amount: due })
    for other, its_chance in chances {
      @arrivals.push(Arrival { expected: chance * its_chance * paired / 2.0, amount: due + other })
    }
  }

  mean = F64(matched.sum()) / F64(matched.size)
  @curve.variance += (count.variance - paired) * mean * mean
}

// Some of the coming gifts will be from people who have been counted already.
fn new_people(people: Int, counted: Int, coming: Estimate) -> Estimate {
  uncounted = F64(people - counted)
  chance_of_no_gift = (-coming.mean / F64(people)).exp()
  people_per_gift = uncounted / F64(people) * chance_of_no_gift
  Estimate {
    mean: uncounted * (1.0 - chance_of_no_gift),
    variance: uncounted * chance_of_no_gift * (1.0 - chance_of_no_gift)
      + coming.variance * people_per_gift * people_per_gift,
  }
}

pub fn Incoming.add_people(edit self, people: Int, counted: Int, coming: Estimate) {
  givers = new_people(people, counted, coming)
  if givers.mean == 0.0 { return }
  if @suits_a_curve(givers) {
    @curve = @curve.plus(givers)
    return
  }

  // The tries leave out the uncertain turnout, which goes to the curve.
  chance = givers.mean / F64(people - counted)
  @tries.push((people - counted, chance))
  @curve.variance += max(givers.variance - givers.mean * (1.0 - chance), 0.0)
}

pub fn Incoming.odds(self) -> Odds {
  bins = @precision.bins else return odds.nothing.shifted(@curve)
  ruler = Ruler { enough: F64(@goal) - @curve.least(), bins }
  var counted = @pending.plus(Odds.of_arrivals(@arrivals, ruler), ruler)
  for (people, chance) in @tries {
    counted = counted.plus(Odds.of_tries(people, chance, 1, ruler), ruler)
  }

  counted.shifted(@curve)
}
