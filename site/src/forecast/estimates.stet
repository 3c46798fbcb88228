// An uncertain amount that's taken to follow a normal curve. That suits a sum of many small parts,
// and odds.stet is for the others.

pub data Estimate { mean: F64 = 0.0, variance: F64 = 0.0 }

// The sum of two amounts that vary independently.
pub fn Estimate.plus(self, other: Estimate) -> Estimate {
  Estimate { mean: @mean + other.mean, variance: @variance + other.variance }
}

pub fn Estimate.times(self, factor: F64) -> Estimate {
  Estimate { mean: @mean * factor, variance: @variance * factor * factor }
}

// The amount is all but sure to be at least this.
pub fn Estimate.least(self) -> F64 { @mean - 4.0 * @variance.sqrt() }

pub fn Estimate.chance_of_reaching(self, target: F64) -> F64 {
  if @variance == 0.0 {
    return if @mean >= target { 1.0 } else { 0.0 }
  }

  0.5 * ((target - @mean) / (2.0 * @variance).sqrt()).erfc()
}

const root_of_two_pi = 2.5066282746310002

// How far it falls short of the target on average, where passing the target counts as zero.
pub fn Estimate.mean_shortfall(self, target: F64) -> F64 {
  gap = target - @mean
  if @variance == 0.0 { return max(gap, 0.0) }
  gap * (1.0 - @chance_of_reaching(target))
    + @variance.sqrt() * (-gap * gap / (2.0 * @variance)).exp() / root_of_two_pi
}
