// An uncertain amount. It's taken to follow a logistic curve, which is close to the normal one and
// has simple formulas.

pub data Estimate { mean: F64 = 0.0, variance: F64 = 0.0 }

// The sum of two amounts that vary independently.
pub fn Estimate.plus(self, other: Estimate) -> Estimate {
  Estimate { mean: @mean + other.mean, variance: @variance + other.variance }
}

pub fn Estimate.times(self, factor: F64) -> Estimate {
  Estimate { mean: @mean * factor, variance: @variance * factor * factor }
}

// A logistic curve's scale is its standard deviation times √3 / π.
fn Estimate.scale(self) -> F64 { @variance.sqrt() * 0.5513 }

// The amount is within this distance of its mean eight times in ten.
pub fn Estimate.margin(self) -> F64 { @scale() * (9.0).ln() }

pub fn Estimate.chance_of_reaching(self, target: F64) -> F64 {
  if @variance == 0.0 {
    return if @mean >= target { 1.0 } else { 0.0 }
  }

  1.0 / (1.0 + ((target - @mean) / @scale()).exp())
}

// How far it falls short of the target on average, where passing the target counts as zero.
pub fn Estimate.mean_shortfall(self, target: F64) -> F64 {
  gap = target - @mean
  if @variance == 0.0 { return max(gap, 0.0) }
  max(gap, 0.0) + @scale() * (1.0 + (-gap.abs() / @scale()).exp()).ln()
}
