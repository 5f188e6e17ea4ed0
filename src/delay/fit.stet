// Finds the multiple of some weights that fits their samples best, by least squares.

pub data Fit {
  matched: F64 = 0.0,  // The total of the samples, each times its weight.
  norm: F64 = 0.0,     // The variance of that total, if a sample's is 1.
}

// Adds `count` samples that have this total, and each have this weight.
pub fn Fit.add(edit self, total: F64, weight: F64 = 1.0, count: F64 = 1.0) {
  @matched += weight * total
  @norm += weight * weight * count
}

// With weights of 1, this is the samples' mean.
pub fn Fit.multiple(self) -> F64 {
  if @norm > 0.0 { @matched / @norm } else { 0.0 }
}

// The square of the fit's ratio, less what noise would give. `variance` is that of one sample.
pub fn Fit.energy(self, variance: F64 = 1.0) -> F64 {
  if @norm > 0.0 { @matched * @multiple() / variance - 1.0 } else { 0.0 }
}
