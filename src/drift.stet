// Looks for a delay among channels that are partly blanked. A blank's edges mustn't pass for a
// pulse's, so two times are compared only in the channels that have both.
import math

// The sums over those channels at one of the two times. The tilt weighs each by its position.
data Sums { total: F64 = 0.0, tilt: F64 = 0.0 }

fn Sums.add(edit self, position: Size, height: F64) {
  @total += height
  @tilt += F64(position) * height
}

// What a height at the other time is multiplied by.
fn Sums.about(self, position: Size) -> F64 { @tilt - F64(position) * @total }

// Whether the power moves to later positions from each time to `step` after it, by this many times
// what noise would give. Profiles are in standard deviations, with none where they're blanked.
pub fn is_clear(profiles: [List<F64?>], step: Size, deviations: F64) -> Bool {
  size = profiles.first()?.size else return false
  var drift = 0.0, gains = List.filled(profiles.size, List.filled(size, 0.0))
  for at in 0..size - step {
    var early = Sums {}, late = Sums {}
    for position, profile in profiles {
      (some(first), some(second)) = (profile[at], profile[at + step]) else continue
      early.add(position, first)
      late.add(position, second)
    }

    // With no delay the tilt is in proportion to the total, and the terms cancel.
    drift += early.total * late.tilt - late.total * early.tilt
    for position, profile in profiles {
      if profile[at] is none or profile[at + step] is none { continue }
      gains[position][at] += late.about(position)
      gains[position][at + step] -= early.about(position)
    }
  }

  drift > deviations * math.sum_of(gains, row => math.dot(row, row)).sqrt()
}
