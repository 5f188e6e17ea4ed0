import random
import ./fixtures { pick }

test "with no steps, just the channels with over twice the nearby median are noisy" (seed: u16) {
  var rng = random.new(seed), noises = List<F64?>()
  (count, reach) = pick(edit rng, [(5, 24), (95, 24), (96, 32), (200, 32)])

  // Half are at the lowest level, so one neighbor more or less often moves the median.
  for _ in 0..count { noises.push(pick(edit rng, [1.0, 1.0, 1.0, 2.0, 2.01, 2.7])) }
  for channel, is_noisy in find(noises) {
    nearby = noises[max(channel - reach, 0)..min(channel + reach + 1, count)]
    below = nearby.count(
      known => (noises[channel], known) is (some(own), some(other)) and own > 2.0 * other
    )

    // The higher levels are alike, and aren't noisy if most of the band has them.
    is_mostly_high = 2 * noises.count(known => known != 1.0) > count
    expect is_noisy == (2 * below >= nearby.size and not is_mostly_high)
  }
}

test "a raised stretch is gain if its edges are gentle, or it's over a third of the band" {
  (width, noise, expected) = each((100, 2.71, 100), (100, 2.7, 0), (101, 8.0, 0))
  start = each(0, 80, 300 - width)
  var noises = List<F64?>.filled(300, 1.0)
  for channel in start..start + width { noises[channel] = noise }
  expect find(noises).count(is_noisy => is_noisy) == expected
}
