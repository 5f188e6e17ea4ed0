// Puts channels on one scale, whatever their gain and however their baseline drifts.
import math

// Levels are integers, so that sums of them are exact, and the same in any order.
pub const levels_per_sigma = 64

// A channel's power above its baseline.
pub data Signal {
  levels: List<i16>,
  noise: F64,       // The standard deviation, in the recording's units.
  background: F64,  // The same, but without a bright pulse even in a short recording.
  peak: F64,        // The largest swing either way, in units of the background.
  peak_time: Size,
}

// The power above the baseline, in units of the background. There's none outside the recording.
pub fn Signal.height(self, time: Int) -> F64 {
  level = @levels.get(time) else return 0.0
  F64(level) / F64(levels_per_sigma) * @noise / @background
}

// The time of the highest level outside the pulse that has the peak, if there's anything outside
// it.
pub fn Signal.second_peak_time(self) -> Size? {
  var start = @peak_time, end = @peak_time + 1
  while @height(start - 1) > 0.0 { start -= 1 }
  while @height(end) > 0.0 { end += 1 }

  at = try (@levels[..start] + @levels[end..]).find_max_by(level => level)
  if at < start { at } else { at + end - start }
}

// A bright pulse has to be left out of a channel's baseline and noise. That's done a chunk at a
// time, because dropping single samples of skewed or coarsely rounded noise would leave every
// channel the same small error, which adds up to false detections.
fn measure_chunks(samples: [F64], measure: fn([F64]) -> F64) -> List<F64> {
  measure_parts(samples, (samples.size / enough_chunks).clamp(least_chunk, 128), measure)
}

// With fewer, whether a pulse is left out would depend on whether it straddles two chunks.
const enough_chunks = 16
const least_chunk = 16

// Splits the samples into nearly equal parts of at least `size`, or just one, and measures each.
fn measure_parts(samples: [F64], size: Size, measure: fn([F64]) -> F64) -> List<F64> {
  require size > 0

  count = max(samples.size / size, 1)

  // Rounding to the nearest keeps the middle parts centered, which matters on a slope.
  edges = List.filled_by(count + 1, index => (index * samples.size + count / 2) / count)
  List.filled_by(count, index => measure(samples[edges[index]..edges[index + 1]]))
}

fn mean(values: [F64]) -> F64 { math.sum(values) / F64(values.size) }
fn mean_square(values: [F64]) -> F64 { math.dot(values, values) / F64(values.size) }

// The mean of the middle half of the chunks.
fn typical_power(block: [F64]) -> F64 {
  means = measure_chunks(block, mean).sorted()
  mean(means[means.size / 4..means.size - means.size / 4])
}

// Leaves out the chunks that have over twice the variance of the upper quartile.
fn typical_deviation(residuals: [F64]) -> F64 {
  var variances = measure_chunks(residuals, mean_square).sorted()
  quartile = variances[(variances.size - 1) * 3 / 4]
  if variances.size >= enough_chunks and quartile > 0.0 {
    variances.retain(variance => variance <= 2.0 * quartile)
  }

  mean(variances).sqrt()
}

// The baseline is made of straight lines, through the typical power at the middle of each block.
fn subtract_baseline(edit power: [F64], block_size: Size) {
  knots = measure_parts(power, block_size, typical_power)
  count = knots.size
  blocks_per_sample = F64(count) / F64(power.size)
  for time in 0..power.size {
    position = (F64(time) + 0.5) * blocks_per_sample - 0.5

    // The outermost lines carry on to the ends of the recording.
    left = position.to_int_clamped(0, max(count - 2, 0))
    right = min(left + 1, count - 1)
    power[time] -= knots[left] + (knots[right] - knots[left]) * (position - F64(left))
  }
}

// A recording with too few chunks keeps its pulses in its noise, so a bright one would pass for
// interference. This measures such a recording with the samples around its highest one cut out.
// Returns none if it's longer, if they're too many to be a pulse, or if the rest are flat.
fn short_background(power: [F64], block_size: Size) -> F64? {
  if power.size >= enough_chunks * least_chunk { return none }
  top = try power.find_max_by(sample => sample)
  median = power.sorted()[power.size / 2]
  var start = top, end = top + 1
  while start > 0 and power[start - 1] > median { start -= 1 }
  while end < power.size and power[end] > median { end += 1 }
  if end - start > power.size / 4 { return none }

  var rest = power[..start] + power[end..]
  subtract_baseline(edit rest, block_size)
  background = typical_deviation(rest)
  if background > 0.0 { background } else { none }
}

// Returns none if the power, which has to be finite, never leaves its baseline.
pub fn Signal.of(take power: List<F64>, block_size: Size) -> Signal? {
  without_pulse = short_background(power, block_size)
  subtract_baseline(edit power, block_size)
  noise = typical_deviation(power)
  if not (noise > 0.0) { return none }

  background = without_pulse else noise
  peak_time = try power.find_max_by(sample => sample.abs())

  // A level saturates at 512 standard deviations.
  scale = F64(levels_per_sigma) / noise
  levels = power.map(sample => i16((sample * scale).round().to_int_clamped(-32_767, 32_767)))
  Signal { levels, noise, background, peak: power[peak_time].abs() / background, peak_time }
}
