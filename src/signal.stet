// Puts channels on one scale, whatever their gain and however their baseline drifts.
import math

// Levels are integers, so that sums of them are exact, and the same in any order.
pub const levels_per_sigma = 64

// A channel's power above its baseline.
pub data Signal {
  levels: List<i16>,
  noise: F64,       // The standard deviation, in the recording's units.
  background: F64,  // The same, but without a bright pulse even in a short recording.
  gross: F64,       // The background, but with pulses counted in if they're frequent.
  peak: F64,        // The largest swing either way, in units of the background.
  peak_time: Size,
}

// The power above the baseline, in units of the background. There's none outside the recording.
pub fn Signal.height(self, time: Int) -> F64 {
  level = @levels.get(time) else return 0.0
  F64(level) / F64(levels_per_sigma) * @noise / @background
}

// The time of the highest level outside the pulse that has the peak, if there's anything outside
// it.
pub fn Signal.second_peak_time(self) -> Size? {
  var start = @peak_time, end = @peak_time + 1
  while @height(start - 1) > 0.0 { start -= 1 }
  while @height(end) > 0.0 { end += 1 }

  at = try (@levels[..start] + @levels[end..]).find_max_by(level => level)
  if at < start { at } else { at + end - start }
}

// For each stretch above the baseline that passes this height, the time of its highest level.
pub fn Signal.swing_times(self, least_height: F64) -> List<Size> {
  var times = List<Size>(), top: Size? = none
  for time in 0..=@levels.size {
    height = @height(time)
    if height > (top.map(at => @height(at)) else least_height) { top = time }
    if height <= 0.0 and top.take() is some(at) { times.push(at) }
  }

  times
}

// A bright pulse has to be left out of a channel's baseline and noise. That's done a chunk at a
// time, because dropping single samples of skewed or coarsely rounded noise would leave every
// channel the same small error, which adds up to false detections.
fn measure_chunks(samples: [F64], measure: fn([F64]) -> F64) -> List<F64> {
  measure_parts(samples, (samples.size / enough_chunks).clamp(least_chunk, 128), measure)
}

// With fewer, whether a pulse is left out would depend on whether it straddles two chunks.
const enough_chunks = 16
const least_chunk = 16

// Splits the samples into nearly equal parts of at least `size`, or just one, and measures each.
fn measure_parts(samples: [F64], size: Size, measure: fn([F64]) -> F64) -> List<F64> {
  require size > 0

  count = max(samples.size / size, 1)

  // Rounding to the nearest keeps the middle parts centered, which matters on a slope.
  edges = List.filled_by(count + 1, index => (index * samples.size + count / 2) / count)
  List.filled_by(count, index => measure(samples[edges[index]..edges[index + 1]]))
}

fn mean(values: [F64]) -> F64 { math.sum(values) / F64(values.size) }
fn mean_square(values: [F64]) -> F64 { math.dot(values, values) / F64(values.size) }

// The mean of the middle half of the chunks.
fn typical_power(block: [F64]) -> F64 {
  means = measure_chunks(block, mean).sorted()
  mean(means[means.size / 4..means.size - means.size / 4])
}

fn upper_quartile(values: [F64]) -> F64 { values.sorted()[(values.size - 1) * 3 / 4] }

// Leaves out the chunks that have over twice the variance of the upper quartile.
fn typical_deviation(residuals: [F64]) -> F64 {
  var variances = measure_chunks(residuals, mean_square).sorted()
  quartile = upper_quartile(variances)
  if variances.size >= enough_chunks and quartile > 0.0 {
    variances.retain(variance => variance <= 2.0 * quartile)
  }

  mean(variances).sqrt()
}

// The baseline is made of straight lines, through a knot at the middle of each block.
fn subtract_baseline(edit power: [F64], knots: [F64]) {
  count = knots.size
  blocks_per_sample = F64(count) / F64(power.size)
  for time in 0..power.size {
    position = (F64(time) + 0.5) * blocks_per_sample - 0.5

    // The outermost lines carry on to the ends of the recording.
    left = position.to_int_clamped(0, max(count - 2, 0))
    right = min(left + 1, count - 1)
    power[time] -= knots[left] + (knots[right] - knots[left]) * (position - F64(left))
  }
}

data Measures {
  knots: List<F64>,
  noise: F64,
  downward_noise: F64,  // What the noise would be if it were like the samples below the baseline.
}

fn Measures.of(take power: List<F64>, block_size: Size) -> Measures {
  knots = measure_parts(power, block_size, typical_power)
  subtract_baseline(edit power, knots)
  below = math.sum_of(power, sample => if sample < 0.0 { sample * sample } else { 0.0 })
  downward_noise = (below / F64(power.count(sample => sample < 0.0))).sqrt()
  Measures { knots, noise: typical_deviation(power), downward_noise }
}

fn median(values: [F64]) -> F64 { values.sorted()[values.size / 2] }

// A short chunk is bright if it has this many times the variance of the upper quartile. That takes
// one sample of 10 standard deviations, which even skewed noise hardly ever gives.
const bright_ratio = 6.0

// Returns whether each chunk of the least size has a bright pulse or dip in it.
fn find_bright_chunks(take power: List<F64>, block_size: Size) -> List<Bool> {
  knots = measure_parts(power, block_size, block => median(measure_parts(block, least_chunk, mean)))
  subtract_baseline(edit power, knots)
  variances = power.chunks(least_chunk).map(mean_square)
  quartile = upper_quartile(variances)
  variances.map(variance => quartile > 0.0 and variance > bright_ratio * quartile)
}

// Pulses that fall in many chunks can't be left out a chunk at a time. This writes a quiet stretch
// from nearby over each one. Returns none if there's no more than one narrow pulse would give.
fn patched(power: [F64], block_size: Size) -> List<F64>? {
  if power.is_empty() { return none }
  is_bright = find_bright_chunks(power, block_size)
  if is_bright.count(bright => bright) <= 2 { return none }
  written_over(power, is_bright, least_chunk)
}

// Replaces each bright chunk of this size. A wide pulse takes one quiet chunk after another, going
// back from it, so that none counts often.
fn written_over(power: [F64], is_bright: [Bool], size: Size) -> List<F64> {
  sources = List.filled_by(power.size / size, chunk => chunk).filter(chunk => not is_bright[chunk])
  var quiet = copy power, passed = 0, next = 0
  for chunk in 0..is_bright.size {
    if not is_bright[chunk] {
      next = passed
      passed += 1
      continue
    }

    source = sources[next.abs()]
    next -= 1
    for time in chunk * size..min((chunk + 1) * size, power.size) {
      quiet[time] = power[source * size + time % size]
    }
  }

  quiet
}

// Returns whether each sample, or one beside it, is four standard deviations above the rest.
fn find_bright_samples(take power: List<F64>, block_size: Size) -> List<Bool> {
  // Noise that's coarsely rounded may leave its baseline only now and then, by one step.
  steps = List.filled_by(power.size - 1, time => (power[time + 1] - power[time]).abs())
  rounding = 1.5 * (steps.filter(step => step > 0.0).min() else 0.0)

  knots = measure_parts(power, block_size, median)
  subtract_baseline(edit power, knots)

  // The limit starts low, so that it settles below the pulses.
  var limit = 4.0 * median(power.map(sample => sample.abs())), is_bright = List<Bool>()
  for _ in 0..5 {
    is_bright = List.filled_by(power.size, time => {
      power[max(time - 1, 0)..min(time + 2, power.size)].any(
        sample => sample > max(limit, rounding)
      )
    })

    var rest = List<F64>()
    for time, sample in power {
      if not is_bright[time] { rest.push(sample) }
    }

    middle = mean(rest)
    limit = middle + 4.0 * mean_square(rest.map(sample => sample - middle)).sqrt()
  }

  is_bright
}

// A fast train has to be told from skewed noise, which doesn't lose this much with its tail.
const train_ratio = 1.5

// A fast train falls in too many chunks for them to be left out, so this measures the samples
// between its pulses. Returns none if there's no such train, going by what was measured with it
// left in.
fn between_fast_pulses(power: [F64], block_size: Size, with_them: Measures) -> Measures? {
  if power.size < enough_chunks * least_chunk { return none }

  // Pulses add little to the swings below the baseline, which quickly rules out most channels.
  if with_them.downward_noise > 0.75 * with_them.noise { return none }

  is_bright = find_bright_samples(power, block_size)
  if 4 * is_bright.count(bright => bright) > power.size { return none }

  between = Measures.of(written_over(power, is_bright, 1), block_size)
  if 0.0 < train_ratio * between.noise < with_them.noise { between } else { none }
}

// A recording with too few chunks keeps its pulses in its noise, so a bright one would pass for
// interference. This measures such a recording with the samples around its highest one cut out.
// Returns none if it's longer, if they're too many to be a pulse, or if the rest are flat.
fn short_background(power: [F64], block_size: Size) -> F64? {
  if power.size >= enough_chunks * least_chunk { return none }
  top = try power.find_max_by(sample => sample)
  middle = median(power)
  var start = top, end = top + 1
  while start > 0 and power[start - 1] > middle { start -= 1 }
  while end < power.size and power[end] > middle { end += 1 }
  if end - start > power.size / 4 { return none }

  background = Measures.of(power[..start] + power[end..], block_size).noise
  if background > 0.0 { background } else { none }
}

// Returns none if the power, which has to be finite, never leaves its baseline.
pub fn Signal.of(take power: List<F64>, block_size: Size) -> Signal? {
  without_pulse = short_background(power, block_size)
  var measures = Measures.of(power, block_size)
  gross = without_pulse else measures.noise
  if patched(power, block_size) is some(quiet) { measures = Measures.of(quiet, block_size) }
  if between_fast_pulses(power, block_size, measures) is some(between) { measures = between }
  noise = measures.noise
  if not (noise > 0.0) { return none }

  subtract_baseline(edit power, measures.knots)
  background = without_pulse else noise
  peak_time = try power.find_max_by(sample => sample.abs())

  // A level saturates at 512 standard deviations.
  scale = F64(levels_per_sigma) / noise
  levels = power.map(sample => i16((sample * scale).round().to_int_clamped(-32_767, 32_767)))
  peak = power[peak_time].abs() / background
  Signal { levels, noise, background, gross, peak, peak_time }
}
