// Puts channels on one scale, whatever their gain and however their baseline drifts.
import math
import ./baseline { Baseline, Blocks }
import ./blank { Blanks, no_blanks }
import ./fill
import ./time_set { TimeSet, no_times }

// Levels are integers, so that sums of them are exact, and the same in any order.
pub const levels_per_sigma = 64

// The standard deviation and the variance of one sample of noise, in levels.
pub const sigma = F64(levels_per_sigma)
pub const sample_variance = levels_per_sigma * levels_per_sigma

// A channel's power above its baseline. A sample that's blanked or filled has a level of 0, and no
// part in the rest.
pub data Signal {
  levels: List<i16>,
  noise: F64,       // The standard deviation, in the recording's units.
  background: F64,  // The same, but without a bright pulse even in a short recording.
  gross: F64,       // The background, but with pulses counted in if they're frequent.
  peak: F64,        // The largest swing either way, in units of the background.
  peak_time: Size,
  blanks: Blanks = no_blanks,
  unknown: TimeSet = no_times,  // The samples that weren't measured, being blanked or filled.
  baseline: Baseline = baseline.flat,
  page_tops: List<i16> = [],  // The highest level in each page, if that's known.
}

const page_size = 128

// Whether there's a level for each of a channel's samples, and it's 0 for those that are blanked.
pub spec fn Signal.has_levels_for(self, length: Int) -> Bool {
  @levels.size == length and @blanks.are_zero_in(@levels)
}

// The power above the baseline, in units of the background. There's none outside the recording.
pub fn Signal.height(self, time: Int) -> F64 {
  level = @levels.get(time) else return 0.0
  F64(level) / sigma * @noise / @background
}

// The height, or none if the sample is blanked or filled.
pub fn Signal.known_height(self, time: Int) -> F64? {
  if @unknown.has(time) { none } else { @height(time) }
}

// Counts up to `most` samples, from this time on in a direction, that are known and are
// clearly under a positive height. It's much quicker than asking for each one's.
pub fn Signal.low_run(self, from: Int, direction: Int, most: Size, height: F64) -> Size {
  low = (height * sigma * @background / @noise).to_int_clamped(1, 32_768) - 1
  run = min(@unknown.next(from, direction).map(time => (time - from).abs()) else most, most)
  var passed = 0
  while passed < run {
    time = from + direction * passed
    if not (0 <= time < @levels.size) {
      // There's nothing before the recording, or after it.
      ahead = if direction > 0 { -time } else { time + 1 - @levels.size }
      passed = if ahead > 0 { passed + ahead } else { run }
    } else if @page_tops.get(time / page_size) is some(top) and top <= low {
      passed += if direction > 0 { page_size - time % page_size } else { time % page_size + 1 }
    } else if @levels[time] <= low {
      passed += 1
    } else {
      break
    }
  }

  min(passed, run)
}

// The time of the highest level outside the pulse that has the peak, if there's anything outside
// it.
pub fn Signal.second_peak_time(self) -> Size? {
  var start = @peak_time, end = @peak_time + 1
  while @height(start - 1) > 0.0 { start -= 1 }
  while @height(end) > 0.0 { end += 1 }

  at = try (@levels[..start] + @levels[end..]).find_max_by(level => level)
  if at < start { at } else { at + end - start }
}

// For each stretch above the baseline that passes this height, the time of its highest level. A
// `sign` of -1 finds dips instead.
pub fn Signal.swing_times(self, least_height: F64, sign: F64 = 1.0) -> List<Size> {
  var times = List<Size>(), top: Size? = none
  var time = 0
  while time <= @levels.size {
    height = sign * @height(time)
    if height > (top.map(at => sign * @height(at)) else least_height) { top = time }
    if height <= 0.0 and top.take() is some(at) { times.push(at) }

    time += 1
    if top is none and sign > 0.0 { time += @low_run(time, 1, @levels.size, least_height) }
  }

  times
}

// A bright pulse has to be left out of a channel's baseline and noise. That's done a chunk at a
// time, because dropping single samples of skewed or coarsely rounded noise would leave every
// channel the same small error, which adds up to false detections.
fn measure_chunks(samples: [F64], measure: fn([F64]) -> F64) -> List<F64> {
  measure_parts(samples, (samples.size / enough_chunks).clamp(least_chunk, 128), measure)
}

// With fewer, whether a pulse is left out would depend on whether it straddles two chunks.
const enough_chunks = 16
const least_chunk = 16

// Splits the samples into nearly equal parts of at least `size`, or just one, and measures each.
fn measure_parts(samples: [F64], size: Size, measure: fn([F64]) -> F64) -> List<F64> {
  require size > 0

  count = max(samples.size / size, 1)
  edges = baseline.even_edges(samples.size, count)
  List.filled_by(count, index => measure(samples[edges[index]..edges[index + 1]]))
}

fn mean(values: [F64]) -> F64 { math.sum(values) / F64(values.size) }
fn mean_square(values: [F64]) -> F64 { math.dot(values, values) / F64(values.size) }

// The mean of the middle half of the chunks.
fn typical_power(block: [F64]) -> F64 {
  means = measure_chunks(block, mean).sorted()
  mean(means[means.size / 4..means.size - means.size / 4])
}

fn upper_quartile(values: [F64]) -> F64 { values.sorted()[(values.size - 1) * 3 / 4] }

// Leaves out the chunks that have over twice the variance of the upper quartile.
fn typical_deviation(residuals: [F64]) -> F64 {
  var variances = measure_chunks(residuals, mean_square).sorted()
  quartile = upper_quartile(variances)
  if variances.size >= enough_chunks and quartile > 0.0 {
    variances.retain(variance => variance <= 2.0 * quartile)
  }

  mean(variances).sqrt()
}

data Measures {
  baseline: Baseline,
  noise: F64,
  downward_noise: F64,  // What the noise would be if it were like the samples below the baseline.
}

fn Measures.of(take power: List<F64>, blocks: Blocks) -> Measures {
  level = blocks.baseline(power, typical_power)
  blocks.subtract(edit power, level)
  below = math.sum_of(power, sample => if sample < 0.0 { sample * sample } else { 0.0 })
  downward_noise = (below / F64(power.count(sample => sample < 0.0))).sqrt()
  Measures { baseline: level, noise: typical_deviation(power), downward_noise }
}

fn median(values: [F64]) -> F64 { values.sorted()[values.size / 2] }

// A short chunk is bright if it has this many times the variance of the upper quartile. That takes
// one sample of 10 standard deviations, which even skewed noise hardly ever gives.
const bright_ratio = 6.0

// Returns whether each chunk of the least size has a bright pulse or dip in it.
fn find_bright_chunks(take power: List<F64>, blocks: Blocks) -> List<Bool> {
  level = blocks.baseline(power, block => median(measure_parts(block, least_chunk, mean)))
  blocks.subtract(edit power, level)
  variances = power.chunks(least_chunk).map(mean_square)
  quartile = upper_quartile(variances)
  variances.map(variance => quartile > 0.0 and variance > bright_ratio * quartile)
}

// Pulses that fall in many chunks can't be left out a chunk at a time. This writes a quiet stretch
// from nearby over each one. Returns none if there's no more than one narrow pulse would give.
fn patched(power: [F64], blocks: Blocks) -> List<F64>? {
  is_bright = find_bright_chunks(power, blocks)
  if is_bright.count(bright => bright) <= 2 { return none }
  written_over(power, is_bright, least_chunk)
}

// Replaces each bright chunk of this size. A wide pulse takes one quiet chunk after another, going
// back from it, so that none counts often.
fn written_over(power: [F64], is_bright: [Bool], size: Size) -> List<F64> {
  sources = List.filled_by(power.size / size, chunk => chunk).filter(chunk => not is_bright[chunk])
  var quiet = copy power, passed = 0, next = 0
  for chunk in 0..is_bright.size {
    if not is_bright[chunk] {
      next = passed
      passed += 1
      continue
    }

    source = sources[next.abs()]
    next -= 1
    for time in chunk * size..min((chunk + 1) * size, power.size) {
      quiet[time] = power[source * size + time % size]
    }
  }

  quiet
}

// Noise that's coarsely rounded may leave its baseline only now and then, by one step. Returns a
// distance that's clearly more than that.
pub fn rounding_of(power: [F64]) -> F64 {
  var least = F64.infinity()
  for time in 1..power.size {
    step = (power[time] - power[time - 1]).abs()
    if 0.0 < step < least { least = step }
  }

  if least.is_finite() { 1.5 * least } else { 0.0 }
}

// Returns whether each sample, or one beside it, is four standard deviations above the rest.
fn find_bright_samples(take power: List<F64>, blocks: Blocks) -> List<Bool> {
  rounding = rounding_of(power)
  level = blocks.baseline(power, median)
  blocks.subtract(edit power, level)

  // The limit starts low, so that it settles below the pulses.
  var limit = 4.0 * median(power.map(sample => sample.abs())), is_bright = List<Bool>()
  for _ in 0..5 {
    is_bright = List.filled_by(power.size, time => {
      power[max(time - 1, 0)..min(time + 2, power.size)].any(
        sample => sample > max(limit, rounding)
      )
    })

    var rest = List<F64>()
    for time, sample in power {
      if not is_bright[time] { rest.push(sample) }
    }

    middle = mean(rest)
    limit = middle + 4.0 * mean_square(rest.map(sample => sample - middle)).sqrt()
  }

  is_bright
}

// A fast train has to be told from skewed noise, which doesn't lose this much with its tail.
const train_ratio = 1.5

// A fast train falls in too many chunks for them to be left out, so this measures the samples
// between its pulses. Returns none if there's no such train, going by what was measured with it
// left in.
fn between_fast_pulses(power: [F64], blocks: Blocks, with_them: Measures) -> Measures? {
  if power.size < enough_chunks * least_chunk { return none }

  // Pulses add little to the swings below the baseline, which quickly rules out most channels.
  if with_them.downward_noise > 0.75 * with_them.noise { return none }

  is_bright = find_bright_samples(power, blocks)
  if 4 * is_bright.count(bright => bright) > power.size { return none }

  between = Measures.of(written_over(power, is_bright, 1), blocks)
  if 0.0 < train_ratio * between.noise < with_them.noise { between } else { none }
}

// A recording with too few chunks keeps its pulses in its noise, so a bright one would pass for
// interference. This measures such a recording with the samples around its highest one cut out.
// Returns none if it's longer, if they're too many to be a pulse, or if the rest are flat.
fn short_background(power: [F64], block_size: Size) -> F64? {
  if power.size >= enough_chunks * least_chunk { return none }
  top = try power.find_max_by(sample => sample)
  middle = median(power)
  var start = top, end = top + 1
  while start > 0 and power[start - 1] > middle { start -= 1 }
  while end < power.size and power[end] > middle { end += 1 }
  if end - start > power.size / 4 { return none }

  rest = power[..start] + power[end..]
  background = Measures.of(rest, Blocks.even(rest.size, block_size)).noise
  if background > 0.0 { background } else { none }
}

// Returns none if the power never leaves its baseline. It has to be finite where it isn't blanked.
pub fn Signal.of(take power: List<F64>, block_size: Size, blanks: Blanks = no_blanks) -> Signal? {
  claim if result is some(own) {
    own.has_levels_for((old power).size) and own.blanks == blanks
  }

  var own = try Signal.leaving_out(blanks.times, power, block_size)
  own.blanks = blanks
  own
}

// Does the same without these times, whatever the cause. It records no blanks.
pub fn Signal.leaving_out(left_out: TimeSet, take power: List<F64>, block_size: Size) -> Signal? {
  claim if result is some(own) {
    own.levels.size == (old power).size
      and every time, level in own.levels { level == 0 or not left_out.covers(time) }
  }

  length = power.size
  unknown = fill.added_to(left_out, power)
  var rest = unknown.remove_from(power)
  if rest.is_empty() { return none }

  blocks = Blocks.around(unknown, length, block_size, typical_power)
  without_pulse = short_background(rest, block_size)
  var measures = Measures.of(rest, blocks)
  gross = without_pulse else measures.noise
  if patched(rest, blocks) is some(quiet) { measures = Measures.of(quiet, blocks) }
  if between_fast_pulses(rest, blocks, measures) is some(between) { measures = between }
  noise = measures.noise
  if not (noise > 0.0) { return none }

  blocks.subtract(edit rest, measures.baseline)
  background = without_pulse else noise
  top = try rest.find_max_by(sample => sample.abs())

  // A level saturates at 512 standard deviations.
  scale = sigma / noise
  scaled = rest.map(sample => i16((sample * scale).round().to_int_clamped(-32_767, 32_767)))
  levels = unknown.spread(scaled, length)
  page_tops = levels.chunks(page_size).filter_map(page => page.max())
  Signal {
    levels,
    noise,
    background,
    gross,
    peak: rest[top].abs() / background,
    peak_time: unknown.time_of(top),
    unknown,
    baseline: measures.baseline,
    page_tops,
  }
}
