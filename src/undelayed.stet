// A pulse with no delay can still peak at one: if stronger candidates have taken part of it, if
// it's much wider than a window, or if it's in so few channels that the noise in the rest decides.
// This asks the samples that are left whether the delay is real.
part proofs/undelayed

import ./band { Band, Row }
import ./chance { beyond_chance, beyond_trials, deviations }
import ./detect { Detection, floor_sqrt }
import ./drift
import ./free { Free }
import ./signal { sample_variance, sigma }
import ./span { Span, are_in_order, has_time }

// The total that gives this many samples a ratio of 5.
spec fn ratio_of_five(samples: Int) -> Int { floor_sqrt(25 * sample_variance * samples) }

spec fn level_at(row: Row, time: Int) -> Int { row.levels.get(time) else 0 }
spec fn raised(row: Row, time: Int) -> Int { max(level_at(row, time), 0) }

// The sum of one row's levels in a detection's window.
spec fn row_total(row: Row, found: Detection) -> Int {
  start = found.start + row.exact_delay(found.sweep)
  if start + found.width > row.levels.size { return 0 }
  row.levels[start..start + found.width].sum(level => Int(level))
}

// A window's total, less a ratio of 5.
spec fn clear_total(band: Band, found: Detection) -> Int {
  band.rows.sum(row => row_total(row, found)) - ratio_of_five(band.rows.size * found.width)
}

// Whether a window's samples are those of a delayed pulse on plain noise.
pub spec fn is_on_plain_noise(band: Band, found: Detection) -> Bool {
  opaque

  clear = clear_total(band, found)
  end = found.start + found.sweep + found.width

  // At no time during its sweep is the whole band as high as that, sample for sample.
  is_above_band = every at in 0..found.sweep + found.width {
    band.rows.sum(row => level_at(row, found.start + at)) <= clear / found.width
  }

  // Either no channel passes a ratio of 5 by itself, or no choice of channels is 90% as high at any
  // one time, from a width before the sweep to a width after it.
  is_faint = every row in band.rows { row_total(row, found) <= ratio_of_five(found.width) }
  is_spread = every time in found.start - found.width..end + found.width {
    band.rows.sum(row => raised(row, time)) < clear * 9 / 10 / found.width
  }

  // The zero-DM filter makes every spectrum add up to nothing, so there no choice of channels may
  // be half as high. Uneven hum raises some of them at one time, and the others at the next.
  is_above_any_choice = every at in 0..found.sweep + found.width {
    2 * band.rows.sum(row => raised(row, found.start + at)) <= clear / found.width
  }

  end <= band.length
    and band.is_whole(found.start, end)
    and 0 < clear <= Int.max_value()
    and is_above_band
    and (is_faint or is_spread)
    and (is_above_any_choice or not band.is_filtered())
}

// For each time from `start` on, the total and the count of some of the channels' levels.
data Tally { start: Size, totals: List<Int>, counts: List<Size> }

fn Tally.new(start: Size, size: Size) -> Tally {
  Tally { start, totals: List.filled(size, 0), counts: List.filled(size, 0) }
}

fn Tally.add(edit self, row: Row, spans: [Span]) {
  claim @start == old @start
    and @totals.size == old @totals.size
    and @counts.size == old @counts.size
  claim if spans is [span] and span.start <= span.end <= row.levels.size {
    @totals.sum() == (old @totals).sum() + row.levels[span.start..span.end].sum(level => Int(level))
      and @counts.sum() == (old @counts).sum() + span.end - span.start
  }

  claim if are_in_order(spans) {
    (every at in 0..@totals.size {
      @totals[at]
        == (old @totals)[at]
          + if has_time(spans, @start + at) { level_at(row, @start + at) } else { 0 }
    })
      and every at in 0..@counts.size {
        @counts[at] == (old @counts)[at] + Int(has_time(spans, @start + at))
      }
  }

  for span in spans { @add_span(row, span) }
}

fn Tally.add_span(edit self, row: Row, span: Span) {
  claim @start == old @start
    and @totals.size == old @totals.size
    and @counts.size == old @counts.size
  claim if span.start <= span.end <= row.levels.size {
    @totals.sum() == (old @totals).sum() + row.levels[span.start..span.end].sum(level => Int(level))
      and @counts.sum() == (old @counts).sum() + span.end - span.start
  }

  claim every at in 0..@totals.size {
    @totals[at]
      == (old @totals)[at]
        + if span.start <= @start + at < span.end { level_at(row, @start + at) } else { 0 }
  }

  claim every at in 0..@counts.size {
    @counts[at] == (old @counts)[at] + Int(span.start <= @start + at < span.end)
  }

  for time in span.start..span.end {
    @totals[time - @start] += row.levels[time]
    @counts[time - @start] += 1
  }
}

// How much the total rises from `step` before to `step` after. There's nothing outside the tally.
fn Tally.rise(self, at: Size, step: Size) -> F64 {
  F64((@totals.get(at + step) else 0) - (@totals.get(at - step) else 0))
}

// The greatest total of this many consecutive times.
fn Tally.best_window(self, width: Size) -> Int {
  claim every limit: Int {
    if every one in @totals { one <= limit } { result <= width * limit }
  }

  var total = @totals[..width].sum(), best = total
  for at in width..@totals.size {
    invariant total == @totals[at - width..at].sum()

    total += @totals[at] - @totals[at - width]
    best = max(best, total)
  }

  best
}

// The most that an undelayed pulse in a spectrum can give a window, for each sample of its width.
fn most_from(band: Band, time: Size) -> Int {
  claim result
    == if band.is_filtered() {
      2 * band.rows.sum(row => raised(row, time))
    } else {
      band.rows.sum(row => level_at(row, time))
    }

  if band.is_filtered() {
    2 * band.rows.sum(row => max(Int(row.levels[time]), 0))
  } else {
    band.rows.sum(row => Int(row.levels[time]))
  }
}

// Whether a detection is too high for any undelayed pulse to have given it, since no spectrum
// during its sweep comes near it. A blank could hide one that does.
pub fn is_above_every_spectrum(free: Free, found: Detection) -> Bool {
  claim if is_on_plain_noise(free.band, found)
      and free.covered.is_clear(found.start, found.start + found.sweep + found.width) {
    result
  }

  span = Span { start: found.start, end: found.start + found.sweep + found.width }
  if free.band.has_blanks(span) { return false }

  var total = 0
  for index, row in free.band.rows {
    invariant if free.covered.is_clear(span.start, span.end) and span.end <= free.band.length {
      total == free.band.rows[..index].sum(added => row_total(added, found))
    }

    start = found.start + row.delay(found.sweep)
    total += free.covered.uncovered_total(free.band, index, start, start + found.width)
  }

  clear = total - deviations(beyond_trials, free.band.rows.size * found.width * sample_variance)
  spec is_plain =
    is_on_plain_noise(free.band, found) and free.covered.is_clear(span.start, span.end)
  limit = clear / found.width
  for at in 0..found.sweep + found.width {
    prove if is_plain {
      free.band.rows.sum(row => level_at(row, found.start + at)) <= limit
    }

    prove if is_plain and free.band.is_filtered() {
      2 * free.band.rows.sum(row => raised(row, found.start + at)) <= limit
    }

    if most_from(free.band, found.start + at) > limit { return false }
  }

  true
}

// Whether a detection stands on power that's in the other channels at the same times, and doesn't
// clearly rise above it.
fn is_everywhere_at_once(free: Free, found: Detection) -> Bool {
  claim if is_on_plain_noise(free.band, found)
      and free.covered.is_clear(found.start, found.start + found.sweep + found.width) {
    not result
  }

  size = found.sweep + found.width
  spec is_clear = free.covered.is_clear(found.start, found.start + size)
    and free.band.is_whole(found.start, found.start + size)
    and found.start + size <= free.band.length
  var inside = Tally(found.start, size), whole = Tally(found.start, size)
  for index, row in free.band.rows {
    invariant if is_clear {
      inside.totals.sum() == free.band.rows[..index].sum(added => row_total(added, found))
        and inside.counts.sum() == index * found.width
        and every at in 0..size {
          whole.counts[at] == index
            and whole.totals[at]
              == free.band.rows[..index].sum(added => level_at(added, found.start + at))
        }
    }

    start = found.start + row.delay(found.sweep)
    inside.add(row, free.spans(index, start, start + found.width))
    whole.add(row, free.spans(index, found.start, found.start + size))
  }

  excess = inside.excess(whole)
  spec clear = clear_total(free.band, found)
  prove if is_clear and is_on_plain_noise(free.band, found) {
    inside.totals.sum() - excess <= clear
  } by {
    prove inside.is_part_of(whole, free.band.rows.size, clear / found.width)
  }

  inside.stands_on_floor(excess, inside.variance(whole))
}

// Means and shares are counted in this many parts.
const parts = 256 * sample_variance

// How much more a tally holds than it would at the mean level of the `whole` that it's part of.
fn Tally.excess(self, whole: Tally) -> Int {
  claim every rows: Int {
    every limit: Int {
      if @is_part_of(whole, rows, limit) {
        rows * (@totals.sum() - result) <= @counts.sum() * limit
      }
    }
  }

  var expected: i128 = 0
  for at, count in @counts {
    invariant every rows: Int {
      every limit: Int {
        if @is_part_of(whole, rows, limit) {
          rows * expected <= @counts[..at].sum() * limit * parts
        }
      }
    }

    if count > 0 {
      expected += i128(count) * (whole.totals[at] * parts / whole.counts[at])
    }
  }

  @totals.sum() - Int(expected / parts)
}

// The variance that noise gives that excess.
fn Tally.variance(self, whole: Tally) -> Int {
  claim result <= @counts.sum() * sample_variance

  var weight = 0
  for at, count in @counts {
    invariant weight <= @counts[..at].sum() * parts

    if count > 0 { weight += count * (parts - count * parts / whole.counts[at]) }
  }

  weight / (parts / sample_variance)
}

// Whether the excess is within noise, and the rest of the total isn't.
fn Tally.stands_on_floor(self, excess: Int, variance: Int) -> Bool {
  claim if variance <= @counts.sum() * sample_variance
      and excess >= max(ratio_of_five(@counts.sum()), 1) {
    not result
  }

  if excess >= max(deviations(beyond_trials, variance), 1) { return false }
  if variance == 0 { return true }

  // The floor is the part of the total that the excess doesn't account for.
  count = F64(@counts.sum())
  gain = count * F64(sample_variance) / F64(variance)
  floor = F64(@totals.sum()) - gain * F64(excess)
  floor > F64(beyond_chance) * sigma * (gain * count - count).sqrt()
}

// A row that's bright by itself in a detection's window, which begins there at `start`.
data Bright { index: Size, start: Size, total: Int }

// Whether these rows are as strong with no delay, give or take noise.
fn is_as_strong_undelayed(free: Free, rows: [Bright], width: Size) -> Bool {
  claim every limit: Int {
    if stay_under(free.band, rows, width, limit) and 10 * width * limit < 9 * total_of(rows) {
      not result
    }
  }

  span = span_around(free.band, rows, width)
  var nearby = Tally(span.start, span.end - span.start)
  for position, row in rows {
    invariant nearby.start == span.start and nearby.totals.size == span.end - span.start
    invariant every at, sum in nearby.totals {
      sum <= raised_among(free.band, rows[..position], span.start + at)
    }

    // Power that's further from the row's own window may be another pulse's.
    own = span_around(free.band, [row], width)
    nearby.add(free.band.rows[row.index], free.covered.gaps(row.index, own.start, own.end))
  }

  total = rows.sum(row => row.total)
  margin = min(deviations(beyond_chance, rows.size * width * sample_variance), total / 10)
  nearby.best_window(width) >= total - margin
}

// The search has picked the delay that noise favors, so a drift has to be more than
// `beyond_chance`.
pub const clear_drift = 4.0

// Whether the power comes later in the second half of these rows than in the first, by more than
// noise would give. This sees a delay that's far less than the pulse's width.
fn drifts(free: Free, rows: [Bright], width: Size) -> Bool {
  span = span_around(free.band, rows, width)
  size = span.end - span.start
  step = max(width / 4, 1)
  if rows.any(row => free.band.rows[row.index].blanks.count(span.start, span.end) > 0) {
    profiles = rows.map(row => free.heights(row.index, span))
    return drift.is_clear(profiles, step, clear_drift)
  }

  var halves = List.filled(2, Tally(span.start, size))
  for position, row in rows {
    gaps = free.covered.gaps(row.index, span.start, span.end)
    halves[2 * position / rows.size].add(free.band.rows[row.index], gaps)
  }

  // With no delay the halves are in proportion, and the terms cancel.
  (high, low) = (halves[0], halves[1])
  var moved = 0.0, variance = 0.0
  for at in 0..size {
    moved += F64(high.totals[at]) * low.rise(at, step)
    variance += F64(high.counts[at]) * low.rise(at, step).powi(2)
      + F64(low.counts[at]) * high.rise(at, step).powi(2)
  }

  moved > clear_drift * sigma * variance.sqrt()
}

// The rows' windows, which are in order, and one more on each side.
fn span_around(band: Band, rows: [Bright], width: Size) -> Span {
  Span {
    start: max(rows[0].start - width, 0),
    end: min(rows[rows.size - 1].start + 2 * width, band.length),
  }
}

// Whether a detection owes its ratio to channels that are bright by themselves, and show no delay.
fn is_local_spike(free: Free, found: Detection) -> Bool {
  claim if is_on_plain_noise(free.band, found)
      and free.covered.is_clear(found.start, found.start + found.sweep + found.width) {
    not result
  }

  spec end = found.start + found.sweep + found.width
  spec is_clear = free.covered.is_clear(found.start, end) and free.band.is_whole(found.start, end)
  var bright = List<Bright>(), rest = 0, rest_samples: Size = 0
  for index, row in free.band.rows {
    invariant bright.size <= index
      and every one in bright { found.start <= one.start <= found.start + found.sweep }
    invariant every time: Int {
      raised_among(free.band, bright, time)
        <= free.band.rows[..index].sum(seen => raised(seen, time))
    }

    invariant if is_clear {
      rest + total_of(bright) == free.band.rows[..index].sum(seen => row_total(seen, found))
        and rest_samples <= index * found.width
        and (bright.is_empty()
          or any seen in free.band.rows { row_total(seen, found) > ratio_of_five(found.width) })
    }

    start = found.start + row.delay(found.sweep)
    total = free.covered.uncovered_total(free.band, index, start, start + found.width)
    samples = found.width - row.blanks.count(start, start + found.width)
    if total > deviations(beyond_trials, samples * sample_variance) {
      bright.push(Bright { index, start, total })
    } else {
      rest += total
      rest_samples += samples
    }
  }

  if bright.is_empty() or rest > deviations(beyond_trials, rest_samples * sample_variance) {
    return false
  }

  bright.sort_by(row => free.band.rows[row.index].lag)
  proof roots_rise(
    25 * rest_samples * sample_variance,
    25 * sample_variance * free.band.rows.size * found.width,
  )
  spec limit = clear_total(free.band, found) * 9 / 10 / found.width - 1
  prove if is_clear and is_on_plain_noise(free.band, found) {
    10 * found.width * limit < 9 * clear_total(free.band, found)
      and stay_under(free.band, bright, found.width, limit)
  }

  prove if is_clear { total_of(bright) >= clear_total(free.band, found) }

  is_as_strong_undelayed(free, bright, found.width) and not drifts(free, bright, found.width)
}

// Judges a detection that's about to start a candidate, leaving out the samples that are covered.
pub fn has_false_delay(free: Free, found: Detection) -> Bool {
  claim if is_on_plain_noise(free.band, found)
      and free.covered.is_clear(found.start, found.start + found.sweep + found.width) {
    not result
  }

  is_everywhere_at_once(free, found) or is_local_spike(free, found)
}
