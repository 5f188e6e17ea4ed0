// A pulse with no delay can still peak at one: if stronger candidates have taken part of it, if
// it's much wider than a window, or if it's in so few channels that the noise in the rest decides.
// This asks the samples that are left whether the delay is real.
part proofs/undelayed

import ./band { Band, Row }
import ./chance { beyond_chance, beyond_trials, deviations }
import ./detect { Detection, floor_sqrt }
import ./drift
import ./free { Free }
import ./signal { sample_variance, sigma }
import ./span { Span }
import ./tally { Tally }

// The total that gives this many samples a ratio of 5.
spec fn ratio_of_five(samples: Int) -> Int { floor_sqrt(25 * sample_variance * samples) }

spec fn raised(row: Row, time: Int) -> Int { max(row.level_at(time), 0) }

// The sum of one row's levels in a detection's window.
spec fn row_total(row: Row, found: Detection) -> Int {
  start = found.start + row.exact_delay(found.sweep)
  if start + found.width > row.levels.size { return 0 }
  row.levels[start..start + found.width].sum(level => Int(level))
}

// A window's total, less a ratio of 5.
spec fn clear_total(band: Band, found: Detection) -> Int {
  band.rows.sum(row => row_total(row, found)) - ratio_of_five(band.rows.size * found.width)
}

// Whether a window's samples are those of a delayed pulse on plain noise.
pub spec fn is_on_plain_noise(band: Band, found: Detection) -> Bool {
  opaque

  clear = clear_total(band, found)
  end = found.start + found.sweep + found.width

  // At no time during its sweep is the whole band as high as that, sample for sample.
  is_above_band = every at in 0..found.sweep + found.width {
    band.rows.sum(row => row.level_at(found.start + at)) <= clear / found.width
  }

  // Either no channel passes a ratio of 5 by itself, or no choice of channels is 90% as high at any
  // one time, from a width before the sweep to a width after it.
  is_faint = every row in band.rows { row_total(row, found) <= ratio_of_five(found.width) }
  is_spread = every time in found.start - found.width..end + found.width {
    band.rows.sum(row => raised(row, time)) < clear * 9 / 10 / found.width
  }

  // The zero-DM filter makes every spectrum add up to nothing, so there no choice of channels may
  // be half as high. Uneven hum raises some of them at one time, and the others at the next.
  is_above_any_choice = every at in 0..found.sweep + found.width {
    2 * band.rows.sum(row => raised(row, found.start + at)) <= clear / found.width
  }

  end <= band.length
    and band.is_whole(found.start, end)
    and 0 < clear <= Int.max_value()
    and is_above_band
    and (is_faint or is_spread)
    and (is_above_any_choice or not band.is_filtered())
}

// The most that an undelayed pulse in a spectrum can give a window, for each sample of its width.
fn most_from(band: Band, time: Size) -> Int {
  claim result
    == if band.is_filtered() {
      2 * band.rows.sum(row => raised(row, time))
    } else {
      band.rows.sum(row => row.level_at(time))
    }

  if band.is_filtered() {
    2 * band.rows.sum(row => max(Int(row.levels[time]), 0))
  } else {
    band.rows.sum(row => Int(row.levels[time]))
  }
}

// Whether a detection is too high for any undelayed pulse to have given it, since no spectrum
// during its sweep comes near it. A blank could hide one that does.
pub fn is_above_every_spectrum(free: Free, found: Detection) -> Bool {
  claim if is_on_plain_noise(free.band, found)
      and free.covered.is_clear(found.start, found.start + found.sweep + found.width) {
    result
  }

  span = Span { start: found.start, end: found.start + found.sweep + found.width }
  if free.band.has_blanks(span) { return false }

  var total = 0
  for index, row in free.band.rows {
    invariant if free.covered.is_clear(span.start, span.end) and span.end <= free.band.length {
      total == free.band.rows[..index].sum(added => row_total(added, found))
    }

    start = found.start + row.delay(found.sweep)
    total += free.covered.uncovered_total(free.band, index, start, start + found.width)
  }

  clear = total - deviations(beyond_trials, free.band.rows.size * found.width * sample_variance)
  spec is_plain =
    is_on_plain_noise(free.band, found) and free.covered.is_clear(span.start, span.end)
  limit = clear / found.width
  for at in 0..found.sweep + found.width {
    prove if is_plain {
      free.band.rows.sum(row => row.level_at(found.start + at)) <= limit
    }

    prove if is_plain and free.band.is_filtered() {
      2 * free.band.rows.sum(row => raised(row, found.start + at)) <= limit
    }

    if most_from(free.band, found.start + at) > limit { return false }
  }

  true
}

// Whether a detection stands on power that's in the other channels at the same times, and doesn't
// clearly rise above it.
fn is_everywhere_at_once(free: Free, found: Detection) -> Bool {
  claim if is_on_plain_noise(free.band, found)
      and free.covered.is_clear(found.start, found.start + found.sweep + found.width) {
    not result
  }

  size = found.sweep + found.width
  spec is_clear = free.covered.is_clear(found.start, found.start + size)
    and free.band.is_whole(found.start, found.start + size)
    and found.start + size <= free.band.length
  var inside = Tally(found.start, size), whole = Tally(found.start, size)
  for index, row in free.band.rows {
    invariant if is_clear {
      inside.totals.sum() == free.band.rows[..index].sum(added => row_total(added, found))
        and inside.counts.sum() == index * found.width
        and every at in 0..size {
          whole.counts[at] == index
            and whole.totals[at]
              == free.band.rows[..index].sum(added => added.level_at(found.start + at))
        }
    }

    start = found.start + row.delay(found.sweep)
    inside.add(row, free.spans(index, start, start + found.width))
    whole.add(row, free.spans(index, found.start, found.start + size))
  }

  excess = excess_of(inside, whole)
  spec clear = clear_total(free.band, found)
  prove if is_clear and is_on_plain_noise(free.band, found) {
    inside.totals.sum() - excess <= clear
  } by {
    prove is_part_of(inside, whole, free.band.rows.size, clear / found.width)
  }

  stands_on_floor(inside, excess, variance_of(inside, whole))
}

// Means and shares are counted in this many parts.
const parts = 256 * sample_variance

// How much more a tally holds than it would at the mean level of the `whole` that it's part of.
fn excess_of(inside: Tally, whole: Tally) -> Int {
  claim every rows: Int {
    every limit: Int {
      if is_part_of(inside, whole, rows, limit) {
        rows * (inside.totals.sum() - result) <= inside.counts.sum() * limit
      }
    }
  }

  var expected: i128 = 0
  for at, count in inside.counts {
    invariant every rows: Int {
      every limit: Int {
        if is_part_of(inside, whole, rows, limit) {
          rows * expected <= inside.counts[..at].sum() * limit * parts
        }
      }
    }

    if count > 0 {
      expected += i128(count) * (whole.totals[at] * parts / whole.counts[at])
    }
  }

  inside.totals.sum() - Int(expected / parts)
}

// The variance that noise gives that excess.
fn variance_of(inside: Tally, whole: Tally) -> Int {
  claim result <= inside.counts.sum() * sample_variance

  var weight = 0
  for at, count in inside.counts {
    invariant weight <= inside.counts[..at].sum() * parts

    if count > 0 { weight += count * (parts - count * parts / whole.counts[at]) }
  }

  weight / (parts / sample_variance)
}

// Whether the excess is within noise, and the rest of the total isn't.
fn stands_on_floor(inside: Tally, excess: Int, variance: Int) -> Bool {
  claim if variance <= inside.counts.sum() * sample_variance
      and excess >= max(ratio_of_five(inside.counts.sum()), 1) {
    not result
  }

  if excess >= max(deviations(beyond_trials, variance), 1) { return false }
  if variance == 0 { return true }

  // The floor is the part of the total that the excess doesn't account for.
  count = F64(inside.counts.sum())
  gain = count * F64(sample_variance) / F64(variance)
  floor = F64(inside.totals.sum()) - gain * F64(excess)
  floor > F64(beyond_chance) * sigma * (gain * count - count).sqrt()
}

// A row that's bright by itself in a detection's window, which begins there at `start`.
data Bright { index: Size, start: Size, total: Int }

// Whether these rows are as strong with no delay, give or take noise.
fn is_as_strong_undelayed(free: Free, rows: [Bright], width: Size) -> Bool {
  claim every limit: Int {
    if stay_under(free.band, rows, width, limit) and 10 * width * limit < 9 * total_of(rows) {
      not result
    }
  }

  span = span_around(free.band, rows, width)
  var nearby = Tally(span.start, span.end - span.start)
  for position, row in rows {
    invariant nearby.start == span.start and nearby.totals.size == span.end - span.start
    invariant every at, sum in nearby.totals {
      sum <= raised_among(free.band, rows[..position], span.start + at)
    }

    // Power that's further from the row's own window may be another pulse's.
    own = span_around(free.band, [row], width)
    nearby.add(free.band.rows[row.index], free.covered.gaps(row.index, own.start, own.end))
  }

  total = rows.sum(row => row.total)
  margin = min(deviations(beyond_chance, rows.size * width * sample_variance), total / 10)
  nearby.best_window(width) >= total - margin
}

// The rows' windows, which are in order, and one more on each side.
fn span_around(band: Band, rows: [Bright], width: Size) -> Span {
  Span {
    start: max(rows[0].start - width, 0),
    end: min(rows[rows.size - 1].start + 2 * width, band.length),
  }
}

// Whether a detection owes its ratio to channels that are bright by themselves, and show no delay.
fn is_local_spike(free: Free, found: Detection) -> Bool {
  claim if is_on_plain_noise(free.band, found)
      and free.covered.is_clear(found.start, found.start + found.sweep + found.width) {
    not result
  }

  spec end = found.start + found.sweep + found.width
  spec is_clear = free.covered.is_clear(found.start, end) and free.band.is_whole(found.start, end)
  var bright = List<Bright>(), rest = 0, rest_samples: Size = 0
  for index, row in free.band.rows {
    invariant bright.size <= index
      and every one in bright { found.start <= one.start <= found.start + found.sweep }
    invariant every time: Int {
      raised_among(free.band, bright, time)
        <= free.band.rows[..index].sum(seen => raised(seen, time))
    }

    invariant if is_clear {
      rest + total_of(bright) == free.band.rows[..index].sum(seen => row_total(seen, found))
        and rest_samples <= index * found.width
        and (bright.is_empty()
          or any seen in free.band.rows { row_total(seen, found) > ratio_of_five(found.width) })
    }

    start = found.start + row.delay(found.sweep)
    total = free.covered.uncovered_total(free.band, index, start, start + found.width)
    samples = found.width - row.blanks.count(start, start + found.width)
    if total > deviations(beyond_trials, samples * sample_variance) {
      bright.push(Bright { index, start, total })
    } else {
      rest += total
      rest_samples += samples
    }
  }

  if bright.is_empty() or rest > deviations(beyond_trials, rest_samples * sample_variance) {
    return false
  }

  bright.sort_by(row => free.band.rows[row.index].lag)
  proof roots_rise(
    25 * rest_samples * sample_variance,
    25 * sample_variance * free.band.rows.size * found.width,
  )
  spec limit = clear_total(free.band, found) * 9 / 10 / found.width - 1
  prove if is_clear and is_on_plain_noise(free.band, found) {
    10 * found.width * limit < 9 * clear_total(free.band, found)
      and stay_under(free.band, bright, found.width, limit)
  }

  prove if is_clear { total_of(bright) >= clear_total(free.band, found) }

  if not is_as_strong_undelayed(free, bright, found.width) { return false }

  span = span_around(free.band, bright, found.width)
  not drift.between_halves(free, bright.map(row => row.index), span, max(found.width / 4, 1))
}

// Judges a detection that's about to start a candidate, leaving out the samples that are covered.
pub fn has_false_delay(free: Free, found: Detection) -> Bool {
  claim if is_on_plain_noise(free.band, found)
      and free.covered.is_clear(found.start, found.start + found.sweep + found.width) {
    not result
  }

  is_everywhere_at_once(free, found) or is_local_spike(free, found)
}
