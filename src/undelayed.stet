// A pulse with no delay can still peak at one: if stronger candidates have taken part of it, if
// it's much wider than a window, or if it's in so few channels that the noise in the rest decides.
// This asks the samples that are left whether the delay is real.
import ./band { Band }
import ./coverage { Coverage, Span }
import ./detect { Detection }
import ./signal { levels_per_sigma }

const sigma = F64(levels_per_sigma)

// Noise stays under this many standard deviations, even at the best of a pulse's trials.
const beyond_trials = 5.0

// And under this many in a single trial.
const beyond_chance = 3.0

// For each time from `start` on, the total and the count of some of the channels' levels.
data Tally { start: Size, totals: List<Int>, counts: List<Int> }

fn Tally.new(start: Size, size: Size) -> Tally {
  Tally { start, totals: List.filled(size, 0), counts: List.filled(size, 0) }
}

fn Tally.add(edit self, levels: [i16], spans: [Span]) {
  for span in spans {
    for time in span.start..span.end {
      @totals[time - @start] += levels[time]
      @counts[time - @start] += 1
    }
  }
}

// How much the total rises from `step` before to `step` after. There's nothing outside the tally.
fn Tally.rise(self, at: Size, step: Size) -> F64 {
  F64((@totals.get(at + step) else 0) - (@totals.get(at - step) else 0))
}

// The greatest total of this many consecutive times.
fn Tally.best_window(self, width: Size) -> Int {
  var total = @totals[..width].sum(), best = total
  for at in width..@totals.size {
    total += @totals[at] - @totals[at - width]
    best = max(best, total)
  }

  best
}

// Whether a detection stands on power that's in the other channels at the same times, and doesn't
// clearly rise above it.
fn is_everywhere_at_once(band: Band, covered: Coverage, found: Detection) -> Bool {
  size = found.sweep + found.width
  var inside = Tally(found.start, size), outside = Tally(found.start, size)
  for index, row in band.rows {
    start = found.start + row.delay(found.sweep)
    end = start + found.width
    outside.add(row.levels, covered.gaps(index, found.start, start))
    inside.add(row.levels, covered.gaps(index, start, end))
    outside.add(row.levels, covered.gaps(index, end, found.start + size))
  }

  // At each time, the difference of the two means is weighted by the inverse of its variance.
  var excess = 0.0, weight = 0.0
  for at in 0..size {
    (ins, outs) = (F64(inside.counts[at]), F64(outside.counts[at]))
    if ins == 0.0 { continue }
    excess += (F64(inside.totals[at]) * outs - F64(outside.totals[at]) * ins) / (ins + outs)
    weight += ins * outs / (ins + outs)
  }

  if weight == 0.0 { return true }

  // The floor is the part of the window's total that the excess doesn't account for.
  count = F64(inside.counts.sum())
  floor = F64(inside.totals.sum()) - count * excess / weight
  excess < beyond_trials * sigma * weight.sqrt()
    and floor > beyond_chance * sigma * (count * count / weight - count).sqrt()
}

// A row that's bright by itself in a detection's window, which begins there at `start`.
data Bright { index: Size, start: Size, total: Int }

// Whether these rows are as strong with no delay, give or take noise.
fn is_as_strong_undelayed(band: Band, covered: Coverage, rows: [Bright], width: Size) -> Bool {
  span = span_around(band, rows, width)
  var nearby = Tally(span.start, span.end - span.start)
  for row in rows {
    // Power that's further from the row's own window may be another pulse's.
    own = span_around(band, [row], width)
    nearby.add(band.rows[row.index].levels, covered.gaps(row.index, own.start, own.end))
  }

  total = F64(rows.sum(row => row.total))
  margin = min(beyond_chance * sigma * F64(rows.size * width).sqrt(), total / 10.0)
  F64(nearby.best_window(width)) >= total - margin
}

// The search has picked the delay that noise favors, so a drift has to be more than
// `beyond_chance`.
const clear_drift = 4.0

// Whether the power comes later in the second half of these rows than in the first, by more than
// noise would give. This sees a delay that's far less than the pulse's width.
fn drifts(band: Band, covered: Coverage, rows: [Bright], width: Size) -> Bool {
  span = span_around(band, rows, width)
  size = span.end - span.start
  var halves = List.filled(2, Tally(span.start, size))
  for position, row in rows {
    gaps = covered.gaps(row.index, span.start, span.end)
    halves[2 * position / rows.size].add(band.rows[row.index].levels, gaps)
  }

  // With no delay the halves are in proportion, and the terms cancel.
  (high, low, step) = (halves[0], halves[1], max(width / 4, 1))
  var drift = 0.0, variance = 0.0
  for at in 0..size {
    drift += F64(high.totals[at]) * low.rise(at, step)
    variance += F64(high.counts[at]) * low.rise(at, step).powi(2)
      + F64(low.counts[at]) * high.rise(at, step).powi(2)
  }

  drift > clear_drift * sigma * variance.sqrt()
}

// The rows' windows, which are in order, and one more on each side.
fn span_around(band: Band, rows: [Bright], width: Size) -> Span {
  Span {
    start: max(rows[0].start - width, 0),
    end: min(rows[rows.size - 1].start + 2 * width, band.length),
  }
}

// Whether a detection owes its ratio to channels that are bright by themselves, and show no delay.
fn is_local_spike(band: Band, covered: Coverage, found: Detection) -> Bool {
  row_noise = sigma * F64(found.width).sqrt()
  var bright = List<Bright>(), rest = 0
  for index, row in band.rows {
    start = found.start + row.delay(found.sweep)
    total = covered.uncovered_total(band, index, start, start + found.width)
    if F64(total) > beyond_trials * row_noise {
      bright.push(Bright { index, start, total })
    } else {
      rest += total
    }
  }

  bright.sort_by(row => band.rows[row.index].lag)
  not bright.is_empty()
    and F64(rest) <= beyond_trials * row_noise * F64(band.rows.size - bright.size).sqrt()
    and is_as_strong_undelayed(band, covered, bright, found.width)
    and not drifts(band, covered, bright, found.width)
}

// Judges a detection that's about to start a candidate, leaving out the samples that are covered.
pub fn has_false_delay(band: Band, covered: Coverage, found: Detection) -> Bool {
  is_everywhere_at_once(band, covered, found) or is_local_spike(band, covered, found)
}
