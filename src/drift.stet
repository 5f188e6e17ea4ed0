// Whether power comes later from channel to channel. This sees a delay that's far less than a
// pulse's width, which comparing windows can't. There are four tests, because their callers know
// different things. Their answers differ, so one can't stand in for another without changing what's
// masked and how candidates are labeled.
//
// - `by_tilt` is for the mask, which has only each channel's own signal, and no band or trial yet.
//   It weighs each channel by its position.
// - `between_halves` is for a candidate's bright rows. It leaves out what stronger candidates
//   cover, and asks more than `by_tilt`, since the search has picked the delay that noise favors.
// - `among_blanks` is for channels with samples missing. Those two count a missing sample as 0, so
//   a blank's edge would pass for a pulse's, and they switch to this slower test if they meet a
//   blank. A remnant, and edges that a blank cuts, are always judged by it.
// - `between_neighbors` is for glare, which mustn't take a burst or a fast train for an undelayed
//   pulse. A train comes round again across the band, so this compares only adjacent profiles, and
//   counts a drift in either direction.
//
// The first three take their channels from the highest frequency down.
import math
import ./free { Free }
import ./signal { Signal, sigma }
import ./span { Span }
import ./tally { Tally }

// A drift has to be this many times what noise would give. The first is for a swing, and the second
// for a candidate, whose delay the search has picked.
const clear_in_swing = 3.0
pub const clear_in_candidate = 4.0

// Whether the spectrum tilts to high frequencies as its total rises, and to low ones as it falls.
// The pulse is between the times `before` and `after`, and changes are measured over two steps.
pub fn by_tilt(signals: [read Signal], before: Int, after: Int, step: Int) -> Bool {
  (start, end) = (before - 2 * step + 1, after + 2 * step)
  if signals.any(signal => signal.unknown.count(start, end) > 0) {
    profiles = signals.map(signal => {
      List.filled_by(end - start, at => signal.known_height(start + at))
    })

    // The blank may hide one of the pulse's two edges, and with it half of the evidence.
    return among_blanks(profiles, step, clear_in_swing / 2.0.sqrt())
  }

  count = F64(signals.size)
  weights = List.filled_by(signals.size, index => F64(index) - (count - 1.0) / 2.0)
  var totals = List<F64>(), tilts = List<F64>()
  for time in start..end {
    heights = signals.map(signal => signal.height(time))
    totals.push(math.sum(heights))
    tilts.push(math.dot(weights, heights))
  }

  // With no delay the tilt is in proportion to the total, and the terms cancel.
  var moved = 0.0, variance = 0.0
  tilt_variance = math.dot(weights, weights)
  for at in step..totals.size - step {
    fall = totals[at - step] - totals[at + step]
    moved += fall * tilts[at]
    variance += tilt_variance * fall.powi(2) + count * (tilts[at - step] - tilts[at + step]).powi(2)
  }

  moved > clear_in_swing * variance.sqrt()
}

// How much a tally's total rises from `step` before to `step` after. There's nothing outside it.
fn rise(tally: Tally, at: Size, step: Size) -> F64 {
  F64((tally.totals.get(at + step) else 0) - (tally.totals.get(at - step) else 0))
}

// Whether the power during a span comes later in the second half of these rows than in the first.
pub fn between_halves(free: Free, rows: [Size], span: Span, step: Size) -> Bool {
  if rows.any(index => free.band.rows[index].blanks.count(span.start, span.end) > 0) {
    return among_blanks(rows.map(index => free.heights(index, span)), step, clear_in_candidate)
  }

  var halves = List.filled(2, Tally(span.start, span.size()))
  for position, index in rows {
    gaps = free.covered.gaps(index, span.start, span.end)
    halves[2 * position / rows.size].add(free.band.rows[index], gaps)
  }

  // With no delay the halves are in proportion, and the terms cancel.
  (high, low) = (halves[0], halves[1])
  var moved = 0.0, variance = 0.0
  for at in 0..span.size() {
    moved += F64(high.totals[at]) * rise(low, at, step)
    variance += F64(high.counts[at]) * rise(low, at, step).powi(2)
      + F64(low.counts[at]) * rise(high, at, step).powi(2)
  }

  moved > clear_in_candidate * sigma * variance.sqrt()
}

// The sums over some channels at one time. The tilt weighs each by its position.
data Sums { total: F64 = 0.0, tilt: F64 = 0.0 }

fn Sums.add(edit self, position: Size, height: F64) {
  @total += height
  @tilt += F64(position) * height
}

// What a height at the other time is multiplied by.
fn Sums.about(self, position: Size) -> F64 { @tilt - F64(position) * @total }

// Whether the power moves to later positions from each time to `step` after it, by this many times
// what noise would give. Profiles are in standard deviations, with none where they're missing.
// Two times are compared only in the channels that have both.
pub fn among_blanks(profiles: [List<F64?>], step: Size, deviations: F64) -> Bool {
  size = profiles.first()?.size else return false
  var drift = 0.0, gains = List.filled(profiles.size, List.filled(size, 0.0))
  for at in 0..size - step {
    var early = Sums {}, late = Sums {}
    for position, profile in profiles {
      (some(first), some(second)) = (profile[at], profile[at + step]) else continue
      early.add(position, first)
      late.add(position, second)
    }

    // With no delay the tilt is in proportion to the total, and the terms cancel.
    drift += early.total * late.tilt - late.total * early.tilt
    for position, profile in profiles {
      if profile[at] is none or profile[at + step] is none { continue }
      gains[position][at] += late.about(position)
      gains[position][at + step] -= early.about(position)
    }
  }

  drift > deviations * math.sum_of(gains, row => math.dot(row, row)).sqrt()
}

// Whether the power moves in time from each profile to the next, by over a tenth of a sample and by
// four times what noise of this variance would give.
pub fn between_neighbors(profiles: [List<F64>], variance: F64) -> Bool {
  var drift = 0.0, steepness = 0.0
  for index, profile in profiles {
    rises = List.filled_by(profile.size, at => {
      (profile.get(at + 1) else 0.0) - (profile.get(at - 1) else 0.0)
    })

    steepness += math.dot(rises, rises)
    if profiles.get(index + 1) is some(next) { drift += math.dot(rises, next) }
  }

  drift.abs() > max(steepness / 20.0, 4.0 * (variance * steepness).sqrt())
}
