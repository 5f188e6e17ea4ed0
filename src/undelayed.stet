// A pulse with no delay can still peak at one, if stronger candidates have taken part of it, or if
// it's much wider than a window. This asks the samples that are left whether the delay is real.
import ./band { Band }
import ./coverage { Coverage, Span }
import ./detect { Detection }
import ./signal { levels_per_sigma }

// Noise stays under this many standard deviations, even at the best of a pulse's trials.
const beyond_trials = 5.0

// And under this many in a single trial.
const beyond_chance = 3.0

// For each time from `start` on, the total and the count of some of the channels' levels.
data Tally { start: Size, totals: List<Int>, counts: List<Int> }

fn Tally.new(start: Size, size: Size) -> Tally {
  Tally { start, totals: List.filled(size, 0), counts: List.filled(size, 0) }
}

fn Tally.add(edit self, levels: [i16], spans: [Span]) {
  for span in spans {
    for time in span.start..span.end {
      @totals[time - @start] += levels[time]
      @counts[time - @start] += 1
    }
  }
}

// Whether a detection stands on power that's in the other channels at the same times, and doesn't
// clearly rise above it. Covered samples are left out.
pub fn is_everywhere_at_once(band: Band, covered: Coverage, found: Detection) -> Bool {
  size = found.sweep + found.width
  var inside = Tally(found.start, size), outside = Tally(found.start, size)
  for index, row in band.rows {
    start = found.start + row.delay(found.sweep)
    end = start + found.width
    outside.add(row.levels, covered.gaps(index, found.start, start))
    inside.add(row.levels, covered.gaps(index, start, end))
    outside.add(row.levels, covered.gaps(index, end, found.start + size))
  }

  // At each time, the difference of the two means is weighted by the inverse of its variance.
  var excess = 0.0, weight = 0.0
  for at in 0..size {
    (ins, outs) = (F64(inside.counts[at]), F64(outside.counts[at]))
    if ins == 0.0 { continue }
    excess += (F64(inside.totals[at]) * outs - F64(outside.totals[at]) * ins) / (ins + outs)
    weight += ins * outs / (ins + outs)
  }

  if weight == 0.0 { return true }

  // The floor is the part of the window's total that the excess doesn't account for.
  (sigma, count) = (F64(levels_per_sigma), F64(inside.counts.sum()))
  floor = F64(inside.totals.sum()) - count * excess / weight
  excess < beyond_trials * sigma * weight.sqrt()
    and floor > beyond_chance * sigma * (count * count / weight - count).sqrt()
}
