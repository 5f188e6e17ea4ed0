// Power that's in every channel at once can still peak at a delay, if stronger candidates have
// taken part of it, or it's much wider than a window. Such a peak hardly rises above that floor.
import ../chance { beyond_chance, beyond_trials, deviations }
import ../detect { Detection }
import ../free { Free }
import ../signal { sample_variance, sigma }
import ../tally { Tally }
import ./plain_noise {
  clear_total, is_alone_on_plain_noise, is_on_plain_noise, ratio_of_five, row_total,
}

// Whether a detection stands on power that's in the other channels at the same times, and doesn't
// clearly rise above it.
pub fn explains(free: Free, found: Detection) -> Bool {
  claim if is_alone_on_plain_noise(free, found) { not result }

  band = free.band
  size = found.sweep + found.width
  spec is_clear = free.covered.is_clear(found.start, found.start + size)
    and band.is_whole(found.start, found.start + size)
    and found.start + size <= band.length
  var inside = Tally(found.start, size), whole = Tally(found.start, size)
  for index, row in band.rows {
    invariant if is_clear {
      inside.totals.sum() == band.rows[..index].sum(added => row_total(added, found))
        and inside.counts.sum() == index * found.width
        and every at in 0..size {
          whole.counts[at] == index
            and whole.totals[at]
              == band.rows[..index].sum(added => added.level_at(found.start + at))
        }
    }

    start = found.start + row.delay(found.sweep)
    inside.add(row, free.spans(index, start, start + found.width))
    whole.add(row, free.spans(index, found.start, found.start + size))
  }

  excess = excess_of(inside, whole)
  spec clear = clear_total(band, found)
  prove if is_clear and is_on_plain_noise(band, found) {
    inside.totals.sum() - excess <= clear
  } by {
    prove is_part_of(inside, whole, band.rows.size, clear / found.width)
  }

  stands_on_floor(inside, excess, variance_of(inside, whole))
}

// Whether the whole has this many rows at each of the tally's times, and no total above `limit`.
spec fn is_part_of(inside: Tally, whole: Tally, rows: Int, limit: Int) -> Bool {
  rows > 0 and limit >= 0 and every at in 0..inside.counts.size {
    whole.counts.get(at) is some(count)
      and count == rows
      and whole.totals.get(at) is some(total)
      and total <= limit
  }
}

// Means and shares are counted in this many parts.
const parts = 256 * sample_variance

// How much more a tally holds than it would at the mean level of the `whole` that it's part of.
fn excess_of(inside: Tally, whole: Tally) -> Int {
  claim every rows: Int {
    every limit: Int {
      if is_part_of(inside, whole, rows, limit) {
        rows * (inside.totals.sum() - result) <= inside.counts.sum() * limit
      }
    }
  }

  var expected: i128 = 0
  for at, count in inside.counts {
    invariant every rows: Int {
      every limit: Int {
        if is_part_of(inside, whole, rows, limit) {
          rows * expected <= inside.counts[..at].sum() * limit * parts
        }
      }
    }

    if count > 0 {
      expected += i128(count) * (whole.totals[at] * parts / whole.counts[at])
    }
  }

  inside.totals.sum() - Int(expected / parts)
}

// The variance that noise gives that excess.
fn variance_of(inside: Tally, whole: Tally) -> Int {
  claim result <= inside.counts.sum() * sample_variance

  var weight = 0
  for at, count in inside.counts {
    invariant weight <= inside.counts[..at].sum() * parts

    if count > 0 { weight += count * (parts - count * parts / whole.counts[at]) }
  }

  weight / (parts / sample_variance)
}

// Whether the excess is within noise, and the rest of the total isn't.
fn stands_on_floor(inside: Tally, excess: Int, variance: Int) -> Bool {
  claim if variance <= inside.counts.sum() * sample_variance
      and excess >= max(ratio_of_five(inside.counts.sum()), 1) {
    not result
  }

  if excess >= max(deviations(beyond_trials, variance), 1) { return false }
  if variance == 0 { return true }

  // The floor is the part of the total that the excess doesn't account for.
  count = F64(inside.counts.sum())
  gain = count * F64(sample_variance) / F64(variance)
  floor = F64(inside.totals.sum()) - gain * F64(excess)
  floor > F64(beyond_chance) * sigma * (gain * count - count).sqrt()
}
