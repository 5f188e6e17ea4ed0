// A run of windows carries on across a gap that's shorter than they are, and into the next pulse.
// This finds such a gap, so that a candidate can stop there.
import ./band { Band }
import ./chance { beyond_trials }
import ./coverage { Coverage }
import ./detect { noise_of }
import ./track { Track }

// The band's sums along a window's sweep, added up from its middle outward in one direction. Those
// that are `free` leave out what stronger candidates cover.
data Flank { totals: List<Int>, free: List<Int>, noise: F64 }

fn added_up(take sums: List<Int>, direction: Int) -> List<Int> {
  if direction < 0 { sums.reverse() }

  var totals: List<Int> = [0]
  for at, sum in sums { totals.push(totals[at] + sum) }
  totals
}

// A blank would pass for a gap, so rows that have one there are left out. Returns none if all do.
fn Flank.of(band: Band, covered: Coverage, window: Track, direction: Int, size: Size) -> Flank? {
  first = if direction > 0 {
    window.start + window.width - window.width / 2
  } else {
    window.start + window.width / 2 - size
  }

  var sums = List.filled(size, 0), free = List.filled(size, 0), rows = 0
  for index, row in band.rows {
    start = first + row.delay(window.sweep)
    if row.blanks.count(start, start + size) > 0 { continue }

    rows += 1
    (from, to) = (start.clamp(0, band.length), (start + size).clamp(0, band.length))
    for time in from..to { sums[time - start] += row.levels[time] }
    for span in covered.gaps(index, from, to) {
      for time in span.start..span.end { free[time - start] += row.levels[time] }
    }
  }

  if rows == 0 { return none }
  Flank {
    totals: added_up(sums, direction),
    free: added_up(free, direction),
    noise: F64(noise_of(rows)),
  }
}

// The ratio of so many consecutive sums.
fn Flank.ratio(self, totals: [Int], start: Size, size: Size) -> F64 {
  F64(totals[start + size] - totals[start]) / (F64(size).sqrt() * @noise)
}

// Gaps and pulses are tried at these sizes, and looked for this far beyond a candidate's reach.
const gap_sizes = [2, 4, 8, 16, 32]
const widths = [1, 2, 4, 8, 16, 32]
const farthest = 48

// A gap's ratio is at most the first of these, and a pulse rises from it by the second.
const plain_noise = 3.0
const least_rise = 4.0

// Returns the middle of the clearest gap that has a pulse between it and `end`.
fn Flank.gap_before(self, end: Size) -> Size? {
  var found: Size? = none, clearest = least_rise
  for size in gap_sizes {
    for start in 0..end - size {
      floor = @ratio(@totals, start, size)
      if floor > plain_noise { continue }

      for width in widths {
        if start + size + width > end { break }
        pulse = @ratio(@free, start + size, width)

        // This is the difference between their means, over its noise.
        rise = (pulse * F64(size).sqrt() - floor * F64(width).sqrt()) / F64(size + width).sqrt()
        if pulse > F64(beyond_trials) and rise > clearest {
          (found, clearest) = (start + size / 2, rise)
        }
      }
    }
  }

  found
}

// How far a window's pulse may reach in one direction, up to `most`, and stay clear of the next.
pub fn room(band: Band, covered: Coverage, window: Track, direction: Int, most: Size) -> Size {
  claim result <= most

  if most == 0 or window.sweep <= window.width { return most }

  inside = window.width / 2
  var end = inside + most + farthest
  flank = Flank.of(band, covered, window, direction, end) else return most
  while end > inside and flank.gap_before(end) is some(middle) { end = middle }
  (end - inside).clamp(0, most)
}
