// Rules out an undelayed pulse quickly, for a peak that no one spectrum could have given.
import ../band { Band }
import ../chance { beyond_trials, deviations }
import ../detect { Detection }
import ../free { Free }
import ../signal { sample_variance }
import ../span { Span }
import ./plain_noise { is_alone_on_plain_noise, raised, row_total }

// The most that an undelayed pulse in a spectrum can give a window, for each sample of its width.
fn most_from(band: Band, time: Size) -> Int {
  claim result
    == if band.is_filtered() {
      2 * band.rows.sum(row => raised(row, time))
    } else {
      band.rows.sum(row => row.level_at(time))
    }

  if band.is_filtered() {
    2 * band.rows.sum(row => max(Int(row.levels[time]), 0))
  } else {
    band.rows.sum(row => Int(row.levels[time]))
  }
}

// Whether a detection is too high for any undelayed pulse to have given it, since no spectrum
// during its sweep comes near it. A blank could hide one that does.
pub fn is_above_every_spectrum(free: Free, found: Detection) -> Bool {
  claim if is_alone_on_plain_noise(free, found) { result }

  band = free.band
  span = Span { start: found.start, end: found.start + found.sweep + found.width }
  if band.has_blanks(span) { return false }

  var total = 0
  for index, row in band.rows {
    invariant if free.covered.is_clear(span.start, span.end) and span.end <= band.length {
      total == band.rows[..index].sum(added => row_total(added, found))
    }

    start = found.start + row.delay(found.sweep)
    total += free.covered.uncovered_total(band, index, start, start + found.width)
  }

  clear = total - deviations(beyond_trials, band.rows.size * found.width * sample_variance)
  spec is_plain = is_alone_on_plain_noise(free, found)
  limit = clear / found.width
  for at in 0..found.sweep + found.width {
    prove if is_plain {
      band.rows.sum(row => row.level_at(found.start + at)) <= limit
    }

    prove if is_plain and band.is_filtered() {
      2 * band.rows.sum(row => raised(row, found.start + at)) <= limit
    }

    if most_from(band, found.start + at) > limit { return false }
  }

  true
}
