// An undelayed spike can peak at a delay if it's in so few channels that the noise in the rest
// decides. This judges its own channels without the others.
part proofs/local_spike

import ../band { Band }
import ../chance { beyond_chance, beyond_trials, deviations }
import ../detect { Detection, floor_sqrt }
import ../drift
import ../free { Free }
import ../signal { sample_variance }
import ../span { Span }
import ../tally { Tally }
import ./plain_noise {
  clear_total, is_alone_on_plain_noise, is_on_plain_noise, raised, ratio_of_five, row_total,
}

// A row that's bright by itself in a detection's window, which begins there at `start`.
data Bright { index: Size, start: Size, total: Int }

// Whether these rows are as strong with no delay, give or take noise.
fn is_as_strong_undelayed(free: Free, rows: [Bright], width: Size) -> Bool {
  claim every limit: Int {
    if stay_under(free.band, rows, width, limit) and 10 * width * limit < 9 * total_of(rows) {
      not result
    }
  }

  span = span_around(free.band, rows, width)
  var nearby = Tally(span.start, span.size())
  for position, row in rows {
    invariant nearby.start == span.start and nearby.totals.size == span.size()
    invariant every at, sum in nearby.totals {
      sum <= raised_among(free.band, rows[..position], span.start + at)
    }

    // Power that's further from the row's own window may be another pulse's.
    own = span_around(free.band, [row], width)
    nearby.add(free.band.rows[row.index], free.covered.gaps(row.index, own.start, own.end))
  }

  total = rows.sum(row => row.total)
  margin = min(deviations(beyond_chance, rows.size * width * sample_variance), total / 10)
  nearby.best_window(width) >= total - margin
}

// The rows' windows, which are in order, and one more on each side.
fn span_around(band: Band, rows: [Bright], width: Size) -> Span {
  Span {
    start: max(rows[0].start - width, 0),
    end: min(rows[rows.size - 1].start + 2 * width, band.length),
  }
}

// Whether a detection owes its ratio to channels that are bright by themselves, and show no delay.
pub fn explains(free: Free, found: Detection) -> Bool {
  claim if is_alone_on_plain_noise(free, found) { not result }

  band = free.band
  spec end = found.start + found.sweep + found.width
  spec is_clear = free.covered.is_clear(found.start, end) and band.is_whole(found.start, end)
  var bright = List<Bright>(), rest = 0, rest_samples: Size = 0
  for index, row in band.rows {
    invariant bright.size <= index
      and every one in bright { found.start <= one.start <= found.start + found.sweep }
    invariant every time: Int {
      raised_among(band, bright, time) <= band.rows[..index].sum(seen => raised(seen, time))
    }

    invariant if is_clear {
      rest + total_of(bright) == band.rows[..index].sum(seen => row_total(seen, found))
        and rest_samples <= index * found.width
        and (bright.is_empty()
          or any seen in band.rows { row_total(seen, found) > ratio_of_five(found.width) })
    }

    start = found.start + row.delay(found.sweep)
    total = free.covered.uncovered_total(band, index, start, start + found.width)
    samples = found.width - row.blanks.count(start, start + found.width)
    if total > deviations(beyond_trials, samples * sample_variance) {
      bright.push(Bright { index, start, total })
    } else {
      rest += total
      rest_samples += samples
    }
  }

  if bright.is_empty() or rest > deviations(beyond_trials, rest_samples * sample_variance) {
    return false
  }

  bright.sort_by(row => band.rows[row.index].lag)
  proof roots_rise(
    25 * rest_samples * sample_variance,
    25 * sample_variance * band.rows.size * found.width,
  )
  spec limit = clear_total(band, found) * 9 / 10 / found.width - 1
  prove if is_clear and is_on_plain_noise(band, found) {
    10 * found.width * limit < 9 * clear_total(band, found)
      and stay_under(band, bright, found.width, limit)
  }

  prove if is_clear { total_of(bright) >= clear_total(band, found) }

  if not is_as_strong_undelayed(free, bright, found.width) { return false }

  span = span_around(band, bright, found.width)
  not drift.between_halves(free, bright.map(row => row.index), span, max(found.width / 4, 1))
}
