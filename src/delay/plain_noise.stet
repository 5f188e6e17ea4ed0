// Defines a clearly delayed pulse on plain noise. It's proved that no check calls its delay false,
// and README.md gives the same conditions in words. Nothing here is run.
import ../band { Band, Row }
import ../detect { Detection, floor_sqrt }
import ../free { Free }
import ../signal { sample_variance }

// The total that gives this many samples a ratio of 5.
pub spec fn ratio_of_five(samples: Int) -> Int { floor_sqrt(25 * sample_variance * samples) }

pub spec fn raised(row: Row, time: Int) -> Int { max(row.level_at(time), 0) }

// The sum of one row's levels in a detection's window.
pub spec fn row_total(row: Row, found: Detection) -> Int {
  start = found.start + row.exact_delay(found.sweep)
  if start + found.width > row.levels.size { return 0 }
  row.levels[start..start + found.width].sum(level => Int(level))
}

// A window's total, less a ratio of 5.
pub spec fn clear_total(band: Band, found: Detection) -> Int {
  band.rows.sum(row => row_total(row, found)) - ratio_of_five(band.rows.size * found.width)
}

// Whether a window's samples are those of a delayed pulse on plain noise.
pub spec fn is_on_plain_noise(band: Band, found: Detection) -> Bool {
  opaque

  clear = clear_total(band, found)
  end = found.start + found.sweep + found.width

  // At no time during its sweep is the whole band as high as that, sample for sample.
  is_above_band = every at in 0..found.sweep + found.width {
    band.rows.sum(row => row.level_at(found.start + at)) <= clear / found.width
  }

  // Either no channel passes a ratio of 5 by itself, or no choice of channels is 90% as high at any
  // one time, from a width before the sweep to a width after it.
  is_faint = every row in band.rows { row_total(row, found) <= ratio_of_five(found.width) }
  is_spread = every time in found.start - found.width..end + found.width {
    band.rows.sum(row => raised(row, time)) < clear * 9 / 10 / found.width
  }

  // The zero-DM filter makes every spectrum add up to nothing, so there no choice of channels may
  // be half as high. Uneven hum raises some of them at one time, and the others at the next.
  is_above_any_choice = every at in 0..found.sweep + found.width {
    2 * band.rows.sum(row => raised(row, found.start + at)) <= clear / found.width
  }

  end <= band.length
    and band.is_whole(found.start, end)
    and 0 < clear <= Int.max_value()
    and is_above_band
    and (is_faint or is_spread)
    and (is_above_any_choice or not band.is_filtered())
}

// Whether no stronger candidate covers anything during its sweep, either.
pub spec fn is_alone_on_plain_noise(free: Free, found: Detection) -> Bool {
  is_on_plain_noise(free.band, found)
    and free.covered.is_clear(found.start, found.start + found.sweep + found.width)
}
