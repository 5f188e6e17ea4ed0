// Scans each trial's sums for pulses of several widths.
import parallel
import ./band { Band }
import ./signal { levels_per_sigma }

// A signal-to-noise ratio.
pub type Snr = Decimal(2)
pub type Threshold = Snr where it > 0, "has to be above 0"
pub type Width = Int where it >= 1

// The strongest of a run of consecutive windows that reach the threshold, at one sweep and width,
// or of one piece of a long run. Times are in samples, at the highest unmasked channel.
pub data Detection {
  sweep: Size,
  start: Size,
  width: Width,
  total: Int,  // The sum of the levels in the window.
  snr: Snr,
  run_start: Size,  // Where the run's first window starts.
  run_end: Size,    // Where its last window ends.
}

// The standard deviation of a window's total, if its samples are independent noise.
pub fn window_noise(band: Band, width: Width) -> Int {
  claim result == exact_noise(band, width) and result > 0

  (levels_per_sigma * levels_per_sigma * band.rows.size * width).isqrt()
}

spec fn floor_sqrt(n: Int) -> Int {
  claim result >= 0 and result * result <= max(n, 0) < (result + 1) * (result + 1)

  if n <= 0 { return 0 }
  root = floor_sqrt(n - 1)
  if (root + 1) * (root + 1) <= n { root + 1 } else { root }
}

// The root of the sum of the samples' variances.
pub spec fn exact_noise(band: Band, width: Int) -> Int {
  opaque

  claim result > 0

  max(floor_sqrt(band.rows.size * width * levels_per_sigma * levels_per_sigma), 1)
}

// The sum of the band's levels in a window, once each row's delay is undone.
pub spec fn window_total(band: Band, sweep: Int, start: Int, width: Int) -> Int {
  range_list(start, start + width).sum(time => band.rows.sum(row => row.aligned(sweep, time)))
}

// A window's ratio, in whole hundredths.
pub spec fn window_snr(band: Band, sweep: Int, start: Int, width: Int) -> Int {
  100 * window_total(band, sweep, start, width) / exact_noise(band, width)
}

pub fn snr_of(total: Int, noise: Int) -> Snr { Snr.units(total * 100 / noise) }

// Returns 1, 2, 4 and so on. A pulse between two of them loses at most a sixth of its ratio.
pub fn widths_up_to(max_width: Width) -> List<Width> {
  var widths = List<Width>(), width = 1
  while width < max_width {
    widths.push(width)
    width *= 2
  }

  widths.push(max_width)
  widths
}

fn scan(
  series: [i32],
  sweep: Size,
  width: Width,
  noise: Int,
  threshold: Threshold,
) -> List<Detection> {
  require noise > 0
  claim every found in result {
    found.sweep == sweep
      and found.width == width
      and found.start + found.width <= series.size
      and found.total == series[found.start..found.start + found.width].sum()
      and found.snr.units == 100 * found.total / noise
      and found.snr >= threshold
  }

  var detections = List<Detection>()
  if width > series.size { return detections }

  needed = i128(threshold.units) * noise
  var total = series[..width - 1].sum(level => Int(level))
  for start in 0..series.size - width + 1 {
    invariant total == series[start..start + width - 1].sum()

    end = start + width
    total += series[end - 1]
    if total * 100 >= needed {
      snr = snr_of(total, noise)
      add_window(edit detections, Detection {
        sweep,
        start,
        width,
        total,
        snr,
        run_start: start,
        run_end: end,
      })
    }

    total -= series[start]
  }

  share_run_ends(edit detections)
  detections
}

// Bright interference smears into a long run at every trial delay. Such a run is cut into pieces of
// this many widths, so that a faint pulse on top of it still gets a detection of its own.
const widths_per_piece = 4

fn add_window(edit detections: List<Detection>, take window: Detection) {
  if edit detections.last() is some(piece) and piece.run_end + 1 == window.run_end {
    window.run_start = piece.run_start
    if (window.start - window.run_start) % (widths_per_piece * window.width) != 0 {
      if window.total > piece.total { piece = window } else { piece.run_end = window.run_end }
      return
    }
  }

  detections.push(window)
}

// Only the last piece of a run has seen where it ends.
fn share_run_ends(edit pieces: [Detection]) {
  for index in reverse 1..pieces.size {
    if pieces[index - 1].run_start == pieces[index].run_start {
      pieces[index - 1].run_end = pieces[index].run_end
    }
  }
}

// Whether a detection's window lies inside the recording in every channel, and its total and ratio
// are exactly those of the band's levels there.
pub spec fn Detection.is_from(self, band: Band) -> Bool {
  @start + @width + @sweep <= band.length
    and @total == window_total(band, @sweep, @start, @width)
    and @snr.units == window_snr(band, @sweep, @start, @width)
}

fn scan_batch(
  band: Band,
  sweeps: [Size],
  widths: [Width],
  threshold: Threshold,
) -> List<Detection> {
  claim every found in result { found.is_from(band) }
  claim every found in result {
    found.snr >= threshold and sweeps.has(found.sweep) and widths.has(found.width)
  }

  var detections = List<Detection>()
  for trial, series in band.dedisperse(sweeps) {
    for width in widths {
      detections.append(scan(series, sweeps[trial], width, window_noise(band, width), threshold))
    }
  }

  detections
}

// A larger batch reads the band fewer times, and holds more series in memory.
const sweeps_per_batch = 16

pub fn find_all(
  band: Band,
  sweeps: [Size],
  widths: [Width],
  threshold: Threshold,
) -> List<Detection> {
  claim every found in result { found.is_from(band) }
  claim every found in result {
    found.snr >= threshold and sweeps.has(found.sweep) and widths.has(found.width)
  }

  batches = parallel.filled_by(sweeps.size.ceil_div(sweeps_per_batch), index => {
    batch = sweeps[index * sweeps_per_batch..].first_items(sweeps_per_batch)
    scan_batch(band, batch, widths, threshold)
  })

  var detections = List<Detection>()
  for batch in take batches { detections.append(batch) }
  detections
}
