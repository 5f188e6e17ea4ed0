// Scans each trial's sums for pulses of several widths.
import parallel
import ./band { Band }
import ./signal { levels_per_sigma }

// A signal-to-noise ratio.
pub type Snr = Decimal(2)
pub type Threshold = Snr where it > 0, "has to be above 0"
pub type Width = Int where it >= 1

// The strongest of a run of consecutive windows that reach the threshold, at one sweep and width,
// or of one piece of a long run. Times are in samples, at the highest unmasked channel.
pub data Detection {
  sweep: Size,
  start: Size,
  width: Width,
  total: Int,  // The sum of the levels in the window.
  snr: Snr,
  run_start: Size,  // Where the run's first window starts.
  run_end: Size,    // Where its last window ends.
}

// The standard deviation of a window's total, if its samples are independent noise.
pub fn window_noise(band: Band, width: Width) -> Int {
  (levels_per_sigma * levels_per_sigma * band.rows.size * width).isqrt()
}

pub fn snr_of(total: Int, noise: Int) -> Snr { Snr.units(total * 100 / noise) }

// Returns 1, 2, 4 and so on. A pulse between two of them loses at most a sixth of its ratio.
pub fn widths_up_to(max_width: Width) -> List<Width> {
  var widths = List<Width>(), width = 1
  while width < max_width {
    widths.push(width)
    width *= 2
  }

  widths.push(max_width)
  widths
}

fn scan(
  series: [i32],
  sweep: Size,
  width: Width,
  noise: Int,
  threshold: Threshold,
) -> List<Detection> {
  require noise > 0
  claim every found in result {
    found.sweep == sweep
      and found.start + found.width <= series.size
      and found.total == series[found.start..found.start + found.width].sum()
  }

  var detections = List<Detection>()
  if width > series.size { return detections }

  needed = i128(threshold.units) * noise
  var total = series[..width - 1].sum(level => Int(level))
  for start in 0..series.size - width + 1 {
    invariant total == series[start..start + width - 1].sum()

    end = start + width
    total += series[end - 1]
    if total * 100 >= needed {
      snr = snr_of(total, noise)
      add_window(edit detections, Detection {
        sweep,
        start,
        width,
        total,
        snr,
        run_start: start,
        run_end: end,
      })
    }

    total -= series[start]
  }

  share_run_ends(edit detections)
  detections
}

// Bright interference smears into a long run at every trial delay. Such a run is cut into pieces of
// this many widths, so that a faint pulse on top of it still gets a detection of its own.
const widths_per_piece = 4

fn add_window(edit detections: List<Detection>, take window: Detection) {
  if edit detections.last() is some(piece) and piece.run_end + 1 == window.run_end {
    window.run_start = piece.run_start
    if (window.start - window.run_start) % (widths_per_piece * window.width) != 0 {
      if window.total > piece.total { piece = window } else { piece.run_end = window.run_end }
      return
    }
  }

  detections.push(window)
}

// Only the last piece of a run has seen where it ends.
fn share_run_ends(edit pieces: [Detection]) {
  for index in reverse 1..pieces.size {
    if pieces[index - 1].run_start == pieces[index].run_start {
      pieces[index - 1].run_end = pieces[index].run_end
    }
  }
}

// Whether a detection's window lies inside the recording in every channel, and its total is exactly
// the sum of the band's levels there.
pub spec fn Detection.is_from(self, band: Band) -> Bool {
  @start + @width + @sweep <= band.length
    and @total == range_list(@start, @start + @width)
      .sum(time => band.rows.sum(row => row.aligned(@sweep, time)))
}

fn scan_batch(
  band: Band,
  sweeps: [Size],
  widths: [Width],
  threshold: Threshold,
) -> List<Detection> {
  claim every found in result { found.is_from(band) }

  var detections = List<Detection>()
  for trial, series in band.dedisperse(sweeps) {
    for width in widths {
      detections.append(scan(series, sweeps[trial], width, window_noise(band, width), threshold))
    }
  }

  detections
}

// A larger batch reads the band fewer times, and holds more series in memory.
const sweeps_per_batch = 16

pub fn find_all(
  band: Band,
  sweeps: [Size],
  widths: [Width],
  threshold: Threshold,
) -> List<Detection> {
  claim every found in result { found.is_from(band) }

  batches = parallel.filled_by(sweeps.size.ceil_div(sweeps_per_batch), index => {
    batch = sweeps[index * sweeps_per_batch..].first_items(sweeps_per_batch)
    scan_batch(band, batch, widths, threshold)
  })

  var detections = List<Detection>()
  for batch in take batches { detections.append(batch) }
  detections
}
