// Scans each trial's sums for pulses of several widths.
part proofs/detect

import parallel
import ./band { Band }
import ./glare { Glare, no_glare }
import ./losses { Losses, no_losses }
import ./signal { levels_per_sigma }

// A signal-to-noise ratio.
pub type Snr = Decimal(2)
pub type Threshold = Snr where it > 0, "has to be above 0"
pub type Width = Int where it >= 1

// The windows that a search tries, and the ratio that they have to reach.
pub data Trials { sweeps: [Size], widths: [Width], threshold: Threshold }

// The strongest of a run of consecutive windows that reach the threshold, at one sweep and width,
// or of one piece of a long run. Times are in samples, at the highest unmasked channel.
pub data Detection {
  sweep: Size,
  start: Size,
  width: Width,
  total: Int,  // The sum of the levels in the window.
  snr: Snr,
  run_start: Size,   // Where the run's first window starts.
  run_end: Size,     // Where its last window ends.
  blanked: Int = 0,  // How many of the window's samples are blanked.
}

// The standard deviation of a total of this many samples, if they're independent noise.
pub fn noise_of(samples: Int) -> Int {
  claim if samples > 0 { result == exact_noise(samples) }

  (levels_per_sigma * levels_per_sigma * samples).isqrt()
}

// The number of samples that are left in a detection's window.
pub fn Detection.samples(self, band: Band) -> Int { band.rows.size * @width - @blanked }

pub spec fn floor_sqrt(n: Int) -> Int {
  claim result >= 0 and result * result <= max(n, 0) < (result + 1) * (result + 1)

  if n <= 0 { return 0 }
  root = floor_sqrt(n - 1)
  if (root + 1) * (root + 1) <= n { root + 1 } else { root }
}

// The root of the sum of the samples' variances.
pub spec fn exact_noise(samples: Int) -> Int {
  opaque

  claim result > 0

  max(floor_sqrt(samples * levels_per_sigma * levels_per_sigma), 1)
}

// The sum of the band's levels in a window, once each row's delay is undone.
pub spec fn window_total(band: Band, sweep: Int, start: Int, width: Int) -> Int {
  range_list(start, start + width).sum(time => band.rows.sum(row => row.aligned(sweep, time)))
}

// The number of its samples that aren't blanked.
pub spec fn window_samples(band: Band, sweep: Int, start: Int, width: Int) -> Int {
  band.rows.size * width - losses.window_blanked(band, sweep, start, width)
}

pub spec fn window_noise(band: Band, sweep: Int, start: Int, width: Int) -> Int {
  exact_noise(window_samples(band, sweep, start, width))
}

// Whether a window lies inside the recording in every channel, and has enough samples left.
pub spec fn is_usable(band: Band, sweep: Int, start: Int, width: Int) -> Bool {
  start + width + sweep <= band.length
    and losses.are_enough(window_samples(band, sweep, start, width), band.rows.size * width, sweep)
}

// A window's ratio, in whole hundredths.
pub spec fn window_snr(band: Band, sweep: Int, start: Int, width: Int) -> Int {
  100 * window_total(band, sweep, start, width) / window_noise(band, sweep, start, width)
}

pub fn snr_of(total: Int, noise: Int) -> Snr { Snr.units(total * 100 / noise) }

// Returns 1, 2, 4 and so on. A pulse between two of them loses at most a sixth of its ratio.
pub fn widths_up_to(max_width: Width) -> List<Width> {
  claim result.first() == 1 and result.last() == max_width
  claim every index in 1..result.size { result[index] == min(2 * result[index - 1], max_width) }
  claim every later in 0..result.size {
    every earlier in 0..later { result[earlier] < result[later] }
  }

  var widths = List<Width>(), width = 1
  while width < max_width {
    invariant width == if widths.last() is some(widest) { 2 * widest } else { 1 }

    widths.push(width)
    width *= 2
  }

  widths.push(max_width)
  widths
}

pub spec fn are_rising(sweeps: [Size], widths: [Width]) -> Bool {
  every later, sweep in sweeps {
    every earlier in 0..later { sweeps[earlier] < sweep }
  }
    and every later, width in widths {
      every earlier in 0..later { widths[earlier] < width }
    }
}

// `noise` is that of a window with nothing blanked. One that's `outshone` carries a run on, but is
// never its detection.
pub fn scan(
  series: [i32],
  sweep: Size,
  width: Width,
  noise: Int,
  threshold: Threshold,
  outshone: [Bool] = [],
  lost: Losses = no_losses,
) -> List<Detection> {
  require noise > 0
  claim is_in_order(result)
  claim every found in result {
    found.sweep == sweep
      and found.width == width
      and found.start + found.width <= series.size
      and found.total == series[found.start..found.start + found.width].sum()
      and found.is_scaled_by(lost, noise)
      and found.snr >= threshold
  }

  claim every start in 0..series.size - width + 1 {
    if ratio_at(series, start, width, lost, noise) >= threshold.units
        and outshone.get(start) != true {
      has_piece(result, start, ratio_at(series, start, width, lost, noise))
    }
  }

  var detections = List<Detection>()
  if width > series.size { return detections }

  // This rules out nearly every window, before its samples are counted.
  least_needed = i128(threshold.units) * lost.least_noise(width, noise)
  var total = series[..width - 1].sum(level => Int(level))
  for start in 0..series.size - width + 1 {
    invariant total == series[start..start + width - 1].sum()
    invariant is_in_order(detections)
    invariant every piece in detections {
      piece.sweep == sweep
        and piece.start < start
        and piece.width == width
        and piece.start + piece.width <= series.size
        and ((piece.total == 0 and piece.snr == 0)
          or (piece.total == series[piece.start..piece.start + piece.width].sum()
            and piece.is_scaled_by(lost, noise)
            and piece.snr >= threshold))
    }

    invariant every earlier in 0..start {
      if ratio_at(series, earlier, width, lost, noise) >= threshold.units
          and outshone.get(earlier) != true {
        has_piece(detections, earlier, ratio_at(series, earlier, width, lost, noise))
      }
    }

    end = start + width
    total += series[end - 1]
    if total * 100 >= least_needed
        and lost.noise(start, width, noise) is some(own_noise)
        and total * 100 >= i128(threshold.units) * own_noise {
      // These steps keep the proof short.
      prove own_noise == lost.exact_noise(start, width, noise) and own_noise > 0
      prove total == series[start..end].sum() and 100 * total / own_noise >= threshold.units
      counted = if outshone.get(start) == true { 0 } else { total }
      add_window(edit detections, Detection {
        sweep,
        start,
        width,
        total: counted,
        snr: snr_of(counted, own_noise),
        run_start: start,
        run_end: end,
        blanked: lost.blanked(start, width),
      })
    }

    total -= series[start]
  }

  share_run_ends(edit detections)
  detections.retain(piece => piece.total > 0)
  detections
}

// Bright interference smears into a long run at every trial delay. Such a run is cut into pieces of
// this many widths, so that a faint pulse on top of it still gets a detection of its own.
const widths_per_piece = 4

fn add_window(edit detections: List<Detection>, take window: Detection) {
  proved require window.run_start == window.start and window.run_end == window.start + window.width
  proved require if detections.last() is some(piece) {
    piece.width == window.width and piece.spans(piece.run_end - piece.width)
  }

  claim detections.last() is some(piece)
    and piece.run_end == old window.run_end
    and piece.spans(old window.start)
    and piece.snr >= old window.snr
  claim detections.size >= (old detections).size and every index, piece in old detections {
    detections[index].snr >= piece.snr and every start: Size {
      if piece.spans(start) { detections[index].spans(start) }
    }
  }

  if edit detections.last() is some(piece) and piece.run_end + 1 == window.run_end {
    window.run_start = piece.run_start
    if (window.start - window.run_start) % (widths_per_piece * window.width) != 0 {
      is_stronger =
        window.snr > piece.snr or (window.snr == piece.snr and window.total > piece.total)
      if is_stronger { piece = window } else { piece.run_end = window.run_end }
      return
    }
  }

  detections.push(window)
}

// Only the last piece of a run has seen where it ends.
fn share_run_ends(edit pieces: [Detection]) {
  for index in reverse 1..pieces.size {
    if pieces[index - 1].run_start == pieces[index].run_start {
      pieces[index - 1].run_end = pieces[index].run_end
    }
  }
}

// Whether a detection's window is usable, and its total and ratio are exactly those of the band's
// remaining samples there.
pub spec fn Detection.is_from(self, band: Band) -> Bool {
  opaque
  is_usable(band, @sweep, @start, @width)
    and @blanked == losses.window_blanked(band, @sweep, @start, @width)
    and @total == window_total(band, @sweep, @start, @width)
    and @snr.units == window_snr(band, @sweep, @start, @width)
}

// Whether a window is usable, and its ratio reaches the threshold.
pub spec fn reaches(band: Band, sweep: Int, start: Int, width: Int, threshold: Threshold) -> Bool {
  is_usable(band, sweep, start, width) and window_snr(band, sweep, start, width) >= threshold.units
}

// Whether a detection has a window's sweep and width, is less than four widths from it, and is at
// least as strong.
pub spec fn Detection.stands_for(self, band: Band, sweep: Int, start: Int, width: Int) -> Bool {
  @sweep == sweep
    and @width == width
    and (start - @start).abs() < 4 * width
    and @snr.units >= window_snr(band, sweep, start, width)
}

// Whether each window of this sweep and width that reaches the threshold has a detection, unless
// it crosses a bright undelayed pulse that outshines it.
pub spec fn misses_nothing(
  detections: [Detection],
  band: Band,
  sweep: Int,
  width: Int,
  threshold: Threshold,
  glare: Glare,
) -> Bool {
  opaque
  every start in 0..band.length {
    if reaches(band, sweep, start, width, threshold)
        and not glare.outshines(band, sweep, start, width, threshold) {
      any found in detections { found.stands_for(band, sweep, start, width) }
    }
  }
}

fn scan_trial(
  band: Band,
  series: [i32],
  sweep: Size,
  width: Width,
  threshold: Threshold,
  glare: Glare,
  shares: [Int],
  lost: Losses,
) -> List<Detection> {
  proved require series.size == band.length - sweep and band.is_sum(sweep, series)
  proved require glare.has_shares(band, sweep, shares) and lost.is_from(band, sweep)
  claim is_in_order(result)
  claim every found in result {
    found.is_from(band) and found.snr >= threshold and found.sweep == sweep and found.width == width
  }

  claim misses_nothing(result, band, sweep, width, threshold, glare)

  prove every start in 0..series.size - width + 1 {
    series[start..start + width].sum() == window_total(band, sweep, start, width)
  }

  outshone = glare.outshone(band, series, shares, lost, sweep, width, threshold)
  scan(series, sweep, width, noise_of(band.rows.size * width), threshold, outshone, lost)
}

fn scan_batch(
  band: Band,
  sweeps: [Size],
  widths: [Width],
  threshold: Threshold,
  glare: Glare,
) -> List<Detection> {
  claim every found in result { found.is_from(band) }
  claim every found in result {
    found.snr >= threshold and sweeps.has(found.sweep) and widths.has(found.width)
  }

  claim every sweep in sweeps {
    every width in widths { misses_nothing(result, band, sweep, width, threshold, glare) }
  }

  claim if are_rising(sweeps, widths) { is_in_order(result) }

  var detections = List<Detection>()
  for trial, series in band.dedisperse(sweeps) {
    invariant if are_rising(sweeps, widths) { is_in_order(detections) }

    // The earlier trials are complete.
    invariant every sweep in sweeps[..trial] {
      every tried in widths {
        misses_nothing(detections, band, sweep, tried, threshold, glare)
      }
    }

    shares = glare.shares(band, sweeps[trial])
    lost = Losses(band, sweeps[trial])
    for index, width in widths {
      invariant every found in detections {
        sweeps[..trial].has(found.sweep)
          or (found.sweep == sweeps[trial] and widths[..index].has(found.width))
      }

      more = scan_trial(band, series, sweeps[trial], width, threshold, glare, shares, lost)
      proof joining_misses_nothing(detections, more, band, threshold, glare)
      detections.append(more)
    }
  }

  detections
}

// A larger batch reads the band fewer times, and holds more series in memory.
const sweeps_per_batch = 16

pub fn find_all(
  band: Band,
  sweeps: [Size],
  widths: [Width],
  threshold: Threshold,
  glare: Glare = no_glare,
) -> List<Detection> {
  claim every found in result { found.is_from(band) }
  claim every found in result {
    found.snr >= threshold and sweeps.has(found.sweep) and widths.has(found.width)
  }

  claim every sweep in sweeps {
    every width in widths { misses_nothing(result, band, sweep, width, threshold, glare) }
  }

  claim if are_rising(sweeps, widths) {
    every found: Detection { result.count_of(found) <= 1 }
  }

  batches = parallel.filled_by(sweeps.size.ceil_div(sweeps_per_batch), index => {
    batch = sweeps[index * sweeps_per_batch..].first_items(sweeps_per_batch)
    scan_batch(band, batch, widths, threshold, glare)
  })

  var detections = List<Detection>()
  for index, batch in take batches {
    invariant if are_rising(sweeps, widths) { is_in_order(detections) }
    invariant every found in detections {
      any trial, sweep in sweeps { trial / sweeps_per_batch < index and found.sweep == sweep }
    }

    invariant every trial, sweep in sweeps {
      if trial / sweeps_per_batch < index {
        every width in widths {
          misses_nothing(detections, band, sweep, width, threshold, glare)
        }
      }
    }

    proof joining_misses_nothing(detections, batch, band, threshold, glare)
    detections.append(batch)
  }

  detections
}
