// Masks and blanks may take the heart out of an undelayed pulse, so that what's left is strongest
// at a delay. But it still has one spectrum, which rises and falls at the same times in every row.
// This fits such a pulse to the samples that are left, with no delay and with a peak's.
import ../band { Band }
import ../chance { beyond_trials }
import ../detect { Detection, noise_of }
import ../free { Free }
import ../signal { sample_variance }
import ../span { Span }
import ../track { Track }
import ./fit { Fit }

// A pulse has a height for each of this many parts of the band, and for each step in time.
const band_parts = 32

// Finer steps fit a sharp edge better, and noise too. So a width has as many as the peak's ratio.
fn step_for(peak: Detection) -> Size { peak.width.ceil_div(peak.snr.units / 100) }

// The unfiltered levels of some samples that are neither blanked nor covered.
data Cell { total: F64 = 0.0, count: F64 = 0.0 }

// The samples in a span, with the delays of this sweep undone.
data Grid { span: Span, sweep: Size, step: Size, part_size: Size, cells: List<List<Cell>> }

fn Grid.new(free: Free, peak: Detection, sweep: Size) -> Grid {
  span = free.around(Track.of(peak), peak.width)
  (step, part_size) = (step_for(peak), free.band.rows.size.ceil_div(band_parts))
  steps = List.filled((span.size() + sweep).ceil_div(step), Cell {})
  var grid = Grid {
    span,
    sweep,
    step,
    part_size,
    cells: List.filled(free.band.rows.size.ceil_div(part_size), steps),
  }

  free.each_span(Track.during(span), (index, times) => {
    row = free.band.rows[index]
    (part, delay) = (index / part_size, row.delay(sweep))
    for time in times.start..times.end {
      at = grid.step_at(time - delay)
      edit cell = grid.cells[part][at]
      cell.total += F64(free.band.unfiltered_level(row, time))
      cell.count += 1.0
    }
  })

  grid
}

fn Grid.step_at(self, time: Int) -> Size { (time + @sweep - @span.start) / @step }

// Its level is a part's height in the spectrum, times a step's in the profile.
data Model { spectrum: List<F64>, profile: List<F64>, energy: F64 }

const rounds = 20

// Fits the profile and the spectrum in turn, starting from this spectrum.
fn Grid.pulse(self, spectrum: [F64]) -> Model {
  var pulse = Model { spectrum: copy spectrum, profile: [], energy: 0.0 }
  for _ in 0..rounds {
    var fits = List.filled(@cells[0].size, Fit {})
    for part, cells in @cells {
      for at, cell in cells { fits[at].add(cell.total, pulse.spectrum[part], cell.count) }
    }

    pulse.profile = fits.map(fit => fit.multiple())
    pulse.energy = fits.sum(fit => fit.energy(F64(sample_variance)))
    for part, cells in @cells {
      var fit = Fit {}
      for at, cell in cells { fit.add(cell.total, pulse.profile[at], cell.count) }
      pulse.spectrum[part] = fit.multiple()
    }
  }

  pulse
}

// A part's mean level in the peak's own window.
fn Grid.spectrum_at(self, peak: Detection) -> List<F64> {
  @cells.map(cells => {
    var fit = Fit {}
    for cell in cells[@step_at(peak.start)..@step_at(peak.start + peak.width - 1) + 1] {
      fit.add(cell.total, count: cell.count)
    }

    fit.multiple()
  })
}

// Whether an undelayed pulse gives a peak's window all of its total but a tenth, or what noise
// could.
fn Grid.is_owed_to(self, pulse: Model, free: Free, peak: Detection) -> Bool {
  var total = 0, rest = 0.0
  free.each_span(Track.of(peak), (index, times) => {
    row = free.band.rows[index]
    for time in times.start..times.end {
      total += row.levels[time]
      rest += F64(free.band.unfiltered_level(row, time))
        - pulse.spectrum[index / @part_size] * pulse.profile[@step_at(time)]
    }
  })

  by_noise = min(beyond_trials * noise_of(peak.samples(free.band)), total / 2)
  rest <= F64(max(total / 10, by_noise))
}

// The next three numbers were found by trial, and have no derivation. Allowing less lists more
// undelayed pulses as bursts, and allowing more dismisses more bursts of small delay.
//
// A delay may always fit better by one part in this many of its energy. One in ten would lose wide
// bursts in eight channels.
const parts_always = 50.0

// A mask or a blank may leave little to tell a delay from none. The less of its window a pulse then
// fills, the more the noise has picked that window. So a delay may also fit better by one part in
// this many of the energy that the window misses.
const parts_if_cut = 4.0

// That's up to this much, the square of a ratio of about 9, since noise doesn't grow with a burst.
const most_if_cut = 80.0

// How much more energy a delay may fit by chance than none does, given that it fits this much.
fn by_chance(energy: F64, band: Band, peak: Detection, is_cut: Bool) -> F64 {
  filling = (F64(peak.total) / F64(noise_of(band.rows.size * peak.width))).powi(2)
  if_cut = ((energy - filling) / parts_if_cut).clamp(0.0, most_if_cut)
  energy / parts_always + if is_cut { if_cut } else { 0.0 }
}

// The fit to a fainter pulse is mostly noise.
const least_energy = 120.0

// Whether a detection that's about to start a candidate is part of an undelayed pulse.
pub fn explains(free: Free, peak: Detection) -> Bool {
  if peak.snr < track.least_followed_snr { return false }

  spectrum = Grid(free, peak, peak.sweep).spectrum_at(peak)
  at_once = Grid(free, peak, 0)
  pulse = at_once.pulse(spectrum)
  if pulse.energy < least_energy or not at_once.is_owed_to(pulse, free, peak) { return false }

  // The peak of a burst in part of the band may be at several times its delay.
  is_cut = free.band.rows.size < free.band.axes.channel_count or free.band.has_blanks(at_once.span)
  [1, 2, 4].all(times => {
    energy = Grid(free, peak, peak.sweep / times).pulse(spectrum).energy
    energy <= pulse.energy + by_chance(energy, free.band, peak, is_cut)
  })
}
