// The zero-DM filter leaves a remnant of an undelayed pulse that's uneven across the band: some
// rows are raised, and the others lowered. That adds up to nothing with no delay, so it peaks at a
// delay that takes in the raised rows and misses the rest. This tells such a peak from a burst.
//
// It reads only filtered samples, which power that's equal in every channel doesn't change.
import ../chance { beyond_trials }
import ../detect { Detection }
import ../drift
import ../free { Free }
import ../span { Span }
import ../track { Track }
import ./fit { Fit }

// A window's mean in each group of so many adjacent rows.
data Spectrum { group_size: Size, fits: List<Fit> }

fn Spectrum.height(self, row: Size) -> F64 { @fits[row / @group_size].multiple() }

// The squares of the groups' ratios, added up, less what noise would give.
fn Spectrum.energy(self) -> F64 { @fits.sum(fit => fit.energy()) }

// How far that's beyond the reach of noise.
fn Spectrum.clear_energy(self) -> F64 {
  limit = F64(beyond_trials)
  @energy() - limit * limit - limit * (2.0 * F64(@fits.size)).sqrt()
}

// The undelayed window of the same width, during which a delayed one gains most.
fn richest_part(free: Free, window: Track) -> Track {
  var gains = List.filled(window.sweep + window.width, 0.0)
  free.each_in(window, (_, time, height) => gains[time - window.start] += height)

  var best = 0, lead = 0.0
  for at in 1..=window.sweep {
    lead += gains[at + window.width - 1] - gains[at - 1]
    if lead > 0.0 { (best, lead) = (at, 0.0) }
  }

  Track { ..window, sweep: 0, start: window.start + best }
}

fn spectrum_of(free: Free, window: Track, group_size: Size) -> Spectrum {
  var fits = List.filled(free.band.rows.size.ceil_div(group_size), Fit {})
  free.each_in(window, (index, _, height) => fits[index / group_size].add(height))
  Spectrum { group_size, fits }
}

// A ragged spectrum shows in single rows, and a faint one only in large groups. Returns none if
// it's flat, as far as noise shows.
fn clearest_spectrum(free: Free, window: Track) -> Spectrum? {
  var spectra = List<Spectrum>(), group_size = 1
  while 2 * group_size <= free.band.rows.size {
    spectra.push(spectrum_of(free, window, group_size))
    group_size *= 4
  }

  spectra.filter(one => one.clear_energy() > 0.0).max_by(one => one.clear_energy())
}

// How much of a spectrum the band has, at each time from `start` on.
data Profile { start: Size, fits: List<Fit> }

fn profile_of(free: Free, span: Span, spectrum: Spectrum) -> Profile {
  var fits = List.filled(span.size(), Fit {})
  free.each_in(
    Track.during(span),
    (index, time, height) => fits[time - span.start].add(height, spectrum.height(index)),
  )
  Profile { start: span.start, fits }
}

// The times around its top in an undelayed window, at which a profile stays above a sixth of that.
// A long tail would take in too much of any burst that crosses it.
fn Profile.pulse_at(self, window: Track) -> Track? {
  first = window.start - @start
  top = first + try @fits[first..first + window.width].find_max_by(fit => fit.matched)
  var start = top, end = top + 1
  floor = @fits[top].multiple() / 6.0
  while @fits.get(start - 1) is some(fit) and fit.multiple() > floor { start -= 1 }
  while @fits.get(end) is some(fit) and fit.multiple() > floor { end += 1 }
  Track { sweep: 0, start: @start + start, width: end - start }
}

// Whether undelayed power of this spectrum and profile gives a window half of its total, or all
// but what noise could. A burst that only crosses such power keeps more.
fn is_owed_to(free: Free, window: Track, spectrum: Spectrum, profile: Profile) -> Bool {
  var owed = 0.0, rest = Fit {}
  free.each_in(window, (index, time, height) => {
    fitted = spectrum.height(index) * profile.fits[time - profile.start].multiple()
    owed += fitted
    rest.add(height - fitted)
  })

  rest.matched <= max(owed, F64(beyond_trials) * rest.norm.sqrt())
}

// A burst that crosses a bright remnant drifts too, but by less than this much of the remnant's
// ratio.
const least_drift = 0.125

// Whether a pulse comes later at lower frequencies, in the rows that it raises. The filter moves
// the peak of a burst in part of the band to too great a delay, where it's little stronger than
// with none.
fn comes_later(free: Free, pulse: Track, spectrum: Spectrum, step: Size) -> Bool {
  span = free.around(pulse, 2 * step)
  top = spectrum.fits.map(fit => fit.multiple()).max() else return false
  var rows = List<List<F64?>>()
  for index in 0..free.band.rows.size {
    if spectrum.height(index) > top / 4.0 { rows.push(free.heights(index, span)) }
  }

  if free.band.axes.step_mhz > 0.0 { rows.reverse() }
  least = max(drift.clear_in_candidate, least_drift * spectrum.energy().sqrt())
  drift.among_blanks(rows, step, least)
}

// Returns where the undelayed pulse lies, if a detection that's about to start a candidate is its
// remnant.
pub fn source_of(free: Free, peak: Detection) -> Track? {
  proved require free.band.is_filtered()
  claim if result is some(found) { found.crosses(peak, free.band) }

  own = Track.of(peak)
  at_once = richest_part(free, own)
  spectrum = try clearest_spectrum(free, at_once)

  // As without the filter, it has to be at least 90% as strong with no delay.
  delayed = spectrum_of(free, own, spectrum.group_size)
  if spectrum.energy() < 0.9 * 0.9 * delayed.energy() { return none }

  profile = profile_of(free, free.around(own, own.width), spectrum)
  if not is_owed_to(free, own, spectrum, profile) { return none }

  pulse = try profile.pulse_at(at_once)
  if comes_later(free, pulse, spectrum, max(min(own.width, pulse.width) / 4, 1)) { return none }
  pulse.if_crossing(peak, free.band)
}
