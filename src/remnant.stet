// The zero-DM filter leaves a remnant of an undelayed pulse that's uneven across the band: some
// rows are raised, and the others lowered. That adds up to nothing with no delay, so it peaks at a
// delay that takes in the raised rows and misses the rest. This tells such a peak from a burst.
//
// It reads only filtered samples, which power that's equal in every channel doesn't change.
import ./band { Band }
import ./chance { beyond_trials }
import ./coverage { Coverage }
import ./detect { Detection }
import ./drift
import ./signal { sigma }
import ./span { Span }
import ./track { Track }
import ./undelayed { clear_drift, free_spans }

// A total of samples, in standard deviations, and the variance that noise gives it.
data Sum { total: F64 = 0.0, variance: F64 = 0.0 }

fn Sum.add(edit self, height: F64, weight: F64 = 1.0) {
  @total += weight * height
  @variance += weight * weight
}

// The multiple of the weights that fits the samples best. With weights of 1, that's their mean.
fn Sum.fit(self) -> F64 {
  if @variance > 0.0 { @total / @variance } else { 0.0 }
}

// A window's sum in each group of so many adjacent rows.
data Spectrum { group_size: Size, sums: List<Sum> }

fn Spectrum.height(self, row: Size) -> F64 { @sums[row / @group_size].fit() }

// The squares of the groups' ratios, added up, less what noise would give.
fn Spectrum.energy(self) -> F64 {
  @sums.filter(sum => sum.variance > 0.0).sum(sum => sum.total * sum.fit() - 1.0)
}

// How far that's beyond the reach of noise.
fn Spectrum.clear_energy(self) -> F64 {
  limit = F64(beyond_trials)
  @energy() - limit * limit - limit * (2.0 * F64(@sums.size)).sqrt()
}

// The samples of a band that are neither blanked nor covered.
data Free { band: read Band, covered: read Coverage }

// Passes on the row, time and height of each one in a window, which is inside the recording.
fn Free.each_in(self, window: Track, visit: fn(Size, Size, F64)) {
  for index, row in @band.rows {
    start = window.start + row.delay(window.sweep)
    for span in free_spans(@band, @covered, index, start, start + window.width) {
      for time in span.start..span.end { visit(index, time, F64(row.levels[time]) / sigma) }
    }
  }
}

// The undelayed window of the same width, during which a delayed one gains most.
fn Free.richest_part(self, window: Track) -> Track {
  var gains = List.filled(window.sweep + window.width, 0.0)
  @each_in(window, (_, time, height) => gains[time - window.start] += height)

  var best = 0, lead = 0.0
  for at in 1..=window.sweep {
    lead += gains[at + window.width - 1] - gains[at - 1]
    if lead > 0.0 { (best, lead) = (at, 0.0) }
  }

  Track { ..window, sweep: 0, start: window.start + best }
}

fn Free.spectrum(self, window: Track, group_size: Size) -> Spectrum {
  var sums = List.filled(@band.rows.size.ceil_div(group_size), Sum {})
  @each_in(window, (index, _, height) => sums[index / group_size].add(height))
  Spectrum { group_size, sums }
}

// A ragged spectrum shows in single rows, and a faint one only in large groups. Returns none if
// it's flat, as far as noise shows.
fn Free.clearest_spectrum(self, window: Track) -> Spectrum? {
  var spectra = List<Spectrum>(), group_size = 1
  while 2 * group_size <= @band.rows.size {
    spectra.push(@spectrum(window, group_size))
    group_size *= 4
  }

  spectra.filter(one => one.clear_energy() > 0.0).max_by(one => one.clear_energy())
}

// How much of a spectrum the band has, at each time from `start` on.
data Profile { start: Size, sums: List<Sum> }

fn Free.profile(self, span: Span, spectrum: Spectrum) -> Profile {
  var sums = List.filled(span.end - span.start, Sum {})
  @each_in(
    Track { sweep: 0, start: span.start, width: sums.size },
    (index, time, height) => sums[time - span.start].add(height, spectrum.height(index)),
  )
  Profile { start: span.start, sums }
}

// The times around its top in an undelayed window, at which a profile stays above a sixth of that.
// A long tail would take in too much of any burst that crosses it.
fn Profile.pulse_at(self, window: Track) -> Track? {
  first = window.start - @start
  top = first + try @sums[first..first + window.width].find_max_by(sum => sum.total)
  var start = top, end = top + 1
  floor = @sums[top].fit() / 6.0
  while @sums.get(start - 1) is some(sum) and sum.fit() > floor { start -= 1 }
  while @sums.get(end) is some(sum) and sum.fit() > floor { end += 1 }
  Track { sweep: 0, start: @start + start, width: end - start }
}

// Whether undelayed power of this spectrum and profile gives a window half of its total, or all
// but what noise could. A burst that only crosses such power keeps more.
fn Free.is_owed_to(self, window: Track, spectrum: Spectrum, profile: Profile) -> Bool {
  var owed = 0.0, rest = Sum {}
  @each_in(window, (index, time, height) => {
    fitted = spectrum.height(index) * profile.sums[time - profile.start].fit()
    owed += fitted
    rest.add(height - fitted)
  })

  rest.total <= max(owed, F64(beyond_trials) * rest.variance.sqrt())
}

// A burst that crosses a bright remnant drifts too, but by less than this much of the remnant's
// ratio.
const least_drift = 0.125

// Whether a pulse comes later at lower frequencies, in the rows that it raises. The filter moves
// the peak of a burst in part of the band to too great a delay, where it's little stronger than
// with none.
fn Free.drifts(self, pulse: Track, spectrum: Spectrum, step: Size) -> Bool {
  span = @around(pulse, 2 * step)
  top = spectrum.sums.map(sum => sum.fit()).max() else return false
  var rows = List<List<F64?>>()
  for index in 0..@band.rows.size {
    if spectrum.height(index) > top / 4.0 {
      rows.push(undelayed.profile(@band, @covered, index, span))
    }
  }

  if @band.axes.step_mhz > 0.0 { rows.reverse() }
  drift.is_clear(rows, step, max(clear_drift, least_drift * spectrum.energy().sqrt()))
}

// The recorded times during a window's sweep, or within a margin of it.
fn Free.around(self, window: Track, margin: Size) -> Span {
  Span {
    start: max(window.start - margin, 0),
    end: min(window.start + window.sweep + window.width + margin, @band.length),
  }
}

// Returns where the undelayed pulse lies, if a detection that's about to start a candidate is its
// remnant.
pub fn source_of(band: Band, covered: Coverage, peak: Detection) -> Track? {
  claim if result is some(found) { band.is_filtered() and found.crosses(peak, band) }
  claim if undelayed.is_on_plain_noise(band, peak)
      and covered.is_clear(peak.start, peak.start + peak.sweep + peak.width) {
    result is none
  }

  if not band.is_filtered() or peak.sweep == 0 { return none }
  if undelayed.is_above_every_spectrum(band, covered, peak) { return none }

  free = Free { band, covered }
  own = Track.of(peak)
  at_once = free.richest_part(own)
  spectrum = try free.clearest_spectrum(at_once)

  // As without the filter, it has to be at least 90% as strong with no delay.
  delayed = free.spectrum(own, spectrum.group_size)
  if spectrum.energy() < 0.9 * 0.9 * delayed.energy() { return none }

  profile = free.profile(free.around(own, own.width), spectrum)
  if not free.is_owed_to(own, spectrum, profile) { return none }

  pulse = try profile.pulse_at(at_once)
  if free.drifts(pulse, spectrum, max(min(own.width, pulse.width) / 4, 1)) { return none }
  pulse.if_crossing(peak, band)
}
