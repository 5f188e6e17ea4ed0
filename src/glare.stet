// A bright undelayed pulse lifts nearly every window that crosses it over the threshold, at every
// trial delay. This finds such pulses, and the windows that only reach the threshold through them.
import math
import ./band { Band, Row }
import ./detect { Detection, Snr, Threshold, Width }
import ./drift
import ./losses { Losses }
import ./signal { sigma }
import ./span { Span }

// Only a pulse of this ratio may lose detections.
pub const flare_snr: Threshold = 100.0

// A flare is followed in each of this many parts of the band, since a burst may be in the others.
const band_parts = 16

fn part_of(row: Row, band: Band) -> Int { row.channel * band_parts / band.axes.channel_count }

// A bright undelayed pulse, which lasts from `start` until `end`.
data Flare { peak: Detection, start: Size, end: Size, parts: [Span; band_parts] }

spec fn are_disjoint(flares: [Flare]) -> Bool {
  every later, flare in flares {
    flare.start < flare.end
      and (every span in flare.parts { flare.start <= span.start and span.end <= flare.end })
      and every earlier in 0..later { flares[earlier].end <= flare.start }
  }
}

pub type Glare { flares: List<Flare> }
  claim are_disjoint(@flares)

pub const no_glare = Glare { flares: [] }

// Widens a span while the sums are above `floor`, and by a sample more, as far as `room` allows.
fn widened(span: Span, room: Span, floor: Int, sum_at: fn(Size) -> Int) -> Span {
  var start = span.start, end = span.end
  while start > room.start and sum_at(start) > floor { start -= 1 }
  while end < room.end and sum_at(end - 1) > floor { end += 1 }
  Span { start, end }
}

// A flare ends where it's this many times fainter than its peak, so that it doesn't run on along a
// burst that it crosses. What's left of a very bright pulse may be a flare of its own.
const fading = 32

// Whether a flare is an undelayed window of ratio 100 or more, the times beside it at which the
// band is still raised, and at most a sample more on each side.
spec fn Flare.is_from(self, band: Band) -> Bool {
  opaque
  @peak.is_from(band)
    and @peak.sweep == 0
    and @peak.snr >= 100.0
    and @start <= @peak.start < @end
    and every time in @start + 1..@end - 1 {
      @peak.start <= time < @peak.start + @peak.width
        or band.rows.sum(row => row.aligned(0, time)) > @peak.total / (32 * @peak.width)
    }
}

fn Flare.new(band: Band, sums: [i32], peak: Detection, room: Span) -> Flare {
  proved require sums.size == band.length and band.is_sum(0, sums)
  proved require peak.is_from(band) and peak.sweep == 0 and peak.snr >= 100.0
  proved require room.start <= peak.start and peak.start + peak.width <= room.end
  claim result.is_from(band) and room.start <= result.start < result.end <= room.end
  claim every span in result.parts { result.start <= span.start and span.end <= result.end }

  window = Span { start: peak.start, end: peak.start + peak.width }
  floor = peak.total / (fading * peak.width)
  whole = widened(window, room, floor, time => sums[time])

  Flare { peak, start: whole.start, end: whole.end, parts: part_spans(band, window, whole) }
}

pub spec fn Glare.is_from(self, band: Band) -> Bool {
  every flare in @flares { flare.is_from(band) }
}

pub fn Glare.new(band: Band, widths: [Width]) -> Glare {
  claim result.is_from(band)

  sums = band.dedisperse([0])[0]
  var flares = List<Flare>()
  for peak in detect.find_all(band, [0], widths, flare_snr).sorted_by(found => -found.snr) {
    invariant are_disjoint(flares) and every flare in flares { flare.is_from(band) }

    at = flares.partition_point(flare => flare.end <= peak.start)
    (start, end) = (flares.get(at - 1)?.end else 0, flares.get(at)?.start else band.length)
    if peak.start + peak.width <= end {
      flares.insert(at, Flare(band, sums, peak, Span { start, end }))
    }
  }

  // A bright burst has strong undelayed windows too.
  flares.retain(flare => is_undelayed(band, flare.start, flare.end))
  Glare { flares }
}

// An undelayed pulse that's uneven across the band. Its ratio is what the zero-DM filter would
// leave of it, in the parts of the band that it raises.
pub data Uneven { start: Size, end: Size, snr: Snr }

// Returns those that reach the `least` ratio once these means are taken, in order of time.
pub fn uneven_pulses(band: Band, means: [Int], widths: [Width], least: Threshold) -> List<Uneven> {
  raised = raised_sums(band, means)
  peaks = widths.flat_map(
    width => detect.scan(raised, 0, width, detect.noise_of(band.rows.size * width), least)
  )

  noise = detect.noise_of(band.rows.size)
  var pulses = List<Uneven>()
  for peak in peaks.sorted_by(found => -found.snr) {
    window = Span { start: peak.start, end: peak.start + peak.width }
    at = pulses.partition_point(pulse => pulse.end <= window.start)
    room = Span {
      start: pulses.get(at - 1)?.end else 0,
      end: pulses.get(at)?.start else band.length,
    }

    if window.end <= room.end {
      Span { start, end } = widened(window, room, noise, time => raised[time])
      pulses.insert(at, Uneven { start, end, snr: peak.snr })
    }
  }

  pulses.filter(pulse => is_undelayed(band, pulse.start, pulse.end, means))
}

// For each time, how far the parts of the band are above the mean, beyond twice their noise.
fn raised_sums(band: Band, means: [Int]) -> List<i32> {
  var raised = List.filled(band.length, i32(0))
  for rows in band.rows.chunks_by(row => part_of(row, band)) {
    var sums = List.filled(band.length, -2 * detect.noise_of(rows.size))
    for row in rows {
      for span in row.blanks.left_in(Span { start: 0, end: band.length }) {
        for time in span.start..span.end { sums[time] += row.levels[time] - means[time] }
      }
    }

    for time, sum in sums { raised[time] += i32(max(sum, 0)) }
  }

  raised
}

// For each part of the band, the times around a window at which it stays above the noise.
fn part_spans(band: Band, window: Span, whole: Span) -> [Span; band_parts] {
  proved require whole.start <= window.start <= window.end <= whole.end
  claim every span in result { whole.start <= span.start and span.end <= whole.end }

  var spans = [Span { ..window, end: window.start }; band_parts]
  for rows in band.rows.chunks_by(row => part_of(row, band)) {
    total = rows.sum(row => row.levels[window.start..window.end].sum(level => Int(level)))
    noise = detect.noise_of(rows.size)
    if total <= 3 * noise * (window.end - window.start).isqrt() { continue }

    spans[part_of(rows[0], band)] =
      widened(window, whole, noise, time => rows.sum(row => Int(row.levels[time])))
  }

  spans
}

// Whether adjacent rows share the power at these times, and it doesn't drift between them, or
// between adjacent groups of any size. A fast train drifts only between small ones. Any `means` are
// taken first.
fn is_undelayed(band: Band, start: Size, end: Size, means: [Int] = []) -> Bool {
  var profiles = band.rows.filter_map(row => {
    if row.blanks.count(start, end) == end - start { return none }
    List.filled_by(end - start, at => {
      taken = if means.is_empty() or row.blanks.has(start + at) { 0 } else { means[start + at] }
      F64(row.levels[start + at] - taken) / sigma
    })
  })

  if not is_shared(profiles) { return false }

  var variance = 1.0
  while profiles.size > 1 {
    if drift.between_neighbors(profiles, variance) { return false }
    profiles = profiles.chunks(2).map(pair => {
      List.filled_by(end - start, at => pair.sum(profile => profile[at]))
    })

    variance *= 2.0
  }

  true
}

// Whether each profile has in common with the next a third of what it has beyond noise, on average.
fn is_shared(profiles: [List<F64>]) -> Bool {
  var own = 0.0, common = 0.0
  for index, profile in profiles {
    own += math.dot(profile, profile) - F64(profile.size)
    if profiles.get(index + 1) is some(next) { common += math.dot(profile, next) }
  }

  3.0 * common > own
}

spec fn is_lit(flares: [Flare], part: Int, time: Int) -> Bool {
  any flare in flares {
    flare.parts.get(part) is some(span) and span.start <= time < span.end
  }
}

// A row's level at `time`, once its delay is undone, if that sample is in a flare.
spec fn lit_level(flares: [Flare], band: Band, row: Row, sweep: Int, time: Int) -> Int {
  is_in = is_lit(flares, part_of(row, band), time + row.exact_delay(sweep))
  if is_in { row.aligned(sweep, time) } else { 0 }
}

spec fn Glare.share(self, band: Band, sweep: Int, time: Int) -> Int {
  band.rows.sum(row => lit_level(@flares, band, row, sweep, time))
}

pub spec fn Glare.has_shares(self, band: Band, sweep: Int, shares: [Int]) -> Bool {
  opaque
  @flares.is_empty()
    or (shares.size == band.length - sweep
      and every time in 0..shares.size { shares[time] == @share(band, sweep, time) })
}

// What the flares add to each sum of a trial's series. It's empty if there are none.
pub fn Glare.shares(self, band: Band, sweep: Size) -> List<Int> {
  claim @has_shares(band, sweep, result)

  if @flares.is_empty() { return [] }
  var shares = List.filled(band.length - sweep, 0)
  for index, row in band.rows {
    invariant shares.size == band.length - sweep and every time in 0..shares.size {
      shares[time] == band.rows[..index].sum(added => lit_level(@flares, band, added, sweep, time))
    }

    @add_row(edit shares, band, row, sweep)
  }

  shares
}

fn Glare.add_row(self, edit shares: [Int], band: Band, row: Row, sweep: Size) {
  claim every time in 0..shares.size {
    shares[time] == (old shares)[time] + lit_level(@flares, band, row, sweep, time)
  }

  (delay, part) = (row.delay(sweep), part_of(row, band))
  for index, flare in @flares {
    invariant every at in 0..shares.size {
      shares[at] == (old shares)[at] + lit_level(@flares[..index], band, row, sweep, at)
    }

    span = flare.parts[part]
    for time in max(span.start - delay, 0)..min(span.end - delay, shares.size) {
      shares[time] += row.levels[time + delay]
    }
  }
}

// Whether a delayed window is weaker than a flare that falls during its sweep, and is under the
// threshold without the samples that are in flares.
pub spec fn Glare.outshines(
  self,
  band: Band,
  sweep: Int,
  start: Int,
  width: Int,
  threshold: Threshold,
) -> Bool {
  opaque

  claim if result { sweep > 0 }

  total = detect.window_total(band, sweep, start, width)
  noise = detect.window_noise(band, sweep, start, width)
  share = range_list(start, start + width).sum(time => @share(band, sweep, time))
  sweep > 0
    and share > 0
    and 100 * (total - share) < threshold.units * noise
    and any flare in @flares {
      start < flare.end
        and flare.start < start + width + sweep
        and 100 * total < flare.peak.snr.units * noise
    }
}

// Marks the windows of a trial that are outshone, by their starts. It may be empty if none are.
pub fn Glare.outshone(
  self,
  band: Band,
  series: [i32],
  shares: [Int],
  lost: Losses,
  sweep: Size,
  width: Width,
  threshold: Threshold,
) -> List<Bool> {
  proved require series.size == band.length - sweep and band.is_sum(sweep, series)
  proved require @has_shares(band, sweep, shares) and lost.is_from(band, sweep)
  claim every start, is_marked in result {
    if is_marked { @outshines(band, sweep, start, width, threshold) }
  }

  if @flares.is_empty() or sweep == 0 or width > series.size { return [] }

  whole_noise = detect.noise_of(band.rows.size * width)
  var marks = List.filled(series.size - width + 1, false)
  for index, next in @flares {
    // These are the windows whose sweep meets this flare first.
    first = max(next.start - sweep - width + 1, @flares.get(index - 1)?.end else 0)
    if first >= marks.size { break }

    var total = series[first..first + width - 1].sum(level => Int(level))
    var share = shares[first..first + width - 1].sum()
    for start in first..min(next.end, marks.size) {
      invariant total == series[start..start + width - 1].sum()
      invariant share == shares[start..start + width - 1].sum()

      end = start + width
      total += series[end - 1]
      share += shares[end - 1]
      prove total == detect.window_total(band, sweep, start, width)
      prove share == range_list(start, end).sum(time => @share(band, sweep, time))
      if share > 0
          and lost.noise(start, width, whole_noise) is some(noise)
          and 100 * (total - share) < i128(threshold.units) * noise {
        for flare in @flares[index..] {
          if marks[start] or flare.start >= end + sweep { break }
          marks[start] = 100 * total < flare.peak.snr.units * noise
        }
      }

      total -= series[start]
      share -= shares[start]
    }
  }

  marks
}
