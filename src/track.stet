// No trial may fit a pulse whole: it can fall between two, or run off an end of the recording. What
// its peak leaves of it would then start more candidates. This follows it to where it really lies.
import ./band { Band, Row, samples_left }
import ./coverage { Coverage }
import ./detect { Detection, Snr, Width, noise_of }
import ./span { Span }

// A window at any sweep, which may lie partly outside the recording.
pub data Track { sweep: Size, start: Int, width: Width }

pub fn Track.of(found: Detection) -> Track {
  Track { sweep: found.sweep, start: found.start, width: found.width }
}

// The undelayed window that has just these times.
pub fn Track.during(span: Span) -> Track {
  Track { sweep: 0, start: span.start, width: span.size() }
}

// Whether the track overlaps or adjoins a peak's window, in some channel.
pub spec fn Track.crosses(self, peak: Detection, band: Band) -> Bool {
  opaque
  any row in band.rows { @crosses_in(peak, row) }
}

fn Track.crosses_in(self, peak: Detection, row: Row) -> Bool {
  -@width <= @start + row.delay(@sweep) - (peak.start + row.delay(peak.sweep)) <= peak.width
}

// Returns the track if it crosses the peak, as a candidate's has to.
pub fn Track.if_crossing(self, peak: Detection, band: Band) -> Track? {
  claim if result is some(found) { found.crosses(peak, band) }

  if band.rows.any(row => @crosses_in(peak, row)) { self } else { none }
}

// The sum of the track's levels in one row that are recorded and aren't covered.
fn Track.total_in(self, band: Band, covered: Coverage, index: Size) -> Int {
  start = @start + band.rows[index].delay(@sweep)
  covered.uncovered_total(
    band,
    index,
    start.clamp(0, band.length),
    (start + @width).clamp(0, band.length),
  )
}

fn Track.totals(self, band: Band, covered: Coverage) -> List<Int> {
  List.filled_by(band.rows.size, index => @total_in(band, covered, index))
}

// The tracks that differ by a turn of any size about one row, and a small shift in time.
fn Track.neighbors(self, pivot: Row, length: Size) -> List<Track> {
  var sweeps: List<Size> = [@sweep], turn = 1
  while turn < 2 * length {
    sweeps.push(@sweep + turn)
    if turn <= @sweep { sweeps.push(@sweep - turn) }
    turn += max(turn / 2, 1)
  }

  step = max(@width / 4, 1)
  sweeps.flat_map(sweep => [0, -step, step].map(shift => {
    Track { sweep, start: @start + pivot.delay(@sweep) - pivot.delay(sweep) + shift, width: @width }
  }))
}

fn sum_above(totals: [Int], floor: Int) -> Int {
  totals.sum(total => if total > floor { total } else { 0 })
}

// The row that has half of the sum before it.
fn middle_row(totals: [Int], floor: Int) -> Size? {
  var left = sum_above(totals, floor) / 2
  for index, total in totals {
    if total > floor { left -= total }
    if left < 0 { return index }
  }

  none
}

// Looks for the track that holds most of a pulse, among those that cross its peak in the `pivot`
// row. A row's total counts only if it's above `floor`.
data Pursuit {
  band: read Band,
  covered: read Coverage,
  peak: Detection,
  pivot: read Row,
  floor: Int,
}

fn Pursuit.total(self, along: Track) -> Int { sum_above(along.totals(@band, @covered), @floor) }

fn Pursuit.climb(self, from: Track) -> Track {
  claim result == from or result.crosses_in(@peak, @pivot)

  var best = from, most = @total(from), has_moved = true
  while has_moved {
    has_moved = false
    for next in best.neighbors(@pivot, @band.length) {
      total = @total(next)
      if total > most and next.crosses_in(@peak, @pivot) {
        best = next
        most = total
        has_moved = true
      }
    }
  }

  best
}

// A pulse looks wide at the wrong delay. A track that stayed so wide could take in the next pulse.
fn Pursuit.narrow(self, wide: Track) -> Track {
  claim result == wide or result.crosses_in(@peak, @pivot)

  whole = @total(wide)
  var best = wide
  while best.width > 3 {
    half = @climb(Track { ..best, start: best.start + best.width / 4, width: best.width / 2 + 1 })
    if @total(half) < whole - whole / 10 or not half.crosses_in(@peak, @pivot) { break }
    best = half
  }

  best
}

// The sum of the uncovered levels that are in both tracks.
fn Pursuit.shared_total(self, a: Track, b: Track) -> Int {
  var total = 0
  for index, row in @band.rows {
    (a_start, b_start) = (a.start + row.delay(a.sweep), b.start + row.delay(b.sweep))
    start = max(max(a_start, b_start), 0)
    end = min(min(a_start + a.width, b_start + b.width), @band.length)
    if start < end { total += @covered.uncovered_total(@band, index, start, end) }
  }

  total
}

// A weaker peak may be noise, of which a low threshold gives too many to follow.
pub const least_followed_snr: Snr = 6.0

// A track covers every row, so one that crossed a long blank in a few could swallow other pulses.
const farthest_beyond = 64

// How far the pulse in a track stays high past one of its sides, if a blank comes on the way.
fn Track.beyond_blanks(self, band: Band, covered: Coverage, direction: Int) -> Size {
  // It's followed in the rows that show it by themselves, or else in them all.
  totals = @totals(band, covered)
  all_rows = List.filled_by(totals.size, index => Size(index))
  bright = all_rows.filter(index => totals[index] > 4 * noise_of(@width))
  rows = if 2 * bright.sum(index => totals[index]) > totals.sum() { bright } else { all_rows }
  (whole, whole_samples) = @measure(band, covered, rows)

  step = max(@width / 4, 1)
  var distance = 0, found = 0, has_met_blank = false
  while distance < max(@width, farthest_beyond) {
    start = if direction > 0 { @start + @width + distance } else { @start - distance - step }
    (total, samples) = Track { ..self, start, width: step }.measure(band, covered, rows)
    has_met_blank = has_met_blank or samples < rows.size * step
    distance += step
    if samples == 0 { continue }
    if total <= 2 * noise_of(samples) or 4 * total * whole_samples <= whole * samples { break }
    if has_met_blank { found = distance }
  }

  found
}

// The total that isn't covered in some of the rows, and the number of samples that aren't blanked.
pub fn Track.measure(self, band: Band, covered: Coverage, rows: [Size]) -> (Int, Int) {
  (
    rows.sum(index => @total_in(band, covered, index)),
    rows.sum(index => samples_left(band.rows[index..index + 1], @sweep, @start, @width)),
  )
}

// A sample more on each side allows for rounded delays.
fn Track.around(peak: Detection) -> Track {
  Track { sweep: peak.sweep, start: peak.start - 1, width: peak.width + 2 }
}

// Returns none if the peak's own window fits the pulse.
pub fn follow(band: Band, covered: Coverage, peak: Detection) -> Track? {
  claim if result is some(found) { found.crosses(peak, band) }

  if peak.snr < least_followed_snr { return none }

  fitted = fit(band, covered, peak)
  if band.rows.all(row => row.blanks.is_empty()) { return fitted }

  // A blank may cut a wide pulse in two, and its peak's run with it.
  piece = fitted else Track.around(peak)
  (before, after) = (piece.beyond_blanks(band, covered, -1), piece.beyond_blanks(band, covered, 1))
  if before + after == 0 { return fitted }
  Track { ..piece, start: piece.start - before, width: before + piece.width + after }
}

// Looks for a track of the peak's width that holds more of the pulse.
fn fit(band: Band, covered: Coverage, peak: Detection) -> Track? {
  claim if result is some(found) { found.crosses(peak, band) }

  own = Track.around(peak)
  totals = own.totals(band, covered)

  // If the pulse is mostly in bright rows, the noise in the others would only mislead.
  bright = 4 * noise_of(own.width)
  (floor, by_chance) = if 2 * sum_above(totals, bright) > totals.sum() {
    (bright, 2 * noise_of(peak.samples(band)))
  } else {
    (Int.min_value(), 3 * noise_of(samples_left(band.rows, own.sweep, own.start, own.width)))
  }

  pursuit = Pursuit { band, covered, peak, pivot: band.rows[try middle_row(totals, floor)], floor }
  best = pursuit.climb(own)

  // What's in the peak's run is covered anyway, and a track that leaves most of the peak behind is
  // another pulse's.
  start = min(peak.run_start + peak.width / 2, peak.start) - 1
  end = max(peak.run_end - peak.width / 2, peak.start + peak.width) + 1
  in_run = pursuit.shared_total(best, Track { ..own, start, width: end - start })
  gain = min(pursuit.total(best) - pursuit.total(own), best.totals(band, covered).sum() - in_run)
  if gain > by_chance and 2 * pursuit.shared_total(best, own) > totals.sum() {
    return pursuit.narrow(best)
  }

  // Beside an end, the peak's run stops where the first channel does, and the pulse may go on.
  is_at_end = peak.start < peak.width or peak.start + 2 * peak.width + peak.sweep > band.length
  if is_at_end and peak.sweep > 0 { own } else { none }
}
