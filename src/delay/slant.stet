// A wide burst in few channels is nearly as strong with no delay. But if it's bright, its edges
// show that it comes later in each channel than in the one above. They're measured without the
// zero-DM filter, which would blur them.
import math
import ../band { Band, Row }
import ../drift
import ../free { Free }
import ../signal { sigma }
import ../span { Span }
import ../track { Track }

// A pulse is plainly delayed if it reaches 6 standard deviations in eight adjacent channels, and is
// delayed by eight samples across them. A window may be wider than the pulse, and noise blurs its
// edges, so less is asked of what's measured.
const adjacent_rows = 8
const least_mean = 3.0 * sigma

// When a pulse begins and ends in one row, in samples, and its mean level in the window.
// A blank may hide one edge, which is then in its middle, give or take the `doubt`.
data Edges { index: Size, start: F64, end: F64, mean: F64, start_doubt: F64, end_doubt: F64 }

fn Edges.middle(self) -> F64 { (@start + @end) / 2.0 }

// How much of a sample a pulse fills. It goes by the row's own `mean`, so that a pulse that fades
// lasts no longer where it's brighter.
fn share_lit(band: Band, row: Row, time: Int, mean: F64) -> F64 {
  (2.0 * F64(band.unfiltered_level(row, time)) / mean - 0.5).clamp(0.0, 1.0)
}

// How long the levels stay high from `time` on, in one direction, give or take the second number.
fn duration(band: Band, row: Row, time: Int, direction: Int, mean: F64) -> (F64, F64) {
  var at = time, total = 0.0
  loop {
    next = row.blanks.times.skip(at, direction)
    if next != at {
      if share_lit(band, row, at - direction, mean) == 0.0 { break }

      hidden = F64((next - at).abs())
      if share_lit(band, row, next, mean) < 0.5 { return (total + hidden / 2.0, hidden / 2.0) }
      total += hidden
    }

    if band.unfiltered_level(row, next) <= 0 { break }
    total += share_lit(band, row, next, mean)
    at = next + direction
  }

  (total, 0.0)
}

// Returns none unless the row is bright in the part of the window that isn't covered, and shows
// one of its edges.
fn Edges.of(free: Free, found: Track, index: Size) -> Edges? {
  row = free.band.rows[index]
  start = found.start + row.delay(found.sweep)
  gaps = free.covered.gaps(
    index,
    start.clamp(0, free.band.length),
    (start + found.width).clamp(0, free.band.length),
  )
  gap = try gaps.max_by(span => span.size())
  own = List.filled_by(gap.size(), at => free.band.unfiltered_level(row, gap.start + at))
  samples = own.size - row.blanks.count(gap.start, gap.end)
  if samples == 0 { return none }

  mean = F64(own.sum()) / F64(samples)
  if mean < least_mean { return none }

  top = gap.start + try own.find_max_by(level => level)
  (before, start_doubt) = duration(free.band, row, top - 1, -1, mean)
  (after, end_doubt) = duration(free.band, row, top, 1, mean)
  if start_doubt > 0.0 and end_doubt > 0.0 { return none }
  Edges { index, start: F64(top) - before, end: F64(top) + after, mean, start_doubt, end_doubt }
}

// Moves each hidden edge within its blank, to make the pulse as long as it is in the other rows.
fn with_hidden_edges_placed(rows: [Edges]) -> List<Edges> {
  shown = rows.filter(edges => edges.start_doubt + edges.end_doubt == 0.0)
  lengths = (if shown.is_empty() { rows } else { shown[..] }).map(edges => edges.end - edges.start)
  usual = lengths.sorted().get(lengths.size / 2) else return []
  rows.map(edges => {
    excess = edges.end - edges.start - usual
    Edges {
      ..edges,
      start: edges.start + excess.clamp(-edges.start_doubt, edges.start_doubt),
      end: edges.end - excess.clamp(-edges.end_doubt, edges.end_doubt),
    }
  })
}

// How much later the second half of these times is than the first.
fn lateness(times: [F64]) -> F64 {
  half = times.size / 2
  (math.sum(times.last_items(half)) - math.sum(times[..half])) / F64(half)
}

// Eight samples across the rows put their halves 4.6 apart, and their quarters 2.3. Both edges have
// to move, and not in a single step, which two undelayed pulses would give.
fn is_steady_delay(rows: [Edges]) -> Bool {
  middles = rows.map(edges => edges.middle())
  lateness(middles) > 3.0
    and middles.chunks(adjacent_rows / 2).all(half => lateness(half) > 0.75)
    and lateness(rows.map(edges => edges.start)) > 1.5
    and lateness(rows.map(edges => edges.end)) > 1.5
}

// Noise may favor some eight of many rows, so all of them have to show half of the slope too.
fn is_delayed(rows: [Edges]) -> Bool {
  if rows.size < adjacent_rows { return false }
  if lateness(rows.map(edges => edges.middle())) < F64(rows.size) / 4.0 { return false }
  for first in 0..=rows.size - adjacent_rows {
    if is_steady_delay(rows[first..first + adjacent_rows]) { return true }
  }

  false
}

// Where a blank leaves only the tail of a smooth pulse, that seems to end later. So among blanks,
// the power itself has to move from row to row.
fn is_owed_to_blanks(free: Free, rows: [Edges], width: Size) -> Bool {
  step = max(width / 8, 1)
  (some(first), some(last)) =
    (rows.min_by(edges => edges.start), rows.max_by(edges => edges.end)) else return false
  span = Span {
    start: (first.start - F64(step)).to_int_clamped(0, free.band.length),
    end: (last.end + F64(step + 1)).to_int_clamped(0, free.band.length),
  }

  if rows.all(edges => free.band.rows[edges.index].blanks.count(span.start, span.end) == 0) {
    return false
  }

  profiles = rows.map(edges => free.heights(edges.index, span))
  not drift.among_blanks(profiles, step, drift.clear_in_candidate)
}

// Judges the window of a pulse that's about to start a candidate.
pub fn is_plain(free: Free, found: Track) -> Bool {
  var rows = List<Edges?>()
  for index, row in free.band.rows {
    // A row in which blanks may hide the pulse is passed over, as a masked channel is.
    start = found.start + row.delay(found.sweep)
    edges = Edges.of(free, found, index)
    if edges is not none or row.blanks.count(start - found.width, start + 2 * found.width) == 0 {
      rows.push(edges)
    }
  }

  if free.band.axes.step_mhz > 0.0 { rows.reverse() }

  // Rows that have less than half of the power may be another pulse's.
  var balance = 0.0
  for run in rows.split_where(row => row is none) {
    bright = with_hidden_edges_placed(run.filter_map(row => row))
    power = math.sum_of(bright, edges => edges.mean)
    balance += if is_delayed(bright) and not is_owed_to_blanks(free, bright, found.width) {
      power
    } else {
      -power
    }
  }

  balance > 0.0
}
