// Records which samples each candidate's pulse covers.
import ./band { Band, Row, samples_left }
import ./detect { Detection, noise_of }
import ./glare
import ./neighbor
import ./span { Span, are_in_order }
import ./track { Track }

data CoveredSpan { start: Size, end: Size, candidate: Size }

const page_size = 256
const group_size = 16

// For each row, and each page of time in it, the covered stretches, which are in order and
// disjoint.
pub type Coverage {
  pages: List<List<List<CoveredSpan>>>,
  is_covered: List<List<Bool>>,  // For each group of rows, and each time, whether any of them is.
  pub readonly outlines: ProofOnly<List<Outline>> = proof_only([]),  // One for each candidate.
}
  claim every row in @pages {
    every page in row { are_disjoint(page) }
  }

spec fn are_disjoint(stretches: [CoveredSpan]) -> Bool {
  every later, stretch in stretches {
    stretch.start < stretch.end
      and every earlier in 0..later { stretches[earlier].end <= stretch.start }
  }
}

spec fn CoveredSpan.is_part_of(self, whole: CoveredSpan) -> Bool {
  @candidate == whole.candidate and whole.start <= @start and @end <= whole.end
}

// Where a candidate's pulse lies. It has a track only if the peak misses part of it.
pub data Outline { peak: Detection, track: Track? = none }

// Whether these times, at this sweep, are inside the peak's run or within a width of the track.
spec fn Outline.holds(self, sweep: Int, start: Int, end: Int) -> Bool {
  (sweep == @peak.sweep
      and min(@peak.start, @peak.run_start) <= start
      and end <= max(@peak.start + @peak.width, @peak.run_end))
    or (@track is some(own)
      and sweep == own.sweep
      and own.start - own.width <= start
      and end <= own.start + 2 * own.width)
}

// Whether a stretch is inside an outline, give or take a sample.
spec fn CoveredSpan.is_around(self, outline: Outline, row: Row) -> Bool {
  @is_held(outline, row, outline.peak.sweep)
    or (outline.track is some(own) and @is_held(outline, row, own.sweep))
}

spec fn CoveredSpan.is_held(self, outline: Outline, row: Row, sweep: Int) -> Bool {
  outline.holds(sweep, @start - row.exact_delay(sweep) + 1, @end - row.exact_delay(sweep) - 1)
}

pub spec fn Coverage.is_around_outlines(self, band: Band) -> Bool {
  opaque
  @pages.size == band.rows.size and every index, row in band.rows {
    every page in @pages[index] {
      every stretch in page {
        @outlines.get(stretch.candidate) is some(outline) and stretch.is_around(outline, row)
      }
    }
  }
}

spec fn meets(found: Detection, row: Row, sweep: Int, start: Int, end: Int) -> Bool {
  own_start = found.start + row.exact_delay(found.sweep) - row.exact_delay(sweep)
  start <= own_start + found.width and own_start <= end
}

// Whether in some channel a detection's window overlaps or adjoins a peak's run, or comes within a
// width of its track.
pub spec fn touches(found: Detection, outline: Outline, band: Band) -> Bool {
  opaque
  peak = outline.peak
  any row in band.rows {
    meets(
      found,
      row,
      peak.sweep,
      min(peak.start, peak.run_start),
      max(peak.start + peak.width, peak.run_end),
    )
      or (outline.track is some(own)
        and meets(found, row, own.sweep, own.start - own.width, own.start + 2 * own.width))
  }
}

pub spec fn Coverage.is_touched(self, candidate: Size, found: Detection, band: Band) -> Bool {
  @outlines.get(candidate) is some(outline) and touches(found, outline, band)
}

pub spec fn Coverage.is_empty(self) -> Bool {
  opaque
  every row in @pages {
    every page in row { page.is_empty() }
  }
}

pub fn Coverage.new(band: Band) -> Coverage {
  claim result.is_empty() and result.outlines.is_empty() and result.is_around_outlines(band)

  empty_row = List.filled(band.length.ceil_div(page_size), List<CoveredSpan>())
  Coverage {
    pages: List.filled(band.rows.size, empty_row),
    is_covered: List.filled(band.rows.size.ceil_div(group_size), List.filled(band.length, false)),
  }
}

// The sum of a row's levels in a window, or in the part of it that's inside the recording.
fn window_total(row: Row, sweep: Size, start: Int, width: Size) -> Int {
  from = start + row.delay(sweep)
  size = row.levels.size
  row.levels[from.clamp(0, size)..(from + width).clamp(0, size)].sum(level => Int(level))
}

// What the zero-DM filter took from these rows in a window.
fn taken_from(band: Band, rows: [Row], window: Track) -> Int {
  if not band.is_filtered() { return 0 }

  rows.sum(row => {
    from = window.start + row.delay(window.sweep)
    times = Span {
      start: from.clamp(0, band.length),
      end: (from + window.width).clamp(0, band.length),
    }

    row.blanks.left_in(times).sum(span => band.means[span.start..span.end].sum())
  })
}

// Whether a window of these rows is above so many standard deviations, or is all blanked. The
// zero-DM filter digs a trough around a bright pulse, so it's enough to be that high without it.
fn is_raised(band: Band, rows: [Row], window: Track, deviations: Int) -> Bool {
  total = rows.sum(row => window_total(row, window.sweep, window.start, window.width))
  samples = samples_left(rows, window.sweep, window.start, window.width)
  samples == 0 or total + max(taken_from(band, rows, window), 0) > deviations * noise_of(samples)
}

// Returns how far a pulse reaches beyond a window in these rows, in one direction and up
// to `most` samples. That's as far as the first window that's no higher than noise, and for a
// delayed pulse, then over any clear edge that was too short to raise that.
fn reach(band: Band, rows: [Row], window: Track, direction: Int, most: Size) -> Size {
  claim result <= most

  var distance = 0, width = window.width
  while distance < most and width > 0 {
    start = if direction > 0 {
      window.start + window.width + distance
    } else {
      window.start - distance - width
    }

    deviations = if width == window.width { 1 } else { 2 }
    if is_raised(band, rows, Track { ..window, start, width }, deviations) {
      distance += width
    } else if window.sweep > window.width {
      width /= 2
    } else {
      break
    }
  }

  min(distance, most)
}

// Cuts a reach short, even to inside the window, where the power falls into the noise within four
// samples. Beside a wide pulse, whole windows could take in much of a burst that it crosses.
fn to_sharp_edge(rows: [Row], window: Track, direction: Int, most: Int) -> Int {
  claim result <= most

  noise = noise_of(rows.size)
  whole = rows.sum(row => window_total(row, window.sweep, window.start, window.width))
  outside = if direction > 0 { window.start + window.width } else { window.start - 1 }
  var passed = 0
  for distance in -window.width..most {
    time = outside + direction * distance
    level = rows.sum(row => window_total(row, window.sweep, time, 1))
    passed += level
    if 2 * distance < -window.width or level > noise or passed < whole - whole / 8 { continue }

    // A blank's edge isn't the pulse's.
    if samples_left(rows, window.sweep, time, 1) < rows.size { continue }
    if rows.sum(row => window_total(row, window.sweep, time - 4 * direction, 1)) > 8 * noise {
      return distance
    }
  }

  most
}

// Another pulse that crosses this one lengthens its run, but adjoins it in only a little of the
// band. So each of this many parts of the band is covered only as far as the pulse reaches there.
const band_parts = 16

// Covers the peak's window, and its run from the middle of the first window to the middle of the
// last, which takes in a bright pulse's edges. A track's edges are within a width of it.
pub fn Coverage.add(edit self, band: Band, outline: Outline, candidate: Size) {
  claim @outlines == old @outlines + [outline]
  claim if (old self).is_around_outlines(band) and candidate == (old @outlines).size {
    @is_around_outlines(band)
  }

  @outlines = proof_only(@outlines + [outline])
  peak = outline.peak

  // Where the recording cuts a run short, its pulse may reach the edge. Any of a bright one that
  // was left uncovered would start another candidate, at whatever delay happened to cross it.
  // The zero-DM filter's trough cuts a run short too.
  half = if band.is_filtered() and peak.sweep > peak.width { 0 } else { peak.width / 2 }
  lead = if peak.run_start == 0 { 0 } else { half }
  trail = if peak.run_end + peak.sweep == band.length { 0 } else { half }
  most_before = max(peak.start - (peak.run_start + lead), 0)
  most_after = max(peak.run_end - trail - (peak.start + peak.width), 0)
  window = Track { sweep: peak.sweep, start: peak.start, width: peak.width }
  is_glaring = peak.sweep <= peak.width and peak.snr >= glare.flare_snr
  @cover(band, window, most_before, most_after, candidate, is_glaring)
  if outline.track is some(own) { @cover(band, own, own.width, own.width, candidate) }
}

// Covers a window, and up to so much before and after it, short of any other pulse. A sample more
// on each side allows for rounded delays.
fn Coverage.cover(
  edit self,
  band: Band,
  window: Track,
  most_before: Size,
  most_after: Size,
  candidate: Size,
  is_glaring: Bool = false,
) {
  claim @outlines == old @outlines
  claim if (old self).is_around_outlines(band)
      and @outlines.get(candidate) is some(outline)
      and outline.holds(
        window.sweep,
        window.start - most_before,
        window.start + window.width + most_after,
      ) {
    @is_around_outlines(band)
  }

  part_size = band.rows.size.ceil_div(band_parts)
  room_before = neighbor.room(band, self, window, -1, most_before)
  room_after = neighbor.room(band, self, window, 1, most_after)
  var before = 0, after = 0
  for index, row in band.rows {
    invariant before <= most_before and after <= most_after

    if index % part_size == 0 {
      rows = band.rows[index..].first_items(part_size)
      before = reach(band, rows, window, -1, room_before)
      after = reach(band, rows, window, 1, room_after)
      if is_glaring {
        before = to_sharp_edge(rows, window, -1, before)
        after = to_sharp_edge(rows, window, 1, after)
      }
    }

    delay = row.delay(window.sweep)
    start = max(window.start + delay - before - 1, 0)
    end = min(window.start + delay + window.width + after + 1, band.length)
    if start >= end { continue }

    for time in start..end { @is_covered[index / group_size][time] = true }
    for page in start / page_size..end.ceil_div(page_size) {
      fill_gaps(edit @pages[index][page], CoveredSpan {
        start: max(start, page * page_size),
        end: min(end, (page + 1) * page_size),
        candidate,
      })
    }
  }
}

// Adds the parts of `wanted` that no earlier candidate covers.
fn fill_gaps(edit stretches: List<CoveredSpan>, wanted: CoveredSpan) {
  proved require are_disjoint(stretches)
  claim are_disjoint(stretches)
  claim every stretch in stretches { (old stretches).has(stretch) or stretch.is_part_of(wanted) }

  var at = stretches.partition_point(stretch => stretch.end <= wanted.start), start = wanted.start
  while start < wanted.end {
    invariant are_disjoint(stretches) and start >= wanted.start and 0 <= at <= stretches.size
    invariant every index, stretch in stretches { (index < at) == (stretch.end <= start) }

    end = min(stretches.get(at)?.start else wanted.end, wanted.end)
    if start < end { stretches.insert(at, CoveredSpan { ..wanted, start, end }) }
    start = stretches[at].end
    at += 1
  }
}

pub data Overlap {
  total: Int,       // The sum of the covered levels in a detection's window.
  candidate: Size,  // The candidate that supplies most of it.
  others: Int,      // What the rest of the candidates supply.
}

// Bright interference gives millions of detections, and each meets it in only a few rows. This
// rules out a whole group of them, since delays rise or fall steadily from one row to the next.
fn Coverage.may_overlap(self, band: Band, group: Size, detection: Detection) -> Bool {
  rows = band.rows[group * group_size..].first_items(group_size)
  (first, last) = (rows[0].delay(detection.sweep), rows[rows.size - 1].delay(detection.sweep))
  @is_covered[group][detection.start..][min(first, last)..max(first, last) + detection.width].has(
    true
  )
}

// Returns none if no sample in the detection's window is covered.
pub fn Coverage.overlap(self, band: Band, detection: Detection) -> Overlap? {
  claim if @is_empty() { result is none }
  claim if @is_around_outlines(band) and result is some(found) {
    @is_touched(found.candidate, detection, band)
  }

  var shares = Map<Size, Int>()
  for group in 0..band.rows.size.ceil_div(group_size) {
    invariant if @is_around_outlines(band) {
      every candidate, _ in shares { @is_touched(candidate, detection, band) }
    }

    if not @may_overlap(band, group, detection) { continue }
    for index in group * group_size..min((group + 1) * group_size, band.rows.size) {
      row = band.rows[index]
      start = detection.start + row.delay(detection.sweep)
      end = start + detection.width
      for page in @pages[index][start / page_size..end.ceil_div(page_size)] {
        for stretch in page[page.partition_point(earlier => earlier.end <= start)..] {
          if stretch.start >= end { break }
          prove if @is_around_outlines(band) { @is_touched(stretch.candidate, detection, band) }
          shared = row.levels[max(start, stretch.start)..min(end, stretch.end)]
          shares.get_or_insert(stretch.candidate, 0) += shared.sum(level => Int(level))
        }
      }
    }
  }

  entries = shares.entry_list()
  largest = try entries.max_by(entry => entry.value)
  total = entries.sum(entry => entry.value)
  Overlap { total, candidate: largest.key, others: total - largest.value }
}

// Whether nothing is covered from `start` to `end`, in any row.
pub spec fn Coverage.is_clear(self, start: Int, end: Int) -> Bool {
  opaque
  every row in @pages {
    every page in row {
      every stretch in page { stretch.end <= start or end <= stretch.start }
    }
  }
}

// Whether, in every channel, an outline is over before `start` or begins after `end`.
pub spec fn Outline.is_apart(self, start: Int, end: Int) -> Bool {
  (max(@peak.start + @peak.width, @peak.run_end) + @peak.sweep < start
      or end < min(@peak.start, @peak.run_start))
    and if @track is some(own) {
      own.start + 2 * own.width + own.sweep < start or end < own.start - own.width
    }
}

pub proof fn apart_is_clear(covered: Coverage, band: Band, start: Int, end: Int) {
  require covered.is_around_outlines(band)
  claim if every outline in covered.outlines { outline.is_apart(start, end) } {
    covered.is_clear(start, end)
  }
}

// Returns the times from `start` to `end` that no candidate covers, in the band's row at `index`.
pub fn Coverage.gaps(self, index: Size, start: Size, end: Size) -> List<Span> {
  claim are_in_order(result)
  claim if @is_clear(start, end) and start < end { result == [Span { start, end }] }

  var gaps = List<Span>(), from = start
  for page in @pages[index][start / page_size..end.ceil_div(page_size)] {
    for stretch in page[page.partition_point(earlier => earlier.end <= start)..] {
      if stretch.start >= end { break }
      if from < stretch.start { gaps.push(Span { start: from, end: stretch.start }) }
      from = max(from, stretch.end)
    }
  }

  if from < end { gaps.push(Span { start: from, end }) }
  gaps
}

// The sum of the levels in those gaps.
pub fn Coverage.uncovered_total(self, band: Band, index: Size, start: Size, end: Size) -> Int {
  claim if @is_clear(start, end) and start < end {
    result == band.rows[index].levels[start..end].sum(level => Int(level))
  }

  levels = band.rows[index].levels
  if not @is_covered[index / group_size][start..end].has(true) {
    return levels[start..end].sum(level => Int(level))
  }

  @gaps(index, start, end).sum(gap => levels[gap.start..gap.end].sum(level => Int(level)))
}
