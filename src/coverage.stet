// Records which samples each candidate's pulse covers.
import ./band { Band }
import ./detect { Detection }

data Stretch { start: Size, end: Size, candidate: Size }

const page_size = 256

// For each row, and each page of time in it, the stretches that reach into that page. Where two
// overlap, the earlier one has the sample.
pub type Coverage { pages: List<List<List<Stretch>>> }

pub fn Coverage.new(band: Band) -> Coverage {
  empty_row = List.filled(band.length.ceil_div(page_size), List<Stretch>())
  Coverage { pages: List.filled(band.rows.size, empty_row) }
}

// Covers the peak's window, and its run from the middle of the first window to the middle of the
// last, which takes in a bright pulse's edges. A sample more on each side allows for rounded
// delays.
pub fn Coverage.add(edit self, band: Band, peak: Detection, candidate: Size) {
  first = min(peak.start, peak.run_start + peak.width / 2) - 1
  last = max(peak.start + peak.width, peak.run_end - peak.width / 2)
  for index, row in band.rows {
    delay = row.delay(peak.sweep)
    start = max(first + delay, 0)
    end = min(last + delay + 1, band.length)
    for page in start / page_size..end.ceil_div(page_size) {
      @pages[index][page].push(Stretch { start, end, candidate })
    }
  }
}

// Most of a window's rows miss every stretch, and this saves looking at each of their samples.
fn Coverage.covers_any(self, row: Size, start: Size, end: Size) -> Bool {
  @pages[row][start / page_size..end.ceil_div(page_size)].any(
    page => page.any(stretch => stretch.start < end and start < stretch.end)
  )
}

pub data Overlap {
  total: Int,       // The sum of the covered levels in a detection's window.
  candidate: Size,  // The candidate that supplies most of it.
}

// Returns none if no sample in the detection's window is covered.
pub fn Coverage.overlap(self, band: Band, detection: Detection) -> Overlap? {
  var shares = Map<Size, Int>()
  for index, row in band.rows {
    first = detection.start + row.delay(detection.sweep)
    end = first + detection.width
    if not @covers_any(index, first, end) { continue }
    for time in first..end {
      page = @pages[index][time / page_size]
      stretch = page.first_where(one => one.start <= time < one.end) else continue
      shares.get_or_insert(stretch.candidate, 0) += row.levels[time]
    }
  }

  entries = shares.entry_list()
  largest = try entries.max_by(entry => entry.value)
  Overlap { total: entries.sum(entry => entry.value), candidate: largest.key }
}
