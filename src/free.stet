// The samples by which a new candidate is judged. They're neither blanked nor covered by a stronger
// candidate.
import ./band { Band }
import ./coverage { Coverage }
import ./signal { sigma }
import ./span { Span, are_in_order }
import ./track { Track }

pub data Free { band: read Band, covered: read Coverage }

// The free times from `start` to `end`, in the row at `index`.
pub fn Free.spans(self, index: Size, start: Size, end: Size) -> List<Span> {
  claim are_in_order(result)
  claim if @covered.is_clear(start, end) and @band.is_whole(start, end) and start < end {
    result == [Span { start, end }]
  }

  @band.rows[index].blanks.times.left_of(@covered.gaps(index, start, end))
}

// Passes on each span of free samples in the recorded part of a window, with its row's index. They
// come in order of row, and then of time.
pub fn Free.each_span(self, window: Track, visit: fn(Size, Span)) {
  for index, row in @band.rows {
    start = window.start + row.delay(window.sweep)
    (from, to) = (start.clamp(0, @band.length), (start + window.width).clamp(0, @band.length))
    for span in @spans(index, from, to) { visit(index, span) }
  }
}

// Passes on each of those samples' row, time and height, which is in standard deviations.
pub fn Free.each_in(self, window: Track, visit: fn(Size, Size, F64)) {
  @each_span(window, (index, span) => {
    levels = @band.rows[index].levels
    for time in span.start..span.end { visit(index, time, F64(levels[time]) / sigma) }
  })
}

// One row's heights during a span, with none where a sample isn't free.
pub fn Free.heights(self, index: Size, during: Span) -> List<F64?> {
  var heights: List<F64?> = List.filled(during.size(), none)
  for span in @spans(index, during.start, during.end) {
    for time in span.start..span.end {
      heights[time - during.start] = F64(@band.rows[index].levels[time]) / sigma
    }
  }

  heights
}

// The recorded times during a window's sweep, or within a margin of it.
pub fn Free.around(self, window: Track, margin: Size) -> Span {
  Span {
    start: max(window.start - margin, 0),
    end: min(window.start + window.sweep + window.width + margin, @band.length),
  }
}
