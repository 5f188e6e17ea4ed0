// Adds up some rows' levels at each time, with no delay undone.
import ./band { Row }
import ./span { Span, are_in_order, has_time }

// For each time from `start` on, the total and the count of some of the channels' levels.
pub data Tally { start: Size, totals: List<Int>, counts: List<Size> }

pub fn Tally.new(start: Size, size: Size) -> Tally {
  Tally { start, totals: List.filled(size, 0), counts: List.filled(size, 0) }
}

pub fn Tally.add(edit self, row: Row, spans: [Span]) {
  claim @start == old @start
    and @totals.size == old @totals.size
    and @counts.size == old @counts.size
  claim if spans is [span] and span.start <= span.end <= row.levels.size {
    @totals.sum() == (old @totals).sum() + row.levels[span.start..span.end].sum(level => Int(level))
      and @counts.sum() == (old @counts).sum() + span.end - span.start
  }

  claim if are_in_order(spans) {
    (every at in 0..@totals.size {
      @totals[at]
        == (old @totals)[at]
          + if has_time(spans, @start + at) { row.level_at(@start + at) } else { 0 }
    })
      and every at in 0..@counts.size {
        @counts[at] == (old @counts)[at] + Int(has_time(spans, @start + at))
      }
  }

  for span in spans { @add_span(row, span) }
}

fn Tally.add_span(edit self, row: Row, span: Span) {
  claim @start == old @start
    and @totals.size == old @totals.size
    and @counts.size == old @counts.size
  claim if span.start <= span.end <= row.levels.size {
    @totals.sum() == (old @totals).sum() + row.levels[span.start..span.end].sum(level => Int(level))
      and @counts.sum() == (old @counts).sum() + span.end - span.start
  }

  claim every at in 0..@totals.size {
    @totals[at]
      == (old @totals)[at]
        + if span.start <= @start + at < span.end { row.level_at(@start + at) } else { 0 }
  }

  claim every at in 0..@counts.size {
    @counts[at] == (old @counts)[at] + Int(span.start <= @start + at < span.end)
  }

  for time in span.start..span.end {
    @totals[time - @start] += row.levels[time]
    @counts[time - @start] += 1
  }
}

// The greatest total of this many consecutive times.
pub fn Tally.best_window(self, width: Size) -> Int {
  claim every limit: Int {
    if every one in @totals { one <= limit } { result <= width * limit }
  }

  var total = @totals[..width].sum(), best = total
  for at in width..@totals.size {
    invariant total == @totals[at - width..at].sum()

    total += @totals[at] - @totals[at - width]
    best = max(best, total)
  }

  best
}
