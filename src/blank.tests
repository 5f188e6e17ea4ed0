type Time = Int where 0 <= it <= 40
data Added { start: Time, end: Time, reason: Reason }

// Returns the blanks, and each sample's reason as worked out one at a time.
fn after(steps: [Added]) -> (Blanks, List<Reason?>) {
  var blanks = no_blanks
  for step in steps {
    blanks = blanks.plus([Span { start: step.start, end: step.end }], step.reason, 40)
  }

  reasons =
    List.filled_by(40, time => steps.first_where(step => step.start <= time < step.end)?.reason)
  (blanks, reasons)
}

test "each sample keeps its first reason, in the longest stretches" (steps: List<Added>) {
  (blanks, reasons) = after(steps)
  var expected = List<Stretch>(), start = 0
  for run in reasons.chunks_by(reason => reason) {
    if run[0] is some(reason) {
      expected.push(Stretch { start, end: start + run.size, reason })
    }

    start += run.size
  }

  expect blanks.stretches == expected
}

test "a span's samples are either counted as blanked or left" (steps: [Added; 3], probe: Added) {
  (blanks, reasons) = after(steps)
  (start, end) = (min(probe.start, probe.end), max(probe.start, probe.end))
  expect blanks.count(start, end) == reasons[start..end].count(reason => reason is not none)

  left = blanks.times.left_of([Span { start, end }])
  for time, reason in reasons {
    expect blanks.has(time) == (reason is not none)
    expect blanks.times.skip(time, 1) == time + (reasons[time..].find(none) else (40 - time))
    expect blanks.times.skip(time, -1)
      == (reasons[..time + 1].find_last_where(one => one is none) else -1)
    expect left.count(span => span.start <= time < span.end)
      == Int(start <= time < end and reason is none)
  }
}
