// Consecutive times in a channel.

// The samples from `start` until `end`, which isn't one of them.
pub data Span { start: Size, end: Size }

pub fn Span.size(self) -> Size { @end - @start }

pub spec fn has_time(spans: [Span], time: Int) -> Bool {
  any span in spans { span.start <= time < span.end }
}

pub spec fn are_in_order(spans: [Span]) -> Bool {
  every later, span in spans {
    every earlier in 0..later { spans[earlier].end <= span.start }
  }
}

// The longest spans of samples that pass a test.
pub fn runs_of<T>(samples: [T], passes: fn(T) -> Bool) -> List<Span> {
  claim every time, sample in samples { has_time(result, time) == passes(sample) }
  claim are_in_order(result) and every run in result { run.start < run.end }

  var runs = List<Span>()
  for time, sample in samples {
    if not passes(sample) { continue }
    if edit runs.last() is some(run) and run.end == time {
      run.end = time + 1
    } else {
      runs.push(Span { start: time, end: time + 1 })
    }
  }

  runs
}
