// Consecutive times in a channel.

// The samples from `start` until `end`, which isn't one of them.
pub data Span { start: Size, end: Size }

pub fn Span.size(self) -> Size { @end - @start }

pub spec fn has_time(spans: [Span], time: Int) -> Bool {
  any span in spans { span.start <= time < span.end }
}

pub spec fn are_in_order(spans: [Span]) -> Bool {
  every later, span in spans {
    every earlier in 0..later { spans[earlier].end <= span.start }
  }
}
