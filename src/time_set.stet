// Some of a channel's times, which a measurement leaves out. Unlike blanks, they have no reasons.
import ./span { Span, are_in_order, has_time, runs_of }

pub type TimeSet { pub readonly spans: List<Span> }
  claim are_disjoint(@spans)

spec fn are_disjoint(spans: [Span]) -> Bool {
  are_in_order(spans) and every span in spans { span.start < span.end }
}

pub const no_times = TimeSet { spans: [] }

pub fn TimeSet.of(take spans: List<Span>) -> TimeSet {
  proved require are_disjoint(spans)
  claim result.spans == old spans

  TimeSet { spans }
}

pub spec fn TimeSet.covers(self, time: Int) -> Bool { has_time(@spans, time) }

pub spec fn TimeSet.are_outside(self, start: Int, end: Int) -> Bool {
  every own in @spans { own.end <= start or end <= own.start }
}

pub fn TimeSet.is_empty(self) -> Bool { @spans.is_empty() }

// Adds the times of these spans, which may overlap, in a channel of this length.
pub fn TimeSet.plus(self, spans: [Span], length: Size) -> TimeSet {
  claim every time in 0..length {
    result.covers(time) == (@covers(time) or has_time(spans, time))
  }

  if spans.is_empty() { return self }

  all_spans = @spans + spans
  var marks = List.filled(length, false)
  for index, span in all_spans {
    invariant marks.size == length
      and every time in 0..length { marks[time] == has_time(all_spans[..index], time) }

    for time in span.start..span.end { marks[time] = true }
  }

  TimeSet.of(runs_of(marks, is_marked => is_marked))
}

// The spans that end after this time.
fn TimeSet.from(self, time: Int) -> [Span] {
  @spans[@spans.partition_point(own => own.end <= time)..]
}

// The number of its times from `start` until `end`.
pub fn TimeSet.count(self, start: Int, end: Int) -> Size {
  claim if @are_outside(start, end) { result == 0 }

  var count = 0
  for own in @from(start) {
    if own.start >= end { break }
    count += max(min(own.end, end) - max(own.start, start), 0)
  }

  count
}

pub fn TimeSet.has(self, time: Int) -> Bool {
  claim result == @covers(time)

  @from(time).first() is some(own) and own.start <= time
}

// Returns the nearest time that's in the set, from this one on in a direction.
pub fn TimeSet.next(self, time: Int, direction: Int) -> Int? {
  if direction > 0 { return max(try @from(time).first()?.start, time) }

  begun = @spans.partition_point(own => own.start <= time)
  min((try @spans.get(begun - 1)).end - 1, time)
}

// Returns the nearest time that isn't in the set, from this one on in a direction.
pub fn TimeSet.skip(self, time: Int, direction: Int) -> Int {
  var at = time
  while @from(at).first() is some(own) and own.start <= at {
    at = if direction > 0 { own.end } else { own.start - 1 }
  }

  at
}

// The parts of these spans that aren't in the set.
pub fn TimeSet.left_of(self, spans: [Span]) -> List<Span> {
  claim if are_in_order(spans) { are_in_order(result) }
  claim if spans is [span] and span.start < span.end and @are_outside(span.start, span.end) {
    result == [span]
  }

  var left = List<Span>()
  for index, span in spans {
    invariant if are_in_order(spans) {
      are_in_order(left) and every part in left {
        any whole in spans[..index] { part.end <= whole.end }
      }
    }

    left.append(@left_in(span))
  }

  left
}

pub fn TimeSet.left_in(self, span: Span) -> List<Span> {
  claim are_in_order(result)
  claim every part in result {
    span.start <= part.start and part.end <= span.end and @are_outside(part.start, part.end)
  }

  claim if span.start < span.end and @are_outside(span.start, span.end) { result == [span] }

  var left = List<Span>(), start = span.start
  var at = @spans.partition_point(own => own.end <= span.start)
  while @spans.get(at) is some(own) and own.start < span.end {
    invariant 0 <= at <= @spans.size and start >= span.start
    invariant every index, other in @spans { (index < at) == (other.end <= start) }
    invariant are_in_order(left) and every part in left {
      span.start <= part.start
        and part.end <= min(start, span.end)
        and @are_outside(part.start, part.end)
    }

    if start < own.start { left.push(Span { start, end: own.start }) }
    start = own.end
    at += 1
  }

  if start < span.end { left.push(Span { start, end: span.end }) }
  left
}

// Returns the samples that remain of a channel without these times, one after another.
pub fn TimeSet.remove_from(self, take samples: List<F64>) -> List<F64> {
  if @is_empty() { return samples }

  var rest = List<F64>()
  rest.reserve(samples.size)
  for span in @left_in(Span { start: 0, end: samples.size }) {
    rest.extend(samples[span.start..span.end])
  }

  rest
}

// Puts each remaining sample's level at its own time, in a channel of this length.
pub fn TimeSet.spread(self, take rest: List<i16>, length: Size) -> List<i16> {
  require not @is_empty() or rest.size == length
  claim result.size == length and every time, level in result { level == 0 or not @covers(time) }

  if @is_empty() { return rest }

  var levels = List.filled(length, i16(0)), used = 0
  for span in @left_in(Span { start: 0, end: length }) {
    for time in span.start..span.end { levels[time] = rest[used + time - span.start] }
    used += span.size()
  }

  levels
}

// The time of the remaining sample that has this many before it.
pub fn TimeSet.time_of(self, index: Size) -> Size {
  var time = index
  for own in @spans {
    if own.start <= time { time += own.size() }
  }

  time
}
