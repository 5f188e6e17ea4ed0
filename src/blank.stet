// The samples of one channel that are left out, while the rest of it is searched.
import ./span { Span, are_in_order, has_time }

// A sample is blanked for the first of these that applies.
pub type Reason =
  | requested  // The user named it.
  | invalid    // It's infinite or not a number.
  | dropout    // It's a zero where data was lost.
  | spike      // It's in a swing that would get its channel masked.

// The samples from `start` until `end`.
pub data Stretch { start: Size, end: Size, reason: Reason }

pub type Blanks { pub readonly stretches: List<Stretch> }
  claim are_longest(@stretches)

// Whether the stretches are in order and disjoint, and no two that adjoin have the same reason.
pub spec fn are_longest(stretches: [Stretch]) -> Bool {
  every later, stretch in stretches {
    stretch.start < stretch.end and every earlier in stretches[..later] {
      earlier.end < stretch.start
        or (earlier.end == stretch.start and earlier.reason != stretch.reason)
    }
  }
}

pub const no_blanks = Blanks { stretches: [] }

pub spec fn covers(stretches: [Stretch], time: Int) -> Bool {
  any stretch in stretches { stretch.start <= time < stretch.end }
}

pub spec fn Blanks.covers(self, time: Int) -> Bool { covers(@stretches, time) }

spec fn gives(stretches: [Stretch], time: Int, reason: Reason) -> Bool {
  any stretch in stretches {
    stretch.start <= time < stretch.end and stretch.reason == reason
  }
}

pub spec fn Blanks.gives(self, time: Int, reason: Reason) -> Bool {
  gives(@stretches, time, reason)
}

// Whether this has all of the `earlier` blanks of a channel, and just the same `requested` ones.
pub spec fn Blanks.adds_to(self, earlier: Blanks, length: Int) -> Bool {
  opaque
  every time in 0..length {
    (if earlier.covers(time) { @covers(time) })
      and @gives(time, :requested) == earlier.gives(time, :requested)
  }
}

pub spec fn Blanks.hides_invalid(self, power: [F64]) -> Bool {
  every time, sample in power { sample.is_finite() or @covers(time) }
}

pub spec fn Blanks.are_zero_in(self, levels: [i16]) -> Bool {
  opaque
  every time, level in levels { level == 0 or not @covers(time) }
}

pub spec fn Blanks.are_outside(self, start: Int, end: Int) -> Bool {
  every stretch in @stretches { stretch.end <= start or end <= stretch.start }
}

pub fn Blanks.is_empty(self) -> Bool { @stretches.is_empty() }

// Blanks these spans too, in a channel of this length. What's blanked already keeps its reason.
pub fn Blanks.plus(self, spans: [Span], reason: Reason, length: Size) -> Blanks {
  claim every time in 0..length {
    result.covers(time) == (@covers(time) or has_time(spans, time))
  }

  claim every time in 0..length {
    every given: Reason {
      result.gives(time, given)
        == if @covers(time) {
          @gives(time, given)
        } else {
          given == reason and has_time(spans, time)
        }
    }
  }

  claim if reason != :requested { result.adds_to(self, length) }
  claim if spans.is_empty() { result == self }

  if spans.is_empty() { return self }

  var marks: List<Reason?> = List.filled(length, none)
  for index, span in spans {
    invariant marks.size == length and every time in 0..length {
      if has_time(spans[..index], time) { marks[time] == reason } else { marks[time] is none }
    }

    mark(edit marks, span.start, span.end, reason)
  }

  spec added = marks
  for index, stretch in @stretches {
    invariant marks.size == length and every time in 0..length {
      if covers(@stretches[..index], time) {
        marks[time] is some(given) and @gives(time, given)
      } else {
        marks[time] == added[time]
      }
    }

    mark(edit marks, stretch.start, stretch.end, stretch.reason)
  }

  Blanks.of(marks)
}

fn mark(edit marks: [Reason?], start: Size, end: Size, reason: Reason) {
  claim every time, own in marks {
    if start <= time < end { own == reason } else { own == (old marks)[time] }
  }

  for time in start..end { marks[time] = reason }
}

fn Blanks.of(marks: [Reason?]) -> Blanks {
  claim every time, own in marks {
    result.covers(time) == (own is not none)
      and every given: Reason { result.gives(time, given) == (own == given) }
  }

  var stretches = List<Stretch>()
  for time, own in marks {
    reason = own else continue
    if edit stretches.last() is some(last) and last.end == time and last.reason == reason {
      last.end = time + 1
    } else {
      stretches.push(Stretch { start: time, end: time + 1, reason })
    }
  }

  Blanks { stretches }
}

// The stretches that end after this time.
fn Blanks.from(self, time: Int) -> [Stretch] {
  @stretches[@stretches.partition_point(stretch => stretch.end <= time)..]
}

// The number of blanked samples from `start` until `end`.
pub fn Blanks.count(self, start: Int, end: Int) -> Size {
  claim if @are_outside(start, end) { result == 0 }

  var count = 0
  for stretch in @from(start) {
    if stretch.start >= end { break }
    count += max(min(stretch.end, end) - max(stretch.start, start), 0)
  }

  count
}

pub fn Blanks.has(self, time: Int) -> Bool {
  claim result == @covers(time)

  @from(time).first() is some(stretch) and stretch.start <= time
}

// Returns the nearest time that's blanked, from this one on in a direction.
pub fn Blanks.next(self, time: Int, direction: Int) -> Int? {
  if direction > 0 { return max(try @from(time).first()?.start, time) }

  begun = @stretches.partition_point(stretch => stretch.start <= time)
  min((try @stretches.get(begun - 1)).end - 1, time)
}

// Returns the nearest time that isn't blanked, from this one on in a direction.
pub fn Blanks.skip(self, time: Int, direction: Int) -> Int {
  var at = time
  while @from(at).first() is some(stretch) and stretch.start <= at {
    at = if direction > 0 { stretch.end } else { stretch.start - 1 }
  }

  at
}

// The parts of these spans that aren't blanked.
pub fn Blanks.left_of(self, spans: [Span]) -> List<Span> {
  claim if are_in_order(spans) { are_in_order(result) }
  claim if spans is [span] and span.start < span.end and @are_outside(span.start, span.end) {
    result == [span]
  }

  var left = List<Span>()
  for index, span in spans {
    invariant if are_in_order(spans) {
      are_in_order(left) and every part in left {
        any whole in spans[..index] { part.end <= whole.end }
      }
    }

    left.append(@left_in(span))
  }

  left
}

pub fn Blanks.left_in(self, span: Span) -> List<Span> {
  claim are_in_order(result)
  claim every part in result {
    span.start <= part.start and part.end <= span.end and @are_outside(part.start, part.end)
  }

  claim if span.start < span.end and @are_outside(span.start, span.end) { result == [span] }

  var left = List<Span>(), start = span.start
  var at = @stretches.partition_point(stretch => stretch.end <= span.start)
  while @stretches.get(at) is some(stretch) and stretch.start < span.end {
    invariant 0 <= at <= @stretches.size and start >= span.start
    invariant every index, other in @stretches { (index < at) == (other.end <= start) }
    invariant are_in_order(left) and every part in left {
      span.start <= part.start
        and part.end <= min(start, span.end)
        and @are_outside(part.start, part.end)
    }

    if start < stretch.start { left.push(Span { start, end: stretch.start }) }
    start = stretch.end
    at += 1
  }

  if start < span.end { left.push(Span { start, end: span.end }) }
  left
}

// Returns a channel's remaining samples, one after another.
pub fn Blanks.remove_from(self, take samples: List<F64>) -> List<F64> {
  if @is_empty() { return samples }

  var rest = List<F64>()
  rest.reserve(samples.size)
  for span in @left_in(Span { start: 0, end: samples.size }) {
    rest.extend(samples[span.start..span.end])
  }

  rest
}

// Puts each remaining sample's level at its own time, in a channel of this length.
pub fn Blanks.spread(self, take rest: List<i16>, length: Size) -> List<i16> {
  require not @is_empty() or rest.size == length
  claim result.size == length and @are_zero_in(result)

  if @is_empty() { return rest }

  var levels = List.filled(length, i16(0)), used = 0
  for span in @left_in(Span { start: 0, end: length }) {
    for time in span.start..span.end { levels[time] = rest[used + time - span.start] }
    used += span.end - span.start
  }

  levels
}

// The time of the remaining sample that has this many before it.
pub fn Blanks.time_of(self, index: Size) -> Size {
  var time = index
  for stretch in @stretches {
    if stretch.start <= time { time += stretch.end - stretch.start }
  }

  time
}
