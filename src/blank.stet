// The samples of one channel that are left out, while the rest of it is searched.
import ./coverage { Span }

// A sample is blanked for the first of these that applies.
pub type Reason =
  | requested  // The user named it.
  | invalid    // It's infinite or not a number.
  | dropout    // It's a zero where data was lost.
  | spike      // It's in a swing that would get its channel masked.

// The samples from `start` until `end`.
pub data Stretch { start: Size, end: Size, reason: Reason }

pub type Blanks { pub readonly stretches: List<Stretch> }
  claim are_longest(@stretches)

// Whether the stretches are in order and disjoint, and no two that adjoin have the same reason.
pub spec fn are_longest(stretches: [Stretch]) -> Bool {
  every later, stretch in stretches {
    stretch.start < stretch.end and every earlier in stretches[..later] {
      earlier.end < stretch.start
        or (earlier.end == stretch.start and earlier.reason != stretch.reason)
    }
  }
}

pub const no_blanks = Blanks { stretches: [] }

pub spec fn covers(stretches: [Stretch], time: Int) -> Bool {
  any stretch in stretches { stretch.start <= time < stretch.end }
}

pub spec fn Blanks.covers(self, time: Int) -> Bool { covers(@stretches, time) }

pub spec fn Blanks.are_outside(self, start: Int, end: Int) -> Bool {
  every stretch in @stretches { stretch.end <= start or end <= stretch.start }
}

pub fn Blanks.is_empty(self) -> Bool { @stretches.is_empty() }

// Blanks these spans too, in a channel of this length. What's blanked already keeps its reason.
pub fn Blanks.plus(self, spans: [Span], reason: Reason, length: Size) -> Blanks {
  if spans.is_empty() { return self }

  var marks: List<Reason?> = List.filled(length, none)
  for span in spans {
    for time in span.start..span.end { marks[time] = reason }
  }

  for stretch in @stretches {
    for time in stretch.start..stretch.end { marks[time] = stretch.reason }
  }

  Blanks.of(marks)
}

fn Blanks.of(marks: [Reason?]) -> Blanks {
  var stretches = List<Stretch>()
  for time, mark in marks {
    reason = mark else continue
    if edit stretches.last() is some(last) and last.end == time and last.reason == reason {
      last.end = time + 1
    } else {
      stretches.push(Stretch { start: time, end: time + 1, reason })
    }
  }

  Blanks { stretches }
}

// The stretches that end after this time.
fn Blanks.from(self, time: Int) -> [Stretch] {
  @stretches[@stretches.partition_point(stretch => stretch.end <= time)..]
}

// The number of blanked samples from `start` until `end`.
pub fn Blanks.count(self, start: Int, end: Int) -> Size {
  claim if @are_outside(start, end) { result == 0 }

  var count = 0
  for stretch in @from(start) {
    if stretch.start >= end { break }
    count += max(min(stretch.end, end) - max(stretch.start, start), 0)
  }

  count
}

pub fn Blanks.has(self, time: Int) -> Bool { @count(time, time + 1) > 0 }

// Returns the nearest time that's blanked, from this one on in a direction.
pub fn Blanks.next(self, time: Int, direction: Int) -> Int? {
  if direction > 0 { return max(try @from(time).first()?.start, time) }

  begun = @stretches.partition_point(stretch => stretch.start <= time)
  min((try @stretches.get(begun - 1)).end - 1, time)
}

// Returns the nearest time that isn't blanked, from this one on in a direction.
pub fn Blanks.skip(self, time: Int, direction: Int) -> Int {
  var at = time
  while @from(at).first() is some(stretch) and stretch.start <= at {
    at = if direction > 0 { stretch.end } else { stretch.start - 1 }
  }

  at
}

// The parts of these spans that aren't blanked.
pub fn Blanks.left_of(self, spans: [Span]) -> List<Span> {
  claim if coverage.are_in_order(spans) { coverage.are_in_order(result) }
  claim if spans is [span] and span.start < span.end and @are_outside(span.start, span.end) {
    result == [span]
  }

  var left = List<Span>()
  for span in spans {
    var start = span.start
    for stretch in @from(span.start) {
      if stretch.start >= span.end { break }
      if start < stretch.start { left.push(Span { start, end: stretch.start }) }
      start = stretch.end
    }

    if start < span.end { left.push(Span { start, end: span.end }) }
  }

  left
}

// Returns a channel's remaining samples, one after another.
pub fn Blanks.remove_from(self, take samples: List<F64>) -> List<F64> {
  if @is_empty() { return samples }

  var rest = List<F64>()
  rest.reserve(samples.size)
  for span in @left_of([Span { start: 0, end: samples.size }]) {
    rest.extend(samples[span.start..span.end])
  }

  rest
}

// Undoes that for a channel of this length, with a zero for each blanked sample.
pub fn Blanks.put_back_as_zeros(self, take rest: List<F64>, length: Size) -> List<F64> {
  if @is_empty() { return rest }

  var samples = List<F64>(), used = 0
  samples.reserve(length)
  for span in @left_of([Span { start: 0, end: length }]) {
    samples.grow_to(span.start, 0.0)
    samples.extend(rest[used..used + span.end - span.start])
    used += span.end - span.start
  }

  samples.grow_to(length, 0.0)
  samples
}
