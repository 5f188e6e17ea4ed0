// The samples of one channel that are blanked, each for a reason that the report gives. The rest of
// the channel is searched.
import ./span { Span, has_time }
import ./time_set { TimeSet, no_times }

// A sample is blanked for the first of these that applies.
pub type Reason =
  | requested  // The user named it.
  | invalid    // It's infinite or not a number.
  | dropout    // It's a zero where data was lost.
  | spike      // It's in a swing that would get its channel masked.

// The samples from `start` until `end`.
pub data Stretch { start: Size, end: Size, reason: Reason }

pub type Blanks {
  pub readonly stretches: List<Stretch>,
  pub readonly times: TimeSet,  // The same samples, without their reasons.
}
  claim are_longest(@stretches)
  claim @times.spans.size == @stretches.size and every index, stretch in @stretches {
    @times.spans[index] == Span { start: stretch.start, end: stretch.end }
  }

// Whether the stretches are in order and disjoint, and no two that adjoin have the same reason.
pub spec fn are_longest(stretches: [Stretch]) -> Bool {
  every later, stretch in stretches {
    stretch.start < stretch.end and every earlier in stretches[..later] {
      earlier.end < stretch.start
        or (earlier.end == stretch.start and earlier.reason != stretch.reason)
    }
  }
}

pub const no_blanks = Blanks { stretches: [], times: no_times }

pub spec fn covers(stretches: [Stretch], time: Int) -> Bool {
  any stretch in stretches { stretch.start <= time < stretch.end }
}

pub spec fn Blanks.covers(self, time: Int) -> Bool { covers(@stretches, time) }

spec fn gives(stretches: [Stretch], time: Int, reason: Reason) -> Bool {
  any stretch in stretches {
    stretch.start <= time < stretch.end and stretch.reason == reason
  }
}

pub spec fn Blanks.gives(self, time: Int, reason: Reason) -> Bool {
  gives(@stretches, time, reason)
}

// Whether this has all of the `earlier` blanks of a channel, and just the same `requested` ones.
pub spec fn Blanks.adds_to(self, earlier: Blanks, length: Int) -> Bool {
  opaque
  every time in 0..length {
    (if earlier.covers(time) { @covers(time) })
      and @gives(time, :requested) == earlier.gives(time, :requested)
  }
}

pub spec fn Blanks.hides_invalid(self, power: [F64]) -> Bool {
  every time, sample in power { sample.is_finite() or @covers(time) }
}

pub spec fn Blanks.are_zero_in(self, levels: [i16]) -> Bool {
  opaque
  every time, level in levels { level == 0 or not @covers(time) }
}

pub spec fn Blanks.are_outside(self, start: Int, end: Int) -> Bool {
  @times.are_outside(start, end)
}

// Blanks these spans too, in a channel of this length. What's blanked already keeps its reason.
pub fn Blanks.plus(self, spans: [Span], reason: Reason, length: Size) -> Blanks {
  claim every time in 0..length {
    result.covers(time) == (@covers(time) or has_time(spans, time))
  }

  claim every time in 0..length {
    every given: Reason {
      result.gives(time, given)
        == if @covers(time) {
          @gives(time, given)
        } else {
          given == reason and has_time(spans, time)
        }
    }
  }

  claim if reason != :requested { result.adds_to(self, length) }
  claim if spans.is_empty() { result == self }

  if spans.is_empty() { return self }

  var marks: List<Reason?> = List.filled(length, none)
  for index, span in spans {
    invariant marks.size == length and every time in 0..length {
      if has_time(spans[..index], time) { marks[time] == reason } else { marks[time] is none }
    }

    mark(edit marks, span.start, span.end, reason)
  }

  spec added = marks
  for index, stretch in @stretches {
    invariant marks.size == length and every time in 0..length {
      if covers(@stretches[..index], time) {
        marks[time] is some(given) and @gives(time, given)
      } else {
        marks[time] == added[time]
      }
    }

    mark(edit marks, stretch.start, stretch.end, stretch.reason)
  }

  Blanks.of(marks)
}

fn mark(edit marks: [Reason?], start: Size, end: Size, reason: Reason) {
  claim every time, own in marks {
    if start <= time < end { own == reason } else { own == (old marks)[time] }
  }

  for time in start..end { marks[time] = reason }
}

fn Blanks.of(marks: [Reason?]) -> Blanks {
  claim every time, own in marks {
    result.covers(time) == (own is not none)
      and every given: Reason { result.gives(time, given) == (own == given) }
  }

  stretches = stretches_of(marks)
  spans = stretches.map(stretch => Span { start: stretch.start, end: stretch.end })
  Blanks { stretches, times: TimeSet.of(spans) }
}

fn stretches_of(marks: [Reason?]) -> List<Stretch> {
  claim are_longest(result)
  claim every time, own in marks {
    covers(result, time) == (own is not none)
      and every given: Reason { gives(result, time, given) == (own == given) }
  }

  var stretches = List<Stretch>()
  for time, own in marks {
    reason = own else continue
    if edit stretches.last() is some(last) and last.end == time and last.reason == reason {
      last.end = time + 1
    } else {
      stretches.push(Stretch { start: time, end: time + 1, reason })
    }
  }

  stretches
}

// The questions that every stage asks of a channel's blanks. `times` answers the others.
pub fn Blanks.is_empty(self) -> Bool { @stretches.is_empty() }

pub fn Blanks.has(self, time: Int) -> Bool {
  claim result == @covers(time)

  @times.has(time)
}

pub fn Blanks.count(self, start: Int, end: Int) -> Size { @times.count(start, end) }
pub fn Blanks.left_in(self, span: Span) -> List<Span> { @times.left_in(span) }
