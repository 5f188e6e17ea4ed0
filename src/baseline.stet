// A channel's baseline is made of straight lines, through a knot at the middle of each block.
import ./span { Span }
import ./time_set { TimeSet }

// A channel with fewer samples than this can't be measured, if the others are left out.
pub const least_samples = 32

// Divides a channel's remaining samples into blocks. The samples are numbered one after another,
// and `left` gives their times, unless none are left out.
pub type Blocks { edges: List<Size>, middles: List<F64>, left: List<Span> = [] }

// The edges of nearly equal parts. Rounding to the nearest keeps the middle ones centered, which
// matters on a slope.
pub fn even_edges(length: Size, count: Size) -> List<Size> {
  List.filled_by(count + 1, index => (index * length + count / 2) / count)
}

// Makes blocks of at least this size, or just one.
pub fn Blocks.even(length: Size, size: Size) -> Blocks {
  count = max(length / size, 1)
  Blocks {
    edges: even_edges(length, count),
    middles: List.filled_by(count, index => (F64(index) + 0.5) * F64(length) / F64(count) - 0.5),
  }
}

// Makes about as many blocks as there'd be with nothing left out, but none across a long gap.
// `middle` is the average that's used for power, and is given a block's times.
pub fn Blocks.around(
  left_out: TimeSet,
  length: Size,
  size: Size,
  middle: fn([F64]) -> F64,
) -> Blocks {
  if left_out.is_empty() { return Blocks.even(length, size) }

  left = left_out.left_in(Span { start: 0, end: length })
  remaining = left.sum(span => span.size())
  var edges: List<Size> = [0], middles = List<F64>(), times = List<F64>(), first = 0
  for index, span in left {
    for time in span.start..span.end { times.push(F64(time)) }

    done = edges[edges.size - 1]
    if left.get(index + 1) is some(next)
        and (next.start - span.end < size
          or min(times.size, remaining - done - times.size) < least_samples) {
      continue
    }

    // A block may lose three quarters of its samples, and still give a good knot.
    count = max(min(span.end - left[first].start, 4 * times.size) / size, 1)
    cuts = even_edges(times.size, count)
    for block in 0..count {
      edges.push(done + cuts[block + 1])
      middles.push(middle(times[cuts[block]..cuts[block + 1]]))
    }

    times.clear()
    first = index + 1
  }

  Blocks { edges, middles, left }
}

pub data Baseline { middles: List<F64>, knots: List<F64> }

pub const flat = Baseline { middles: [0.0], knots: [0.0] }

pub fn Blocks.baseline(self, power: [F64], knot: fn([F64]) -> F64) -> Baseline {
  knots = List.filled_by(@middles.size, block => knot(power[@edges[block]..@edges[block + 1]]))
  Baseline { middles: @middles, knots }
}

// The last time at which this knot and the next are the nearest two.
fn Baseline.last_nearest(self, left: Size) -> F64 {
  (@middles[left] + (@middles.get(left + 2) else return F64.infinity())) / 2.0
}

// Returns the first of the two knots that are nearest to a time. It's no earlier than `from`.
fn Baseline.nearest(self, time: F64, from: Size) -> Size {
  var left = from
  while time > @last_nearest(left) { left += 1 }
  left
}

data Line { time: F64, level: F64, length: F64 = 0.0, slope: F64 = 0.0 }

fn Baseline.line(self, left: Size) -> Line {
  level = Line { time: @middles[left], level: @knots[left] }
  length = (@middles.get(left + 1) else return level) - level.time
  Line { ..level, length, slope: (@knots[left + 1] - level.level) / length }
}

// A line carries on past its knots, up to an end or a long gap. It levels off after its own
// length, since its slope is partly noise.
fn Line.at(self, time: F64) -> F64 {
  @level + @slope * min(max(time - @time, -@length), 2.0 * @length)
}

pub fn Baseline.at(self, time: Size) -> F64 {
  passed = @middles.partition_point(middle => middle <= F64(time))
  @line(@nearest(F64(time), max(passed - 2, 0))).at(F64(time))
}

pub fn Blocks.subtract(self, edit power: [F64], baseline: Baseline) {
  if @left.is_empty() { return subtract_evenly(edit power, baseline.knots) }

  var at = 0, left = 0
  for span in @left {
    var time = span.start
    while time < span.end {
      left = baseline.nearest(F64(time), left)
      end = baseline.last_nearest(left).floor().to_int_clamped(time, span.end - 1) + 1
      line = baseline.line(left)
      for index, edit sample in power[at..at + end - time] { sample -= line.at(F64(time + index)) }

      at += end - time
      time = end
    }
  }
}

// Does the same faster, where nothing is left out.
fn subtract_evenly(edit power: [F64], knots: [F64]) {
  count = knots.size
  blocks_per_sample = F64(count) / F64(power.size)
  for time in 0..power.size {
    position = (F64(time) + 0.5) * blocks_per_sample - 0.5

    // The outermost lines carry on to the ends of the recording.
    left = position.to_int_clamped(0, max(count - 2, 0))
    right = min(left + 1, count - 1)
    power[time] -= knots[left] + (knots[right] - knots[left]) * (position - F64(left))
  }
}
