// Finds where a recorder has filled a channel's lost data with one value, such as its mean.
import math
import ./span { Span }
import ./time_set { TimeSet }

// A flat stretch has at least this many samples.
const least_size = 16

// It's also this many times as long as three quarters of its channel's runs of one value, since
// coarsely rounded noise has long runs of its own.
const least_ratio = 16

// A stretch that's over this many standard deviations from the other samples is a dip or a pulse.
const most_deviations = 6.0

// Passes on each longest run of one value, among the samples that aren't left out.
fn each_run(power: [F64], left_out: TimeSet, visit: fn(Span)) {
  for span in left_out.left_in(Span { start: 0, end: power.size }) {
    var start = span.start
    for end in span.start + 1..=span.end {
      if end == span.end or power[end] != power[start] {
        visit(Span { start, end })
        start = end
      }
    }
  }
}

fn flat_stretches(power: [F64], left_out: TimeSet) -> List<Span> {
  var long = List<Span>()
  each_run(power, left_out, run => if run.size() >= least_size { long.push(run) })
  if long.is_empty() { return long }

  var sizes = List<Size>()
  each_run(power, left_out, run => sizes.push(run.size()))
  sizes.sort_by_int(size => size)
  long.filter(run => run.size() >= least_ratio * sizes[sizes.size * 3 / 4])
}

// Returns the times that are left out already, together with the filled ones among the rest.
pub fn added_to(left_out: TimeSet, power: [F64]) -> TimeSet {
  claim every time in 0..power.size {
    if left_out.covers(time) { result.covers(time) }
  }

  flat = flat_stretches(power, left_out)
  if flat.is_empty() { return left_out }

  others = left_out.plus(flat, power.size).remove_from(power)
  top = others.max() else panic("most runs are short")
  mean = math.sum(others) / F64(others.size)
  deviation = (math.sum_of(others, sample => (sample - mean).powi(2)) / F64(others.size)).sqrt()

  // A burst that saturates is flat too, and in 1 or 2 bits it's no higher than the noise.
  fills = flat.filter(run => {
    power[run.start] < top and (power[run.start] - mean).abs() <= most_deviations * deviation
  })

  left_out.plus(fills, power.size)
}
