// Finds where a recorder has filled a channel's lost data with one value, such as its mean.
import math
import ./blank { Blanks }
import ./span { Span }

// A flat stretch is this many times as long as three quarters of a channel's runs of one value.
// Coarsely rounded noise has long runs of its own.
const least_ratio = 16

// A stretch that's over this many standard deviations from the other samples is a dip or a pulse.
const most_deviations = 6.0

// Passes on each longest run of one value, among the samples that aren't blanked.
fn each_run(power: [F64], blanks: Blanks, visit: fn(Span)) {
  for span in blanks.left_in(Span { start: 0, end: power.size }) {
    var start = span.start
    for end in span.start + 1..=span.end {
      if end == span.end or power[end] != power[start] {
        visit(Span { start, end })
        start = end
      }
    }
  }
}

fn flat_stretches(power: [F64], blanks: Blanks) -> List<Span> {
  var long = List<Span>()
  each_run(power, blanks, run => if run.size() >= least_ratio { long.push(run) })
  if long.is_empty() { return long }

  var sizes = List<Size>()
  each_run(power, blanks, run => sizes.push(run.size()))
  sizes.sort_by_int(size => size)
  long.filter(run => run.size() >= least_ratio * sizes[sizes.size * 3 / 4])
}

// Returns the blanks, with the filled samples added as if they were dropouts.
pub fn added_to(blanks: Blanks, power: [F64]) -> Blanks {
  claim every time in 0..power.size {
    if blanks.covers(time) { result.covers(time) }
  }

  flat = flat_stretches(power, blanks)
  if flat.is_empty() { return blanks }

  others = blanks.plus(flat, :dropout, power.size).remove_from(power)
  top = others.max() else panic("most runs are short")
  mean = math.sum(others) / F64(others.size)
  deviation = (math.sum_of(others, sample => (sample - mean).powi(2)) / F64(others.size)).sqrt()

  // A burst that saturates is flat too, and in 1 or 2 bits it's no higher than the noise.
  fills = flat.filter(run => {
    power[run.start] < top and (power[run.start] - mean).abs() <= most_deviations * deviation
  })

  blanks.plus(fills, :dropout, power.size)
}
