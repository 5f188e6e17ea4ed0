// Finds the samples that `--clean` blanks.
import ./blank { Blanks }
import ./coverage { Span }
import ./mask { Channel }
import ./signal { Signal }

// The longest spans of samples that pass a test.
fn runs_of(power: [F64], passes: fn(F64) -> Bool) -> List<Span> {
  var runs = List<Span>()
  for time, sample in power {
    if not passes(sample) { continue }
    if edit runs.last() is some(run) and run.end == time {
      run.end = time + 1
    } else {
      runs.push(Span { start: time, end: time + 1 })
    }
  }

  runs
}

// Zeros are a dropout if there are this many in a row, or they're this many standard deviations
// below the baseline.
const dropout_run = 16
const dropout_depth = 6.0

fn size_of(spans: [Span]) -> Int { spans.sum(span => span.end - span.start) }

// Returns each of these zeros that's deep enough to be a dropout, and is over `least` down too.
fn deep_among(zeros: [Span], own: Signal, least: F64) -> List<Span> {
  depth = max(dropout_depth * own.background, least)
  var deep = List<Span>()
  for run in zeros {
    for time in run.start..run.end {
      if own.baseline.at(time) > depth { deep.push(Span { start: time, end: time + 1 }) }
    }
  }

  deep
}

// Blanks a channel's invalid samples and dropouts, and judges it by the rest.
pub fn inspect(power: [F64], block_size: Size, requested: Blanks) -> Channel {
  claim if result is :kept(own) {
    identical(result, mask.inspect(power, block_size, own.blanks))
  }

  claim if result is :masked(reason) { reason is :blanked | :dead }

  length = power.size
  var blanks = requested.plus(runs_of(power, sample => not sample.is_finite()), :invalid, length)
  zeros = blanks.left_of(runs_of(power, sample => sample == 0.0))

  // Zeros would raise the noise that they're judged by, so they're left out at first.
  between = mask.inspect(power, block_size, blanks.plus(zeros, :dropout, length))
  short = zeros.filter(run => run.end - run.start < dropout_run)
  if short.is_empty() { return between }

  var lost = zeros.filter(run => run.end - run.start >= dropout_run)
  if between is :kept(own) {
    // That would leave coarsely rounded noise with too little, if zero is one of its usual values.
    lost += deep_among(short, own, signal.rounding_of(own.blanks.remove_from(power)))
    if size_of(lost) == size_of(zeros) { return between }
  }

  loop {
    blanks = blanks.plus(lost, :dropout, length)
    channel = mask.inspect(power, block_size, blanks)
    lost = deep_among(blanks.left_of(short), channel.signal() else return channel, 0.0)
    if lost.is_empty() { return channel }
  }
}
