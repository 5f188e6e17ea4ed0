// Tells interference from a receiver's uneven gain, by each channel's noise. Gain changes smoothly
// across the band, and interference has edges.
//
// In each list of `noises` here, a masked channel has none.
part proofs/noisy

import ./outlier

// A block has four times the noise around it, and a tenfold slope in gain changes the noise by 2.15
// times across the widest block. This lies between, with room for errors of measurement.
const step_ratio = 2.7

fn widest_block(noises: [F64?]) -> Size { noises.size / 3 }

data Reading { channel: Size, noise: F64 }

fn readings_of(noises: [F64?]) -> List<Reading> {
  claim result.size == rank(noises, noises.size)
  claim every index, reading in result {
    reading.is_in(noises) and rank(noises, reading.channel) == index
  }

  claim every channel, known in noises {
    if known is not none {
      result.get(rank(noises, channel)) is some(reading) and reading.channel == channel
    }
  }

  var readings = List<Reading>()
  for channel, known in noises {
    if known is some(noise) { readings.push(Reading { channel, noise }) }
  }

  readings
}

// The unmasked channels from `first` to `last`, and the noise that stands for them.
data Run { first: Reading, last: Reading, count: Size, noise: F64 }

// Takes the upper quartile, since the gain may fall away under part of a block.
fn Run.new(readings: [Reading]) -> Run {
  claim identical(result.first, readings[0]) and identical(result.last, readings[readings.size - 1])
  claim result.count == readings.size
    and any reading in readings { identical(reading.noise, result.noise) }

  count = readings.size
  noise = readings.map(reading => reading.noise).sorted()[count * 3 / 4]
  Run { first: readings[0], last: readings[count - 1], count, noise }
}

// Cuts the band wherever the noise steps up or down.
fn smooth_runs(noises: [F64?]) -> List<Run> {
  claim are_consecutive(result, noises, rank(noises, noises.size))
  claim every channel, known in noises {
    if known is not none { covers(result, channel) }
  }

  claim are_uniform(result, noises)

  readings = readings_of(noises)
  var runs = List<Run>(), start = 0
  for index, here in readings {
    invariant 0 <= start <= index and (index < readings.size or start == index)
    invariant are_consecutive(runs, noises, start)
    invariant every reading in readings[..start] { covers(runs, reading.channel) }
    invariant are_uniform(runs, noises)
    invariant if index < readings.size { are_alike(readings, start, index, noises) }

    is_smooth = readings.get(index + 1) is some(next)
      and max(here.noise, next.noise) <= step_ratio * min(here.noise, next.noise)
    if not is_smooth {
      runs.push(Run(readings[start..index + 1]))
      start = index + 1
    }
  }

  runs
}

// Joins each series of smooth runs that are all a step above the channels on both sides of it.
fn raised_runs(noises: [F64?]) -> List<Run> {
  claim every floor: F64 {
    if is_clear_cut(noises, floor) { are_loud_part(result, noises, floor) }
  }

  runs = smooth_runs(noises)
  var raised = List<Run>()
  for start, opening in runs {
    invariant are_raised_before(raised, runs, start, noises)

    // There's no noise beyond the band's edges.
    before = runs.get(start - 1)?.last.noise else 0.0
    var count = 0, noise = opening.noise
    for index in start..runs.size {
      invariant are_raised_before(raised, runs, start, noises)
      invariant is_series_open_or_raised(raised, runs, start, index, noises)
      invariant if index < runs.size {
        count == rank(noises, runs[index].first.channel) - rank(noises, opening.first.channel)
      }

      invariant is_noise_of_series(noise, runs, start, max(index - 1, start), noises)

      count += runs[index].count
      noise = min(noise, runs[index].noise)
      spec joined = Run { first: opening.first, last: runs[index].last, count, noise }
      proof ending_loses_nothing(raised, joined, runs, start, index, noises)
      if count > widest_block(noises) or noise <= step_ratio * before { break }

      proof series_carries_on(raised, joined, runs, start, index, noises)
      after = runs.get(index + 1)?.first.noise else 0.0
      if noise > step_ratio * after {
        raised.push(Run { first: opening.first, last: runs[index].last, count, noise })
      }
    }
  }

  raised
}

// Ordinary channels are a step above a weak one too. So a block also has to stand out from half of
// the channels on one side of it, taking as many as it has itself.
fn Run.stands_out(self, noises: [F64?]) -> Bool {
  claim every floor: F64 {
    if @is_gap_in(noises, floor) { result }
  }

  @stands_out_beyond(@first, -1, noises) or @stands_out_beyond(@last, 1, noises)
}

fn Run.stands_out_beyond(self, edge: Reading, direction: Int, noises: [F64?]) -> Bool {
  proved require direction == 1 or direction == -1
  claim every floor: F64 {
    if are_quiet(noises, floor)
        and is_loud(edge.noise, floor)
        and is_loud(@noise, floor)
        and count_beyond(noises, edge.channel, direction, noises.size / 3) >= @count {
      result
    }
  }

  var seen = 0, quiet = 0
  for distance in 1..widest_block(noises) + 1 {
    invariant seen == count_beyond(noises, edge.channel, direction, distance - 1)
    invariant every floor: F64 {
      if are_quiet(noises, floor) and is_loud(edge.noise, floor) and is_loud(@noise, floor) {
        quiet == seen
      }
    }

    some(some(noise)) = noises.get(edge.channel + direction * distance) else continue
    if min(edge.noise, @noise) > outlier.ratio * noise { quiet += 1 }
    seen += 1
    if seen == @count { break }
  }

  2 * quiet >= @count
}

fn without(take noises: List<F64?>, runs: [Run]) -> List<F64?> {
  claim result.size == (old noises).size
  claim every channel, known in old noises {
    if covers(runs, channel) { result[channel] is none } else { identical(result[channel], known) }
  }

  for run in runs {
    for channel in run.first.channel..=run.last.channel { noises[channel] = none }
  }

  noises
}

// Ordinary channels differ by up to this much.
const usual_ratio = 1.4

// Returns the noise that most of the unmasked channels have, if there is one. They also have to be
// too many to be blocks.
fn usual_noise(noises: [F64?]) -> F64? {
  claim spares_no_block(result, noises)

  sorted = noises.filter_map(known => known).sorted()
  most = max(sorted.size / 2, widest_block(noises)) + 1
  if most > sorted.size { return none }

  spreads = List.filled_by(sorted.size - most + 1, at => sorted[at + most - 1] / sorted[at])
  closest = sorted[try spreads.find_min_by(spread => spread)..][..most]
  (low, middle) = (closest[0], closest[most / 2])
  alike = noises.count(known => known is some(noise) and is_just_above(noise, low))
  if alike < most or not is_just_above(middle, low) { return none }

  prove every floor: F64 {
    if is_clear_cut(noises, floor) { low <= 1.4 * floor }
  } by {
    many_include_a_quiet_one(noises, low, floor)
  }

  middle
}

fn is_just_above(noise: F64, low: F64) -> Bool { low <= noise <= usual_ratio * low }

fn is_usual(noise: F64, usual: F64?) -> Bool {
  usual is some(level) and (is_just_above(noise, level) or is_just_above(level, noise))
}

// Whether a run has a channel of the usual noise, and is no louder than that.
fn Run.is_ordinary(self, noises: [F64?], usual: F64?) -> Bool {
  noises[@first.channel..@last.channel + 1].any(known => {
    known is some(noise) and is_usual(noise, usual) and @noise <= noise
  })
}

fn blocks(noises: [F64?], usual: F64?) -> List<Run> {
  proved require spares_no_block(usual, noises)
  claim every floor: F64 {
    if is_clear_cut(noises, floor) { are_loud_part(result, noises, floor) }
  }

  // A block that lies among others stands out only from the channels beyond them. But if most of
  // the band is raised, those are the weak ones.
  raised = raised_runs(noises).filter(run => not run.is_ordinary(noises, usual))
  rest = without(noises, raised)
  prove every floor: F64 {
    if is_clear_cut(noises, floor) {
      2 * rank(rest, rest.size) >= noises.size
        and every run in raised { run.is_gap_in(rest, floor) }
    }
  } by {
    blocks_leave_gaps(noises, rest, raised, floor)
  }

  is_mostly_level = 2 * readings_of(rest).size >= readings_of(noises).size
  raised.filter(run => run.stands_out(noises) or (is_mostly_level and run.stands_out(rest)))
}

fn between(left: Reading, right: Reading, channel: Size) -> F64 {
  proved require left.channel < channel < right.channel
  claim every floor: F64 {
    if is_quiet(left.noise, floor) and is_quiet(right.noise, floor) {
      is_near_or_above(result, floor)
    }
  } by {
    line_stays_up(
      left.noise,
      right.noise,
      F64(channel - left.channel),
      F64(right.channel - left.channel),
      floor,
    )
  }

  slope = (right.noise - left.noise) / F64(right.channel - left.channel)
  left.noise + slope * F64(channel - left.channel)
}

// Draws a straight line across each gap. If the gain is uneven, a median that left a wide gap out
// would be far from the noise of the channels beside it.
fn bridge_gaps(take noises: List<F64?>) -> List<F64?> {
  claim result.size == (old noises).size
  claim every floor: F64 {
    if are_quiet(old noises, floor) {
      every known in result {
        if known is some(noise) { is_near_or_above(noise, floor) }
      }
    }
  }

  readings = readings_of(noises)
  for index in 1..readings.size {
    (left, right) = (readings[index - 1], readings[index])
    for channel in left.channel + 1..right.channel {
      noises[channel] = between(left, right, channel)
    }
  }

  noises
}

// An ordinary channel's noise is up to 40% above the band's floor.
spec fn is_quiet(noise: F64, floor: F64) -> Bool {
  opaque
  1e-40 <= floor <= 1e40 and floor <= noise <= 1.4 * floor
}

spec fn is_loud(noise: F64, floor: F64) -> Bool {
  opaque
  1e-40 <= floor <= 1e40 and 4.0 * floor <= noise <= 1e50
}

spec fn has_quiet(known: F64?, floor: F64) -> Bool {
  known is some(noise) and is_quiet(noise, floor)
}

// Whether two thirds of the channels are quiet, and each of the others is loud or already masked.
spec fn is_clear_cut(noises: [F64?], floor: F64) -> Bool {
  3 * noises.count(known => not has_quiet(known, floor)) <= noises.size and every known in noises {
    if known is some(noise) { is_quiet(noise, floor) or is_loud(noise, floor) }
  }
}

// Returns whether each channel is noisy. Blocks go first, so that the other channels are judged
// just as if the user had masked those.
pub fn find(noises: [F64?]) -> List<Bool> {
  claim result.size == noises.size
  claim every channel, noise in noises {
    if noise is none { not result[channel] }
  }

  // Where the gain is even, just the loud channels are noisy, in blocks of any number and shape.
  claim every floor: F64 {
    if is_clear_cut(noises, floor) {
      every channel, known in noises {
        result[channel] == (known is some(noise) and is_loud(noise, floor))
      }
    }
  }

  // Ordinary channels stand out from weak ones, such as those in a notch filter.
  usual = usual_noise(noises)
  rest = without(noises, blocks(noises, usual))
  prove every floor: F64 {
    if is_clear_cut(noises, floor) { is_quiet_part(rest, noises, floor) }
  }

  bridged = bridge_gaps(rest)
  prove every floor: F64 {
    if is_clear_cut(noises, floor) {
      every known in bridged {
        if known is some(noise) { is_near_or_above(noise, floor) }
      }
    }
  }

  // In a narrow band, a tenfold slope would put an edge's noise too close to twice the median.
  each_side = if noises.size < 96 { 24 } else { outlier.neighbors_each_side }
  List.filled_by(noises.size, channel => {
    nearby = outlier.neighbors(bridged, channel, each_side)
    noises[channel] is some(noise)
      and not is_usual(noise, usual)
      and (rest[channel] is none or outlier.is_above(rest[channel], nearby))
  })
}
