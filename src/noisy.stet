// Tells interference from a receiver's uneven gain, by each channel's noise. Gain changes smoothly
// across the band, and interference has edges.
//
// In each list of `noises` here, a masked channel has none.
import ./outlier

// A block has four times the noise around it, and a tenfold slope in gain changes the noise by 2.15
// times across the widest block. This lies between, with room for errors of measurement.
const step_ratio = 2.7

fn widest_block(noises: [F64?]) -> Size { noises.size / 3 }

data Reading { channel: Size, noise: F64 }

fn readings_of(noises: [F64?]) -> List<Reading> {
  var readings = List<Reading>()
  for channel, known in noises {
    if known is some(noise) { readings.push(Reading { channel, noise }) }
  }

  readings
}

// The unmasked channels from `first` to `last`, and the noise that stands for them.
data Run { first: Reading, last: Reading, count: Size, noise: F64 }

// Takes the upper quartile, since the gain may fall away under part of a block.
fn Run.new(readings: [Reading]) -> Run {
  count = readings.size
  noise = readings.map(reading => reading.noise).sorted()[count * 3 / 4]
  Run { first: readings[0], last: readings[count - 1], count, noise }
}

// Cuts the band wherever the noise steps up or down.
fn smooth_runs(readings: [Reading]) -> List<Run> {
  var runs = List<Run>(), start = 0
  for index, here in readings {
    is_smooth = readings.get(index + 1) is some(next)
      and max(here.noise, next.noise) <= step_ratio * min(here.noise, next.noise)
    if not is_smooth {
      runs.push(Run(readings[start..index + 1]))
      start = index + 1
    }
  }

  runs
}

// Joins each series of smooth runs that are all a step above the channels on both sides of it.
fn raised_runs(noises: [F64?]) -> List<Run> {
  runs = smooth_runs(readings_of(noises))
  var raised = List<Run>()
  for start, opening in runs {
    // There's no noise beyond the band's edges.
    before = runs.get(start - 1)?.last.noise else 0.0
    var count = 0, noise = opening.noise
    for index in start..runs.size {
      count += runs[index].count
      noise = min(noise, runs[index].noise)
      if count > widest_block(noises) or noise <= step_ratio * before { break }

      after = runs.get(index + 1)?.first.noise else 0.0
      if noise > step_ratio * after {
        raised.push(Run { first: opening.first, last: runs[index].last, count, noise })
      }
    }
  }

  raised
}

// Ordinary channels are a step above a weak one too. So a block also has to stand out from half of
// the channels on one side of it, taking as many as it has itself.
fn Run.stands_out(self, noises: [F64?]) -> Bool {
  [(@first, -1), (@last, 1)].any(((edge, direction)) => {
    var seen = 0, quiet = 0
    for distance in 1..=widest_block(noises) {
      some(some(noise)) = noises.get(edge.channel + direction * distance) else continue
      if min(edge.noise, @noise) > outlier.ratio * noise { quiet += 1 }
      seen += 1
      if seen == @count { break }
    }

    2 * quiet >= @count
  })
}

fn without(take noises: List<F64?>, runs: [Run]) -> List<F64?> {
  for run in runs {
    for channel in run.first.channel..=run.last.channel { noises[channel] = none }
  }

  noises
}

fn blocks(noises: [F64?]) -> List<Run> {
  // A block that lies among others stands out only from the channels beyond them. But if most of
  // the band is raised, those are the weak ones.
  raised = raised_runs(noises)
  rest = without(noises, raised)
  is_mostly_level = 2 * readings_of(rest).size >= readings_of(noises).size
  raised.filter(run => run.stands_out(noises) or (is_mostly_level and run.stands_out(rest)))
}

// Draws a straight line across each gap. If the gain is uneven, a median that left a wide gap out
// would be far from the noise of the channels beside it.
fn bridge_gaps(take noises: List<F64?>) -> List<F64?> {
  readings = readings_of(noises)
  for index in 1..readings.size {
    (left, right) = (readings[index - 1], readings[index])
    slope = (right.noise - left.noise) / F64(right.channel - left.channel)
    for channel in left.channel + 1..right.channel {
      noises[channel] = left.noise + slope * F64(channel - left.channel)
    }
  }

  noises
}

// Returns whether each channel is noisy. Blocks go first, so that the other channels are judged
// just as if the user had masked those.
pub fn find(noises: [F64?]) -> List<Bool> {
  claim result.size == noises.size
  claim every channel, noise in noises {
    if noise is none { not result[channel] }
  }

  rest = without(noises, blocks(noises))
  bridged = bridge_gaps(rest)

  // In a narrow band, a tenfold slope would put an edge's noise too close to twice the median.
  each_side = if noises.size < 96 { 24 } else { outlier.neighbors_each_side }
  List.filled_by(noises.size, channel => {
    nearby = outlier.neighbors(bridged, channel, each_side)
    noises[channel] is not none
      and (rest[channel] is none or outlier.is_above(rest[channel], nearby))
  })
}
