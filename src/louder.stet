// Finds the times at which noise is louder across the band, and scales it down to its usual size.
import parallel
import ./band { Band, Row }
import ./baseline { least_samples }
import ./blank { Blanks }
import ./recording { Recording }
import ./signal { Signal }
import ./span { Span }

const block_size = 16

// More would only take longer.
const most_rows = 128

// Rounding each level may give a jitter of this much.
const rounding = 4

// How far a row's level at `time` is from the line through those beside it, less the same in the
// next row. That leaves noise, and nothing of power that's smooth in time or equal in both rows.
fn jitter(row: [i16], next: [i16], time: Size) -> Int {
  before = Int(row[time - 1]) - next[time - 1]
  after = Int(row[time + 1]) - next[time + 1]
  (before + after - 2 * (Int(row[time]) - next[time])).abs()
}

// The mean jitter of noise that has one standard deviation, which is 64 levels. A jitter weighs six
// samples by 1, 1 and 2 in each row, so its variance is 12 times a sample's. The mean size of
// normal noise is sqrt(2 / pi) of its standard deviation, and 64 * sqrt(12) * sqrt(2 / pi) is
// 176.9.
const unit_jitter = 176

// A row that's flat during a block is blanked, filled or saturated, and says nothing of the noise.
fn live_rows(band: Band, block: Span) -> List<[i16]> {
  var rows = List<[i16]>()
  for index in 0..band.rows.size by band.rows.size.ceil_div(most_rows) {
    levels = band.rows[index].levels[..]
    if levels[block.start..block.end].any(level => level != levels[block.start]) {
      rows.push(levels)
    }
  }

  rows
}

fn jitters_in(rows: [[i16]], times: Span) -> List<Int> {
  var jitters = List<Int>()
  jitters.reserve(rows.size * times.size())
  for index in 1..rows.size {
    (row, next) = (rows[index - 1], rows[index])
    for time in max(times.start, 1)..min(times.end, row.size - 1) {
      own = jitter(row, next, time)
      if own > rounding { jitters.push(own) }
    }
  }

  jitters
}

// A block's mean jitter, and the number that it's the mean of.
data Loudness { jitter: Int = 0, count: Size = 0 }

// The edges of pulses are left out, by a limit that rises from the usual noise until it settles.
fn Loudness.of(jitters: [Int]) -> Loudness {
  var limit = 4 * unit_jitter, found = Loudness {}
  while found.count < jitters.size {
    count = jitters.count(one => one <= limit)
    if count > 0 and count == found.count { break }
    if count > 0 {
      found = Loudness {
        jitter: jitters.sum(one => if one <= limit { one } else { 0 }) / count,
        count,
      }
    }

    limit = if count > 0 { 4 * found.jitter } else { 2 * limit }
  }

  found
}

fn median(values: [Int]) -> Int { values.sorted()[values.size / 2] }

// A block is quiet if its jitter is at most this percentage of the one that's an eighth of the way
// up, which is among the lowest that steady noise gives. Six fifths was found by trial. Much more
// would count louder noise as usual.
const quiet_percent = 120

// The median jitter of the quiet blocks, if they're at least an eighth of those that have any.
fn usual_of(jitters: [Int]) -> Int? {
  var known = jitters.filter(one => one > 0)
  known.sort_by_int(one => one)
  low = try known.get(known.size / 8)
  known[known.count(one => 100 * one <= quiet_percent * low) / 2]
}

// A block is raised if its jitter is over this percentage of the usual one. Steady noise passes
// that now and then, so `is_loud` judges each run of them. It was found by trial. Much more would
// miss a slight rise.
const raised_percent = 107

// Any 100 samples hold this many whole blocks.
const least_blocks = 5

// A run's excess adds up how far each block is above the usual jitter, as a share of that. So five
// blocks of half as much again have 2.5. This least excess was found by trial. At 1.5, the edges of
// one burst in thousands passed for louder noise.
const least_excess = 2.5

// Whether a run of raised blocks is more than chance or a burst's edges would give.
fn is_loud(run: [Loudness], usual: Int) -> Bool {
  excess = F64(run.sum(block => block.jitter - usual)) / F64(usual)

  // The mean of so many jitters is off by about one part in their root, and this allows ten.
  by_chance = 10.0 * F64(run.size) / F64(run.sum(block => block.count)).sqrt()
  run.size >= least_blocks and excess > max(by_chance, least_excess)
}

// Where in a block the jitter most likely steps from one mean to another.
fn step_in(band: Band, block: Span, before: Int, after: Int) -> Size {
  rows = live_rows(band, block)
  var step = block.start, lead = 0.0
  for time in block.start..block.end {
    for one in jitters_in(rows, Span { start: time, end: time + 1 }) {
      lead += F64(one) / F64(after) - F64(one) / F64(before) + (F64(after) / F64(before)).ln()
    }

    if lead > 0.0 { (step, lead) = (time + 1, 0.0) }
  }

  step
}

// Louder noise, with its mean jitter.
pub data LoudSpan { times: Span, jitter: Int }

pub fn find(band: Band) -> List<LoudSpan> {
  edges = baseline.even_edges(band.length, band.length.ceil_div(block_size))
  blocks = List.filled_by(edges.size - 1, at => Span { start: edges[at], end: edges[at + 1] })
  measured = parallel.map(blocks, block => Loudness.of(jitters_in(live_rows(band, block), block)))

  // A median keeps a stretch's edges, and drops a pulse's.
  smooth = List.filled_by(blocks.size, at => {
    reach = min(min(at, blocks.size - 1 - at), 2)
    Loudness {
      ..measured[at],
      jitter: median(measured[at - reach..at + reach + 1].map(one => one.jitter)),
    }
  })

  usual = usual_of(smooth.map(one => one.jitter)) else return []
  jitters = smooth.chunks_by(one => 100 * one.jitter > raised_percent * usual).flat_map(run => {
    if is_loud(run, usual) { run.map(one => one.jitter) } else { List.filled(run.size, usual) }
  })

  // The noise may change anywhere in a block, so each part takes the jitter of the block beside it.
  var stretches = List<LoudSpan>()
  for at, block in blocks {
    (before, after) = (jitters[max(at - 1, 0)], jitters[min(at + 1, blocks.size - 1)])
    step = if before == after { block.start } else { step_in(band, block, before, after) }
    if before > usual {
      stretches.push(LoudSpan { times: Span { ..block, end: step }, jitter: before })
    }

    if after > usual {
      stretches.push(LoudSpan { times: Span { ..block, start: step }, jitter: after })
    }
  }

  stretches
}

// A channel's levels, with its louder noise scaled down. The other times are scaled again from its
// `power`, without those stretches, if enough are left to measure.
pub fn steadied(
  levels: [i16],
  blanks: Blanks,
  power: [F64],
  baseline_block: Size,
  loud: [LoudSpan],
) -> List<i16> {
  require power.size == levels.size
  claim result.size == levels.size
  claim if blanks.are_zero_in(levels) { blanks.are_zero_in(result) }

  left_out = blanks.times.plus(loud.map(stretch => stretch.times), power.size)
  has_enough = power.size - left_out.count(0, power.size) >= least_samples
  quiet = if has_enough { Signal.leaving_out(left_out, power, baseline_block) } else { none }
  var steady = if quiet is some(own) { copy own.levels } else { copy levels }
  for stretch in loud {
    for time in stretch.times.start..stretch.times.end {
      steady[time] = i16(Int(levels[time]) * unit_jitter / max(stretch.jitter, unit_jitter))
    }
  }

  steady
}

// What a row's scaled `levels` become. They're steadied only if some noise is louder.
pub spec fn steady_levels(
  levels: [i16],
  row: Row,
  recording: Recording,
  baseline_block: Size,
  loud: [LoudSpan],
) -> List<i16> {
  if loud.is_empty() { return levels }
  steadied(levels, row.blanks, recording.power(row.channel), baseline_block, loud)
}
