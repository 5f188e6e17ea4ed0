// Decides which channels to leave out of the search.
import parallel
import ./recording { Recording }
import ./signal { Signal }

pub type Reason =
  | requested  // The user listed it.
  | invalid    // It has a sample that's infinite or not a number.
  | dead       // Its power never changes.
  | noisy      // Its noise is far above its neighbors'.
  | spiky      // Its largest swing is far above its neighbors'.

// A masked channel has no samples, so no later stage can use them by mistake.
pub type Channel = kept(Signal) | masked(Reason)

pub fn Channel.reason(self) -> Reason? {
  match self {
    :kept(_) => none
    :masked(reason) => reason
  }
}

// A channel is compared only with those nearby, since a receiver's gain varies across its band.
const neighbors_each_side = 32
const outlier_ratio = 2.0

// Judges a channel by its own samples.
pub fn inspect(take power: List<F64>, block_size: Size) -> Channel {
  if not power.all(sample => sample.is_finite()) { return :masked(:invalid) }
  :kept(Signal.of(power, block_size) else return :masked(:dead))
}

fn lower_median(values: [F64]) -> F64 { values.sorted()[(values.size - 1) / 2] }

// Judges a channel by its neighbors. A pulse from the sky reaches them too, so it masks nothing.
fn outlier_reason(channels: [Channel], number: Size) -> Reason? {
  :kept(own) = channels[number] else return none
  var noises = List<F64>(), peaks = List<F64>()
  for nearby in number - neighbors_each_side..=number + neighbors_each_side {
    if channels.get(nearby) is some(:kept(neighbor)) {
      noises.push(neighbor.noise)
      peaks.push(neighbor.peak)
    }
  }

  if own.noise > outlier_ratio * lower_median(noises) { return :noisy }
  if own.peak > outlier_ratio * lower_median(peaks) { return :spiky }
  none
}

pub fn apply(recording: Recording, requested: [Int], block_size: Size) -> List<Channel> {
  claim result.size == recording.axes.channel_count

  // A channel that's kept wasn't listed, and is made from its own samples alone.
  claim every number in 0..result.size {
    if result[number] is :kept(_) {
      not requested.has(number)
        and identical(result[number], inspect(recording.power(number), block_size))
    }
  }

  var channels = parallel.filled_by(recording.axes.channel_count, number => {
    if requested.has(number) { return Channel.masked(:requested) }
    inspect(recording.power(number), block_size)
  })

  reasons = List.filled_by(channels.size, number => outlier_reason(channels, number))
  for number, found in reasons {
    if found is some(reason) { channels[number] = :masked(reason) }
  }

  channels
}
