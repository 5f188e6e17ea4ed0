// Decides which channels to leave out of the search.
import parallel
import ./noisy
import ./recording { Recording }
import ./signal { Signal }
import ./spiky

pub type Reason =
  | requested  // The user listed it.
  | invalid    // It has a sample that's infinite or not a number.
  | dead       // Its power never changes.
  | noisy      // Its noise is far above its neighbors', or its block's is.
  | spiky      // It has a swing that's an outlier, and no part of a pulse from the sky.

// A masked channel has no samples, so no later stage can use them by mistake.
pub type Channel = kept(Signal) | masked(Reason)

pub fn Channel.reason(self) -> Reason? {
  match self {
    :kept(_) => none
    :masked(reason) => reason
  }
}

pub fn Channel.signal(self) -> read Signal? {
  match self {
    :kept(signal) => signal
    :masked(_) => none
  }
}

// Judges a channel by its own samples.
pub fn inspect(take power: List<F64>, block_size: Size) -> Channel {
  claim if result is :kept(own) { own.levels.size == (old power).size }

  if not power.all(sample => sample.is_finite()) { return :masked(:invalid) }
  :kept(Signal.of(power, block_size) else return :masked(:dead))
}

fn mask_each(edit channels: [Channel], is_bad: [Bool], reason: Reason) {
  for number in 0..channels.size {
    if is_bad[number] { channels[number] = :masked(reason) }
  }
}

pub fn apply(recording: Recording, requested: [Int], block_size: Size) -> List<Channel> {
  claim result.size == recording.axes.channel_count

  // A channel that's kept wasn't listed, and is made from its own samples alone.
  claim every number in 0..result.size {
    if result[number] is :kept(_) {
      not requested.has(number)
        and identical(result[number], inspect(recording.power(number), block_size))
    }
  }

  var channels = parallel.filled_by(recording.axes.channel_count, number => {
    if requested.has(number) { return Channel.masked(:requested) }
    inspect(recording.power(number), block_size)
  })

  noises = channels.map(channel => channel.signal()?.background)
  mask_each(edit channels, noisy.find(noises), :noisy)
  mask_each(edit channels, spiky.find(recording, channels), :spiky)
  channels
}
