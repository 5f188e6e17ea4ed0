// Decides which channels to leave out of the search.
import parallel
import ./baseline { least_samples }
import ./blank { Blanks, no_blanks }
import ./clean
import ./noisy
import ./recording { Axes, Recording }
import ./request { Request }
import ./signal { Signal }
import ./spiky
import ./train

pub type Reason =
  | requested  // The user listed it.
  | blanked    // Too few of its samples aren't blanked.
  | invalid    // It has a sample that's infinite or not a number.
  | dead       // Its power never changes.
  | noisy      // Its noise is far above its neighbors', or its block's is.
  | spiky      // It has a swing that's an outlier, and no part of a pulse from the sky.

// A masked channel has no samples, so no later stage can use them by mistake.
pub type Channel = kept(Signal) | masked(Reason)

pub fn Channel.reason(self) -> Reason? {
  match self {
    :kept(_) => none
    :masked(reason) => reason
  }
}

pub fn Channel.signal(self) -> read Signal? {
  match self {
    :kept(signal) => signal
    :masked(_) => none
  }
}

// Whether this is an earlier channel with more blanked, which may have left too little of it.
pub spec fn Channel.is_cleaned_from(self, earlier: Channel, length: Int) -> Bool {
  match (earlier, self) {
    (:masked(before), :masked(reason)) => reason == before
    (:masked(_), :kept(_)) => false
    (:kept(_), :masked(reason)) => reason is :blanked | :dead
    (:kept(before), :kept(own)) => own.blanks.adds_to(before.blanks, length)
      and (own.has_levels_for(length) or not before.has_levels_for(length))
  }
}

// Which samples to blank.
pub data Blanking { requests: List<Request> = [], cleans: Bool = false }

// Judges a channel by its own samples that aren't blanked.
pub fn inspect(take power: List<F64>, block_size: Size, blanks: Blanks = no_blanks) -> Channel {
  claim if result is :kept(own) {
    own.has_levels_for((old power).size) and own.blanks == blanks
  }

  claim if result is :kept(own) {
    Signal.of(old power, block_size, blanks) is some(scaled) and identical(own, scaled)
  }

  claim (result is :masked(:blanked))
    == (not blanks.is_empty() and (old power).size - blanks.count(0, (old power).size) < 32)
  claim (result is :masked(:invalid))
    == (result is not :masked(:blanked)
      and any time, sample in old power { not sample.is_finite() and not blanks.covers(time) })

  claim if result is :masked(reason) {
    reason is :blanked | :invalid
      or (reason == :dead and Signal.of(old power, block_size, blanks) is none)
  }

  if not blanks.is_empty() and power.size - blanks.count(0, power.size) < least_samples {
    return :masked(:blanked)
  }

  for time, sample in power {
    if not sample.is_finite() and not blanks.has(time) { return :masked(:invalid) }
  }

  :kept(Signal.of(power, block_size, blanks) else return :masked(:dead))
}

fn inspect_one(
  recording: Recording,
  number: Size,
  block_size: Size,
  blanking: Blanking,
) -> Channel {
  spec named = request.blanks_of(blanking.requests, recording, number)
  claim if result is :kept(own) {
    own.has_levels_for(recording.length())
      and own.blanks.adds_to(named, recording.length())
      and (blanking.cleans or own.blanks == named)
  }

  claim clean.is_inspected(result, recording, number, block_size)
  claim blanking.cleans or identical(result, inspect(recording.power(number), block_size, named))

  blanks = request.blanks_of(blanking.requests, recording, number)
  if blanking.cleans {
    clean.inspect(recording.power(number), block_size, blanks)
  } else {
    inspect(recording.power(number), block_size, blanks)
  }
}

fn inspect_all(
  recording: Recording,
  requested: [Int],
  block_size: Size,
  blanking: Blanking,
) -> List<Channel> {
  claim result.size == recording.axes.channel_count
  claim every number, channel in result {
    if requested.has(number) {
      channel is :masked(:requested)
    } else {
      identical(channel, inspect_one(recording, number, block_size, blanking))
    }
  }

  parallel.filled_by(recording.axes.channel_count, number => {
    if requested.has(number) { return Channel.masked(:requested) }
    inspect_one(recording, number, block_size, blanking)
  })
}

fn mask_each(take channels: List<Channel>, is_bad: [Bool], reason: Reason) -> List<Channel> {
  claim result.size == (old channels).size
  claim every number, channel in result {
    identical(
      channel,
      if is_bad.get(number) == true { Channel.masked(reason) } else { (old channels)[number] },
    )
  }

  for number in 0..channels.size {
    if is_bad[number] { channels[number] = :masked(reason) }
  }

  channels
}

fn noises_of(channels: [Channel]) -> List<F64?> {
  claim result.size == channels.size
  claim every number, channel in channels {
    if channel is :kept(own) {
      result[number] is some(noise) and identical(noise, own.background)
    } else {
      result[number] is none
    }
  }

  channels.map(channel => channel.signal()?.background)
}

// Frequent pulses count as noise, unless they come from the sky.
fn noises_with_pulses(axes: Axes, channels: [Channel]) -> List<F64?> {
  claim result.size == channels.size
  claim every number, channel in channels {
    if channel is :kept(own) {
      result[number] is some(noise)
        and identical(
          noise,
          if train.is_dispersed(axes, channels, number) { own.background } else { own.gross },
        )
    } else {
      result[number] is none
    }
  }

  parallel.filled_by(channels.size, number => {
    channels[number].signal().map(own => if train.is_dispersed(axes, channels, number) {
      own.background
    } else {
      own.gross
    })
  })
}

// Pulses that fill the band would hide a noisy channel, so the noise between them is judged too.
fn find_noisy(axes: Axes, channels: [Channel]) -> List<Bool> {
  claim result.size == channels.size
  claim every number, channel in channels {
    if channel is :masked(_) { not result[number] }
  }

  claim every number in 0..channels.size {
    result[number]
      == (noisy.find(noises_of(channels))[number]
        or noisy.find(noises_with_pulses(axes, channels))[number])
  }

  between_pulses = noisy.find(noises_of(channels))
  with_pulses = noisy.find(noises_with_pulses(axes, channels))
  List.filled_by(channels.size, number => between_pulses[number] or with_pulses[number])
}

pub fn apply(
  recording: Recording,
  requested: [Int],
  block_size: Size,
  blanking: Blanking = Blanking {},
) -> List<Channel> {
  claim result.size == recording.axes.channel_count

  // A channel that's kept wasn't listed, and is made from its own samples alone.
  claim every number in 0..result.size {
    if result[number] is :kept(own) {
      not requested.has(number)
        and identical(result[number], inspect(recording.power(number), block_size, own.blanks))
    }
  }

  // It has a level of 0 wherever it's blanked, and the requested blanks are just those named.
  claim every number, channel in result {
    if channel is :kept(own) {
      own.has_levels_for(recording.length())
        and own.blanks.adds_to(
          request.blanks_of(blanking.requests, recording, number),
          recording.length(),
        )
        and (blanking.cleans
          or own.blanks == request.blanks_of(blanking.requests, recording, number))
    }
  }

  // Just the channels that `find_noisy` names are noisy, and of the rest, just those that
  // `spiky.find` names are spiky. Every other channel is left as it was inspected.
  spec at_first = inspect_all(recording, requested, block_size, blanking)
  spec is_noisy = find_noisy(recording.axes, at_first)
  spec is_spiky = spiky.find(recording, mask_each(at_first, is_noisy, :noisy))
  claim every number, channel in result { (channel is :masked(:noisy)) == is_noisy[number] }
  claim if not blanking.cleans {
    every number, channel in result {
      (channel is :masked(:spiky)) == is_spiky[number]
        and if is_noisy[number] or is_spiky[number] {
          at_first[number] is :kept(_)
        } else {
          identical(channel, at_first[number])
        }
    }
  }

  // Cleaning leaves no channel that's invalid or spiky, or would be.
  claim if blanking.cleans {
    not spiky.find(recording, result).has(true) and every number, channel in result {
      channel is not :masked(:invalid | :spiky)
        and (is_noisy[number] or channel.is_cleaned_from(at_first[number], recording.length()))
    }
  }

  var channels = inspect_all(recording, requested, block_size, blanking)
  noisy_ones = find_noisy(recording.axes, channels)
  channels = mask_each(channels, noisy_ones, :noisy)
  if blanking.cleans { return clean.blank_spikes(recording, channels, block_size) }

  spiky_ones = spiky.find(recording, channels)
  mask_each(channels, spiky_ones, :spiky)
}
