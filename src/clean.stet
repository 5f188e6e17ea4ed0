// Finds the samples that `--clean` blanks.
import parallel
import ./blank { Blanks }
import ./mask { Channel }
import ./recording { Recording }
import ./signal { Signal }
import ./span { Span, runs_of }
import ./spiky

// Zeros are a dropout if there are this many in a row, or they're this many standard deviations
// below the baseline.
const dropout_run = 16
const dropout_depth = 6.0

fn size_of(spans: [Span]) -> Int { spans.sum(span => span.size()) }

// Returns each of these zeros that's deep enough to be a dropout, and is over `least` down too.
fn deep_among(zeros: [Span], own: Signal, least: F64) -> List<Span> {
  depth = max(dropout_depth * own.background, least)
  var deep = List<Span>()
  for run in zeros {
    for time in run.start..run.end {
      if own.baseline.at(time) > depth { deep.push(Span { start: time, end: time + 1 }) }
    }
  }

  deep
}

// Blanks a channel's invalid samples and dropouts, and judges it by the rest.
pub fn inspect(power: [F64], block_size: Size, requested: Blanks) -> Channel {
  claim if result is :kept(own) {
    identical(result, mask.inspect(power, block_size, own.blanks))
      and own.has_levels_for(power.size)
      and own.blanks.adds_to(requested, power.size)
  }

  claim if result is :masked(reason) { reason is :blanked | :dead }

  length = power.size
  var blanks = requested.plus(runs_of(power, sample => not sample.is_finite()), :invalid, length)
  zeros = blanks.times.left_of(runs_of(power, sample => sample == 0.0))

  // Zeros would raise the noise that they're judged by, so they're left out at first.
  between = mask.inspect(power, block_size, blanks.plus(zeros, :dropout, length))
  short = zeros.filter(run => run.size() < dropout_run)
  if short.is_empty() { return between }

  var lost = zeros.filter(run => run.size() >= dropout_run)
  if between is :kept(own) {
    // That would leave coarsely rounded noise with too little, if zero is one of its usual values.
    lost += deep_among(short, own, signal.rounding_of(own.blanks.times.remove_from(power)))
    if size_of(lost) == size_of(zeros) { return between }
  }

  loop {
    invariant blanks.hides_invalid(power) and blanks.adds_to(requested, length)

    blanks = blanks.plus(lost, :dropout, length)
    channel = mask.inspect(power, block_size, blanks)
    lost = deep_among(blanks.times.left_of(short), channel.signal() else return channel, 0.0)
    if lost.is_empty() { return channel }
  }
}

// A spike ends where this many samples in a row are within this many standard deviations of the
// baseline.
const quiet_run = 16
const quiet_height = 3.0

// The last time in one direction that's part of a spike. It may be just outside the recording.
fn edge_of(own: Signal, from: Int, direction: Int) -> Int {
  var last = from, time = from
  while (time - last).abs() < quiet_run {
    time += direction
    if own.height(time).abs() > quiet_height { last = time }
  }

  last + direction
}

fn spike_around(own: Signal, span: Span) -> Span {
  Span {
    start: max(edge_of(own, span.start, -1), 0),
    end: min(edge_of(own, span.end - 1, 1) + 1, own.levels.size),
  }
}

// A short recording has its highest pulse in its baseline, and in the scale of its levels. So a
// spike there is followed from its top half, in a signal that's measured without that.
fn spike_in_short(own: Signal, time: Size, power: [F64], block_size: Size) -> Span? {
  if own.noise == own.background { return none }

  var start = time, end = time + 1
  while own.height(start - 1) / own.height(time) > 0.5 { start -= 1 }
  while own.height(end) / own.height(time) > 0.5 { end += 1 }
  top = Span { start, end }
  spike_around(try Signal.of(power, block_size, own.blanks.plus([top], :spike, power.size)), top)
}

fn spikes_at(own: Signal, times: [Size], power: [F64], block_size: Size) -> List<Span> {
  var spikes = List<Span>()
  for time in times.sorted() {
    if spikes.last() is some(last) and time < last.end - 1 { continue }
    spikes.push(spike_in_short(own, time, power, block_size)
      else spike_around(own, Span { start: time, end: time + 1 }))
  }

  spikes
}

// Whether a channel, if it's kept, is made from its own remaining samples alone.
pub spec fn is_inspected(
  channel: Channel,
  recording: Recording,
  number: Size,
  block_size: Size,
) -> Bool {
  opaque
  if channel is :kept(own) {
    number < recording.axes.channel_count
      and own.blanks.hides_invalid(recording.power(number))
      and identical(channel, mask.inspect(recording.power(number), block_size, own.blanks))
  }
}

// Blanks the spikes at these times, and judges the channel again by the rest.
fn blank_at(
  edit channel: Channel,
  times: [Size],
  recording: Recording,
  number: Size,
  block_size: Size,
) {
  claim if is_inspected(old channel, recording, number, block_size) {
    is_inspected(channel, recording, number, block_size)
      and channel.is_cleaned_from(old channel, recording.length())
  }

  if not times.is_empty() and channel is :kept(own) {
    power = recording.power(number)
    spikes = spikes_at(own, times, power, block_size)
    channel = mask.inspect(power, block_size, own.blanks.plus(spikes, :spike, power.size))
  }
}

// Blanks each swing that would get its channel masked as spiky, until none would.
pub fn blank_spikes(
  recording: Recording,
  take channels: List<Channel>,
  block_size: Size,
) -> List<Channel> {
  proved require every number, channel in channels {
    is_inspected(channel, recording, number, block_size)
  }

  claim result.size == (old channels).size and not spiky.find(recording, result).has(true)
  claim every number, channel in result {
    is_inspected(channel, recording, number, block_size)
      and channel.is_cleaned_from((old channels)[number], recording.length())
  }

  loop {
    invariant channels.size == (old channels).size and every at, channel in channels {
      is_inspected(channel, recording, at, block_size)
        and channel.is_cleaned_from((old channels)[at], recording.length())
    }

    times = spiky.find_times(recording, channels)
    if times.all(found => found.is_empty()) { return channels }

    parallel.each_index(channels.size, number => {
      blank_at(edit channels[number], times[number], recording, number, block_size)
    })
  }
}
