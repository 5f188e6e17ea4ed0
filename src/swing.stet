// Follows a swing in one channel's power into the channels beside it. A pulse from the sky reaches
// them too, and later at lower frequencies.
import math
import ./dispersion
import ./mask { Channel }
import ./recording { Axes }
import ./signal { Signal }

// A dispersed pulse that fills this many adjacent channels mustn't get them masked.
const pulse_channels = 8

// Noise can fake or hide a swing in fewer channels than this.
const beyond_chance = 3

pub type Swing {
  axes: Axes,
  channels: [Channel],
  channel: Size,
  time: Size,
  threshold: F64,  // A channel shares the swing where its height is above this.
}

// Returns none if the channel is masked, or its power dips, which a pulse's never does.
pub fn Swing.at(axes: Axes, channels: [Channel], channel: Size, time: Size) -> Swing? {
  own = try channels[channel].signal()
  if own.height(time) <= 0.0 { return none }

  // A faint pulse is well below its highest peak in most channels. For a bright one, whatever its
  // spectrum, it's enough to pass the highest peak that noise would give.
  noise_peak = (2.0 * F64(own.levels.size).ln()).sqrt()
  Swing { axes, channels, channel, time, threshold: min(own.height(time) / 3.0, noise_peak) }
}

type Finding = reached | missed | masked

// Looks for the swing in a channel, from `soonest` to `latest` samples after its own time.
fn Swing.look(self, channel: Size, soonest: Int, latest: Int) -> Finding {
  :kept(signal) = @channels[channel] else return :masked
  for time in @time + soonest..=@time + latest {
    if signal.height(time) > @threshold { return :reached }
  }

  :missed
}

fn reach(track: [Finding]) -> Size { track.count(finding => finding == :reached) }
fn misses(track: [Finding]) -> Size { track.count(finding => finding == :missed) }

// Whether the swing fills enough adjacent channels, allowing for some that are masked or missed.
fn is_pulse(track: [Finding]) -> Bool {
  for start in 0..=track.size - pulse_channels {
    window = track[start..start + pulse_channels]
    if reach(window) > beyond_chance and reach(window) >= 3 * misses(window) { return true }
  }

  false
}

pub type Shape =
  | lone     // It's a pulse at no trial delay.
  | slanted  // It's a pulse, and reaches clearly more channels with a delay than with none.
  | upright  // It's a pulse whose delay, if it has one, is too small to see this way.

// Follows the swing at each delay up to `max_dm`.
pub fn Swing.shape(self, max_dm: F64) -> Shape {
  first = max(@channel - pulse_channels + 1, 0)
  count = min(@channel + pulse_channels, @channels.size) - first

  // `max_dm` doesn't bound a masked channel's delay, which mustn't decide the number of trials.
  longest = List.filled_by(count, index => {
    if @channels[first + index] is :masked(_) { return 0.0 }
    dispersion.delay_seconds(max_dm, @axes.mhz(first + index), @axes.mhz(@channel))
      / @axes.sample_seconds
  })

  var track = List.filled_by(count, index => @look(first + index, 0, 0)), best_reach = 0
  undelayed_reach = reach(track)

  // Trials are less than a sample apart across these channels.
  (some(earliest), some(latest)) =
    (longest.min(), longest.max()) else panic("the swing's own channel is among them")
  trials = whole_samples(latest - earliest) + 1
  for trial in 0..=trials {
    share = F64(trial) / F64(trials)
    for index in 0..count {
      delay = whole_samples(longest[index] * share)
      track[index] = @look(first + index, delay, delay + 1)
    }

    if reach(track) > max(best_reach, beyond_chance) and is_pulse(track) {
      best_reach = reach(track)
    }
  }

  if best_reach == 0 { return :lone }
  if best_reach >= undelayed_reach + beyond_chance { :slanted } else { :upright }
}

fn whole_samples(delay: F64) -> Int { delay.floor().to_int() else panic("a delay is finite") }

// Whether most of the unmasked channels share the swing, with no delay.
pub fn Swing.is_broadband(self) -> Bool {
  track = List.filled_by(@channels.size, channel => @look(channel, 0, 0))
  reach(track) > misses(track)
}

// The last channel in one direction that shares the swing, within a sample of its time.
fn Swing.edge(self, direction: Int) -> Size {
  var edge = @channel, channel = @channel + direction, missed = 0
  while 0 <= channel < @channels.size and missed < beyond_chance {
    match @look(channel, -1, 1) {
      :reached => {
        edge = channel
        missed = 0
      }
      :missed => missed += 1
      :masked => {}
    }

    channel += direction
  }

  edge
}

data Member { channel: Size, signal: read Signal }

// The unmasked channels that swing together, from the highest frequency down, and the times just
// before and after they do.
pub type Patch {
  members: List<Member>,
  before: Int,
  after: Int,
  pub readonly total: F64,  // The sum of their heights at the swing's time.
}

fn spectrum(members: [Member], time: Int) -> List<F64> {
  members.map(member => member.signal.height(time))
}

pub fn Swing.patch(self) -> Patch {
  claim every member in result.members { @channels.get(member.channel) is some(:kept(_)) }

  var members = List<Member>()
  for channel in @edge(-1)..=@edge(1) {
    if @channels[channel] is :kept(signal) { members.push(Member { channel, signal }) }
  }

  if @axes.step_mhz > 0.0 { members.reverse() }

  least_total = @threshold * F64(members.size).sqrt()
  var before = @time - 1, after = @time + 1
  while math.sum(spectrum(members, before)) > least_total { before -= 1 }
  while math.sum(spectrum(members, after)) > least_total { after += 1 }
  Patch { members, before, after, total: math.sum(spectrum(members, @time)) }
}

// The channels whose largest swing is in the patch.
pub fn Patch.peaking_channels(self) -> List<Size> {
  claim every channel in result {
    any member in @members { member.channel == channel }
  }

  @members
    .filter(member => @before < member.signal.peak_time < @after)
    .map(member => member.channel)
}

// Whether the power moves to lower frequencies as time passes, by three times what noise would
// give. This sees a delay that's far less than the pulse's width.
pub fn Patch.is_delayed(self) -> Bool {
  count = F64(@members.size)
  weights = List.filled_by(@members.size, index => F64(index) - (count - 1.0) / 2.0)
  var totals = List<F64>(), tilts = List<F64>()
  for time in @before - 1..=@after + 1 {
    heights = spectrum(@members, time)
    totals.push(math.sum(heights))
    tilts.push(math.dot(weights, heights))
  }

  // The spectrum tilts to high frequencies as its total rises, and to low ones as it falls. With no
  // delay the tilt is in proportion to the total, and the terms cancel.
  var drift = 0.0, variance = 0.0
  tilt_variance = math.dot(weights, weights)
  for at in 1..totals.size - 1 {
    fall = totals[at - 1] - totals[at + 1]
    drift += fall * tilts[at]
    variance += tilt_variance * fall.powi(2) + count * (tilts[at - 1] - tilts[at + 1]).powi(2)
  }

  drift > 3.0 * variance.sqrt()
}
