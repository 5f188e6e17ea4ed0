// Follows a swing in one channel's power into the channels beside it. A pulse from the sky reaches
// them too, and later at lower frequencies.
import math
import ./dispersion
import ./drift
import ./mask { Channel }
import ./recording { Axes }
import ./signal { Signal }

// A dispersed pulse that fills this many adjacent channels mustn't get them masked.
const pulse_channels = 8

// Noise can fake or hide a swing in fewer channels than this.
const chance_channels = 3

pub type Swing {
  axes: Axes,
  channels: [Channel],
  channel: Size,
  time: Size,
  threshold: F64,  // A channel shares the swing where its height is above this.
}

// Returns none if the channel is masked, or its power dips, which a pulse's never does.
pub fn Swing.at(axes: Axes, channels: [Channel], channel: Size, time: Size) -> Swing? {
  own = try channels[channel].signal()
  if own.height(time) <= 0.0 { return none }

  // A faint pulse is well below its highest peak in most channels. For a bright one, whatever its
  // spectrum, it's enough to pass the highest peak that noise would give.
  Swing { axes, channels, channel, time, threshold: min(own.height(time) / 3.0, noise_peak(own)) }
}

fn noise_peak(own: Signal) -> F64 { (2.0 * F64(own.levels.size).ln()).sqrt() }

// A channel that's masked or blanked counts neither for a pulse nor against one. Here a filled
// sample is as good as blanked.
type Finding = reached | missed | unrecorded | masked | blanked

// Looks for the swing in a channel, from `soonest` to `latest` samples after its own time.
fn Swing.look(self, channel: Size, soonest: Int, latest: Int) -> Finding {
  :kept(signal) = @channels[channel] else return :masked
  for time in @time + soonest..=@time + latest {
    if signal.height(time) > @threshold { return :reached }
  }

  if signal.unknown.count(@time + soonest, @time + latest + 1) > 0 { return :blanked }
  if @time + soonest < 0 or @time + latest >= signal.levels.size { :unrecorded } else { :missed }
}

fn reach(track: [Finding]) -> Size { track.count(finding => finding == :reached) }
fn is_miss(finding: Finding) -> Bool { finding is :missed | :unrecorded }
fn misses(track: [Finding]) -> Size { track.count(is_miss) }

// Whether the swing fills enough adjacent channels, allowing for some that are masked or missed.
fn is_pulse(track: [Finding], reach_per_miss: Int = 3) -> Bool {
  for start in 0..=track.size - pulse_channels {
    window = track[start..start + pulse_channels]
    if reach(window) > chance_channels and reach(window) >= reach_per_miss * misses(window) {
      return true
    }
  }

  false
}

pub type Shape =
  | lone     // It's a pulse at no trial delay.
  | slanted  // It's a pulse, and reaches clearly more channels with a delay than with none.
  | upright  // It's a pulse whose delay, if it has one, is too small to see this way.

// The dispersion measure at which a pulse takes the whole recording to cross the unmasked channels.
// Returns none if there are fewer than two.
pub fn greatest_dm(axes: Axes, channels: [Channel]) -> F64? {
  first = try channels.find_where(channel => channel is :kept(_))
  last = try channels.find_last_where(channel => channel is :kept(_))
  if first == last { return none }

  length = try channels[first].signal()?.levels.size
  crossing = dispersion.delay_seconds(1.0, axes.mhz(first), axes.mhz(last)).abs()
  F64(length) * axes.sample_seconds / crossing
}

// The trial delays from 0 to `last`, in the channels near a swing, from `first_channel` on.
data NearbyDelays { first_channel: Size, longest: List<F64>, last: Int }

fn Swing.delays(self, max_dm: F64, each_side: Size = pulse_channels - 1) -> NearbyDelays {
  first = max(@channel - each_side, 0)
  count = min(@channel + each_side + 1, @channels.size) - first

  // `max_dm` doesn't bound a masked channel's delay, which mustn't decide the number of trials.
  longest = List.filled_by(count, index => {
    if @channels[first + index] is :masked(_) { return 0.0 }
    dispersion.delay_seconds(max_dm, @axes.mhz(first + index), @axes.mhz(@channel))
      / @axes.sample_seconds
  })

  // Trials are less than a sample apart across these channels.
  (some(earliest), some(latest)) =
    (longest.min(), longest.max()) else panic("the swing's own channel is among them")
  NearbyDelays { first_channel: first, longest, last: whole_samples(latest - earliest) + 1 }
}

fn Swing.track(self, delays: NearbyDelays, trial: Int) -> List<Finding> {
  share = F64(trial) / F64(delays.last)
  List.filled_by(delays.longest.size, index => {
    delay = whole_samples(delays.longest[index] * share)
    @look(delays.first_channel + index, delay, delay + 1)
  })
}

fn Swing.undelayed_reach(self, delays: NearbyDelays) -> Size {
  reach(List.filled_by(delays.longest.size, index => @look(delays.first_channel + index, 0, 0)))
}

// Returns a trial from this one on, before which the channel at `index` is neither reached nor
// blanked.
fn Swing.next_chance(self, delays: NearbyDelays, index: Size, trial: Int) -> Int {
  other = @channels[delays.first_channel + index].signal() else return delays.last + 1
  longest = delays.longest[index]
  (from, to) = (whole_samples(longest * F64(trial) / F64(delays.last)), whole_samples(longest))

  // A track looks at two samples, and this allows one more for rounding.
  direction = if longest > 0.0 { 1 } else { -1 }
  run = other.low_run(@time + from - 2 * direction, direction, (to - from).abs() + 6, @threshold)
  delay = from + (run - 4) * direction
  if delay * direction <= max(from * direction, 0) { return trial }
  if longest == 0.0 { return delays.last + 1 }
  max((F64(delay) / longest * F64(delays.last)).to_int_clamped(0, delays.last + 1), trial)
}

// Returns the first trial whose track passes a test. To pass, it has to be reached or blanked in
// over half of its unmasked channels, or in more than chance would give. A long recording has very
// many trials, so this leaps over those that aren't.
fn Swing.find_trial(self, delays: NearbyDelays, passes: fn(Int, [Finding]) -> Bool) -> Int? {
  nearby = @channels[delays.first_channel..].first_items(delays.longest.size)
  needed = min(nearby.count(other => other is :kept(_)) / 2, chance_channels) + 1
  var chances = List.filled(nearby.size, -1), trial = 0
  while trial <= delays.last {
    if passes(trial, @track(delays, trial)) { return trial }

    trial += 1
    while trial <= delays.last and chances.count(chance => 0 <= trial - chance <= stride) < needed {
      for index in 0..chances.size {
        if chances[index] < trial { chances[index] = @next_chance(delays, index, trial) }
      }

      trial = chances.sorted()[needed - 1]
    }
  }

  none
}

// Where a swing may well be shared, it's quicker to try this many trials than to look ahead again.
const stride = 8

// Returns the least delay at which the swing is a pulse, or is in most of the nearby channels,
// which may be too few for one. It's in samples across those channels.
pub fn Swing.shared_delay(self, max_dm: F64) -> Int? {
  @find_trial(@delays(max_dm), (_, track) => {
    reach(track) > misses(track) or (reach(track) > chance_channels and is_pulse(track))
  })
}

// Whether the swing is shared more fully than chance would have it, among frequent pulses.
pub fn Swing.is_fully_shared(self, max_dm: F64) -> Bool {
  @find_trial(@delays(max_dm), (_, track) => {
    reach(track) >= 4 * misses(track) or is_pulse(track, reach_per_miss: pulse_channels)
  }) is not none
}

// Whether the swing is a delayed pulse that an end of the recording or a blank hides much of.
pub fn Swing.is_cut_short(self, max_dm: F64) -> Bool {
  @ends_train(max_dm) or @is_partly_hidden(max_dm)
}

// Whether an end of the recording cuts the swing short, and as far as it goes, it repeats a delayed
// pulse in the same channel.
fn Swing.ends_train(self, max_dm: F64) -> Bool {
  delays = @delays(max_dm)
  if not @track(delays, delays.last).has(:unrecorded) { return false }

  // Of the highest four, at most two are cut short.
  own = @channels[@channel].signal() else panic("a swing's channel isn't masked")
  for time in own.swing_times(@threshold).sorted_by(at => -own.height(at)).first_items(4) {
    whole = Swing { ..self, time }
    if time != @time and @repeats(whole, delays) and whole.is_delayed(max_dm) { return true }
  }

  false
}

// Counts what's reached around the channel at `at`, as far as the first miss on each side. Returns
// 0 unless that's enough channels for a pulse, and some are blanked.
fn reach_among_blanks(track: [Finding], at: Size) -> Size {
  start = (track[..at].find_last_where(is_miss) else -1) + 1
  end = at + (track[at..].find_where(is_miss) else (track.size - at))
  around = track[start..end]
  is_wide = around.size >= pulse_channels and around.count(one => one != :masked) > chance_channels
  if is_wide and around.has(:blanked) { reach(around) } else { 0 }
}

fn Swing.reaches_among_blanks(self, delays: NearbyDelays, least: Size) -> Bool {
  at = @channel - delays.first_channel
  @find_trial(delays, (_, track) => reach_among_blanks(track, at) >= least) is not none
}

// A pulse is followed through blanks for up to this many channels.
const farthest_channel = 32

// Whether blanks may hide most of a pulse, and what's left of it shows a delay.
fn Swing.is_partly_hidden(self, max_dm: F64) -> Bool {
  near = @delays(max_dm)
  nearby = @channels[near.first_channel..].first_items(near.longest.size)
  if not nearby.any(other => other.signal()?.unknown.is_empty() == false) { return false }

  // So few channels have to be clear of the noise.
  own = @channels[@channel].signal() else panic("a swing's channel isn't masked")
  strict = Swing { ..self, threshold: noise_peak(own) }
  if not strict.reaches_among_blanks(near, 1) { return false }

  // The pulse may come out again on the far side, where chance has more channels to pick from.
  far = @delays(max_dm, farthest_channel)
  @patch().is_delayed()
    or strict.reaches_among_blanks(near, strict.undelayed_reach(near) + 1)
    or strict.reaches_among_blanks(far, strict.undelayed_reach(far) + 2)
}

fn Swing.repeats(self, whole: Swing, delays: NearbyDelays) -> Bool {
  whole.find_trial(delays, (trial, model) => {
    if not is_pulse(model) { return false }

    track = @track(delays, trial)
    pairs = List.filled_by(track.size, index => (model[index], track[index]))
    pairs.has((:reached, :unrecorded)) and not pairs.has((:reached, :missed))
  }) is not none
}

fn Swing.is_delayed(self, max_dm: F64) -> Bool {
  match @shape(max_dm) {
    :lone => false
    :slanted => true
    :upright => @patch().is_delayed()
  }
}

// Follows the swing at each delay up to `max_dm`.
pub fn Swing.shape(self, max_dm: F64) -> Shape {
  delays = @delays(max_dm)
  var best_reach = 0
  _ = @find_trial(delays, (_, track) => {
    if reach(track) > max(best_reach, chance_channels) and is_pulse(track) {
      best_reach = reach(track)
    }

    best_reach == track.size
  })

  if best_reach == 0 { return :lone }
  if best_reach >= @undelayed_reach(delays) + chance_channels { :slanted } else { :upright }
}

fn whole_samples(delay: F64) -> Int { delay.floor().to_int() else panic("a delay is finite") }

// Whether most of the unmasked channels share the swing, with no delay.
pub fn Swing.is_broadband(self) -> Bool {
  track = List.filled_by(@channels.size, channel => @look(channel, 0, 0))
  reach(track) > misses(track)
}

// The last channel in one direction that shares the swing, within a sample of its time.
fn Swing.edge(self, direction: Int) -> Size {
  var edge = @channel, channel = @channel + direction, missed = 0
  while 0 <= channel < @channels.size and missed < chance_channels {
    match @look(channel, -1, 1) {
      :reached => {
        edge = channel
        missed = 0
      }
      :missed | :unrecorded => missed += 1
      :masked | :blanked => {}
    }

    channel += direction
  }

  edge
}

data Member { channel: Size, signal: read Signal }

// The unmasked channels that swing together, from the highest frequency down, and the times just
// before and after they do.
pub type Patch {
  members: List<Member>,
  before: Int,
  after: Int,
  pub readonly total: F64,  // The sum of their heights at the swing's time.
}

fn spectrum(members: [Member], time: Int) -> List<F64> {
  members.map(member => member.signal.height(time))
}

// The first time in one direction at which the members have fallen to this total. They may stay
// high across a blank that they all have.
fn end_of(members: [Member], from: Int, direction: Int, least_total: F64) -> Int {
  var time = from + direction
  loop {
    next = members
        .map(member => member.signal.unknown.skip(time, direction))
        .min_by(at => (at - time).abs())
      else panic("the swing's own channel is a member")
    if not (math.sum(spectrum(members, next)) > least_total) { return time }
    time = next + direction
  }
}

pub fn Swing.patch(self) -> Patch {
  claim every member in result.members { @channels.get(member.channel) is some(:kept(_)) }

  var members = List<Member>()
  for channel in @edge(-1)..=@edge(1) {
    if @channels[channel] is :kept(signal) { members.push(Member { channel, signal }) }
  }

  if @axes.step_mhz > 0.0 { members.reverse() }

  least_total = @threshold * F64(members.size).sqrt()
  (before, after) =
    (end_of(members, @time, -1, least_total), end_of(members, @time, 1, least_total))
  Patch { members, before, after, total: math.sum(spectrum(members, @time)) }
}

// The channels whose largest swing is in the patch.
pub fn Patch.peaking_channels(self) -> List<Size> {
  claim every channel in result {
    any member in @members { member.channel == channel }
  }

  @members
    .filter(member => @before < member.signal.peak_time < @after)
    .map(member => member.channel)
}

// Whether the power moves to lower frequencies as time passes. A wide, smooth pulse changes too
// little from one sample to the next, so it gets a second look in longer steps.
pub fn Patch.is_delayed(self) -> Bool {
  var signals = List<read Signal>()
  for member in @members { signals.push(member.signal) }

  long_step = (@after - @before) / 4
  drift.by_tilt(signals, @before, @after, 1)
    or (long_step > 1 and drift.by_tilt(signals, @before, @after, long_step))
}
