// Tells a source that repeats from a pulsed transmitter. The source's whole train of pulses comes
// again in the channels beside it, and later at lower frequencies.
import ./mask { Channel }
import ./recording { Axes }
import ./signal { Signal }
import ./swing { Swing }

// A faint train is bright above half of its peak instead.
const bright_height = 6.0

// More would only take longer.
const most_times = 1024

// Times at which a channel is above the height `bright`, from all over the recording. `anchor` is
// the brightest of the middle half, since a pulse near either end may be cut short.
data Pulses { bright: F64, times: List<Int>, anchor: Size }

fn Pulses.of(own: Signal) -> Pulses? {
  bright = min(bright_height, own.peak / 2.0)
  var all_times = List<Int>()
  for time in 0..own.levels.size {
    if own.height(time) > bright { all_times.push(time) }
  }

  times = all_times.chunks(all_times.size / most_times + 1).map(group => group[0])
  anchor = try times[times.size / 4..times.size - times.size / 4].max_by(time => own.height(time))
  Pulses { bright, times, anchor }
}

const lower = 2.5

// Whether `other` is bright at `time`, or a sample further in `direction`, since a delay needn't be
// whole. It may be far lower, for noise, or if a pulse is split between two samples.
fn Pulses.is_shared(self, other: Signal, time: Int, direction: Int) -> Bool {
  lower * max(other.height(time), other.height(time + direction)) > @bright
}

// Whether either of those samples is blanked or filled.
fn is_hidden(other: Signal, time: Int, direction: Int) -> Bool {
  other.unknown.has(time) or other.unknown.has(time + direction)
}

const least_missed = 4

// Whether `other` shares most of the times once they've moved by `lag`, and clearly more than if
// they stay, when it lacks those that are `missed`.
fn Pulses.fit(self, other: Signal, lag: Int, direction: Int, missed: [Int]) -> Bool {
  undelayed_misses = missed.partition_point(time => time + lag + direction < other.levels.size)
    - missed.partition_point(time => time + lag + direction < 0)
  var recorded = 0, misses = 0
  for time in @times {
    if not (0 <= time + lag + direction < other.levels.size) { continue }
    is_missed = not @is_shared(other, time + lag, direction)
    if is_missed and is_hidden(other, time + lag, direction) { continue }
    recorded += 1
    misses += Int(is_missed)
    if undelayed_misses < 2 * misses + least_missed or 4 * misses > @times.size { return false }
  }

  2 * recorded >= @times.size and 4 * misses <= recorded
}

// Returns how far the times have to move in `direction` to fit `other`. The anchor goes no further
// than the end of the other's next bright pulse.
fn Pulses.shift(self, other: Signal, direction: Int) -> Int? {
  missed = @times.filter(time => {
    not @is_shared(other, time, -direction) and not is_hidden(other, time, -direction)
  })

  if missed.size < least_missed { return none }

  var lag = 0, has_met_pulse = false
  while 0 <= @anchor + lag < other.levels.size {
    if @is_shared(other, @anchor + lag, direction) or is_hidden(other, @anchor + lag, direction) {
      if @fit(other, lag, direction, missed) { return lag + direction }
    } else if has_met_pulse {
      break
    } else {
      ahead = @anchor + lag + 2 * direction
      lag += direction * (1 + other.low_run(ahead, direction, other.levels.size, @bright / lower))
      continue
    }

    has_met_pulse = has_met_pulse or other.height(@anchor + lag) > @bright
    lag += direction
  }

  none
}

fn is_slanted(axes: Axes, channels: [Channel], number: Size, time: Size) -> Bool {
  max_dm = swing.greatest_dm(axes, channels) else return false
  Swing.at(axes, channels, number, time)?.shape(max_dm) == :slanted
}

// Whether a channel has pulses that add to its gross noise, and come later at lower frequencies.
pub fn is_dispersed(axes: Axes, channels: [Channel], number: Size) -> Bool {
  own = channels[number].signal() else return false
  own.gross > own.background and is_delayed(axes, channels, number)
}

// Whether a channel has a train of pulses that comes later at lower frequencies.
pub fn is_delayed(axes: Axes, channels: [Channel], number: Size) -> Bool {
  own = channels[number].signal() else return false
  pulses = Pulses.of(own) else return false

  // A small delay only shows in channels that are further off.
  var distance = 1
  while distance < channels.size {
    for neighbor in [number - distance, number + distance] {
      some(:kept(other)) = channels.get(neighbor) else continue

      // A regular train fits both ways, so the smaller shift counts. That misleads if the delay is
      // over half of a period, but a single pulse still follows the curve of one.
      shifts = [1, -1].filter_map(direction => pulses.shift(other, direction))
      lag = shifts.min_by(one => one.abs()) else continue
      return (lag > 0) == (axes.mhz(neighbor) < axes.mhz(number))
        or is_slanted(axes, channels, number, pulses.anchor)
    }

    distance += if distance < 8 { 1 } else { distance / 2 }
  }

  false
}
