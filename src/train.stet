// Tells a source that repeats from a pulsed transmitter. The source's whole train of pulses comes
// again in the channels beside it, and later at lower frequencies.
import ./mask { Channel }
import ./recording { Axes }
import ./signal { Signal }

// Another channel shares a bright sample if it's half as high, which allows for noise.
const bright_height = 6.0
const shared_height = 3.0

// More would only take longer.
const most_times = 1024

// Returns times at which the channel is bright, from all over the recording.
fn bright_times(own: Signal) -> List<Int> {
  var times = List<Int>()
  for time in 0..own.levels.size {
    if own.height(time) > bright_height { times.push(time) }
  }

  times.chunks(times.size / most_times + 1).map(group => group[0])
}

fn misses(times: [Int], other: Signal, lag: Int) -> Size {
  times.count(time => other.height(time + lag) <= shared_height)
}

// Returns how far the times have to move in `direction` for `other` to be bright at most of them,
// and at clearly more than if they stay. It's only tried with `anchor` in the other's next pulse.
fn shift(other: Signal, times: [Int], anchor: Int, direction: Int) -> Int? {
  var lag = 0
  while other.height(anchor + lag) <= bright_height {
    lag += direction
    if not (0 <= anchor + lag < other.levels.size) { return none }
  }

  undelayed = misses(times, other, 0)
  while other.height(anchor + lag) > shared_height {
    delayed = misses(times, other, lag)
    if 4 * delayed <= times.size and undelayed >= 2 * delayed + 4 { return lag }
    lag += direction
  }

  none
}

// Whether a channel has pulses that add to its gross noise, and come later at lower frequencies.
pub fn is_dispersed(axes: Axes, channels: [Channel], number: Size) -> Bool {
  own = channels[number].signal() else return false
  if own.gross <= own.background { return false }

  // A pulse near either end may be outside the recording in other channels.
  times = bright_times(own)
  middle = times[times.size / 4..times.size - times.size / 4]
  anchor = middle.max_by(time => own.height(time)) else return false

  // Each of eight adjacent channels has another that's four away. A small delay shows further off.
  var distance = 4
  while distance < channels.size {
    for neighbor in [number - distance, number + distance] {
      some(:kept(other)) = channels.get(neighbor) else continue

      // A regular train fits both ways, so the smaller shift counts.
      shifts = [1, -1].filter_map(direction => shift(other, times, anchor, direction))
      lag = shifts.min_by(one => one.abs()) else continue
      return (lag > 0) == (axes.mhz(neighbor) < axes.mhz(number))
    }

    distance += if distance < 8 { 1 } else { distance / 2 }
  }

  false
}
