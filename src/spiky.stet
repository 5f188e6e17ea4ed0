// Finds the channels with a swing that's an outlier, and isn't part of a pulse from the sky.
import ./dispersion
import ./mask { Channel }
import ./outlier
import ./recording { Recording }
import ./swing { Swing }

// A candidate is interference if it's 90% as strong with no delay. From this ratio on, noise can't
// make up the other tenth.
const surely_labeled_snr = 70.0

// The dispersion measure at which a pulse takes the whole recording to cross the unmasked channels.
// Returns none if there are fewer than two.
fn greatest_dm(recording: Recording, channels: [Channel]) -> F64? {
  first = try channels.find_where(channel => channel is :kept(_))
  last = try channels.find_last_where(channel => channel is :kept(_))
  if first == last { return none }

  axes = recording.axes
  crossing = dispersion.delay_seconds(1.0, axes.mhz(first), axes.mhz(last)).abs()
  F64(recording.length()) * axes.sample_seconds / crossing
}

// Returns whether each channel is spiky.
pub fn find(recording: Recording, channels: [Channel]) -> List<Bool> {
  claim result.size == channels.size
  claim every number, channel in channels {
    if channel is :masked(_) { not result[number] }
  }

  peaks = channels.map(channel => channel.signal()?.peak)
  unmasked_count = peaks.count(peak => peak is not none)
  is_outlier = List.filled_by(peaks.size, number => {
    outlier.is_above(peaks[number], outlier.neighbors(peaks, number))
  })

  band_limit = outlier.limit(peaks) else return is_outlier
  max_dm = greatest_dm(recording, channels) else return is_outlier

  var is_spiky = copy is_outlier, is_judged = List.filled(channels.size, false)
  for number, channel in channels {
    :kept(own) = channel else continue
    if is_judged[number] or not (is_outlier[number] or own.peak > band_limit) { continue }

    largest = Swing.at(recording.axes, channels, number, own.peak_time) else continue
    match largest.shape(max_dm) {
      :lone => {}
      :slanted => is_spiky[number] = false
      :upright => {
        // The search measures a delay poorly in part of the band. So an undelayed spike there is
        // masked even if it's no outlier, unless it's too strong to be mistaken for a burst.
        patch = largest.patch()
        is_weak = patch.total < surely_labeled_snr * F64(unmasked_count).sqrt()
        is_spike =
          (is_outlier[number] or is_weak) and not patch.is_delayed() and not largest.is_broadband()
        for member in patch.peaking_channels() {
          is_spiky[member] = is_spike
          is_judged[member] = true
        }
      }
    }
  }

  // A pulse accounts for one swing, and its channel may have a spike too.
  for number, channel in channels {
    :kept(own) = channel else continue
    if is_spiky[number] or not is_outlier[number] { continue }

    time = own.second_peak_time() else continue
    is_spiky[number] = outlier.is_above(own.height(time), outlier.neighbors(peaks, number))
      and Swing.at(recording.axes, channels, number, time) is some(second)
      and second.shape(max_dm) == :lone
  }

  is_spiky
}
