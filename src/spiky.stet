// Finds the channels with a swing that's an outlier or is bright, and isn't part of a pulse from
// the sky.
import parallel
import ./mask { Channel }
import ./outlier
import ./recording { Axes, Recording }
import ./swing { Patch, Shape, Swing, greatest_dm }
import ./train

// A candidate is interference if it's 90% as strong with no delay. From this ratio on, noise can't
// make up the other tenth.
const surely_labeled_snr = 70.0

fn peaks_of(channels: [Channel]) -> List<F64?> {
  claim result.size == channels.size
  claim every number, channel in channels {
    if channel is :kept(own) {
      result[number] is some(peak) and identical(peak, own.peak)
    } else {
      result[number] is none
    }
  }

  channels.map(channel => channel.signal()?.peak)
}

fn outliers_among(peaks: [F64?]) -> List<Bool> {
  claim result.size == peaks.size
  claim every number, peak in peaks {
    if result[number] { outlier.is_over_twice_any(peak, peaks) }
  }

  claim every number, peak in peaks {
    result[number]
      == outlier.is_above(peak, peaks[max(number - 32, 0)..min(number + 33, peaks.size)])
  }

  List.filled_by(peaks.size, number => {
    outlier.is_above(peaks[number], outlier.neighbors(peaks, number))
  })
}

// A spike of 20 standard deviations is masked whatever is around it, and noise may take a few off.
const bright_height = 15.0

fn own_shape(found: Swing, max_dm: F64) -> Shape {
  shape = found.shape(max_dm)
  if shape == :slanted or found.is_cut_short(max_dm) { :slanted } else { shape }
}

// Noise can hide the delay of any one pulse of a faint train.
fn is_faint_train(axes: Axes, channels: [Channel], number: Size) -> Bool {
  channels[number] is :kept(own)
    and own.peak <= bright_height
    and train.is_delayed(axes, channels, number)
}

// Returns none if the power dips, or the channel is masked.
fn shape_at(axes: Axes, channels: [Channel], number: Size, time: Size, max_dm: F64) -> Shape? {
  shape = own_shape(try Swing.at(axes, channels, number, time), max_dm)
  if shape == :slanted or is_faint_train(axes, channels, number) { :slanted } else { shape }
}

// A bright pulse that takes up to this many recordings to cross the band is in too much of it to be
// masked.
const slowest_crossing = 3.0

// It takes this many pulses, and about two samples of delay for each channel, to line up by chance.
const frequent_pulses = 6
const large_delay = 30

// Returns the times of a channel's bright spikes, or of just the first.
fn bright_spikes(
  recording: Recording,
  channels: [Channel],
  number: Size,
  finds_all: Bool,
) -> List<Size> {
  claim if not result.is_empty() { channels[number] is :kept(own) and own.peak > 15.0 }

  own = channels[number].signal() else return []
  if not (own.peak > bright_height) { return [] }

  max_dm = greatest_dm(recording.axes, channels) else return []
  slowest_dm = slowest_crossing * max_dm
  var spikes = List<Size>(), shared = List<(Int, Size, Swing)>()
  for time in own.swing_times(bright_height) {
    found = Swing.at(recording.axes, channels, number, time) else panic("the power rises there")
    if found.shared_delay(slowest_dm) is some(delay) {
      shared.push((delay, time, found))
    } else if not found.is_cut_short(max_dm) {
      spikes.push(time)
      if not finds_all { break }
    }
  }

  if not spikes.is_empty() or shared.size < frequent_pulses { return spikes }

  // Some large delay often joins a spike to a different pulse of a train in each of several
  // channels.
  shared.sort_by(((delay, _, _)) => delay)
  typical = shared[shared.size / 2].0
  for (delay, time, found) in shared {
    if delay > 2 * typical + large_delay
        and not found.is_fully_shared(slowest_dm)
        and not found.is_cut_short(max_dm) {
      spikes.push(time)
      if not finds_all { break }
    }
  }

  spikes
}

fn has_bright_spike(recording: Recording, channels: [Channel], number: Size) -> Bool {
  claim if result { channels[number] is :kept(own) and own.peak > 15.0 }

  not bright_spikes(recording, channels, number, false).is_empty()
}

// Returns whether each channel is spiky.
pub fn find(recording: Recording, channels: [Channel]) -> List<Bool> {
  claim result.size == channels.size
  claim every number, channel in channels {
    if channel is :masked(_) { not result[number] }
  }

  claim every number in 0..channels.size {
    result[number]
      == (find_outlying(recording, channels)[number] is not none
        or has_bright_spike(recording, channels, number))
  }

  outlying = find_outlying(recording, channels)
  parallel.filled_by(channels.size, number => {
    outlying[number] is not none or has_bright_spike(recording, channels, number)
  })
}

// Returns the times of swings that make each channel spiky. Others may do so once those are gone.
pub fn find_times(recording: Recording, channels: [Channel]) -> List<List<Size>> {
  claim result.size == channels.size
  claim every number, is_spiky in find(recording, channels) {
    is_spiky == not result[number].is_empty()
  }

  (outlying, peaks) = (find_outlying(recording, channels), peaks_of(channels))
  band_limit = outlier.limit(peaks) else F64.infinity()
  parallel.filled_by(channels.size, number => {
    if outlying[number] is none and not has_bright_spike(recording, channels, number) { return [] }

    var times = bright_spikes(recording, channels, number, true)
    if outlying[number] is some(time) {
      times += next_in_line(recording.axes, channels, peaks, band_limit, number, time, times)
        + [time]
    }

    if times.is_empty() { panic("a spiky channel has a spike") }
    times
  })
}

// Returns the swings that would make a channel spiky in turn, once the one at `first` was gone.
// Finding them now saves measuring the channel again for each. The `known` ones aren't judged.
fn next_in_line(
  axes: Axes,
  channels: [Channel],
  peaks: [F64?],
  band_limit: F64,
  number: Size,
  first: Size,
  known: [Size],
) -> List<Size> {
  own = channels[number].signal() else return []
  max_dm = greatest_dm(axes, channels) else return []
  limit = outlier.limit(outlier.neighbors(peaks, number)) else return []

  // A short recording's highest pulse moves its baseline, and so its other swings.
  if own.noise != own.background { return [] }

  // Faint swings may be a train's, which is only looked for once the bright ones are gone.
  least = max(min(limit, band_limit), if own.peak > bright_height { bright_height } else { 0.0 })
  is_peak = first == own.peak_time
  swings = (own.swing_times(least) + if is_peak { own.swing_times(least, -1.0) } else { [] })
    .filter(time => time != first and own.height(time).abs() <= own.height(first).abs())
    .sorted_by(time => -own.height(time).abs())
  if swings.is_empty() or is_faint_train(axes, channels, number) { return [] }

  (unmasked_count, skipped) = (peaks.count(peak => peak is not none), Set.of(known))
  var times = List<Size>()
  for time in swings {
    if skipped.has(time) { continue }

    is_outlier = own.height(time).abs() > limit
    is_spike = if Swing.at(axes, channels, number, time) is some(found) {
      match own_shape(found, max_dm) {
        :lone => is_outlier
        :slanted => false
        :upright => is_peak and is_upright_spike(found, found.patch(), is_outlier, unmasked_count)
      }
    } else {
      is_outlier
    }

    if not is_spike { break }
    times.push(time)
  }

  times
}

// The search measures a delay poorly in part of the band. So an undelayed spike there is masked
// even if it's no outlier, unless it's too strong to be mistaken for a burst.
fn is_upright_spike(found: Swing, patch: Patch, is_outlier: Bool, unmasked_count: Size) -> Bool {
  is_weak = patch.total < surely_labeled_snr * F64(unmasked_count).sqrt()
  (is_outlier or is_weak) and not patch.is_delayed() and not found.is_broadband()
}

// For each channel, the time of a spike that stands out from the swings of the others, if any does.
fn find_outlying(recording: Recording, channels: [Channel]) -> List<Size?> {
  claim result.size == channels.size
  claim every number, channel in channels {
    if channel is :masked(_) { result[number] is none }
  }

  // Nothing is spiky unless some channel's peak is over twice another's.
  spec all_peaks = peaks_of(channels)
  claim if any time in result { time is not none } {
    any peak in all_peaks { outlier.is_over_twice_any(peak, all_peaks) }
  }

  // Only outliers are spiky. One is kept only if its swing is a delayed pulse, and it's then masked
  // only for a second swing that's lone. This leaves out bands with a large upright swing, whose
  // patch is judged as a whole.
  spec outliers = outliers_among(all_peaks)
  claim if greatest_dm(recording.axes, channels) is some(dm) and every number, channel in channels {
    if channel is :kept(own) and (outliers[number] or outlier.is_above(own.peak, all_peaks)) {
      shape_at(recording.axes, channels, number, own.peak_time, dm) != :upright
    }
  } {
    every number, channel in channels {
      if channel is :kept(own) and outliers[number] {
        if shape_at(recording.axes, channels, number, own.peak_time, dm) != :slanted {
          result[number] is not none
        } else if result[number] is not none {
          own.second_peak_time() is some(time)
            and shape_at(recording.axes, channels, number, time, dm) == :lone
        }
      } else {
        result[number] is none
      }
    }
  }

  peaks = peaks_of(channels)
  unmasked_count = peaks.count(peak => peak is not none)
  is_outlier = outliers_among(peaks)

  band_limit = outlier.limit(peaks) else return peak_times(channels, is_outlier)
  max_dm = greatest_dm(recording.axes, channels) else return peak_times(channels, is_outlier)

  var is_spiky = copy is_outlier, is_judged = List.filled(channels.size, false)
  spec var has_met_upright = false
  for number, channel in channels {
    invariant is_spiky.size == channels.size and every at, judged in channels {
      if is_spiky[at] { judged is :kept(_) }
    }

    invariant if has_met_upright {
      any at, judged in channels {
        judged is :kept(signal)
          and (is_outlier[at] or signal.peak > band_limit)
          and shape_at(recording.axes, channels, at, signal.peak_time, max_dm) == :upright
      }
    }

    invariant has_met_upright or every at, judged in channels {
      not is_judged[at]
        and is_spiky[at]
          == (is_outlier[at]
            and not (at < number
              and judged is :kept(signal)
              and shape_at(recording.axes, channels, at, signal.peak_time, max_dm) == :slanted))
    }

    :kept(own) = channel else continue
    if is_judged[number] or not (is_outlier[number] or own.peak > band_limit) { continue }

    shape = shape_at(recording.axes, channels, number, own.peak_time, max_dm) else continue
    match shape {
      :lone => {}
      :slanted => is_spiky[number] = false
      :upright => {
        spec has_met_upright = true
        largest = Swing.at(recording.axes, channels, number, own.peak_time)
          else panic("only a swing has a shape")
        patch = largest.patch()
        is_spike = is_upright_spike(largest, patch, is_outlier[number], unmasked_count)
        for member in patch.peaking_channels() {
          // A patch has no masked channels.
          prove channels.get(member) is some(:kept(_))
          is_spiky[member] = is_spike
          is_judged[member] = true
        }
      }
    }
  }

  // A pulse accounts for one swing, and its channel may have a spike too.
  var times = peak_times(channels, is_spiky)
  for number, channel in channels {
    invariant times.size == channels.size and every at, judged in channels {
      (times[at] is not none) == is_spiky[at]
        or (times[at] is not none
          and is_outlier[at]
          and judged is :kept(signal)
          and signal.second_peak_time() is some(second)
          and shape_at(recording.axes, channels, at, second, max_dm) == :lone)
    }

    :kept(own) = channel else continue
    if is_spiky[number] or not is_outlier[number] { continue }

    time = own.second_peak_time() else continue
    if outlier.is_above(own.height(time), outlier.neighbors(peaks, number))
        and shape_at(recording.axes, channels, number, time, max_dm) == :lone {
      times[number] = time
    }
  }

  times
}

fn peak_times(channels: [Channel], is_wanted: [Bool]) -> List<Size?> {
  claim result.size == channels.size
  claim every number, channel in channels {
    (result[number] is not none) == (is_wanted.get(number) == true and channel is :kept(_))
  }

  List.filled_by(channels.size, number => {
    if is_wanted[number] { channels[number].signal()?.peak_time } else { none }
  })
}
