// Made-up recordings: noise, with planted pulses and noisy channels.
import random
import ./dispersion { Dm }
import ./recording { Axes, Encoding }

pub const encoding = Encoding.float32

const mean_power = 100.0
const noise = 1.0  // The standard deviation of an ordinary channel.
const loud_noise = 8.0

// These limits keep every sample far inside the range of a 32-bit float.
pub type Strength = F64 where 0.0 < it <= 1e9
pub type Milliseconds = F64 where 1e-6 <= it <= 1e9

// A flat-topped pulse, which begins at `seconds` in the highest channel. `snr` is what a perfectly
// matched search of all channels would measure, even if its delay makes it wider than `width_ms`.
pub data Pulse { seconds: F64, dm: Dm, snr: Strength, width_ms: Milliseconds }

pub Pulse is Shown {
  fn text(self) -> Text { "{@seconds},{@dm},{@snr},{@width_ms}" }
}

pub Pulse is FromText {
  misfit = "has to be SECONDS,DM,SNR,WIDTH_MS, such as 2.5,300,15,4"

  fn read(text: Str) -> Pulse? {
    [seconds, dm, snr, width_ms] = text.split(',').list() else return none
    Pulse {
      seconds: try seconds.to_float(),
      dm: try Dm.of(try dm.to_float()),
      snr: try Strength.of(try snr.to_float()),
      width_ms: try Milliseconds.of(try width_ms.to_float()),
    }
  }
}

pub data Scene {
  axes: Axes,
  length: Size,
  pulses: List<Pulse> = [],
  noisy_channels: List<Int> = [],
  seed: Int = 1,
}

// A pulse on the grid. Times are in samples, and there's a start for each channel.
data Footprint { starts: List<F64>, width: F64, height: F64 }

fn Footprint.new(pulse: Pulse, axes: Axes) -> Footprint {
  starts = List.filled_by(axes.channel_count, channel => {
    delay = dispersion.delay_seconds(pulse.dm, axes.mhz(channel), axes.top_mhz())
    (pulse.seconds + delay) / axes.sample_seconds
  })

  // A telescope smears a pulse by its delay within a channel, and trial delays are spaced for that.
  lowest = axes.bottom_mhz()
  smear = dispersion.delay_seconds(pulse.dm, lowest, lowest + axes.step_mhz.abs())

  // The greatest dispersion measures would make it infinite, and its height not a number.
  width = min(max(pulse.width_ms / 1000.0, smear) / axes.sample_seconds, F64.max_value())

  // A pulse that's shorter than a sample still competes with a whole sample's noise.
  area = pulse.snr * noise * (max(width, 1.0) / F64(axes.channel_count)).sqrt()
  Footprint { starts, width, height: area / width }
}

fn Footprint.power(self, channel: Size, time: Size) -> F64 {
  start = @starts[channel]
  overlap = min(start + @width, F64(time + 1)) - max(start, F64(time))
  if overlap > 0.0 { overlap * @height } else { 0.0 }
}

// Passes each spectrum to `add`, in `encoding`. The same scene always gives the same bytes.
pub fn Scene.each_spectrum<E>(self, add: fn([u8]) fails E) {
  footprints = @pulses.map(pulse => Footprint(pulse, @axes))
  var noises = List.filled(@axes.channel_count, noise)
  for channel in @noisy_channels { noises[channel] = loud_noise }

  var rng = random.new(@seed), spectrum = List<u8>()
  for time in 0..@length {
    spectrum.clear()
    for channel, deviation in noises {
      var power = mean_power + deviation * rng.normal()
      for footprint in footprints { power += footprint.power(channel, time) }
      spectrum.put_le32(F32(power).bits())
    }

    add(spectrum)
  }
}
