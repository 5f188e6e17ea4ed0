// Recordings that several modules' tests use.
import random
import ./band { Band }
import ./blank { Blanks, no_blanks }
import ./dispersion
import ./mask { Channel }
import ./recording { Axes, ChannelCount, Recording }
import ./signal { Signal }
import ./span { Span }
import ./synthetic { Scene }

// A dispersion measure of 100 delays the lowest of these channels by about 100 samples.
pub const small_band = Axes {
  channel_count: 32,
  first_mhz: 1500.0,
  step_mhz: -9.5,
  sample_seconds: 0.001,
}

pub fn spectra_of(scene: Scene) -> List<u8> {
  var spectra = List<u8>()
  scene.each_spectrum(spectrum => spectra.extend(spectrum))
  spectra
}

// Overwrites one sample of a recording in the small band.
pub fn set_sample(edit spectra: [u8], channel: Size, time: Size, power: F64) {
  spectra.store_le32(4 * (time * small_band.channel_count + channel), F32(power).bits())
}

pub fn small_recording(spectra: [u8]) -> Recording { recording_of(small_band, spectra) }

pub fn recording_of(axes: Axes, spectra: [u8]) -> Recording {
  Recording { axes, encoding: synthetic.encoding, spectra }
}

// About the same frequencies as the small band, in any number of channels.
pub fn band_of(channel_count: ChannelCount, is_rising: Bool = false) -> Axes {
  (first_mhz, span) = if is_rising { (1200.0, 300.0) } else { (1500.0, -300.0) }
  Axes { ..small_band, channel_count, first_mhz, step_mhz: span / F64(channel_count) }
}

// `power` is given a channel, a time and a sample of standard noise.
pub fn spectra_by(
  axes: Axes,
  length: Size,
  seed: Int,
  power: fn(Int, Int, F64) -> F64,
) -> List<u8> {
  var rng = random.new(seed), spectra = List<u8>()
  for time in 0..length {
    for channel in 0..axes.channel_count {
      spectra.put_le32(F32(power(channel, time, rng.normal())).bits())
    }
  }

  spectra
}

// Replaces each sample. `changed` is given a channel, a time and the sample.
pub fn with_each(
  axes: Axes,
  take spectra: List<u8>,
  changed: fn(Int, Int, F64) -> F64,
) -> List<u8> {
  for index in 0..spectra.size / 4 {
    power = F64(F32.from_bits(spectra.load_le32(4 * index)))
    (channel, time) = (index % axes.channel_count, index / axes.channel_count)
    spectra.store_le32(4 * index, F32(changed(channel, time, power)).bits())
  }

  spectra
}

pub fn pick<T: Copy>(edit rng: random.Rng, choices: [T]) -> T { choices[rng.below(choices.size)] }

pub fn kept_channel(take levels: List<i16>, blanks: Blanks = no_blanks) -> Channel {
  for time in 0..levels.size {
    if blanks.has(time) { levels[time] = 0 }
  }

  :kept(Signal {
    levels,
    noise: 1.0,
    background: 1.0,
    gross: 1.0,
    peak: 1.0,
    peak_time: 0,
    blanks,
    unknown: blanks.times,
  })
}

// Returns the small band with nothing masked. `level` is given a channel and a time.
pub fn band_filled_by(length: Size, level: fn(Int, Int) -> Int) -> Band {
  band_blanked_by(length, List.filled(small_band.channel_count, no_blanks), level)
}

pub fn band_blanked_by(length: Size, blanks: [Blanks], level: fn(Int, Int) -> Int) -> Band {
  channels = List.filled_by(small_band.channel_count, channel => {
    kept_channel(List.filled_by(length, time => i16(level(channel, time))), blanks[channel])
  })

  Band.of(small_band, channels) else panic("no channel is masked")
}

// A flat-topped pulse in `count` channels from `first`. Its times are in samples, and `start` is
// when it would reach the top of the band. Its height is in standard deviations.
pub data Flash { first: Size, count: Size, start: Int, dm: F64 = 0.0, width: Size = 1, height: F64 }

pub fn spectra_with(axes: Axes, length: Size, seed: Int, flashes: [Flash]) -> List<u8> {
  spectra_by(axes, length, seed, (channel, time, noise) => {
    var power = noise
    for flash in flashes {
      if not (flash.first <= channel < flash.first + flash.count) { continue }
      delay = dispersion.delay_seconds(flash.dm, axes.mhz(channel), axes.top_mhz())
      age = F64(time - flash.start) - (delay / axes.sample_seconds).round()
      if 0.0 <= age < F64(flash.width) { power += flash.height }
    }

    power
  })
}

// Each span is a start and an end.
pub fn blanks_at(spans: [(Int, Int)], length: Size) -> Blanks {
  no_blanks.plus(spans.map(((start, end)) => Span { start, end }), :requested, length)
}

// Up to four blanks, which are short or take up to half of a channel.
pub fn draw_blanks(edit rng: random.Rng, length: Size) -> Blanks {
  var spans = List<(Int, Int)>()
  for _ in 0..rng.below(5) {
    most = pick(edit rng, [1, length / 20, length / 2])
    start = rng.below(length)
    spans.push((start, min(start + 1 + rng.below(most), length)))
  }

  blanks_at(spans, length)
}
