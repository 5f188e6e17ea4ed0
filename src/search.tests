import random
import ./candidate { Label }
import ./fixtures {
  Flash, band_of, pick, set_sample, small_band, small_recording, spectra_by, spectra_of,
  spectra_with,
}
import ./recording { Axes }
import ./searches { labels, searched, usual }
import ./synthetic { Pulse, Scene }

const narrow = Settings { ..usual, max_width: 16 }
const quiet = Scene { axes: small_band, length: 400 }
const burst = Pulse { seconds: 0.1, dm: 50.0, snr: 20.0, width_ms: 4.0 }

fn search_scene(scene: Scene) -> Findings { searched(small_band, spectra_of(scene), narrow) }

test "noise alone gives no candidates" (seed: u8) {
  expect search_scene(Scene { ..quiet, seed, noisy_channels: [4, 5] }).candidates.is_empty()
}

test "a burst is found once, where it was planted, though interference crosses it" (seed: u8) {
  spike = Pulse { seconds: 0.13, dm: 0.0, snr: 40.0, width_ms: 1.0 }
  findings = search_scene(Scene { ..quiet, seed, pulses: [burst, spike], noisy_channels: [0, 9] })
  expect labels(findings) == [:interference, :burst]

  peak = findings.candidates[1].peak
  expect findings.band.dm(peak.sweep).is_near(burst.dm, 4.0)
  expect findings.band.arrival_seconds(peak.sweep, peak.start).is_near(burst.seconds, 0.002)
}

test "a burst is found under interference that outshines it at its own delay" {
  spike = Pulse { seconds: 0.11, dm: 0.0, snr: 1000.0, width_ms: 8.0 }
  axes = Axes { ..small_band, channel_count: 256, step_mhz: -1.15 }
  spectra = spectra_of(Scene { ..quiet, axes, pulses: [burst, spike] })
  findings = searched(axes, spectra, narrow)
  expect labels(findings) == [:interference, :burst]
  expect findings.band.dm(findings.candidates[1].peak.sweep).is_near(burst.dm, 4.0)
}

test "an undelayed pulse is one piece of interference, whatever its width" (seed: u8) {
  spike = Pulse { seconds: 0.2, dm: 0.0, snr: 20.0, width_ms: F64(1 + seed % 24) }
  findings = search_scene(Scene { ..quiet, seed, pulses: [spike] })
  expect labels(findings) == [:interference]
}

test "bright interference at either end of the recording leaves no burst behind" {
  (seed, seconds, snr, width_ms) = each(
    (2672, 0.9796, 1e4, 17.9),
    (9316, 0.9863, 1000.0, 9.9),
    (3340, 0.0079, 1e4, 19.3),
    (10_784, 0.0105, 300.0, 41.3),
  )
  spike = Pulse { seconds, dm: 0.0, snr, width_ms }
  spectra = spectra_of(Scene { ..quiet, length: 1000, seed, pulses: [spike] })
  findings = searched(small_band, spectra, Settings { ..usual, max_dm: 200.0 })
  expect labels(findings) == [:interference]
}

test "an undelayed pulse near either end of the recording is never a burst" (seed: u16) {
  var rng = random.new(seed)
  width_ms = 1.0 + 15.0 * rng.float()
  gap_ms = width_ms * rng.float()
  seconds = pick(edit rng, [gap_ms, F64(quiet.length) - width_ms - gap_ms]) / 1000.0
  spike = Pulse { seconds, dm: 0.0, snr: pick(edit rng, [30.0, 1000.0, 1e7]), width_ms }
  candidates = search_scene(Scene { ..quiet, seed, pulses: [spike] }).candidates
  expect not candidates.is_empty() and candidates.all(one => one.label() == :interference)
}

test "what a masked channel holds makes no difference" (junk: List<(u16, F32)>) {
  settings = Settings { ..narrow, masked_channels: [20] }
  var spectra = spectra_of(Scene { ..quiet, pulses: [burst], noisy_channels: [9] })
  before = searched(small_band, spectra, settings).candidates
  expect before.size == 1

  for (time, power) in junk {
    set_sample(edit spectra, 20, Int(time) % quiet.length, F64(power))
  }

  for time in 100..130 { set_sample(edit spectra, 9, time, 1e6) }
  expect searched(small_band, spectra, settings).candidates == before
}

test "the two halves of a pulse, at the end and the start, aren't joined" {
  // Joined, they'd have a ratio near 10.
  whole = Pulse { ..burst, snr: 10.0 }
  halves = [0.378, -0.022].map(seconds => Pulse { ..whole, seconds })
  expect search_scene(Scene { ..quiet, pulses: [whole] }).candidates.size == 1
  expect search_scene(Scene { ..quiet, pulses: halves }).candidates.is_empty()
}

test "a tiny recording can be searched with any settings" (length: u8, settings: Settings) {
  spectra = spectra_of(Scene { ..quiet, length: 2 + length % 8 })
  channels = mask.apply(small_recording(spectra), settings.masked_channels, 2048, settings.blanking)
  outcome: Findings? = searched(small_band, spectra, settings) catch TooFewChannels(_) { none }
  expect (outcome is none) == (channels.count(channel => channel is :kept(_)) < 2)
  findings = outcome else return
  expect findings.candidates.all(one => one.snr >= settings.threshold)
}

test "a recording of one spectrum has no channels to search" {
  expect search_scene(Scene { ..quiet, length: 1 }) fails TooFewChannels {}
}

test "a burst in eight or more channels masks none and is found, however bright" (seed: u16) {
  var rng = random.new(seed)
  axes = band_of(48, is_rising: rng.below(2) == 0)
  count = pick(edit rng, [8, 9, 16, 24, 40])
  first = rng.below(49 - count)
  dm = 40.0 + 35.0 * rng.float()
  width = pick(edit rng, [1, 2, 4, 8])
  for height in [4.0, 6.0, 10.0, 30.0, 1e6] {
    spectra = spectra_with(axes, 300, seed, [Flash { first, count, start: 100, dm, width, height }])
    findings = searched(axes, spectra, narrow)
    expect findings.mask.all(reason => reason is none)
    if height < 10.0 { continue }  // It may be under the threshold.

    expect labels(findings) == [:burst]

    // Few channels fix the delay only roughly, so the time is tested in each of them.
    peak = findings.candidates[0].peak
    for row in findings.band.rows[first..first + count] {
      delay = dispersion.delay_seconds(dm, axes.mhz(row.channel), axes.top_mhz())
      expect F64(peak.start + row.delay(peak.sweep)).is_near(100.0 + 1000.0 * delay, 2.0)
    }
  }
}

test "a bright undelayed spike in part of the band is never a burst" (seed: u16) {
  var rng = random.new(seed)
  axes = band_of(128, is_rising: rng.below(2) == 0)
  count = pick(edit rng, [3, 6, 8, 20, 36, 64, 100])
  first = rng.below(129 - count)
  width = pick(edit rng, [1, 3, 8])
  height = pick(edit rng, [10.0, 30.0, 1e6])
  spectra = spectra_with(axes, 300, seed, [Flash { first, count, start: 100, width, height }])
  findings = searched(axes, spectra, narrow)
  expect findings.candidates.all(one => one.label() == :interference)
}

test "six bright spikes don't hide a faint burst that comes after them" {
  spikes = List.filled_by(6, index => {
    Pulse { seconds: 0.05 + 0.1 * F64(index), dm: 0.0, snr: 2000.0, width_ms: 2.0 }
  })

  late = Pulse { ..burst, seconds: 0.8 }
  findings = search_scene(Scene { ..quiet, length: 1000, pulses: spikes + [late] })
  expect labels(findings) == List.filled(6, Label.interference) + [Label.burst]
  expect findings.band.dm(findings.candidates[6].peak.sweep).is_near(burst.dm, 4.0)
}

test "a source that flashes five times in part of the band is found, however bright" {
  height = each(10.0, 30.0, 1e6)
  flashes = List.filled_by(5, index => {
    Flash { first: 10, count: 8, start: 100 + 150 * index, dm: 50.0, width: 2, height }
  })

  spectra = spectra_with(small_band, 1000, 1, flashes)
  findings = searched(small_band, spectra, narrow)
  expect findings.mask.all(reason => reason is none)
  expect labels(findings) == List.filled(5, Label.burst)
}

test "undelayed pulses that are crowded together leave no burst behind" {
  pulses = [(0.4639, 20.0, 2.4), (0.4519, 50.0, 5.9), (0.4644, 20.0, 47.7)].map(
    ((seconds, snr, width_ms)) => Pulse { seconds, dm: 0.0, snr, width_ms }
  )
  spectra = spectra_of(Scene { ..quiet, length: 1000, seed: 4366, pulses })
  findings = searched(small_band, spectra, Settings { ..usual, max_dm: 200.0 })
  expect findings.candidates.size > 0
  expect findings.candidates.all(one => one.label() == :interference)
}

// A pulse, a swell, a flare that fades or a step, in standard deviations at each time.
fn draw_profile(edit rng: random.Rng, length: Size) -> List<F64> {
  start = F64(length) * (0.3 + 0.2 * rng.float())
  width = pick(edit rng, [3.0, 20.0, 100.0]) * (0.5 + rng.float())
  height = pick(edit rng, [20.0, 50.0, 300.0]) / (32.0 * width).sqrt()
  kind = rng.below(4)
  List.filled_by(length, time => {
    age = (F64(time) - start) / width
    height * match kind {
      0 => if 0.0 <= age < 1.0 { 1.0 } else { 0.0 }
      1 => (-age * age).exp()
      2 => if age >= 0.0 { (-age).exp() } else { 0.0 }
      else => if age >= 0.0 { 1.0 } else { 0.0 }
    }
  })
}

test "power that rises in every channel at once gives no clear burst, whatever its shape" (
  seed: u16,
) {
  var rng = random.new(seed)
  profiles = List.filled_by(1 + rng.below(4), _ => draw_profile(edit rng, 600))
  spectra = spectra_by(small_band, 600, seed, (_, time, noise) => {
    noise + profiles.sum(profile => profile[time])
  })

  // On top of such power, noise can pass the threshold by a little, just as a faint burst would.
  // That's hardest to see through at a delay that's little more than the window's width.
  findings = searched(small_band, spectra, Settings { ..usual, max_width: pick(edit rng, [4, 16]) })
  for one in findings.candidates {
    expect one.label() == :interference
      or one.snr < 8.5
      or (one.snr < 11.0 and one.peak.sweep <= 3 * one.peak.width)
  }
}

test "a bright burst isn't swallowed by a brighter spike that crosses it" {
  spike = Pulse { seconds: 0.13, dm: 0.0, snr: 1000.0, width_ms: 4.0 }
  pulse = Pulse { ..burst, snr: each(30.0, 150.0, 500.0) }
  findings = search_scene(Scene { ..quiet, pulses: [pulse, spike] })
  expect labels(findings) == [:interference, :burst]
}

test "a burst isn't labeled as interference for a spike that's nearly as bright" {
  spike = Pulse { seconds: 0.112, dm: 0.0, snr: 2000.0, width_ms: 3.0 }
  pulse = Pulse { ..burst, dm: 63.0, snr: 2000.0, width_ms: each(4.5, 5.0, 5.5) }
  listed = labels(search_scene(Scene { ..quiet, pulses: [pulse, spike] }))
  expect listed == [:burst, :interference] or listed == [:interference, :burst]
}

test "a burst and a spike that cross are each listed, however bright either is" (seed: u16) {
  var rng = random.new(seed)
  dm = 50.0 + 25.0 * rng.float()
  pulse = Pulse {
    ..burst,
    dm,
    snr: pick(edit rng, [20.0, 100.0, 300.0, 2000.0]),
    width_ms: 1.0 + 5.0 * rng.float(),
  }

  spike = Pulse {
    seconds: burst.seconds + 0.05 * rng.float(),
    dm: 0.0,
    snr: pick(edit rng, [20.0, 100.0, 300.0, 2000.0]),
    width_ms: 1.0 + 3.0 * rng.float(),
  }

  findings = search_scene(Scene { ..quiet, seed, pulses: [pulse, spike] })
  bursts = findings.candidates.filter(one => one.label() == :burst)
  expect bursts.size == 1

  // A spike can be lost in the smear of a burst that's a hundred times as strong.
  expect findings.candidates.size == 2
    or (findings.candidates.size == 1 and 100.0 * spike.snr <= pulse.snr)
  expect findings.band.dm(bursts[0].peak.sweep).is_near(dm, 10.0)
}

test "a spike in two channels isn't a burst, though a bright pulse keeps it from being masked" {
  whole = Flash { first: 0, count: 32, start: 20, height: 30.0 }
  lone = Flash { first: 12, count: 2, start: 200, width: 8, height: 10.0 }
  spectra = spectra_with(small_band, 400, each(1..5), [whole, lone])
  findings = searched(small_band, spectra, narrow)
  expect labels(findings) == [:interference, :interference]
}

test "bright undelayed spikes in any channels are never bursts, whatever else is there" (
  seed: u16,
) {
  var rng = random.new(seed)
  axes = band_of(64, is_rising: rng.below(2) == 0)
  whole = Flash { first: 0, count: 64, start: 5, height: pick(edit rng, [0.0, 40.0, 400.0]) }
  var flashes: List<Flash> = [whole]
  for index in 0..3 {
    count = pick(edit rng, [1, 2, 4, 8, 20])
    flashes.push(Flash {
      first: rng.below(65 - count),
      count,
      start: 120 + 110 * index,
      width: pick(edit rng, [1, 3, 8]),
      height: pick(edit rng, [12.0, 30.0, 70.0]),
    })
  }

  spectra = spectra_with(axes, 500, seed, flashes)
  findings = searched(axes, spectra, narrow)
  expect findings.candidates.all(one => one.label() == :interference)
}

test "a burst in eight channels isn't taken for a spike, though it's wider than its delay there" {
  axes = band_of(256, is_rising: each(false, true))
  flash = Flash { first: 124, count: 8, start: 50, dm: 390.0, width: 16, height: 4.5 }
  spectra = spectra_with(axes, 600, each(1..9), [flash])
  findings = searched(axes, spectra, Settings { ..narrow, max_dm: 400.0 })
  expect labels(findings) == [:burst]
}

// Undelayed pulses in all of the band or most of it, which are flat or fade.
fn draw_radar(edit rng: random.Rng, channels: Size, starts: [Int]) -> List<Flash> {
  count = pick(edit rng, [channels, channels * 3 / 4])
  first = rng.below(channels - count + 1)
  width = pick(edit rng, [1, 3, 5])
  fading = pick(edit rng, [1, 3])
  var flashes = List<Flash>()
  for start in starts {
    height = pick(edit rng, [30.0, 100.0, 450.0])
    for age in 0..fading {
      flashes.push(Flash {
        first,
        count,
        start: start + age * width,
        width,
        height: height / 3.0.powi(age),
      })
    }
  }

  flashes
}

test "bright undelayed pulses are each listed, with fewer detections than there are trials" (
  seed: u16,
) {
  var rng = random.new(seed)
  (axes, starts) = (band_of(64, is_rising: rng.below(2) == 0), [100, 300, 500])
  spectra = spectra_with(axes, 700, seed, draw_radar(edit rng, 64, starts))
  findings = searched(axes, spectra, narrow)
  expect findings.candidates.size == starts.size
  for index, one in findings.candidates.sorted_by(each_one => each_one.peak.start) {
    expect one.label() == :interference and (one.peak.start - starts[index]).abs() <= 1
    expect one.detections.size < findings.sweeps.size
  }
}

test "a faint burst is found though bright interference crosses it" (seed: u16) {
  var rng = random.new(seed)
  axes = band_of(64, is_rising: rng.below(2) == 0)
  faint = Flash { first: 0, count: 64, start: 100, dm: 70.0, width: 2, height: 1.6 }
  spectra = spectra_with(axes, 400, seed, draw_radar(edit rng, 64, [100 + seed % 60]) + [faint])
  findings = searched(axes, spectra, narrow)
  expect labels(findings) == [:interference, :burst]
  expect findings.band.dm(findings.candidates[1].peak.sweep).is_near(faint.dm, 10.0)
}

test "each pulse of a fast train in part of the band is found, however bright" {
  height = each(10.0, 30.0, 1e6)
  flashes = List.filled_by(12, index => {
    Flash { first: 10, count: 8, start: 5 + 33 * index, dm: 50.0, width: 3, height }
  })

  spectra = spectra_with(small_band, 440, 1, flashes)
  findings = searched(small_band, spectra, narrow)
  expect labels(findings) == List.filled(12, Label.burst)
}

// A wide pulse of at least 6 standard deviations in few of 96 channels. It's delayed by at least
// eight samples across any eight of them.
fn draw_wide_burst(edit rng: random.Rng) -> Flash {
  count = pick(edit rng, [8, 9, 16])
  Flash {
    first: rng.below(97 - count),
    count,
    start: 100,
    dm: 150.0 + 50.0 * rng.float(),
    width: 16 + rng.below(49),
    height: pick(edit rng, [6.0, 20.0, 1e6]),
  }
}

const for_wide_bursts = Settings { ..usual, max_dm: 220.0 }

test "a wide pulse in few channels is a burst if it's plainly delayed across them" (seed: u16) {
  var rng = random.new(seed)
  axes = band_of(96, is_rising: rng.below(2) == 0)
  spectra = spectra_with(axes, 640, seed, [draw_wide_burst(edit rng)])
  findings = searched(axes, spectra, for_wide_bursts)
  expect findings.candidates.size == 1

  // If an undelayed window holds the whole pulse, noise can make that the strongest.
  one = findings.candidates[0]
  expect (one.label() == :burst) == (one.peak.sweep > 0)
}

test "a wide undelayed pulse isn't a burst, though the next channels have one a little later" {
  axes = band_of(96, is_rising: each(false, true))
  early = Flash { first: 40, count: 8, start: 200, width: 64, height: each(6.0, 30.0) }
  late = Flash { ..early, first: if axes.step_mhz > 0.0 { 32 } else { 48 }, start: 206 }
  spectra = spectra_with(axes, 640, 1, [early, late])
  findings = searched(axes, spectra, for_wide_bursts)
  expect labels(findings) == [:interference]
}

// A burst in 48 channels of 400 samples, some way through which the recording begins or ends.
fn draw_cut_burst(edit rng: random.Rng) -> Flash {
  count = pick(edit rng, [48, 48, 32])
  dm = 30.0 + 50.0 * rng.float()
  lead = (dm * rng.float()).to_int_clamped(1, 80)
  Flash {
    first: rng.below(49 - count),
    count,
    start: pick(edit rng, [0, 400]) - lead,
    dm,
    width: pick(edit rng, [1, 2, 5, 12]),
    height: pick(edit rng, [3.0, 6.0, 12.0, 50.0, 1e6]),
  }
}

test "a pulse that either end of the recording cuts gives one burst at most" (seed: u16) {
  var rng = random.new(seed)
  axes = band_of(48, is_rising: rng.below(2) == 0)
  spectra = spectra_with(axes, 400, seed, [draw_cut_burst(edit rng)])
  settings = Settings { ..usual, max_width: pick(edit rng, [8, 64]) }
  expect searched(axes, spectra, settings).candidates.count(one => one.label() == :burst) <= 1
}

test "a faint burst is found just before a bright one that the recording cuts" (seed: u8) {
  cut = Pulse { ..burst, seconds: 0.37, snr: 500.0 }
  findings = search_scene(Scene { ..quiet, seed, pulses: [Pulse { ..burst, seconds: 0.34 }, cut] })
  expect findings.candidates.size == 2
  expect findings.band.dm(findings.candidates[1].peak.sweep).is_near(burst.dm, 4.0)
}

test "a planted pulse is found with most of its ratio, at any delay and width" (seed: u16) {
  var rng = random.new(seed)
  axes = band_of(pick(edit rng, [8, 16, 32]), is_rising: rng.below(2) == 0)
  width_ms = pick(edit rng, [1.0, 2.0, 10.0])
  pulse = Pulse { seconds: 0.1, dm: 100.0 + 200.0 * rng.float(), snr: 30.0, width_ms }
  spectra = spectra_of(Scene { axes, length: 1500, seed, pulses: [pulse] })
  findings = searched(axes, spectra, Settings { ..usual, max_dm: 350.0 })
  expect labels(findings) == [:burst]
  expect 18.0 < findings.candidates[0].snr < 35.0
}

test "a faint burst is found just before a bright one that's a little wider than its window" {
  bright = Flash { first: 0, count: 32, start: 116, dm: 50.0, width: 11, height: 1e6 }
  spectra = spectra_with(small_band, 400, 1, [
    bright,
    Flash { ..bright, start: 103, width: 8, height: 0.8 },
  ])
  findings = searched(small_band, spectra, narrow)
  expect labels(findings) == [:burst, :burst]
}

test "a wide spike isn't a burst for the delay of one that passes in the other channels" {
  axes = band_of(96)
  spike = Flash { first: 0, count: 72, start: 180, dm: 1.0, width: 20, height: 100.0 }
  passing = Flash { first: 0, count: 96, start: 100, dm: 100.0, width: 3, height: 20.0 }
  spectra = spectra_with(axes, 400, 1, [spike, passing])
  findings = searched(axes, spectra, for_wide_bursts)
  expect labels(findings) == [:interference, :burst]
}

test "a burst is found though a wide, bright spike hides nearly half of it" {
  spike = Pulse { seconds: 0.115, dm: 0.0, snr: 2000.0, width_ms: 20.0 }
  findings =
    search_scene(Scene { ..quiet, pulses: [Pulse { ..burst, snr: each(20.0, 300.0) }, spike] })
  expect labels(findings) == [:interference, :burst]
}

test "a burst is found if what's outside a bright spike of any width is well above the threshold" (
  seed: u16,
) {
  var rng = random.new(seed)
  axes = band_of(48, is_rising: rng.below(2) == 0)
  crossed = Flash {
    first: 0,
    count: 48,
    start: 100,
    dm: 55.0,
    width: 4,
    height: pick(edit rng, [2.5, 15.0]),
  }

  spike = Flash {
    ..crossed,
    start: 95 + rng.below(50),
    dm: 0.0,
    width: 1 + rng.below(24),
    height: pick(edit rng, [50.0, 400.0]),
  }

  spectra = spectra_with(axes, 400, seed, [crossed, spike])
  findings = searched(axes, spectra)
  expect labels(findings) == [:interference, :burst]
}
