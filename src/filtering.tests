// Whole searches with the zero-DM filter.
import random
import ./channel_list { ChannelList }
import ./coverage { Coverage }
import ./delay/headroom
import ./fixtures { Flash, band_of, pick, spectra_by, spectra_with, with_each }
import ./free { Free }
import ./mask { Blanking }
import ./recording { Axes }
import ./report { Report }
import ./request { Request }
import ./search { Findings, Settings }
import ./searches { labels, searched, usual }

const filtering = Settings { ..usual, zero_dm: true }

fn draw_band(edit rng: random.Rng, channels: Size) -> Axes {
  band_of(channels, is_rising: rng.below(2) == 0)
}

// Hum, a level that wanders, a swell or a spike, in standard deviations at each time.
fn draw_common(edit rng: random.Rng, length: Size) -> List<F64> {
  (kind, middle) = (rng.below(4), F64(100 + rng.below(60)))
  (height, period) = (pick(edit rng, [0.3, 0.7]), pick(edit rng, [16.7, 20.0]))
  List.filled_by(length, time => {
    age = F64(time) - middle
    match kind {
      0 => height * (6.283 * age / period).sin()
      1 => height * ((age / 40.0).sin() + (age / 17.0).sin())
      2 => 10.0 * height * (-(age / period).powi(2)).exp()
      else => if 0.0 <= age < 4.0 { 30.0 * height } else { 0.0 }
    }
  })
}

// Its ratio is about 18 in 48 channels.
const faint = Flash { first: 0, count: 48, start: 100, dm: 60.0, width: 4, height: 1.3 }

fn expect_faint_burst(findings: Findings) {
  bursts = findings.candidates.filter(one => one.label() == :burst)
  expect bursts.size == 1
  peak = bursts[0].peak
  expect findings.band.dm(peak.sweep).is_near(faint.dm, 8.0)
  expect findings.band.arrival_seconds(peak.sweep, peak.start).is_near(0.1, 0.0045)
}

test "power that's equal in every channel gives no candidate" (seed: u16) {
  var rng = random.new(seed)
  (axes, common) = (draw_band(edit rng, 48), draw_common(edit rng, 800))
  spectra = spectra_by(axes, 800, seed, (_, time, noise) => noise + common[time])
  expect searched(axes, spectra, filtering).candidates.is_empty()
}

test "power that's equal in every channel hides no burst" (seed: u16) {
  var rng = random.new(seed)
  (axes, common) = (draw_band(edit rng, 48), draw_common(edit rng, 800))
  spectra = with_each(axes, spectra_with(axes, 800, seed, [faint]), (_, time, power) => {
    power + common[time]
  })

  findings = searched(axes, spectra, filtering)
  expect findings.candidates.size == 1
  expect_faint_burst(findings)
}

const blanked = Request { from: 0.11, to: 0.14, channels: ChannelList.of([20, 21, 22, 23]) }

test "masked and blanked samples have no part in a mean" (junk: List<(u16, F32)>) {
  axes = band_of(48)
  settings = Settings {
    ..filtering,
    masked_channels: [5],
    blanking: Blanking { requests: [blanked] },
  }

  var spectra = spectra_with(axes, 300, 1, [faint])
  before = searched(axes, spectra, settings)
  expect_faint_burst(before)

  for (at, power) in junk {
    spectra.store_le32(4 * (48 * (Int(at) % 300) + 5), power.bits())
    spectra.store_le32(4 * (48 * (110 + Int(at) % 30) + 20 + Int(at) % 4), power.bits())
  }

  expect Report(searched(axes, spectra, settings)).as_json() == Report(before).as_json()
}

test "the filter changes no mask, blank or trial delay" {
  axes = band_of(48)
  spike = Flash { first: 30, count: 3, start: 200, width: 2, height: 40.0 }
  spectra = with_each(axes, spectra_with(axes, 300, 1, [faint, spike]), (channel, time, power) => {
    power + if channel == 47 { F64(time % 2) * 20.0 } else { 0.5 * F64(time).sin() }
  })

  blanking = Blanking { requests: [blanked], cleans: each(false, true) }
  filtered = searched(axes, spectra, Settings { ..filtering, blanking })
  plain = searched(axes, spectra, Settings { ..filtering, blanking, zero_dm: false })
  expect plain.mask[47] == :noisy and plain.mask[30] == if blanking.cleans { none } else { :spiky }
  expect filtered.mask == plain.mask and filtered.sweeps == plain.sweeps
  expect filtered.band.rows.map(row => row.blanks) == plain.band.rows.map(row => row.blanks)
}

// Each channel's share of an uneven pulse: a block of over half of them, a slope, or a ragged one.
fn draw_shares(edit rng: random.Rng) -> List<F64> {
  (kind, count) = (rng.below(3), pick(edit rng, [26, 36, 42]))
  first = pick(edit rng, [0, 48 - count, rng.below(49 - count)])
  var shares = List<F64>()
  for channel in 0..48 {
    shares.push(match kind {
      0 => if first <= channel < first + count { 1.0 } else { 0.0 }
      1 => (-F64(channel) / F64(count)).exp()
      else => 0.5 + rng.float()
    })
  }

  shares
}

// Adds an undelayed pulse that's uneven across 48 channels, and is flat or fades.
fn with_uneven_pulse(
  edit rng: random.Rng,
  axes: Axes,
  take spectra: List<u8>,
  start: Int,
  height: F64,
) -> List<u8> {
  (shares, width, fades) = (draw_shares(edit rng), pick(edit rng, [1, 2, 5]), rng.below(3) == 0)
  with_each(axes, spectra, (channel, time, power) => {
    age = F64(time - start) / F64(width)
    shape = if age < 0.0 { 0.0 } else if fades { (-age).exp() } else { F64(Int(age < 1.0)) }
    power + height * shares[channel] * shape
  })
}

fn expect_only_interference(seed: Int) {
  var rng = random.new(seed)
  (axes, common) = (draw_band(edit rng, 48), draw_common(edit rng, 600))
  under = spectra_by(axes, 600, seed, (_, time, noise) => noise + common[time])
  height = pick(edit rng, [4.0, 10.0, 30.0, 400.0, -10.0, -400.0])
  findings = searched(axes, with_uneven_pulse(edit rng, axes, under, 130, height), filtering)
  expect labels(findings).all(label => label == :interference)

  // The brightest are spared, and so is any spike that falls on them, which is then listed too.
  if height.abs() <= 30.0 { expect findings.candidates.size <= 1 }
}

test "an uneven undelayed pulse or dip is never a burst, and is listed once at most" (seed: u16) {
  expect_only_interference(seed)
}

test "a ragged pulse that saturates as it fades isn't a burst" {
  expect_only_interference(each(8178, 7681))
}

test "what the filter leaves of a spike in most of the band is interference" {
  axes = band_of(48, is_rising: each(false, true))
  spike = Flash { first: each(0, 6, 12), count: 36, start: 100, width: each(2, 8), height: 12.0 }
  blanking = Blanking { requests: each([], [Request { ..blanked, from: 0.09, to: 0.101 }]) }
  findings = searched(axes, spectra_with(axes, 400, 1, [spike]), Settings { ..filtering, blanking })
  expect labels(findings) == [:interference] and findings.candidates[0].peak.sweep > 0
}

fn expect_crossed_burst(seed: Int) {
  var rng = random.new(seed)
  axes = draw_band(edit rng, 48)
  height = pick(edit rng, [4.0, 10.0])
  spectra = spectra_with(axes, 600, seed, [Flash { ..faint, height: 2.0 }])
  expect_faint_burst(
    searched(axes, with_uneven_pulse(edit rng, axes, spectra, 100 + seed % 60, height), filtering)
  )
}

test "a burst is found though an uneven undelayed pulse crosses it" (seed: u16) {
  expect_crossed_burst(seed)
}

test "a burst is found though a remnant gives it a third of its ratio, or has a long tail" {
  expect_crossed_burst(each(6004, 1512))
}

test "a burst in eight or more channels is listed once as a burst, however bright" (seed: u16) {
  var rng = random.new(seed)
  axes = draw_band(edit rng, 48)
  count = pick(edit rng, [8, 9, 16, 24, 40, 48])
  (first, dm, width) = (rng.below(49 - count), 40.0 + 35.0 * rng.float(), 1 << rng.below(4))
  for height in [10.0, 30.0, 1e6] {
    spectra = spectra_with(axes, 300, seed, [Flash { first, count, start: 100, dm, width, height }])
    expect labels(searched(axes, spectra, filtering)) == [:burst]
  }
}

test "a wide burst that the filter hollows out is listed once, as a burst" {
  axes = band_of(16, is_rising: each(false, true))
  (first, count) = each((0, 16), (4, 9))
  wide = Flash { first, count, start: 200, dm: 28.0, width: each(32, 60), height: each(6.0, 1e6) }
  findings =
    searched(axes, spectra_with(axes, 800, 1, [wide]), Settings { ..filtering, max_dm: 220.0 })
  expect labels(findings) == [:burst]
}

test "two bursts on one swell are each listed" {
  axes = band_of(48)
  bursts = [100, each(130, 160)].map(start => Flash { ..faint, start, dm: 20.0, height: 2.0 })
  swell = Flash { first: 0, count: 48, start: 90, width: 110, height: each(3.0, 10.0) }
  expect labels(searched(axes, spectra_with(axes, 1000, 1, bursts + [swell]), filtering))
    == [:burst, :burst]
}

// Seed 12106 fails, with the burst lost, and so will any run that draws it. There `draw_common`
// gives a spike in every channel that overlaps the uneven one. README.md's limits of `--zero-dm`
// allow that: such a spike isn't removed while the uneven pulse is spared, and rarely the two
// together hide a burst that crosses them.
test "a bright spike in most of the band hides no burst that crosses it in the rest" (seed: u16) {
  var rng = random.new(seed)
  (axes, common) = (band_of(48), draw_common(edit rng, 600))
  (start, height) = (145 + rng.below(15), pick(edit rng, [30.0, 60.0, 400.0]))
  spike = Flash { first: 0, count: 36, start, width: 2 + rng.below(4), height }
  spectra = spectra_with(axes, 600, seed, [spike, Flash { ..faint, height: 2.0 }])
  findings =
    searched(axes, with_each(axes, spectra, (_, time, power) => power + common[time]), filtering)
  expect labels(findings) == [:interference, :burst]
  expect_faint_burst(findings)
}

test "a swell gives no candidate beside a bright dip that the filter spares" {
  dip = Flash { first: 0, count: 36, start: 130, width: 2, height: -400.0 }
  swell = Flash { first: 0, count: 48, start: 110, width: 40, height: 7.0 }
  axes = band_of(48)
  expect searched(axes, spectra_with(axes, 600, each(1..4), [dip, swell]), filtering).candidates
    .is_empty()
}

test "a bright, narrow burst is above every filtered spectrum, and a remnant isn't" {
  axes = band_of(48)
  spike = Flash { first: 0, count: 36, start: 100, width: 4, height: 12.0 }
  (flash, expected) = each((Flash { ..faint, height: 3.0 }, true), (spike, false))
  findings = searched(axes, spectra_with(axes, 400, 1, [flash]), filtering)
  peak = findings.candidates[0].peak
  covered = Coverage(findings.band)
  expect headroom.is_above_every_spectrum(Free { band: findings.band, covered }, peak) == expected
}
