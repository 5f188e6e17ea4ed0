// Whole searches in which samples are blanked.
import random
import ./dispersion
import ./fixtures { Flash, band_of, pick, spectra_by, spectra_with }
import ./mask { Blanking }
import ./recording { Axes }
import ./report { Report }
import ./search { Findings, Settings }
import ./searches { Hole, labels, searched, usual }

// This is for tests of the mask alone.
const brief = Settings { ..usual, max_dm: 0.0, max_width: 1, threshold: 1e6 }

// One to three holes that begin within `spread` samples of `start`.
fn draw_holes(edit rng: random.Rng, channels: Size, start: Size, spread: Size) -> List<Hole> {
  var holes = List<Hole>()
  for _ in 0..1 + rng.below(3) {
    count = pick(edit rng, [channels, channels, channels - 2, channels / 2, 4, 1])
    holes.push(Hole {
      first: rng.below(channels - count + 1),
      count,
      start: start + rng.below(spread),
      width: pick(edit rng, [1, 3, 10, 25]),
    })
  }

  holes
}

fn draw_spike(edit rng: random.Rng) -> Flash {
  count = pick(edit rng, [48, 48, 36, 20, 8])
  Flash {
    first: rng.below(49 - count),
    count,
    start: 150,
    width: pick(edit rng, [1, 3, 8, 20, 40]),
    height: pick(edit rng, [10.0, 30.0, 400.0]),
  }
}

test "an undelayed pulse is never a burst, however blanks cut it" (seed: u16) {
  var rng = random.new(seed)
  axes = band_of(48, is_rising: rng.below(2) == 0)
  spike = draw_spike(edit rng)
  holes = draw_holes(edit rng, 48, 130, 25 + spike.width)
  expect not labels(searched(axes, spectra_with(axes, 400, seed, [spike]), usual, holes))
    .has(:burst)
}

test "blanks that slant across a wide undelayed pulse don't give it a delay" {
  axes = band_of(48)
  spike = Flash { first: 0, count: 48, start: 150, width: 60, height: 30.0 }
  holes = List.filled_by(48, channel => channel).flat_map(channel => {
    early = Hole { first: channel, count: 1, start: 140, width: 10 + channel / 2 }
    [early, Hole { ..early, start: 186 + channel / 2, width: 30 }]
  })

  expect labels(searched(axes, spectra_with(axes, 800, 1, [spike]), usual, holes))
    == [:interference]
}

test "what --blank names makes no difference, and the report lists just that" (
  seed: u16,
  junk: [F32; 3],
) {
  var rng = random.new(seed)
  axes = band_of(48, is_rising: rng.below(2) == 0)
  burst = Flash { first: 0, count: 48, start: 100, dm: 60.0, width: 2, height: 3.0 }
  var spectra = spectra_with(axes, 300, seed, [burst, draw_spike(edit rng)])
  holes = draw_holes(edit rng, 48, 90, 100)
  settings = Settings { ..usual, blanking: Blanking { cleans: seed % 2 == 0 } }
  findings = searched(axes, spectra, settings, holes)
  for row in findings.band.rows {
    requested = row.blanks.stretches.filter(one => one.reason == :requested)
    for time in 0..300 {
      expect requested.any(one => one.start <= time < one.end)
        == holes.any(hole => hole.has(row.channel, time))
    }
  }

  for index in 0..48 * 300 {
    if holes.any(hole => hole.has(index % 48, index / 48)) {
      spectra.store_le32(4 * index, pick(edit rng, junk[..] + [0.0, F32.nan()]).bits())
    }
  }

  expect Report(searched(axes, spectra, settings, holes)) == Report(findings)
}

fn draw_burst(edit rng: random.Rng) -> Flash {
  Flash {
    first: 0,
    count: 48,
    start: 100,
    dm: 55.0 + 20.0 * rng.float(),
    width: pick(edit rng, [1, 2, 4, 12]),
    height: pick(edit rng, [5.0, 12.0, 50.0, 400.0]),
  }
}

test "a burst is listed once, however blanks cut it" (seed: u16) {
  var rng = random.new(seed)
  axes = band_of(48, is_rising: rng.below(2) == 0)
  burst = draw_burst(edit rng)
  holes = draw_holes(edit rng, 48, 85, 90)
  findings = searched(axes, spectra_with(axes, 400, seed, [burst]), usual, holes)
  expect labels(findings) == [:burst]
}

test "a burst in eight channels masks none, though a blank hides it in all but two" {
  axes = band_of(48, is_rising: each(false, true))
  burst = Flash { first: 20, count: 8, start: 100, dm: 140.0, width: each(1, 4), height: 30.0 }
  spectra = spectra_with(axes, 400, 1, [burst])

  // It's about three samples later in each channel, and crosses them from time 152 to 177.
  for start in 135..190 {
    findings = searched(axes, spectra, brief, [Hole { first: 0, count: 48, start, width: 14 }])
    expect findings.mask.all(reason => reason is none)
  }
}

// Noise beside it looks like the rest of a hidden pulse about once in 2,500 draws.
test "a lone spike is masked, whatever is blanked around it" (seed: u8) {
  var rng = random.new(seed)
  axes = band_of(48, is_rising: rng.below(2) == 0)
  spike = Flash { first: rng.below(48), count: 1, start: 150, height: pick(edit rng, [12.0, 99.0]) }
  holes = draw_holes(edit rng, 48, 120, 60).filter(hole => not hole.has(spike.first, spike.start))
  findings = searched(axes, spectra_with(axes, 400, seed, [spike]), brief, holes)
  expect findings.mask[spike.first] == :spiky
}

test "a wide burst in eight channels is listed once, though a blank cuts it or hides an edge" {
  axes = band_of(96, is_rising: each(false, true))
  burst = Flash { first: 44, count: 8, start: 50, dm: 180.0, width: 40, height: 20.0 }

  // It reaches those channels from time 120 to 133.
  (start, width) = each((125, 1), (115, 25), (135, 25), (140, 10), (160, 10))
  hole = Hole { first: 0, count: 96, start, width }
  spectra = spectra_with(axes, 640, 1, [burst])
  expect labels(searched(axes, spectra, Settings { ..usual, max_dm: 220.0 }, [hole])) == [:burst]
}

test "interference on both sides of a long blank doesn't swallow a burst in the other channels" {
  axes = band_of(48)
  jam = Flash { first: 0, count: 28, start: 100, width: 408, height: 30.0 }
  burst = Flash { first: 0, count: 48, start: 280, dm: 60.0, width: 2, height: 4.0 }
  hole = Hole { first: 0, count: 28, start: 104, width: 400 }
  findings = searched(axes, spectra_with(axes, 1200, 1, [jam, burst]), usual, [hole])
  expect labels(findings) == [:interference, :interference, :burst]
}

const cleaning = Settings { ..brief, blanking: Blanking { cleans: true } }

// Whether any sample of a flash is blanked as a spike.
fn is_taken(flash: Flash, findings: Findings) -> Bool {
  axes = findings.band.axes
  findings.band.rows.any(row => {
    delay = dispersion.delay_seconds(flash.dm, axes.mhz(row.channel), axes.top_mhz())
    start = flash.start + (1000.0 * delay).round().to_int_clamped(0, 1000)
    flash.first <= row.channel < flash.first + flash.count and row.blanks.stretches.any(one => {
      one.reason == :spike and one.start < start + flash.width and start < one.end
    })
  })
}

// Bright spikes in up to three channels each, which are 7 samples apart from `start` on.
fn draw_blips(edit rng: random.Rng, channels: Size, start: Size, count: Size) -> List<Flash> {
  var blips = List<Flash>()
  for index in 0..count {
    blips.push(Flash {
      first: rng.below(channels),
      count: 1 + rng.below(3),
      start: start + 7 * index,
      width: 1 + rng.below(3),
      height: pick(edit rng, [20.0, 60.0, 1e6]),
    })
  }

  blips
}

test "--clean takes the blips and never the burst, however bright either is" (seed: u16) {
  var rng = random.new(seed)
  axes = band_of(48, is_rising: rng.below(2) == 0)
  count = pick(edit rng, [8, 9, 16, 24, 48])
  burst = Flash {
    ..draw_burst(edit rng),
    first: rng.below(49 - count),
    count,
    height: pick(edit rng, [4.0, 6.0, 10.0, 30.0, 1e6]),
  }

  blips = draw_blips(edit rng, 48, 300, rng.below(20))
  findings = searched(axes, spectra_with(axes, 1200, seed, blips + [burst]), cleaning)
  expect findings.mask.all(reason => reason is none)
  expect not is_taken(burst, findings) and blips.all(blip => is_taken(blip, findings))
}

test "--clean leaves a wide spike to be listed as interference" {
  axes = band_of(128)
  wide = Flash { first: 30, count: each(40, 98), start: 100, height: 30.0 }
  spectra = spectra_with(axes, 600, 1, [wide, Flash { ..wide, count: 2, start: 300, height: 90.0 }])
  findings = searched(axes, spectra, Settings { ..usual, blanking: cleaning.blanking })
  expect labels(findings) == [:interference] and not is_taken(wide, findings)
}

test "--clean still masks dead and noisy channels whole, and keeps one with a NaN" {
  spectra = spectra_by(band_of(48), 600, 1, (channel, time, noise) => match channel {
    3 => 7.0
    4 => if time == 50 { 9.0 } else { 7.0 }
    20 | 21 => if time == 90 { 500.0 } else { 8.0 * noise }
    else => if time == 300 { F64.nan() } else { noise }
  })

  lines =
    Report(searched(band_of(48), spectra, cleaning)).as_table().lines().map(line => Text(line))
  expect lines[1] == "Masked     3-4 (dead), 20-21 (noisy)"
  expect lines[2] == "Blanked    44 samples (invalid)"
}

// An undelayed pulse that fades away from one channel, by a factor of e at `spread` channels from
// it. It does the same in time, `width` samples from its top, or else has a sharp rise and a tail.
data Swell { height: F64, channel: Int = 0, spread: F64, width: F64, has_tail: Bool = false }

fn Swell.spectra(self, axes: Axes, seed: Int) -> List<u8> {
  spectra_by(axes, 3000, seed, (channel, time, noise) => {
    age = F64(time - 1500) / @width
    fading = if not @has_tail { age * age } else if age >= 0.0 { age } else { return noise }
    noise + @height * (-(F64(channel - @channel) / @spread).powi(2) - fading).exp()
  })
}

const far_and_clean = Settings { ..usual, max_dm: 400.0, blanking: Blanking { cleans: true } }

test "what's left of a smooth undelayed pulse at the top of the band isn't a burst" {
  axes = Axes { ..band_of(128), step_mhz: -2.0 }
  (width, cleans, seed) = each((30.0, true, 2), (10.0, false, 8))
  spectra = Swell { height: 15.0, spread: 34.0, width }.spectra(axes, seed)
  settings = Settings { ..far_and_clean, blanking: Blanking { cleans } }
  expect not labels(searched(axes, spectra, settings)).has(:burst)
}

fn expect_no_strong_burst(seed: Int) {
  var rng = random.new(seed)
  axes = band_of(48, is_rising: rng.below(2) == 0)
  swell = Swell {
    height: pick(edit rng, [6.0, 15.0, 15.0, 100.0]),
    channel: pick(edit rng, [0, 47, rng.below(48)]),
    spread: pick(edit rng, [7.0, 13.0, 25.0]),
    width: pick(edit rng, [3.0, 10.0, 30.0]),
    has_tail: rng.below(4) == 0,
  }

  holes = if rng.below(2) == 0 { [] } else { draw_holes(edit rng, 48, 1470, 50) }
  first = rng.below(48)
  settings = Settings {
    ..usual,
    max_dm: 200.0,
    masked_channels: List.filled_by(pick(edit rng, [0, 0, 12]), at => (first + at) % 48),
    blanking: Blanking { cleans: rng.below(2) == 0 },
    zero_dm: rng.below(3) == 0,
  }

  for one in searched(axes, swell.spectra(axes, seed), settings, holes).candidates {
    expect one.label() == :interference or one.snr < 11.0
  }
}

test "an undelayed pulse of any shape is never a strong burst, whatever is masked or blanked" (
  seed: u16,
) {
  expect_no_strong_burst(seed)
}

test "the tail that a blank leaves of a smooth pulse doesn't seem to end later" {
  axes = band_of(32)
  swell = Swell { height: 10.0, channel: 17, spread: 8.0, width: 60.0 }
  hole = Hole { first: 18, count: 8, start: 1396, width: 136 }
  expect not labels(searched(axes, swell.spectra(axes, each(1..9)), usual, [hole])).has(:burst)
}

test "a burst of small delay in part of the band is still one, though a blank cuts it" (seed: u8) {
  axes = band_of(48)
  near = Flash { first: 12, count: 24, start: 150, dm: 40.0, width: 8, height: 2.0 }
  hole = Hole { first: 0, count: 48, start: 150 + seed % 40, width: 4 }
  expect labels(searched(axes, spectra_with(axes, 400, seed, [near]), usual, [hole])) == [:burst]
}

test "the little that three blanks leave of an undelayed pulse isn't a strong burst" {
  expect_no_strong_burst(each(471, 823, 4961))
}
