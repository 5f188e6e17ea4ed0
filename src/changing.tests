// Whole searches in which the noise stops or gets louder for a while.
import random
import ./fixtures { Flash, band_of, pick, spectra_with, with_each }
import ./mask { Blanking }
import ./recording { Axes }
import ./search { Settings }
import ./searches { Hole, labels, searched, usual }

// Its ratio is about 23.
const burst = Flash { first: 0, count: 32, start: 100, dm: 60.0, width: 4, height: 2.0 }

// Data that's lost after the burst, for most of 2,000 samples or just some.
fn draw_loss(edit rng: random.Rng) -> Hole {
  (count, step) = pick(edit rng, [(1, 1), (8, 1), (16, 2), (32, 1)])
  start = 300 + rng.below(500)
  Hole { first: 0, count, step, start, width: pick(edit rng, [start + 100, 1900, 2000]) - start }
}

test "filled samples leave the findings as they are when those are blanked" (seed: u16) {
  var rng = random.new(seed)
  (axes, loss) = (band_of(32, is_rising: rng.below(2) == 0), draw_loss(edit rng))
  (fill, is_rounded) = (pick(edit rng, [0.0, 0.0, 0.3, -2.0]), rng.below(2) == 0)
  spectra = with_each(axes, spectra_with(axes, 2000, seed, [burst]), (channel, time, power) => {
    own = 100.0 + 2.0 * if loss.has(channel, time) { fill } else { power }
    if is_rounded { own.round() } else { own }
  })

  zero_dm = rng.below(2) == 0
  settings = Settings { ..usual, zero_dm, blanking: Blanking { cleans: rng.below(2) == 0 } }
  filled = searched(axes, spectra, settings)
  blanked = searched(axes, spectra, settings, holes: [loss])
  expect labels(filled) == [:burst]
  expect filled.mask.all(reason => reason is none)
  expect filled.band.rows.all(row => row.blanks.is_empty())

  // A rounded sample beside the fill may have the same value, and is then left out with it.
  difference = (filled.candidates[0].snr - blanked.candidates[0].snr).abs()
  expect difference == 0 or (is_rounded and difference < 0.2)
}

test "a bright burst masks nothing, though most of the channels that it crosses are filled" {
  axes = band_of(32)
  bright = Flash { ..burst, start: 600, height: each(10.0, 100.0) }
  spectra = with_each(axes, spectra_with(axes, 1000, 1, [bright]), (channel, time, power) => {
    if time >= 500 and channel % 2 == 1 { 0.0 } else { power }
  })

  findings = searched(axes, spectra)
  expect labels(findings) == [:burst] and findings.mask.all(reason => reason is none)
}

test "a wide burst that saturates isn't taken for a fill" {
  (axes, top) = (band_of(32), each(1.0, 3.0, 15.0))
  wide = Flash { ..burst, dm: 200.0, width: 60, height: 50.0 }
  spectra = with_each(axes, spectra_with(axes, 2000, 1, [wide]), (_, _, power) => {
    (power + top / 2.0).round().clamp(0.0, top)
  })

  expect labels(searched(axes, spectra, Settings { ..usual, max_dm: 220.0 })) == [:burst]
}

test "a tenth of a second of five times the power, or a second of louder noise, gives no burst" {
  (end, gain, rise, zero_dm) = each((600, 5.0, 400.0, true), (1500, 3.0, 0.0, false))
  axes = band_of(128)
  spectra = with_each(axes, spectra_with(axes, 5000, 1, []), (_, time, power) => {
    if 500 <= time < end { rise + gain * power } else { power }
  })

  expect not labels(searched(axes, spectra, Settings { ..usual, zero_dm })).has(:burst)
}

// Noise that's louder across the band from `start` until `end`, on a level that may rise with it.
data Roar { start: Size, end: Size, gain: F64, rise: F64 }

// It's after the burst, and lasts from 100 samples to most of 2,000.
fn draw_roar(edit rng: random.Rng) -> Roar {
  (start, gain) = (300 + rng.below(300), pick(edit rng, [1.5, 2.0, 3.0, 5.0]))
  Roar {
    start,
    end: min(start + pick(edit rng, [100, 150, 400, 1000, 2000]), 2000),
    gain,
    rise: pick(edit rng, [0.0, 100.0 * (gain - 1.0)]),
  }
}

fn Roar.applied(self, axes: Axes, take spectra: List<u8>) -> List<u8> {
  with_each(axes, spectra, (_, time, power) => {
    if @start <= time < @end { @rise + @gain * power } else { power }
  })
}

test "louder noise gives no burst, and one at another time keeps its ratio" (seed: u16) {
  var rng = random.new(seed)
  (axes, roar) = (band_of(32, is_rising: rng.below(2) == 0), draw_roar(edit rng))
  settings = Settings { ..usual, zero_dm: rng.below(2) == 0 }
  spectra = spectra_with(axes, 2000, seed, [burst])
  steady = searched(axes, spectra, settings).candidates[0]
  findings = searched(axes, roar.applied(axes, spectra), settings)
  bursts = findings.candidates.filter(one => one.label() == :burst)
  expect bursts.size == 1

  // The noise is measured from fewer samples, and a loud swing may get a channel masked.
  expect (bursts[0].snr - steady.snr).abs() < 2.0
}

test "a burst that stands well above louder noise is listed once, as a burst" (seed: u16) {
  var rng = random.new(seed)
  axes = band_of(32, is_rising: rng.below(2) == 0)
  roar = Roar { ..draw_roar(edit rng), rise: 0.0 }

  // It may be inside the louder noise, or cross either end of it.
  start = min(roar.start - 60 + rng.below(roar.end - roar.start + 60), 1900)
  spectra = spectra_with(axes, 2000, seed, [Flash { ..burst, start }])
  findings =
    searched(axes, roar.applied(axes, spectra), Settings { ..usual, zero_dm: seed % 2 == 0 })
  bursts = findings.candidates.filter(one => one.label() == :burst)
  expect bursts.size == 1 and findings.band.dm(bursts[0].peak.sweep).is_near(burst.dm, 8.0)
}
