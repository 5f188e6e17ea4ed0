// Whole searches in which each burst has to be listed just once.
import random
import ./band { Band }
import ./candidate { Candidate }
import ./dispersion
import ./fixtures { Flash, band_of, pick, spectra_by, spectra_with }
import ./search { Settings }
import ./searches { labels, searched, usual }

const far = Settings { ..usual, max_dm: 330.0 }

// Whether this candidate is a burst whose window overlaps a flash, halfway down the band.
fn is_at(one: Candidate, flash: Flash, band: Band) -> Bool {
  row = band.rows[band.rows.size / 2]
  delay = dispersion.delay_seconds(flash.dm, band.axes.mhz(row.channel), band.axes.top_mhz())
  late = F64(one.peak.start + row.delay(one.peak.sweep) - flash.start) - 1000.0 * delay
  one.label() == :burst and -F64(one.peak.width) < late < F64(flash.width)
}

fn expect_both(seed: Int) {
  var rng = random.new(seed)
  axes = band_of(64, is_rising: rng.below(2) == 0)
  (width, other_width) = (8 + rng.below(41), 4 + rng.below(29))
  gap = max((max(width, other_width) + 1) / 2, 4) + pick(edit rng, [0, 0, 2, 10])

  // Their ratios are 120 and 30, so they aren't strongest as one wide pulse.
  height = 15.0 / F64(width).sqrt()
  bright = Flash { first: 0, count: 64, start: 300, dm: 300.0, width, height }
  start = pick(edit rng, [300 + width + gap, 300 - gap - other_width])
  faint = Flash { ..bright, start, width: other_width, height: 3.75 / F64(other_width).sqrt() }
  spectra = spectra_with(axes, 1500, seed, [bright, faint])
  findings = searched(axes, spectra, Settings { ..far, zero_dm: rng.below(3) == 0 })
  expect findings.candidates.size == 2
  expect is_at(findings.candidates[0], bright, findings.band)
  expect is_at(findings.candidates[1], faint, findings.band)
}

test "two bursts are each listed if noise parts them by half of the wider one's width" (seed: u16) {
  expect_both(seed)
}

test "the short edge that a burst's window leaves out isn't another burst" {
  expect_both(each(170, 340))
}

// A bright burst that's flat, or has a scattering tail, or rises and falls smoothly.
fn expect_once(seed: Int) {
  var rng = random.new(seed)
  axes = band_of(64, is_rising: rng.below(2) == 0)
  (kind, dm, width) = (rng.below(3), 100.0 + 220.0 * rng.float(), 5.0 + 20.0 * rng.float())
  height = pick(edit rng, [5.0, 20.0, 80.0])
  spectra = spectra_by(axes, 2000, seed, (channel, time, noise) => {
    delay = dispersion.delay_seconds(dm, axes.mhz(channel), axes.top_mhz())
    age = (F64(time - 300) - 1000.0 * delay) / width
    noise
      + height * match kind {
        0 => F64(Int(0.0 <= age < 2.0))
        1 => if age >= 0.0 { (-age).exp() } else { 0.0 }
        else => (-age * age).exp()
      }
  })

  findings = searched(axes, spectra, Settings { ..far, zero_dm: rng.below(4) > 0 })
  expect labels(findings) == [:burst]
}

test "a bright burst of any shape is listed once, with or without the filter" (seed: u16) {
  expect_once(seed)
}

test "power that stays on in a few channels after a burst isn't its tail, and hides no other" {
  axes = band_of(64)
  bright = Flash { first: 0, count: 64, start: 300, dm: 300.0, width: 8, height: 20.0 }
  lasting = Flash { ..bright, first: 60, count: 4, width: 250, height: 3.0 }
  later = Flash { ..bright, start: 500, height: 3.0 }
  spectra = spectra_with(axes, 3000, 1, [bright, lasting, later])
  findings = searched(axes, spectra, Settings { ..far, zero_dm: true })
  expect [bright, later].all(
    flash => findings.candidates.any(one => is_at(one, flash, findings.band))
  )
}
