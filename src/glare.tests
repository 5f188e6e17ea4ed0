import random
import ./fixtures { Flash, band_of, pick, recording_of, spectra_with }
import ./mask

fn flares_of(flashes: [Flash], seed: Int = 1) -> List<Flare> {
  axes = band_of(32, is_rising: seed % 2 == 0)
  spectra = spectra_with(axes, 600, seed, flashes)
  recording = recording_of(axes, spectra)
  channels = List.filled_by(32, number => mask.inspect(recording.power(number), 2048))
  Glare(Band.of(axes, channels) else panic("no channel is masked"), [1, 2, 4, 8, 16]).flares
}

test "an undelayed pulse is a flare from a ratio of 100" {
  spike = Flash { first: 0, count: 32, start: 100, width: 2, height: 14.0 }
  expect flares_of([spike]).map(flare => (flare.peak.start, flare.peak.width)) == [(100, 2)]
  expect flares_of([Flash { ..spike, height: 11.0 }]).is_empty()
}

test "a flare leaves out the part of the band that it isn't in" {
  flares = flares_of([Flash { first: 0, count: 16, start: 100, width: 40, height: 30.0 }])
  expect flares.size == 1
  for part, span in flares[0].parts {
    expect if part < 8 { span.start < 100 and span.end > 140 } else { span.start == span.end }
  }
}

test "no burst or train of bursts is a flare, however bright" (seed: u16) {
  var rng = random.new(seed)
  count = pick(edit rng, [8, 16, 32])
  burst = Flash {
    first: rng.below(33 - count),
    count,
    start: 50,
    dm: pick(edit rng, [10.0, 40.0, 250.0]) * (1.0 + rng.float()),
    width: pick(edit rng, [1, 3, 8]),
    height: pick(edit rng, [50.0, 1e6]),
  }

  // A train that's a whole period later in the next channel would really be undelayed there.
  period = if burst.dm < 100.0 { 20 } else { 70 }
  flashes =
    List.filled_by(pick(edit rng, [1, 4]), index => Flash { ..burst, start: period * index })
  expect flares_of(flashes, seed).is_empty()
}
