import random
import ./blank { no_blanks }
import ./fixtures { Flash, blanks_at, pick, small_band, small_recording, spectra_by, spectra_with }
import ./mask { Blanking }

fn described(channel: Channel) -> Text {
  match channel {
    :masked(reason) => "masked {reason.name}"
    :kept(own) =>
      own.blanks.stretches.map(one => "{one.start}..{one.end} {one.reason.name}").join(", ")
  }
}

// The noise is exactly 1. Each of `changes` gives a start, an end and the power between them.
fn cleaned(level: F64, changes: [(Int, Int, F64)], requested: [(Int, Int)] = []) -> Text {
  power = List.filled_by(512, time => {
    changes.first_where(((start, end, _)) => start <= time < end)?.2
      else (level + F64(time % 2 * 2 - 1))
  })

  described(inspect(power, 2048, blanks_at(requested, 512)))
}

test "samples that aren't finite are blanked, unless they are already" {
  bad = each(F64.nan(), F64.infinity(), -F64.infinity())
  expect cleaned(9.0, [(0, 2, bad), (98, 104, bad)], [(100, 102)])
    == "0..2 invalid, 98..100 invalid, 100..102 requested, 102..104 invalid"
}

test "sixteen zeros in a row are a dropout, at any level" {
  level = each(-9.0, 0.0, 3.0)
  expect cleaned(level, [(20, 35, 0.0), (100, 116, each(0.0, -0.0))]) == "100..116 dropout"
}

test "zeros that are blanked already don't make a run any longer" {
  expect cleaned(3.0, [(100, 124, 0.0)], [(110, 114)]) == "110..114 requested"
}

test "fewer zeros are a dropout just if they're over 6 standard deviations down" {
  expect cleaned(6.1, [(100, 102, 0.0)]) == "100..102 dropout"
  expect cleaned(each(6.0, -30.0), [(100, 102, 0.0)]) == ""
}

test "zeros are a dropout though they're so frequent that they'd raise the noise" {
  zeros = List.filled_by(32, index => (16 * index, 16 * index + 4, 0.0))
  expect cleaned(8.0, zeros) == zeros.map(((start, end, _)) => "{start}..{end} dropout").join(", ")
}

test "a zero is judged by the baseline at its own time" {
  var power = List.filled_by(1024, time => F64(time) / 100.0 + F64(time % 2 * 2) + 1.0)
  for time in [100, 101, 900, 901] { power[time] = 0.0 }
  expect described(inspect(power, 256, no_blanks)) == "900..902 dropout"
}

test "zeros that are part of coarsely rounded noise aren't blanked" (seed: u8) {
  var rng = random.new(seed)
  (level, noise, top) = pick(edit rng, [(0.7, 1.0, 1.0), (1.5, 1.0, 3.0), (0.8, 0.3, 15.0)])
  power = List.filled_by(512, _ => (level + noise * rng.normal()).round().clamp(0.0, top))
  expect described(inspect(power, 2048, no_blanks)) == ""
}

test "a channel is masked if what's left of it is too little, or flat" {
  expect cleaned(9.0, [(31, 512, each(0.0, F64.nan()))]) == "masked blanked"
  expect cleaned(9.0, [(32, 512, 0.0)]) == "32..512 dropout"
  expect cleaned(9.0, [(100, 102, 0.0), (0, 512, 9.0)]) == "masked dead"
}

// The noise is exactly 1, and each change adds a height at one time of channel 9.
fn despiked(changes: [(Int, F64)], length: Size = 1024) -> Text {
  spectra = spectra_by(small_band, length, 1, (channel, time, _) => {
    added = if channel == 9 { changes.first_where(((at, _)) => at == time)?.1 } else { none }
    50.0 + (added else F64(time % 2 * 2 - 1))
  })

  channels = mask.apply(small_recording(spectra), [], 2048, Blanking { cleans: true })
  expect channels.count(channel => described(channel) != "") <= 1
  described(channels[9])
}

test "a spike extends until 16 samples in a row are quiet, and takes one of them" {
  height = each(30.0, -30.0, 1e6)
  expect despiked([(100, height)]) == "99..102 spike"
  expect despiked([(100, height), (116, 3.5), (84, -3.5)]) == "83..118 spike"
  expect despiked([(0, height), (1023, height)]) == "0..2 spike, 1022..1024 spike"
}

test "spikes are blanked until no swing would get the channel masked" {
  expect despiked([(100, 30.0), (117, 8.0), (300, -5.0), (400, -2.5), (500, -1.9)])
    == "99..102 spike, 116..119 spike, 299..302 spike, 399..402 spike"
}

test "a spike that's bright enough to move a short recording's baseline costs no more" {
  expect despiked([(20, each(100.0, 1e6))], each(48, 200)) == "19..22 spike"
}

test "a spike leaves an earlier reason alone, and may cost a short channel its last samples" {
  expect despiked([(100, 30.0), (101, F64.nan()), (102, 5.0)])
    == "99..101 spike, 101..102 invalid, 102..104 spike"
  expect despiked([(20, 100.0)], 34) == "masked blanked"
}

test "a channel's many faint spikes are blanked, and its burst isn't" {
  burst = Flash {
    first: 5,
    count: 8,
    start: 4000,
    dm: 60.0,
    width: 2,
    height: each(7.0, 13.0, 99.0),
  }

  blips = List.filled_by(12, index => {
    Flash {
      first: 9,
      count: 1,
      start: 100 + 300 * index,
      height: if index < 6 { 12.0 } else { 60.0 },
    }
  })

  spectra = spectra_with(small_band, 4200, 1, [burst] + blips)
  channels = mask.apply(small_recording(spectra), [], 2048, Blanking { cleans: true })
  own = channels[9].signal() else panic("the channel is masked")
  expect own.blanks.stretches.size == 12 and blips.all(blip => own.blanks.has(blip.start))
}
