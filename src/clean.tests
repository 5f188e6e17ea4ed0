import random
import ./blank { no_blanks }
import ./fixtures { blanks_at, pick }

fn described(channel: Channel) -> Text {
  match channel {
    :masked(reason) => "masked {reason.name}"
    :kept(own) =>
      own.blanks.stretches.map(one => "{one.start}..{one.end} {one.reason.name}").join(", ")
  }
}

// The noise is exactly 1. Each of `changes` gives a start, an end and the power between them.
fn cleaned(level: F64, changes: [(Int, Int, F64)], requested: [(Int, Int)] = []) -> Text {
  power = List.filled_by(512, time => {
    changes.first_where(((start, end, _)) => start <= time < end)?.2
      else (level + F64(time % 2 * 2 - 1))
  })

  described(inspect(power, 2048, blanks_at(requested, 512)))
}

test "samples that aren't finite are blanked, unless they are already" {
  bad = each(F64.nan(), F64.infinity(), -F64.infinity())
  expect cleaned(9.0, [(0, 2, bad), (98, 104, bad)], [(100, 102)])
    == "0..2 invalid, 98..100 invalid, 100..102 requested, 102..104 invalid"
}

test "sixteen zeros in a row are a dropout, at any level" {
  level = each(-9.0, 0.0, 3.0)
  expect cleaned(level, [(20, 35, 0.0), (100, 116, each(0.0, -0.0))]) == "100..116 dropout"
}

test "zeros that are blanked already don't make a run any longer" {
  expect cleaned(3.0, [(100, 124, 0.0)], [(110, 114)]) == "110..114 requested"
}

test "fewer zeros are a dropout just if they're over 6 standard deviations down" {
  expect cleaned(6.1, [(100, 102, 0.0)]) == "100..102 dropout"
  expect cleaned(each(6.0, -30.0), [(100, 102, 0.0)]) == ""
}

test "zeros are a dropout though they're so frequent that they'd raise the noise" {
  zeros = List.filled_by(32, index => (16 * index, 16 * index + 4, 0.0))
  expect cleaned(8.0, zeros) == zeros.map(((start, end, _)) => "{start}..{end} dropout").join(", ")
}

test "a zero is judged by the baseline at its own time" {
  var power = List.filled_by(1024, time => F64(time) / 100.0 + F64(time % 2 * 2) + 1.0)
  for time in [100, 101, 900, 901] { power[time] = 0.0 }
  expect described(inspect(power, 256, no_blanks)) == "900..902 dropout"
}

test "zeros that are part of coarsely rounded noise aren't blanked" (seed: u8) {
  var rng = random.new(seed)
  (level, noise, top) = pick(edit rng, [(0.7, 1.0, 1.0), (1.5, 1.0, 3.0), (0.8, 0.3, 15.0)])
  power = List.filled_by(512, _ => (level + noise * rng.normal()).round().clamp(0.0, top))
  expect described(inspect(power, 2048, no_blanks)) == ""
}

test "a channel is masked if what's left of it is too little, or flat" {
  expect cleaned(9.0, [(31, 512, each(0.0, F64.nan()))]) == "masked blanked"
  expect cleaned(9.0, [(32, 512, 0.0)]) == "32..512 dropout"
  expect cleaned(9.0, [(100, 102, 0.0), (0, 512, 9.0)]) == "masked dead"
}
