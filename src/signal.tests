import random
import ./fixtures { blanks_at, draw_blanks, pick }

fn alternating(time: Int) -> F64 {
  if time % 2 == 0 { 1.0 } else { -1.0 }
}

test "gain, offset and steady drift are all removed" {
  (gain, offset, drift) = (each(0.001, 50.0), each(0.0, 1e4), each(0.0, -0.3))
  power = List.filled_by(400, time => offset + drift * F64(time) + gain * alternating(time))
  signal = Signal.of(power, 100) else panic("the channel isn't flat")
  expect signal.noise.is_near(gain, gain / 1000.0)
  expect signal.levels == List.filled_by(400, time => i16(if time % 2 == 0 { 64 } else { -64 }))
}

test "the peak is the largest swing either way" {
  var power = List.filled(144, 0.0)
  power[7] = each(5.0, -5.0)
  signal = Signal.of(power, 1000) else panic("the channel isn't flat")
  expect signal.peak.is_near(12.0, 1e-9)
}

test "a flat channel has no signal" {
  expect Signal.of(List.filled(each(0, 1, 333), F64(F32(each(0.0, 0.1, 3e38)))), 100) is none
}

test "a bright pulse changes neither the baseline nor the noise" {
  power =
    List.filled_by(2048, time => alternating(time) + if 1100 <= time < 1250 { 30.0 } else { 0.0 })
  signal = Signal.of(power, 1024) else panic("the channel isn't flat")
  expect (signal.noise, signal.peak) == (1.0, 31.0)
  expect (signal.levels[0], signal.levels[1100], signal.levels[2047]) == (64, 31 * 64, -64)
}

test "one unusual stretch before a wide pulse isn't counted over and over" {
  power = List.filled_by(2048, time => {
    if 1024 <= time < 1424 { return 100.0 }
    alternating(time) * if 1008 <= time < 1024 { 1.4 } else { 1.0 }
  })

  signal = Signal.of(power, 2048) else panic("the channel isn't flat")
  expect signal.noise.is_near(1.0, 0.01)
}

test "the levels between bright pulses or dips are as if there were none" (seed: u16) {
  var rng = random.new(seed)
  length = pick(edit rng, [1000, 3000, 7000])
  clean = List.filled_by(length, time => 100.0 + F64(time) / 4000.0 + rng.normal())
  height = pick(edit rng, [15.0, 100.0, 1e6, -100.0])
  width = pick(edit rng, [1, 4, 20])
  period = 10 * (width + 16) + rng.below(200)
  count = pick(edit rng, [3, 6, length])
  first = rng.below(length / 2)

  var pulsed = copy clean
  for time in first..min(first + count * period, length) {
    if (time - first) % period < width { pulsed[time] += height }
  }

  (some(expected), some(found)) =
    (Signal.of(clean, 2048), Signal.of(pulsed, 2048)) else panic("the channel isn't flat")
  expect (found.noise / expected.noise).is_near(1.0, 0.05)

  var shift = 0
  for time in 0..length {
    if pulsed[time] == clean[time] { shift += Int(found.levels[time]) - expected.levels[time] }
  }

  expect (F64(shift) / F64(length * levels_per_sigma)).abs() < 0.1
}

test "skewed or coarse noise isn't taken for a fast train" (seed: u16) {
  var rng = random.new(seed)
  (is_skewed, scale) = (seed % 2 == 0, pick(edit rng, [0.25, 0.3, 0.5]))
  offset = rng.float()
  power = List.filled_by(2048, _ => {
    if is_skewed { -(1.0 - rng.float()).ln() } else { (offset + scale * rng.normal()).round() }
  })

  signal = Signal.of(power, 2048) else panic("the channel isn't flat")
  expect signal.noise > 0.85 * signal.gross
}

test "a blanked sample has a level of 0, and what it held makes no difference" (
  seed: u16,
  junk: F64,
) {
  var rng = random.new(seed)
  length = pick(edit rng, [40, 200, 1000])
  blanks = draw_blanks(edit rng, length)
  power = List.filled_by(length, _ => 50.0 + rng.normal())
  spoiled = List.filled_by(length, time => if blanks.has(time) { junk } else { power[time] })
  signal = Signal.of(power, 128, blanks)
  expect Signal.of(spoiled, 128, blanks) == signal

  own = signal else return
  for time, level in own.levels { expect level == 0 or not blanks.has(time) }
}

test "steady drift is removed on both sides of a blank, whatever its length" {
  (start, end) = each((0, 64), (500, 502), (384, 512), (256, 1408), (64, 1792), (1024, 2048))
  power = List.filled_by(2048, time => 0.01 * F64(time) + alternating(time))
  blanks = blanks_at([(start, end)], 2048)
  signal = Signal.of(power, 512, blanks) else panic("the channel isn't flat")
  for time, level in signal.levels {
    expect blanks.has(time) or F64(level).is_near(64.0 * alternating(time), 2.0)
    expect blanks.has(time) or signal.baseline.at(time).is_near(0.01 * F64(time), 0.04)
  }
}

test "the baseline may jump during a long blank" {
  power = List.filled_by(3072, time => alternating(time) + if time < 1500 { 0.0 } else { 40.0 })
  signal =
    Signal.of(power, 512, blanks_at([(1024, 2048)], 3072)) else panic("the channel isn't flat")
  expect (signal.noise, signal.peak) == (1.0, 1.0)
}

test "a few samples that are far from the rest get no wild baseline" (seed: u8) {
  var rng = random.new(seed)
  power = List.filled_by(20_000, _ => rng.normal())
  blanks = blanks_at([(1 + seed % 40, 19_000)], 20_000)
  signal = Signal.of(power, 256, blanks) else panic("the channel isn't flat")
  expect signal.baseline.at(0).abs() < 1.0
}

test "a low run ends at the first sample that's blanked or isn't clearly low" (seed: u16) {
  var rng = random.new(seed)
  power = List.filled_by(700, _ => rng.normal())
  signal = Signal.of(power, 2048, draw_blanks(edit rng, 700)) else return
  (from, direction, height) =
    (rng.below(800) - 50, pick(edit rng, [1, -1]), 4.0 * rng.float() + 0.1)
  run = signal.low_run(from, direction, 600, height)
  for passed in 0..run {
    expect signal.known_height(from + direction * passed) is some(own) and own <= height
  }

  expect run == 600 or (signal.known_height(from + direction * run) else height) > height - 0.05
}
