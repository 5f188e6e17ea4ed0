import random
import ./fixtures { band_filled_by, pick }

// `level` is given a channel, a time and a sample of standard noise, in standard deviations.
fn found_in(seed: Int, level: fn(Int, Int, F64) -> F64) -> List<LoudSpan> {
  var rng = random.new(seed)
  find(band_filled_by(1000, (channel, time) => {
    (64.0 * level(channel, time, rng.normal())).round().to_int_clamped(-32_767, 32_767)
  }))
}

fn expect_measured(seed: Int) {
  var rng = random.new(seed)
  (start, gain) = (rng.below(500), pick(edit rng, [3.0, 5.0]))
  end = start + pick(edit rng, [100, 500])
  gains = List.filled_by(1000, time => if start <= time < end { gain } else { 1.0 })
  var measured = List.filled(1000, 1.0)
  for one in found_in(seed, (_, time, noise) => gains[time] * noise) {
    measured[one.times.start..one.times.end].fill(F64(one.jitter) / F64(unit_jitter))
  }

  wrong = List
    .filled_by(1000, time => time)
    .filter(time => not (measured[time] / gains[time]).is_near(1.0, 0.25))

  // Beside a change, the median is just the highest or lowest of three blocks.
  expect wrong.size <= 2 * block_size
  expect wrong.count(time => measured[time] < gains[time] / 2.0) <= 4
  expect wrong.all(time => min((time - start).abs(), (time - end).abs()) <= 3 * block_size)
}

test "noise is measured to within a quarter, but for a few samples where it changes" (seed: u16) {
  expect_measured(seed)
}

test "the start of a recording isn't scaled with louder noise that soon follows" {
  expect_measured(100)
}

test "no burst is taken for louder noise, whatever its height, width and delay" (seed: u16) {
  var rng = random.new(seed)
  (height, width, sweep) = (2.0.powi(rng.below(10)), 1 + rng.below(64), rng.below(300))
  expect found_in(seed, (channel, time, noise) => {
    noise + if 0 <= time - 300 - sweep * channel / 31 < width { height } else { 0.0 }
  }).is_empty()
}

test "nor is power that's equal in every channel, however fast it changes" {
  expect found_in(1, (_, time, noise) => {
    noise + if 300 <= time < 600 { 20.0 * F64(time * time).sin() } else { 0.0 }
  }).is_empty()
}
