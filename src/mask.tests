import random
import ./dispersion
import ./fixtures {
  Flash, band_of, pick, recording_of, set_sample, small_band, small_recording, spectra_by,
  spectra_of, spectra_with,
}
import ./recording { Axes }
import ./synthetic { Pulse, Scene }

const quiet = Scene { axes: small_band, length: 300 }

fn masked_in(spectra: [u8], requested: [Int] = []) -> Text {
  var listed = List<Text>()
  for number, channel in apply(small_recording(spectra), requested, 1000) {
    if channel is :masked(reason) { listed.push("{number} {reason.name}") }
  }

  listed.join(", ")
}

test "plain noise isn't masked" (seed: u8) {
  expect masked_in(spectra_of(Scene { ..quiet, seed })) == ""
}

test "each kind of bad channel is masked, with its reason" {
  var spectra = spectra_of(Scene { ..quiet, noisy_channels: [0, 1, 20] })
  set_sample(edit spectra, 5, 17, each(F64.nan(), F64.infinity()))
  for time in 0..quiet.length { set_sample(edit spectra, 9, time, 3.0) }
  set_sample(edit spectra, 31, 299, 115.0)
  expect masked_in(spectra, [20]) == "0 noisy, 1 noisy, 5 invalid, 9 dead, 20 requested, 31 spiky"
}

test "a bright pulse doesn't mask the channels that it crosses" {
  pulse = Pulse {
    seconds: 0.05,
    dm: each(0.0, 100.0),
    snr: each(50.0, 5000.0),
    width_ms: each(1.0, 8.0),
  }

  expect masked_in(spectra_of(Scene { ..quiet, pulses: [pulse] })) == ""
}

test "gain that slopes across the band masks nothing" {
  flat = spectra_of(quiet)
  var sloped = copy flat
  for channel in 0..32 {
    for time, power in small_recording(flat).power(channel) {
      set_sample(edit sloped, channel, time, power * (1.0 + F64(channel) / 10.0))
    }
  }

  expect masked_in(sloped) == ""
}

test "of the last two channels, the louder can still be masked" {
  all_but_two = List.filled_by(30, channel => channel)
  spectra = spectra_of(Scene { ..quiet, noisy_channels: [31] })
  expect masked_in(spectra, all_but_two).ends_with("29 requested, 31 noisy")
}

type Gain = flat | linear | exponential | rolled_off

fn Gain.across(self, count: Size) -> List<F64> {
  List.filled_by(count, channel => {
    position = F64(channel) / F64(count - 1)
    match self {
      :flat => 1.0
      :linear => 10.0 - 9.0 * position
      :exponential => 10.0.pow(position)
      :rolled_off => min(0.1 + 9.0 * min(position, 1.0 - position), 1.0)
    }
  })
}

// Each channel's noise is its gain times its factor. Only those with a factor above 2 are noisy.
fn expect_noisy(gain: Gain, factors: [F64], seed: Int = 1, requested: [Int] = []) {
  (axes, gains) = (band_of(factors.size), gain.across(factors.size))
  spectra =
    spectra_by(axes, 400, seed, (channel, _, noise) => gains[channel] * factors[channel] * noise)
  for number, channel in apply(recording_of(axes, spectra), requested, 2048) {
    expected: Reason? = if requested.has(number) {
      :requested
    } else if factors[number] > 2.0 {
      :noisy
    } else {
      none
    }

    expect (number, channel.reason()) == (number, expected)
  }
}

// Draws up to four blocks that fill at most a third of the band, and often just that. They're often
// at an edge, or one channel apart.
fn draw_blocks(edit rng: random.Rng, count: Size) -> List<Bool> {
  var loud = count / 3, calm = count - loud, in_block = List<Bool>()
  for _ in 0..4 {
    any_gap = rng.below(calm + 1)
    gap = pick(edit rng, [0, min(1, calm), any_gap])
    any_width = rng.below(loud + 1)
    width = pick(edit rng, [loud, any_width, any_width])
    in_block.grow_by(gap, false)
    in_block.grow_by(width, true)
    calm -= gap
    loud -= width
  }

  in_block.grow_to(count, false)
  if rng.below(2) == 0 { in_block.reverse() }
  in_block
}

test "blocks of four or more times the noise are masked, and nothing else" (seed: u16) {
  var rng = random.new(seed), factors = List<F64>()
  count = pick(edit rng, [3, 7, 32, 64, 100, 256])
  raggedness = pick(edit rng, [1.0, 20.0])
  for is_loud in draw_blocks(edit rng, count) {
    factors.push(if is_loud { 4.0 * raggedness.pow(rng.float()) } else { 1.0 })
  }

  expect_noisy(:flat, factors, seed)
}

test "under uneven gain, the same channels are kept whether blocks are found or listed" (
  seed: u16,
) {
  var rng = random.new(seed)
  gain = pick(edit rng, [Gain.linear, :exponential, :rolled_off])
  count = pick(edit rng, [96, 256])
  in_block = draw_blocks(edit rng, count)
  gains = gain.across(count)
  loud = 4.0 * (gains.max() else panic("there are channels"))
  factors =
    List.filled_by(count, channel => if in_block[channel] { loud / gains[channel] } else { 1.0 })
  expect_noisy(gain, factors, seed)
  expect_noisy(
    gain,
    factors,
    seed,
    List.filled_by(count, channel => channel).filter(channel => in_block[channel]),
  )
}

test "a block is masked where the gain is low, though most of the band is as loud" {
  factors = List.filled_by(96, channel => if channel < 32 { 4.0 } else { 1.0 })
  expect_noisy(:exponential, factors)
  expect_noisy(:linear, factors.reversed())
}

test "a lone channel with over twice the noise is masked, even near a block" {
  var factors = List.filled_by(128, channel => if 10 <= channel < 50 { 8.0 } else { 1.0 })
  factors[each(5, 100)] = 2.4
  expect_noisy(:flat, factors)
}

test "weak channels don't make a block of the ordinary ones beside them" {
  var factors = List.filled_by(256, channel => if 150 <= channel < 190 { 8.0 } else { 1.0 })
  (start, end, step) = each((60, 61, 1), (40, 50, 1), (0, 256, 16))
  for channel in start..end {
    if channel % step == 0 and factors[channel] == 1.0 { factors[channel] = 0.1 }
  }

  expect_noisy(each(Gain.flat, :rolled_off), factors)
}

test "the gain's change across a wide gap isn't a block's edge" {
  expect_noisy(
    each(Gain.all),
    List.filled(128, 1.0),
    requested: List.filled_by(80, index => 20 + index),
  )
}

test "uneven gain alone masks nothing, even in 64 channels" (seed: u16) {
  expect_noisy(Gain.all[seed % 4], List.filled(64, 1.0), seed)
}

test "the top of a slope is kept though its noise is measured a little high" {
  var factors = List.filled(each(64, 72, 96), 1.0)
  factors[factors.size - 1] = 1.18
  expect_noisy(:exponential, factors)
}

const partial = Flash { first: 10, count: 8, start: 50, dm: 60.0, width: 2, height: 30.0 }

fn masked_by(flashes: [Flash], requested: [Int] = []) -> Text {
  masked_in(spectra_with(small_band, 300, 1, flashes), requested)
}

test "a burst is kept though some of its eight channels are listed" {
  expect masked_by([partial], [11, 14, 15]) == "11 requested, 14 requested, 15 requested"
}

test "a burst is kept though its delay is far less than its width" {
  expect masked_by([Flash { ..partial, dm: 10.0, width: each(8, 32) }]) == ""
}

test "a burst is kept though another outshines it in most of its channels" {
  expect masked_by([partial, Flash { ..partial, first: 11, start: 150, height: 90.0 }]) == ""
}

test "a burst is kept though a spike crosses the whole band" {
  expect masked_by([partial, Flash { first: 0, count: 32, start: each(60..85), height: 8.0 }]) == ""
}

test "a lone spike is masked, beside a burst or among its channels" {
  channel = each(9, 13, 30)
  spike = Flash { first: channel, count: 1, start: 200, height: each(60.0, -60.0) }
  expect masked_by([partial, spike]) == "{channel} spiky"
}

test "spikes in adjacent channels are masked unless they're later at lower frequencies" {
  times = each([40, 210, 95, 260, 12, 170, 130, 66], [90, 87, 84, 81, 78, 75, 72, 69], [90; 8])
  spikes = List.filled_by(8, index => Flash {
    first: 10 + index,
    count: 1,
    start: times[index],
    height: 30.0,
  })

  expect masked_by(spikes) == spikes.map(spike => "{spike.first} spiky").join(", ")
}

test "an undelayed spike is masked whole if it's in up to half of the band" {
  (axes, count) = (band_of(128), each(40, 64, 65))
  spectra = spectra_with(axes, 300, 1, [Flash { first: 30, count, start: 100, height: 8.0 }])
  for number, channel in apply(recording_of(axes, spectra), [], 2048) {
    expect (channel is :masked(:spiky)) == (count <= 64 and 30 <= number < 30 + count)
  }
}

test "a wide spike that's too strong to be mistaken for a burst costs no channels" {
  axes = band_of(128)
  spectra = spectra_with(axes, 300, 1, [Flash { first: 30, count: 40, start: 100, height: 30.0 }])
  expect apply(recording_of(axes, spectra), [], 2048).all(channel => channel is :kept(_))
}

test "in a short recording, a bright burst isn't taken for noise" (seed: u16) {
  var rng = random.new(seed)
  length = 64 + rng.below(192)
  burst = Flash { ..partial, start: rng.below(length - 50), width: 1 + rng.below(8) }
  for height in [10.0, 30.0, 1e6] {
    expect masked_in(spectra_with(small_band, length, seed, [Flash { ..burst, height }])) == ""
  }
}

test "a short recording's noisy and spiky channels are masked, and its burst's aren't" {
  var spectra = spectra_with(small_band, 200, 1, [partial])
  for time in 0..200 {
    set_sample(edit spectra, 3, time, F64(time % 3) + if time < 80 { 16.0 } else { 0.0 })
  }

  set_sample(edit spectra, 25, 150, 100.0)
  expect masked_in(spectra) == "3 noisy, 25 spiky"
}

test "a lone spike is masked though a burst in its channel outshines it" {
  (channel, start) = (each(10..18), each(20, 200))
  spike = Flash { first: channel, count: 1, start, height: 20.0 }
  expect masked_by([Flash { ..partial, dm: each(10.0, 60.0) }, spike]) == "{channel} spiky"
}

test "a faint spike across the whole band isn't taken for one in part of it" (seed: u8) {
  // Noise hides it in some channels, and here makes it an outlier in one.
  axes = band_of(512)
  spike = Flash { first: 0, count: 512, start: 30, height: 3.0 }
  spectra =
    spectra_with(axes, 64, seed, [spike, Flash { ..spike, first: 256, count: 1, height: 3.5 }])
  expect apply(recording_of(axes, spectra), [], 2048).count(channel => channel is :masked(_)) < 32
}

// Up to an eighth of the recording is pulses, which are unevenly spaced and of uneven brightness.
fn draw_train(edit rng: random.Rng, length: Size, like: Flash) -> List<Flash> {
  var flashes = List<Flash>(), start = rng.below(100)
  while start < length - 100 {
    flashes.push(Flash { ..like, start, height: like.height * (1.0 + rng.float()) })
    start += 8 * (like.width + 12) + rng.below(60)
  }

  flashes
}

test "a train of bursts in eight or more channels masks none, however bright" (seed: u16) {
  var rng = random.new(seed)
  axes = band_of(48, is_rising: rng.below(2) == 0)
  count = pick(edit rng, [8, 9, 16, 24, 48])
  first = rng.below(49 - count)
  dm = 40.0 + 35.0 * rng.float()
  width = pick(edit rng, [1, 2, 4, 8])
  height = pick(edit rng, [10.0, 30.0, 100.0, 1e6])
  flashes = draw_train(edit rng, 1200, Flash { first, count, start: 0, dm, width, height })
  spectra = spectra_with(axes, 1200, seed, flashes)
  expect apply(recording_of(axes, spectra), [], 2048).all(channel => channel is :kept(_))
}

test "a block of frequent pulses is noisy unless they're later at lower frequencies" (seed: u16) {
  var rng = random.new(seed)
  axes = band_of(48, is_rising: rng.below(2) == 0)
  count = pick(edit rng, [1, 8, 16])
  first = rng.below(49 - count)
  width = pick(edit rng, [1, 2, 8])
  period = 100 + rng.below(50)
  kind = pick(edit rng, ["steady", "ragged", "random", "reversed"])
  spectra = spectra_by(axes, 1200, seed, (channel, time, noise) => {
    lead = if kind == "reversed" {
      ((1500.0 - axes.mhz(channel)) / 6.0).to_int_clamped(0, 50)
    } else {
      0
    }

    is_on = if kind == "random" { rng.below(period) < 2 } else { (time + lead) % period < width }
    if not (is_on and first <= channel < first + count) { return noise }
    noise + if kind == "ragged" { 60.0 + 300.0 * rng.float() } else { 100.0 }
  })

  // Chance may give a channel too few random pulses to raise its noise, and they're then spikes.
  for number, channel in apply(recording_of(axes, spectra), [], 2048) {
    power = recording_of(axes, spectra).power(number)
    is_rare = power.chunks(75).list().count(chunk => chunk.any(sample => sample > 50.0)) <= 4
    expected: Reason? = if not (first <= number < first + count) {
      none
    } else if is_rare {
      :spiky
    } else {
      :noisy
    }

    expect (number, channel.reason()) == (number, expected)
  }
}

test "a noisy block is masked under a bright train that fills the band" {
  whole = Flash { ..partial, first: 0, count: 32, dm: each(0.0, 60.0), height: 300.0 }
  flashes = List.filled_by(8, index => Flash { ..whole, start: 110 * index })

  var spectra = spectra_with(small_band, 1000, 1, flashes), rng = random.new(1)
  for channel in 20..24 {
    for time, power in small_recording(copy spectra).power(channel) {
      set_sample(edit spectra, channel, time, power + 5.0 * rng.normal())
    }
  }

  expect masked_in(spectra) == "20 noisy, 21 noisy, 22 noisy, 23 noisy"
}

test "a spike is masked beside a masked channel of almost no frequency" {
  axes = Axes { ..small_band, channel_count: 16, first_mhz: 0.001, step_mhz: 1e5 }
  spectra = spectra_with(axes, 2000, 1, [Flash { first: 1, count: 1, start: 100, height: 30.0 }])
  expect apply(recording_of(axes, spectra), [0], 2048)[1].reason() == :spiky
}

test "a lone spike is masked in any band, whichever of its channels are listed" (seed: u16) {
  var rng = random.new(seed)
  axes = Axes {
    channel_count: 16,
    first_mhz: pick(edit rng, [0.001, 1.0, 1e6]),
    step_mhz: pick(edit rng, [1e-6, 1.0, 1e5]),
    sample_seconds: pick(edit rng, [1e-9, 1.0, 1e6]),
  }

  first = rng.below(16)
  requested = List.filled_by(rng.below(12), _ => rng.below(16)).filter(number => number != first)
  spectra = spectra_with(axes, 2000, seed, [Flash { first, count: 1, start: 100, height: 30.0 }])
  expect apply(recording_of(axes, spectra), requested, 2048)[first].reason() == :spiky
}

test "a lone spike of 20 standard deviations is masked, whatever else is there" (seed: u16) {
  var rng = random.new(seed)
  axes = band_of(96, is_rising: rng.below(2) == 0)
  whole = Flash {
    first: 0,
    count: 96,
    start: 0,
    dm: pick(edit rng, [0.0, 50.0]),
    height: pick(edit rng, [20.0, 300.0]),
  }

  var flashes = List.filled_by(rng.below(4), index => Flash { ..whole, start: 5 + 9 * index })
  var times = List.filled_by(96, index => 100 + 7 * index)
  rng.shuffle(edit times)
  count = pick(edit rng, [1, 20, 40, 80])
  first = rng.below(97 - count)
  for channel in first..first + count {
    height = pick(edit rng, [20.0, 60.0, 1e6])
    flashes.push(Flash { first: channel, count: 1, start: times[channel], height })
  }

  spectra = spectra_with(axes, 800, seed, flashes)
  for number, channel in apply(recording_of(axes, spectra), [], 2048) {
    expected: Reason? = if first <= number < first + count { :spiky } else { none }
    expect (number, channel.reason()) == (number, expected)
  }
}

test "a bright pulse masks nothing in a band of fewer than eight channels" {
  axes = band_of(each(2..8))
  whole = Flash { ..partial, first: 0, count: axes.channel_count, dm: each(0.0, 60.0) }
  spectra = spectra_with(axes, 300, 1, [whole])
  expect apply(recording_of(axes, spectra), [], 2048).all(channel => channel is :kept(_))
}

test "a bright burst masks nothing, though the recording ends before it has crossed the band" {
  expect masked_by([Flash { ..partial, first: 0, count: 32, start: 5, dm: each(320.0, 500.0) }])
    == ""
}

test "wherever weak channels are, just a loud block is masked if most of the band is ordinary" (
  seed: u16,
) {
  var rng = random.new(seed)
  count = pick(edit rng, [32, 96, 256])
  var factors = List.filled(count, 1.0), weak = count * 2 / 5
  for _ in 0..1 + rng.below(3) {
    any_width = rng.below(weak + 1)
    width = pick(edit rng, [weak, any_width])
    start = rng.below(count - width + 1)

    // A shallow notch that adjoined a far deeper one could be a block in its own right.
    nearby = factors[max(start - count / 16 - 1, 0)..].first_items(width + count / 8 + 2)
    depth = nearby.first_where(factor => factor < 1.0) else pick(edit rng, [0.01, 0.15, 0.3, 0.45])
    if nearby.any(factor => factor != 1.0 and factor != depth) { continue }
    for channel in start..start + width { factors[channel] = depth }
    weak -= width
  }

  block = rng.below(count - count / 16)
  for channel in block..block + pick(edit rng, [0, count / 16]) { factors[channel] = 5.0 }
  expect_noisy(:flat, factors, seed)
}

// A steady train in `count` channels from `first`. Its times needn't be whole samples.
data Train { first: Size, count: Size, dm: F64, period: F64, phase: F64, width: F64, height: F64 }

fn Train.spectra(self, axes: Axes, length: Size, seed: Int) -> List<u8> {
  spectra_by(axes, length, seed, (channel, time, noise) => {
    if not (@first <= channel < @first + @count) { return noise }
    delay = dispersion.delay_seconds(@dm, axes.mhz(channel), axes.top_mhz()) / axes.sample_seconds
    turns = (F64(time + 1) - delay) / @period + @phase
    age = (turns - turns.floor()) * @period
    noise + @height * max(min(age, @width) - max(age - 1.0, 0.0), 0.0)
  })
}

fn draw_fast_train(edit rng: random.Rng) -> Train {
  count = pick(edit rng, [8, 9, 16, 24, 48])
  period = pick(edit rng, [32.0, 45.0, 64.0, 120.0]) + pick(edit rng, [0.0, 1.0, 7.3])
  Train {
    first: rng.below(49 - count),
    count,
    dm: pick(edit rng, [45.0, 100.0]) * (1.0 + rng.float()),
    period,
    phase: rng.float(),
    width: pick(edit rng, [1.0, period / 20.0, period / 10.0]),
    height: pick(edit rng, [2.0, 4.0, 5.0, 6.0, 7.0, 10.0, 30.0, 1e6]),
  }
}

test "a delayed train masks nothing if its period is 32 or more and it fills a tenth" (seed: u16) {
  var rng = random.new(seed)
  axes = band_of(48, is_rising: rng.below(2) == 0)
  spectra = draw_fast_train(edit rng).spectra(axes, pick(edit rng, [256, 512, 1200]), seed)
  expect apply(recording_of(axes, spectra), [], 2048).all(channel => channel is :kept(_))
}

test "the same train is noisy if it's bright, and in a block with no delay" (seed: u16) {
  var rng = random.new(seed)
  axes = band_of(48, is_rising: rng.below(2) == 0)
  height = pick(edit rng, [100.0, 1e6])
  block = Train { ..draw_fast_train(edit rng), first: 20, count: 12, dm: 0.0, height }
  spectra = block.spectra(axes, 1200, seed)
  for number, channel in apply(recording_of(axes, spectra), [], 2048) {
    expect (channel.reason() == :noisy) == (20 <= number < 32)
  }
}

test "a lone spike is masked, though some delay joins it to pulses of a fast train" (seed: u16) {
  var rng = random.new(seed)
  axes = band_of(48, is_rising: rng.below(2) == 0)
  dm = pick(edit rng, [0.0, 60.0])

  // Wide pulses can line up with a spike in eight adjacent channels, which then do share it.
  whole = Train { ..draw_fast_train(edit rng), first: 0, count: 48, dm, width: 1.0, height: 30.0 }
  var spectra = whole.spectra(axes, 2000, seed), time = 100 + rng.below(1700)
  spiked = rng.below(48)
  power = recording_of(axes, spectra).power(spiked)
  while power[time - 8..time + 9].any(sample => sample > 6.0) { time += 1 }
  spectra.store_le32(4 * (time * 48 + spiked), F32(40.0).bits())
  for number, channel in apply(recording_of(axes, spectra), [], 2048) {
    expect (channel is :masked(_)) == (number == spiked)
  }
}

// A smooth pulse of 6 standard deviations, which is delayed by eight samples across eight channels.
fn masked_by_swell(half_width: F64, seed: Int) -> Text {
  masked_in(spectra_by(small_band, 1000, seed, (channel, time, noise) => {
    age = (F64(time - 400) - F64(channel) * 8.0 / 7.0) / half_width
    if 10 <= channel < 18 { noise + 6.0 * (-age * age).exp() } else { noise }
  }))
}

test "a wide, smooth burst in eight channels masks none" (seed: u8) {
  expect masked_by_swell(F64(4 + seed % 32), seed) == ""
}

test "a delayed train masks nothing, though a blank comes every so often" (seed: u16) {
  var rng = random.new(seed)
  axes = band_of(48, is_rising: rng.below(2) == 0)
  spectra = Train { ..draw_fast_train(edit rng), height: 30.0 }.spectra(axes, 1200, seed)
  (first, width) = (0.3 * rng.float(), pick(edit rng, [0.002, 0.01, 0.05]))
  requests = List
    .filled_by(4, index => first + 0.3 * F64(index))
    .map(from => { Request { from, to: from + width } })

  channels = apply(recording_of(axes, spectra), [], 2048, Blanking { requests })
  expect channels.all(channel => channel is :kept(_))
}
