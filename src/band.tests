import ./fixtures { band_filled_by, kept_channel, small_band }

// Returns a band of 300, 200 and 100 MHz, below a masked channel at 400.
fn three_channels(is_rising: Bool) -> Band {
  var channels: List<Channel> = [
    :masked(:noisy),
    kept_channel([1, 2, 3, 4, 5, 6, 7, 8]),
    kept_channel([10, 20, 30, 40, 50, 60, 70, 80]),
    kept_channel([100, 200, 300, 400, 500, 600, 700, 800]),
  ]
  if is_rising { channels.reverse() }
  (first_mhz, step_mhz) = if is_rising { (100.0, 100.0) } else { (400.0, -100.0) }
  Band.of(Axes { channel_count: 4, first_mhz, step_mhz, sample_seconds: 1.0 }, channels)
    else panic("three channels are kept")
}

test "delays follow the inverse square of frequency, and sums stop at the end" {
  // The middle channel has 5/32 of the sweep, which for a sweep of 6 rounds to 1.
  series = three_channels(each(false, true)).dedisperse([0, 6, 8])
  expect "{series}" == "[[111, 222, 333, 444, 555, 666, 777, 888], [721, 832], []]"
}

test "arrival times are given at the top of the recording, even if it's masked" {
  band = three_channels(each(false, true))
  expect band.dm(6).is_near(16.2698, 0.0001)
  expect band.arrival_seconds(6, 2).is_near(1.671875, 1e-9)
}

test "sums carry on across tiles" {
  band = band_filled_by(
    2 * tile_size + 40,
    (channel, time) => (channel * 7919 + time * time) % 65_536 - 32_768,
  )
  sweeps: List<Size> = [0, 39, 40, 41, 600]
  for trial, series in band.dedisperse(sweeps) {
    sweep = sweeps[trial]
    expect series == List.filled_by(
      band.length - sweep,
      time => i32(band.rows.sum(row => Int(row.levels[time + row.delay(sweep)]))),
    )
  }
}

test "one channel isn't a band" {
  var channels = List.filled(32, Channel.masked(:dead))
  expect Band.of(small_band, channels) is none
  channels[3] = kept_channel([1, 2])
  expect Band.of(small_band, channels) is none
}

test "trials cover the range, include no delay, and fit in the recording" {
  band = band_filled_by(200, (_, _) => 0)
  expect band.trial_sweeps(0.0, 0.0) == [0]
  expect band.trial_sweeps(0.0, 3.0) == [0, 1, 2, 3, 4]
  expect band.trial_sweeps(60.0, 68.0) == [0, 60, 61, 62, 64, 66, 68, 69]
  expect band.trial_sweeps(185.0, 1e300) == [0, 187, 193, 199]
  expect band.trial_sweeps(500.0, 600.0) == [0]
}
