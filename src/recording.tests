fn channels_of(encoding: Encoding, spectra: [u8]) -> Text {
  axes = Axes { channel_count: 2, first_mhz: 1500.0, step_mhz: -1.0, sample_seconds: 0.001 }
  recording = Recording { axes, encoding, spectra }
  "{recording.power(0)} {recording.power(1)}"
}

test "each encoding is unpacked into channels" {
  expect channels_of(:unsigned1, [0b1000_1101]) == "[1, 1, 0, 0] [0, 1, 0, 1]"
  expect channels_of(:unsigned2, [0b1110_0100]) == "[0, 2] [1, 3]"
  expect channels_of(:unsigned4, [0xf1, 0x2e]) == "[1, 14] [15, 2]"
  expect channels_of(:unsigned8, [1, 2, 255, 4]) == "[1, 255] [2, 4]"
  expect channels_of(:unsigned16, [1, 2, 255, 255]) == "[513] [65535]"
  expect channels_of(:float32, [0, 0, 0xc0, 0x3f, 0, 0, 0, 0xc0]) == "[1.5] [-2]"
}

test "a band may rise or fall" {
  (first_mhz, step_mhz) = each((400.0, 100.0), (800.0, -100.0))
  axes = Axes { channel_count: 5, first_mhz, step_mhz, sample_seconds: 0.001 }
  expect (axes.bottom_mhz(), axes.mhz(2), axes.top_mhz()) == (400.0, 600.0, 800.0)
}

test "a band needs distinct, positive frequencies" {
  expect is_valid_band(4, 400.0, -100.0)
  expect not is_valid_band(5, 400.0, each(-100.0, 0.0, F64.nan(), F64.infinity()))
  expect not is_valid_band(5, each(0.0, -400.0, F64.nan()), 200.0)
}
