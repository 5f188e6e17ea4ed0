fn alternating(time: Int) -> F64 {
  if time % 2 == 0 { 1.0 } else { -1.0 }
}

test "gain, offset and steady drift are all removed" {
  (gain, offset, drift) = (each(0.001, 50.0), each(0.0, 1e4), each(0.0, -0.3))
  power = List.filled_by(400, time => offset + drift * F64(time) + gain * alternating(time))
  signal = Signal.of(power, 100) else panic("the channel isn't flat")
  expect signal.noise.is_near(gain, gain / 1000.0)
  expect signal.levels == List.filled_by(400, time => i16(if time % 2 == 0 { 64 } else { -64 }))
}

test "the peak is the largest swing either way" {
  var power = List.filled(144, 0.0)
  power[7] = each(5.0, -5.0)
  signal = Signal.of(power, 1000) else panic("the channel isn't flat")
  expect signal.peak.is_near(12.0, 1e-9)
}

test "a flat channel has no signal" {
  expect Signal.of(List.filled(each(0, 1, 333), F64(F32(each(0.0, 0.1, 3e38)))), 100) is none
}

test "a bright pulse changes neither the baseline nor the noise" {
  power =
    List.filled_by(2048, time => alternating(time) + if 1100 <= time < 1250 { 30.0 } else { 0.0 })
  signal = Signal.of(power, 1024) else panic("the channel isn't flat")
  expect (signal.noise, signal.peak) == (1.0, 31.0)
  expect (signal.levels[0], signal.levels[1100], signal.levels[2047]) == (64, 31 * 64, -64)
}
