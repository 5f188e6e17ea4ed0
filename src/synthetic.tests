import ./fixtures { small_band, spectra_of }
import ./recording { Recording }

fn power_of(scene: Scene, channel: Size) -> List<F64> {
  spectra = spectra_of(scene)
  Recording { axes: scene.axes, encoding, spectra }.power(channel)
}

fn bright_times(power: [F64]) -> List<Int> {
  List.filled_by(power.size, time => time).filter(time => power[time] > 110.0)
}

test "a pulse arrives later at a lower frequency, and doesn't wrap around" {
  pulse = Pulse { seconds: 0.01, dm: 100.0, snr: 2000.0, width_ms: 5.0 }
  scene = Scene { axes: small_band, length: 150, pulses: [pulse] }
  expect bright_times(power_of(scene, 0)) == [10, 11, 12, 13, 14]

  // The delay is 101.1 ms.
  expect bright_times(power_of(scene, 31)) == [111, 112, 113, 114, 115, 116]
  expect bright_times(power_of(Scene { ..scene, length: 100 }, 31)).is_empty()
}

test "a pulse is as wide as its delay between the two lowest channels, and keeps its ratio" {
  // That's 4.45 ms, so the height is 1e6 / sqrt(32 * 4.45).
  pulse = Pulse { seconds: 0.01, dm: 100.0, snr: 1e6, width_ms: each(0.1, 4.0) }
  power = power_of(Scene { axes: small_band, length: 20, pulses: [pulse] }, 0)
  expect bright_times(power) == [10, 11, 12, 13, 14]
  expect (power[12] - 100.0).is_near(83_830.0, 50.0)
    and (power[14] / power[12]).is_near(0.45, 0.005)
}

test "the greatest dispersion measure gives finite samples" {
  pulse = Pulse { seconds: 0.0, dm: F64.max_value(), snr: 1e9, width_ms: 1.0 }
  axes = Axes { ..small_band, sample_seconds: 1e-9 }
  expect power_of(Scene { axes, length: 5, pulses: [pulse] }, each(0, 31))
    .all(sample => sample.is_finite())
}

test "only the chosen channels are noisy" {
  scene = Scene { axes: small_band, length: 200, noisy_channels: [3] }
  expect bright_times(power_of(scene, 3)).size > 10
  expect bright_times(power_of(scene, each(2, 4))).is_empty()
}

test "the seed decides the noise" {
  scene = Scene { axes: small_band, length: 4 }
  expect spectra_of(scene) == spectra_of(Scene { ..scene, seed: 1 })
  expect spectra_of(scene) != spectra_of(Scene { ..scene, seed: 2 })
}

test "a pulse is read from four numbers" {
  expect Pulse.read("2.5,300,15,4") == Pulse { seconds: 2.5, dm: 300.0, snr: 15.0, width_ms: 4.0 }
  expect Pulse.read(each("", "1,2,3", "1,2,3,4,5", "1,-2,3,4", "1,2,0,4", "1,2,3,0", "1e999,2,3,4"))
    is none
}
