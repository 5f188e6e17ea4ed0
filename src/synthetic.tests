import ./fixtures { small_band, spectra_of }
import ./recording { Recording }

fn power_of(scene: Scene, channel: Size) -> List<F64> {
  spectra = spectra_of(scene)
  Recording { axes: scene.axes, encoding, spectra }.power(channel)
}

fn bright_times(power: [F64]) -> List<Int> {
  List.filled_by(power.size, time => time).filter(time => power[time] > 110.0)
}

test "a pulse arrives later at a lower frequency, and doesn't wrap around" {
  pulse = Pulse { seconds: 0.01, dm: 100.0, snr: 1000.0, width_ms: 2.0 }
  scene = Scene { axes: small_band, length: 150, pulses: [pulse] }
  expect bright_times(power_of(scene, 0)) == [10, 11]
  expect bright_times(power_of(scene, 31)) == [111, 112, 113]  // The delay is 101.1 ms.
  expect bright_times(power_of(Scene { ..scene, length: 100 }, 31)).is_empty()
}

test "only the chosen channels are noisy" {
  scene = Scene { axes: small_band, length: 200, noisy_channels: [3] }
  expect bright_times(power_of(scene, 3)).size > 10
  expect bright_times(power_of(scene, each(2, 4))).is_empty()
}

test "the seed decides the noise" {
  scene = Scene { axes: small_band, length: 4 }
  expect spectra_of(scene) == spectra_of(Scene { ..scene, seed: 1 })
  expect spectra_of(scene) != spectra_of(Scene { ..scene, seed: 2 })
}

test "a pulse is read from four numbers" {
  expect Pulse.read("2.5,300,15,4") == Pulse { seconds: 2.5, dm: 300.0, snr: 15.0, width_ms: 4.0 }
  expect Pulse.read(each("", "1,2,3", "1,2,3,4,5", "1,-2,3,4", "1,2,0,4", "1,2,3,0", "1e999,2,3,4"))
    is none
}
