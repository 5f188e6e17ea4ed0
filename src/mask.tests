import ./fixtures { set_sample, small_band, small_recording, spectra_of }
import ./synthetic { Pulse, Scene }

const quiet = Scene { axes: small_band, length: 300 }

fn masked_in(spectra: [u8], requested: [Int] = []) -> Text {
  var listed = List<Text>()
  for number, channel in apply(small_recording(spectra), requested, 1000) {
    if channel is :masked(reason) { listed.push("{number} {reason.name}") }
  }

  listed.join(", ")
}

test "plain noise isn't masked" (seed: u8) {
  expect masked_in(spectra_of(Scene { ..quiet, seed })) == ""
}

test "each kind of bad channel is masked, with its reason" {
  var spectra = spectra_of(Scene { ..quiet, noisy_channels: [0, 1, 20] })
  set_sample(edit spectra, 5, 17, each(F64.nan(), F64.infinity()))
  for time in 0..quiet.length { set_sample(edit spectra, 9, time, 3.0) }
  set_sample(edit spectra, 31, 299, 115.0)
  expect masked_in(spectra, [20]) == "0 noisy, 1 noisy, 5 invalid, 9 dead, 20 requested, 31 spiky"
}

test "a bright pulse doesn't mask the channels that it crosses" {
  pulse = Pulse {
    seconds: 0.05,
    dm: each(0.0, 100.0),
    snr: each(50.0, 5000.0),
    width_ms: each(1.0, 8.0),
  }

  expect masked_in(spectra_of(Scene { ..quiet, pulses: [pulse] })) == ""
}

test "gain that slopes across the band masks nothing" {
  flat = spectra_of(quiet)
  var sloped = copy flat
  for channel in 0..32 {
    for time, power in small_recording(flat).power(channel) {
      set_sample(edit sloped, channel, time, power * (1.0 + F64(channel) / 10.0))
    }
  }

  expect masked_in(sloped) == ""
}

test "of the last two channels, the louder can still be masked" {
  all_but_two = List.filled_by(30, channel => channel)
  spectra = spectra_of(Scene { ..quiet, noisy_channels: [31] })
  expect masked_in(spectra, all_but_two).ends_with("29 requested, 31 noisy")
}
