// Recordings that several modules' tests use.
import ./recording { Axes, Recording }
import ./synthetic { Scene }

// A dispersion measure of 100 delays the lowest of these channels by about 100 samples.
pub const small_band = Axes {
  channel_count: 32,
  first_mhz: 1500.0,
  step_mhz: -9.5,
  sample_seconds: 0.001,
}

pub fn spectra_of(scene: Scene) -> List<u8> {
  var spectra = List<u8>()
  scene.each_spectrum(spectrum => spectra.extend(spectrum))
  spectra
}

// Overwrites one sample of a recording in the small band.
pub fn set_sample(edit spectra: [u8], channel: Size, time: Size, power: F64) {
  spectra.store_le32(4 * (time * small_band.channel_count + channel), F32(power).bits())
}

pub fn small_recording(spectra: [u8]) -> Recording {
  Recording { axes: small_band, encoding: synthetic.encoding, spectra }
}
