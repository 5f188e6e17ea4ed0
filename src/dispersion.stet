// How gas between the stars delays a pulse.

// A dispersion measure, or delay strength, in parsecs per cubic centimeter.
pub type Dm = F64 where it.is_finite() and it >= 0.0, "can't be negative"

// The delay in seconds at 1 MHz, for a dispersion measure of 1.
const dispersion_constant = 4148.808

// How much later a pulse arrives at `mhz` than at `reference_mhz`.
pub fn delay_seconds(dm: F64, mhz: F64, reference_mhz: F64) -> F64 {
  dm * (dispersion_constant / (mhz * mhz) - dispersion_constant / (reference_mhz * reference_mhz))
}

// The first fast radio burst to be found took a third of a second to cross its band.
expect delay_seconds(375.0, 1230.0, 1518.0).is_near(0.3532, 0.0001)
expect delay_seconds(F64.max_value(), 1400.0, 1400.0) == 0.0
