// Puts channels on one scale, whatever their gain and however their baseline drifts.
import math

// Levels are integers, so that sums of them are exact, and the same in any order.
pub const levels_per_sigma = 64

// A channel's power above its baseline.
pub data Signal {
  levels: List<i16>,
  noise: F64,  // The standard deviation, in the recording's units.
  peak: F64,   // The largest swing either way, in standard deviations.
}

// Takes the mean of each block of at least `block_size` samples, and subtracts straight lines drawn
// through those means. A median would resist bright pulses better, but on skewed or coarsely
// rounded noise it leaves every channel the same small offset, which adds up to false detections.
fn subtract_baseline(edit power: [F64], block_size: Size) {
  require block_size > 0

  count = max(power.size / block_size, 1)
  means = List.filled_by(count, index => {
    block = power[index * power.size / count..(index + 1) * power.size / count]
    math.sum(block) / F64(block.size)
  })

  blocks_per_sample = F64(count) / F64(power.size)
  for time in 0..power.size {
    position = (F64(time) + 0.5) * blocks_per_sample - 0.5

    // The outermost lines carry on to the ends of the recording.
    left = position.to_int_clamped(0, max(count - 2, 0))
    right = min(left + 1, count - 1)
    power[time] -= means[left] + (means[right] - means[left]) * (position - F64(left))
  }
}

// Returns none if the power, which has to be finite, never leaves its baseline.
pub fn Signal.of(take power: List<F64>, block_size: Size) -> Signal? {
  subtract_baseline(edit power, block_size)
  noise = (math.dot(power, power) / F64(power.size)).sqrt()
  if not (noise > 0.0) { return none }

  var swing = 0.0
  for sample in power { swing = max(swing, sample.abs()) }

  // A level saturates at 512 standard deviations.
  scale = F64(levels_per_sigma) / noise
  levels = power.map(sample => i16((sample * scale).round().to_int_clamped(-32_767, 32_767)))
  Signal { levels, noise, peak: swing / noise }
}
