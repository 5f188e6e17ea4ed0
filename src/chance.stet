// How far noise reaches by chance.
import ./detect { floor_sqrt }

// Noise stays under this many standard deviations, even at the best of a pulse's trials.
pub const beyond_trials = 5

// And under this many in a single trial.
pub const beyond_chance = 3

// So many standard deviations of a sum with this variance.
pub fn deviations(times: Size, variance: Size) -> Int {
  claim result == floor_sqrt(times * times * variance)

  (times * times * variance).isqrt()
}
