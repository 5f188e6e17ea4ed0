// The zero-DM filter, which takes from each sample the mean of its spectrum.
import ./band { Band, Row }
import ./detect { Trials }
import ./losses { Losses }
import ./spare

// Whether this is less than one level, a 64th of a standard deviation, from the mean of the samples
// at a time that aren't blanked. It's exact if they're all the same.
pub spec fn is_mean(band: Band, time: Int, mean: Int) -> Bool {
  count = detect.window_samples(band, 0, time, 1)
  count == 0 or (mean * count - detect.window_total(band, 0, time, 1)).abs() < count
}

// The mean level at each time, of the samples that aren't blanked.
//
// A rounding error is the same in every channel. In tens of thousands of them, one that lasted
// would add up to a detection, so what's rounded off one mean is made up in the next.
pub fn means_of(band: Band) -> List<Int> {
  claim result.size == band.length and every time, mean in result { is_mean(band, time, mean) }

  lost = Losses(band, 0)
  var means = List<Int>(), owed = 0.0
  for time, total in band.dedisperse([0])[0] {
    invariant means.size == time and every at, mean in means { is_mean(band, at, mean) }

    count = band.rows.size - lost.blanked(time, 1)
    prove count == detect.window_samples(band, 0, time, 1)
    prove total == detect.window_total(band, 0, time, 1)
    if count == 0 {
      means.push(0)
      continue
    }

    remainder = Int(total).floor_mod(count)
    owed += F64(remainder) / F64(count)
    rounds_up = remainder > 0 and owed >= 0.5
    if rounds_up { owed -= 1.0 }
    means.push(Int(total).floor_div(count) + Int(rounds_up))
  }

  means
}

// Whether these are the band's means, at every time that isn't in a pulse to spare.
pub spec fn are_taken_from(means: [Int], band: Band, trials: Trials) -> Bool {
  means.size == band.length and every time, mean in means {
    is_mean(band, time, mean) or any pulse in spare.pulses_in(band, means_of(band), trials) {
      pulse.start <= time < pulse.end
    }
  }
}

// What the filter takes at each time. That's the mean, except during an undelayed pulse that it
// spares. There it takes a straight line between the means on either side, and the pulse is left to
// be found with no delay.
pub fn to_take(band: Band, trials: Trials) -> List<Int> {
  claim are_taken_from(result, band, trials)

  var means = means_of(band)
  for pulse in spare.pulses_in(band, means, trials) {
    // Past either end of the recording, there's only the baseline.
    (before, after) = (means.get(pulse.start - 1) else 0, means.get(pulse.end) else 0)
    steps = pulse.end - pulse.start + 1
    for step in 1..steps {
      means[pulse.start + step - 1] = before + (after - before) * step / steps
    }
  }

  means
}

// Whether each sample that isn't blanked has lost what's taken at its time, as far as it can
// without passing 512 standard deviations, and the others are 0.
pub spec fn is_filtered_from(row: Row, levels: [i16], means: [Int]) -> Bool {
  opaque
  row.levels.size == levels.size and every time, level in levels {
    row.levels[time]
      == if row.blanks.covers(time) {
        0
      } else {
        max(min(level - (means.get(time) else 0), 32_767), -32_767)
      }
  }
}

// A level saturates, as it does when it's scaled.
pub fn less(level: i16, mean: Int) -> i16 { i16((level - mean).clamp(-32_767, 32_767)) }

// A blanked sample stays 0.
pub fn subtract(edit row: Row, means: [Int]) {
  claim row.channel == old row.channel and row.lag == old row.lag and row.blanks == old row.blanks
  claim is_filtered_from(row, old row.levels, means)

  for time, edit level in row.levels { level = less(level, means[time]) }
  for stretch in row.blanks.stretches { row.levels[stretch.start..stretch.end].fill(0) }
}
