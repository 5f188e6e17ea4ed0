// The zero-DM filter, which takes from each sample the mean of its spectrum.
import ./band { Band, Row }
import ./coverage { Span }
import ./losses { Losses }
import ./spare { Trials }

// The mean level at each time, of the samples that aren't blanked.
//
// A rounding error is the same in every channel. In tens of thousands of them, one that lasted
// would add up to a detection, so what's rounded off one mean is made up in the next.
fn means_of(band: Band) -> List<Int> {
  lost = Losses(band, 0)
  var means = List<Int>(), owed = 0.0
  for time, total in band.dedisperse([0])[0] {
    count = band.rows.size - lost.blanked(time, 1)
    if count == 0 {
      means.push(0)
      continue
    }

    owed += F64(Int(total).floor_mod(count)) / F64(count)
    rounds_up = owed >= 0.5
    if rounds_up { owed -= 1.0 }
    means.push(Int(total).floor_div(count) + Int(rounds_up))
  }

  means
}

// What the filter takes at each time. That's the mean, except during an undelayed pulse that it
// spares. There it takes a straight line between the means on either side, and the pulse is left to
// be found with no delay.
pub fn to_take(band: Band, trials: Trials) -> List<Int> {
  var means = means_of(band)
  for pulse in spare.pulses_in(band, means, trials) {
    // Past either end of the recording, there's only the baseline.
    (before, after) = (means.get(pulse.start - 1) else 0, means.get(pulse.end) else 0)
    steps = pulse.end - pulse.start + 1
    for step in 1..steps {
      means[pulse.start + step - 1] = before + (after - before) * step / steps
    }
  }

  means
}

// A level saturates, as it does when it's scaled.
pub fn less(level: i16, mean: Int) -> i16 { i16((level - mean).clamp(-32_767, 32_767)) }

// A blanked sample stays 0.
pub fn subtract(edit row: Row, means: [Int]) {
  for span in row.blanks.left_in(Span { start: 0, end: row.levels.size }) {
    for time in span.start..span.end { row.levels[time] = less(row.levels[time], means[time]) }
  }
}
