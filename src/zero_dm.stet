// The zero-DM filter, which takes from each sample the mean of its spectrum.
import ./band { Band, Row }
import ./coverage { Span }
import ./detect { Width }
import ./glare
import ./losses { Losses }

// The mean level at each time, of the samples that aren't blanked.
//
// A rounding error is the same in every channel. In tens of thousands of them, one that lasted
// would add up to a detection, so what's rounded off one mean is made up in the next.
fn means_of(band: Band) -> List<Int> {
  lost = Losses(band, 0)
  var means = List<Int>(), owed = 0.0
  for time, total in band.dedisperse([0])[0] {
    count = band.rows.size - lost.blanked(time, 1)
    if count == 0 {
      means.push(0)
      continue
    }

    owed += F64(Int(total).floor_mod(count)) / F64(count)
    rounds_up = owed >= 0.5
    if rounds_up { owed -= 1.0 }
    means.push(Int(total).floor_div(count) + Int(rounds_up))
  }

  means
}

// What the filter takes at each time. That's the mean, except during an undelayed pulse of which it
// would leave a ratio of 100. The mean would lower some rows so far as to hide any burst that
// crosses them, and give a flood of detections in the others. So there it takes a straight line
// between the means on either side, and the pulse is left to be found with no delay.
pub fn to_take(band: Band, widths: [Width]) -> List<Int> {
  var means = means_of(band)
  for span in glare.uneven_pulses(band, means, widths) {
    // Past either end of the recording, there's only the baseline.
    (before, after) = (means.get(span.start - 1) else 0, means.get(span.end) else 0)
    for time in span.start..span.end {
      means[time] =
        before + (after - before) * (time + 1 - span.start) / (span.end + 1 - span.start)
    }
  }

  means
}

// A blanked sample stays 0. The others saturate, as they do when they're scaled.
pub fn subtract(edit row: Row, means: [Int]) {
  for span in row.blanks.left_in(Span { start: 0, end: row.levels.size }) {
    for time in span.start..span.end {
      row.levels[time] = i16((row.levels[time] - means[time]).clamp(-32_767, 32_767))
    }
  }
}
