// The zero-DM filter, which takes from each sample the mean of its spectrum.
import ./band { Band, Row }
import ./coverage { Span }
import ./losses { Losses }

// The mean level at each time, of the samples that aren't blanked.
//
// A rounding error is the same in every channel. In tens of thousands of them, one that lasted
// would add up to a detection, so what's rounded off one mean is made up in the next.
pub fn means_of(band: Band) -> List<Int> {
  lost = Losses(band, 0)
  var means = List<Int>(), owed = 0.0
  for time, total in band.dedisperse([0])[0] {
    count = band.rows.size - lost.blanked(time, 1)
    if count == 0 {
      means.push(0)
      continue
    }

    owed += F64(Int(total).floor_mod(count)) / F64(count)
    rounds_up = owed >= 0.5
    if rounds_up { owed -= 1.0 }
    means.push(Int(total).floor_div(count) + Int(rounds_up))
  }

  means
}

// A blanked sample stays 0. The others saturate, as they do when they're scaled.
pub fn subtract(edit row: Row, means: [Int]) {
  for span in row.blanks.left_in(Span { start: 0, end: row.levels.size }) {
    for time in span.start..span.end {
      row.levels[time] = i16((row.levels[time] - means[time]).clamp(-32_767, 32_767))
    }
  }
}
