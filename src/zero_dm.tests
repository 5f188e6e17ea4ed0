import random
import ./fixtures { band_blanked_by, band_filled_by, draw_blanks, pick }

test "each remaining sample loses the mean of those at its time, give or take a level" (seed: u16) {
  var rng = random.new(seed)
  var blanks = List.filled(32, draw_blanks(edit rng, 100))
  for edit own in blanks[..pick(edit rng, [0, 1, 20, 32])] { own = draw_blanks(edit rng, 100) }

  levels = List.filled_by(3200, _ => rng.below(20_001) - 10_000)
  before = band_blanked_by(100, blanks, (channel, time) => levels[100 * channel + time])
  after = before.filtered()
  for time in 0..100 {
    left = before.rows.filter(row => not row.blanks.has(time))
    mean = F64(left.sum(row => Int(row.levels[time]))) / F64(left.size)
    for index, row in after.rows {
      expect row.blanks == blanks[index]
      expect if row.blanks.has(time) {
        row.levels[time] == 0
      } else {
        F64(row.levels[time]).is_near(F64(before.rows[index].levels[time]) - mean, 1.0)
      }
    }
  }
}

test "a mean that's rounded the same way for long doesn't add up" {
  raised = each(1, 13, 16, 31)
  band = band_filled_by(1000, (channel, _) => Int(channel < raised)).filtered()
  expect band.dedisperse([0])[0].sum(total => Int(total)).abs() <= 16
}

test "a filtered sample saturates" {
  sign = each(1, -1)
  band = band_filled_by(1, (channel, _) => sign * if channel == 0 { 32_767 } else { -32_767 })
  expect band.filtered().rows[0].levels[0] == sign * 32_767
}
