import random
import ./coverage { Outline }
import ./detect { Detection }
import ./fixtures { band_blanked_by, draw_blanks }

test "a window's walk meets each recorded sample that's neither blanked nor covered" (seed: u16) {
  var rng = random.new(seed)
  band = band_blanked_by(60, List.filled_by(32, _ => draw_blanks(edit rng, 60)), (_, time) => time)
  spike = Detection { sweep: 0, start: 30, width: 4, total: 0, snr: 0, run_start: 30, run_end: 34 }
  var covered = Coverage(band)
  covered.add(band, Outline { peak: spike }, 0)

  // The spike covers a sample more on each side, and the window may run off either end.
  window = Track { sweep: rng.below(40), start: rng.below(100) - 30, width: 1 + rng.below(20) }
  var expected = List<(Int, Int, F64)>(), met = List<(Int, Int, F64)>()
  for index, row in band.rows {
    for time in 0..60 {
      is_inside = 0 <= time - window.start - row.delay(window.sweep) < window.width
      if is_inside and not row.blanks.has(time) and not (29 <= time < 35) {
        expected.push((index, time, F64(time) / 64.0))
      }
    }
  }

  Free { band, covered }.each_in(window, (index, time, height) => met.push((index, time, height)))
  expect met == expected
}
