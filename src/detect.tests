import random
import ./fixtures { band_blanked_by, band_filled_by, blanks_at, draw_blanks, pick }

expect widths_up_to(1) == [1]
expect widths_up_to(8) == [1, 2, 4, 8]
expect widths_up_to(10) == [1, 2, 4, 8, 10]

test "a run gives one detection, at its first strongest window" {
  found = scan([70, 0, 69, 80, 90, 90, 70, 0, 100], 3, 1, 10, 7.0)
  expect "{found.map(run => (run.run_start, run.start, run.run_end, run.snr))}"
    == "[(0, 0, 1, 7.00), (3, 4, 7, 9.00), (8, 8, 9, 10.00)]"
}

test "a long run gives a detection for each piece" {
  found = scan([0, 99, 98, 97, 96, 90, 95, 89, 88, 87, 0], 3, 1, 10, 7.0)
  expect "{found.map(piece => (piece.run_start, piece.start, piece.run_end))}"
    == "[(1, 1, 10), (1, 6, 10), (1, 9, 10)]"
}

type SmallWidth = Int where 1 <= it <= 5

test "the runs hold exactly the windows that reach the threshold" (
  levels: List<i8>,
  width: SmallWidth,
) {
  found = scan(levels.map(level => i32(level)), 0, width, 2, 1.5)
  for start in 0..levels.size - width + 1 {
    total = levels[start..start + width].sum(level => Int(level))
    runs = found.filter(run => run.run_start <= start and start + width <= run.run_end)
    pieces = runs.filter(
      run => (start - run.run_start) / (4 * width) == (run.start - run.run_start) / (4 * width)
    )
    expect runs.is_empty() == (total < 3) and pieces.size == Int(total >= 3)
    expect pieces.all(piece => piece.total >= total and piece.snr.units == 50 * piece.total)
  }
}

test "every sweep and width is scanned, and scaled by its own noise" {
  // Each of the 32 channels is two standard deviations high, so the ratio is 2 sqrt(32 width).
  band = band_filled_by(50, (_, _) => 128)
  sweeps = List.filled_by(35, sweep => Size(sweep))
  found = find_all(band, sweeps, [2, 8, 51], 7.0)
  expect found.map(run => "{run.sweep} {run.snr} {run.run_end}") == sweeps.flat_map(sweep => {
    end = 50 - sweep
    List.filled((end - 1).ceil_div(8), "{sweep} 16.00 {end}")
      + List.filled((end - 7).ceil_div(32), "{sweep} 32.00 {end}")
  })
}

test "a pulse that would only line up by wrapping around isn't found" {
  rows = band_filled_by(1, (_, _) => 0).rows
  (arrival, count) = each((99, 1), (100, 0), (150, 0))

  // The threshold takes every one of the channels.
  band = band_filled_by(
    200,
    (channel, time) => 64 * Int(time == (arrival + rows[channel].delay(100)) % 200),
  )
  expect find_all(band, [100], [1], 5.6).size == count
}

test "a delayed window needs a quarter of its samples, and an undelayed one needs one" {
  (left, sweeps) = each((8, "[0, 5]"), (7, "[0]"), (1, "[0]"), (0, "[]"))
  blanks = List.filled_by(32, channel => blanks_at([(0, if channel < left { 0 } else { 6 })], 6))
  found = find_all(band_blanked_by(6, blanks, (_, _) => 640), [0, 5], [1], 7.0)
  expect "{Set.of(found.map(one => one.sweep)).keys()}" == sweeps
  expect found.all(one => one.snr == snr_of(640 * left, (4096 * left).isqrt()))
}

test "a run's detection has the best ratio, though another window has a greater total" {
  blanks = List.filled_by(32, channel => blanks_at([(1, if channel < 8 { 1 } else { 2 })], 2))
  band = band_blanked_by(2, blanks, (_, time) => if time == 0 { 128 } else { 320 })
  expect "{find_all(band, [0], [1], 7.0).map(one => (one.start, one.snr))}" == "[(1, 14.14)]"
}

// A slow model of README.md's rule for a window's S/N, which goes a sample at a time. Returns none
// if the window gives no detection.
fn slow_ratio(band: Band, sweep: Size, start: Size, width: Size) -> Snr? {
  var total = 0, count = 0
  for row in band.rows {
    for time in start + row.delay(sweep)..start + row.delay(sweep) + width {
      if row.blanks.stretches.any(stretch => stretch.start <= time < stretch.end) { continue }
      total += row.levels[time]
      count += 1
    }
  }

  if count == 0 or (sweep > 0 and 4 * count < 32 * width) { return none }
  Snr.units(100 * total / (64 * 64 * count).isqrt())
}

test "a window's ratio is its remaining total over the noise of that many samples" (seed: u16) {
  var rng = random.new(seed)
  (shared, sweep, width) = (draw_blanks(edit rng, 60), pick(edit rng, [0, 3, 20]), 1 + rng.below(6))
  blanks =
    List.filled_by(32, _ => if rng.below(5) > 0 { shared } else { draw_blanks(edit rng, 60) })
  band = band_blanked_by(60, blanks, (_, _) => rng.below(200) - 90)
  found = find_all(band, [sweep], [width], 1.0)
  expect found.all(one => slow_ratio(band, sweep, one.start, width) == one.snr)
  for start in 0..=60 - sweep - width {
    runs = found.filter(run => run.run_start <= start and start + width <= run.run_end)
    ratio = slow_ratio(band, sweep, start, width) else 0.0
    expect runs.is_empty() == (ratio < 1.0)
    expect runs.is_empty() or runs.any(run => run.snr >= ratio)
  }
}
