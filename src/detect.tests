import ./fixtures { band_filled_by }

expect widths_up_to(1) == [1]
expect widths_up_to(8) == [1, 2, 4, 8]
expect widths_up_to(10) == [1, 2, 4, 8, 10]

test "a run gives one detection, at its first strongest window" {
  found = scan([70, 0, 69, 80, 90, 90, 70, 0, 100], 3, 1, 10, 7.0)
  expect "{found.map(run => (run.run_start, run.start, run.run_end, run.snr))}"
    == "[(0, 0, 1, 7.00), (3, 4, 7, 9.00), (8, 8, 9, 10.00)]"
}

test "a long run gives a detection for each piece" {
  found = scan([0, 99, 98, 97, 96, 90, 95, 89, 88, 87, 0], 3, 1, 10, 7.0)
  expect "{found.map(piece => (piece.run_start, piece.start, piece.run_end))}"
    == "[(1, 1, 10), (1, 6, 10), (1, 9, 10)]"
}

type SmallWidth = Int where 1 <= it <= 5

test "the runs hold exactly the windows that reach the threshold" (
  levels: List<i8>,
  width: SmallWidth,
) {
  found = scan(levels.map(level => i32(level)), 0, width, 2, 1.5)
  for start in 0..levels.size - width + 1 {
    total = levels[start..start + width].sum(level => Int(level))
    runs = found.filter(run => run.run_start <= start and start + width <= run.run_end)
    pieces = runs.filter(
      run => (start - run.run_start) / (4 * width) == (run.start - run.run_start) / (4 * width)
    )
    expect runs.is_empty() == (total < 3) and pieces.size == Int(total >= 3)
    expect pieces.all(piece => piece.total >= total and piece.snr.units == 50 * piece.total)
  }
}

test "every sweep and width is scanned, and scaled by its own noise" {
  // Each of the 32 channels is two standard deviations high, so the ratio is 2 sqrt(32 width).
  band = band_filled_by(50, (_, _) => 128)
  sweeps = List.filled_by(35, sweep => Size(sweep))
  found = find_all(band, sweeps, [2, 8, 51], 7.0)
  expect found.map(run => "{run.sweep} {run.snr} {run.run_end}") == sweeps.flat_map(sweep => {
    end = 50 - sweep
    List.filled((end - 1).ceil_div(8), "{sweep} 16.00 {end}")
      + List.filled((end - 7).ceil_div(32), "{sweep} 32.00 {end}")
  })
}

test "a pulse that would only line up by wrapping around isn't found" {
  rows = band_filled_by(1, (_, _) => 0).rows
  (arrival, count) = each((99, 1), (100, 0), (150, 0))

  // The threshold takes every one of the channels.
  band = band_filled_by(
    200,
    (channel, time) => 64 * Int(time == (arrival + rows[channel].delay(100)) % 200),
  )
  expect find_all(band, [100], [1], 5.6).size == count
}
