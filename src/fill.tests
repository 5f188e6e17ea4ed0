import random
import ./fixtures { blanks_at }
import ./time_set { no_times }

// Noise of one standard deviation, but for one value from sample 100 on.
fn flat_for(size: Size, value: F64) -> List<F64> {
  List.filled_by(400, time => if 100 <= time < 100 + size {
    value
  } else {
    F64(2 * (time % 2) - 1)
  })
}

fn filled_count(power: [F64]) -> Size { added_to(no_times, power).count(0, power.size) }

test "sixteen samples of one value are a fill" {
  expect filled_count(flat_for(15, 0.0)) == 0
  expect filled_count(flat_for(16, 0.0)) == 16
  expect filled_count(flat_for(300, 0.0)) == 300
}

test "a flat stretch isn't a fill if it's the highest value, or is far below the rest" {
  expect filled_count(flat_for(50, each(0.9, -5.9))) == 50
  expect filled_count(flat_for(50, each(1.0, 1.1, -6.1))) == 0
}

test "blanked samples make no run longer" {
  blanked = blanks_at([(110, 120)], 400).times
  expect added_to(blanked, flat_for(30, 0.0)) == blanked
}

test "next to none of coarsely rounded noise is taken for a fill" (seed: u8) {
  var rng = random.new(seed)
  (offset, scale) = (rng.float(), 0.2 + 0.5 * rng.float())
  expect filled_count(List.filled_by(4000, _ => (offset + scale * rng.normal()).round())) < 200
}
