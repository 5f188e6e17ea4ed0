import random
import ./fixtures { draw_blanks }

// A pulse of 20 samples in eight channels, each `delay` later than the last.
fn pulse(delay: Int, height: fn(Int, Int) -> F64?) -> List<List<F64?>> {
  List.filled_by(8, position => List.filled_by(60, time => {
    height(position, time)
      .map(own => if 0 <= time - 20 - position * delay < 20 { own } else { 0.0 })
  }))
}

test "blanks never give an undelayed pulse a drift, whatever its spectrum" (seed: u16) {
  var rng = random.new(seed)
  blanks = List.filled_by(8, _ => draw_blanks(edit rng, 60))
  heights = List.filled_by(8, _ => F64(rng.below(500)))
  profiles = pulse(0, (at, time) => if blanks[at].has(time) { none } else { heights[at] })
  expect not among_blanks(profiles, 1 + rng.below(5), 0.001)
}

test "one edge is enough to show a delay" {
  delay = each(1, -1)
  expect among_blanks(pulse(delay, (_, time) => if time < 30 { none } else { 6.0 }), 2, 3.0)
    == (delay > 0)
}
