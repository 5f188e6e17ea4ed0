// Counts the blanked samples in a trial's windows, which have less noise for them.
import ./band { Band, Row }
import ./blank { Stretch }
import ./detect { Width, exact_noise, noise_of }

spec fn is_lost(stretches: [Stretch], delay: Int, time: Int) -> Int {
  Int(time >= 0 and blank.covers(stretches, time + delay))
}

spec fn lost_in(rows: [Row], sweep: Int, time: Int) -> Int {
  rows.sum(row => is_lost(row.blanks.stretches, row.exact_delay(sweep), time))
}

// The number of blanked samples in a window, once each row's delay is undone.
pub spec fn window_blanked(band: Band, sweep: Int, start: Int, width: Int) -> Int {
  range_list(start, start + width).sum(time => lost_in(band.rows, sweep, time))
}

// Whether a window may give a detection. A delay means little if it's seen in few of the samples.
pub spec fn are_enough(left: Int, whole: Int, sweep: Int) -> Bool {
  left > 0 and (sweep == 0 or 4 * left >= whole)
}

pub type Losses {
  rows: Size,
  sweep: Size,
  before: List<Int>,  // For each time, the blanked samples before it. It's empty if none ever are.
}

pub const no_losses = Losses { rows: 0, sweep: 0, before: [] }

pub spec fn Losses.is_from(self, band: Band, sweep: Int) -> Bool {
  opaque
  @rows == band.rows.size and @sweep == sweep and every start: Size {
    every width: Width {
      if start + width + sweep <= band.length {
        @exact_blanked(start, width) == window_blanked(band, sweep, start, width)
      }
    }
  }
}

pub fn Losses.new(band: Band, sweep: Size) -> Losses {
  claim result.is_from(band, sweep)

  if band.rows.all(row => row.blanks.is_empty()) {
    return Losses { rows: band.rows.size, sweep, before: [] }
  }

  // Marking just the ends of each stretch makes a long one as cheap as a short one.
  var changes = List.filled(band.length - sweep, 0)
  for index, row in band.rows {
    invariant changes.size == band.length - sweep and every time in 0..changes.size {
      changes[time]
        == lost_in(band.rows[..index], sweep, time) - lost_in(band.rows[..index], sweep, time - 1)
    }

    mark_ends(edit changes, row.blanks.stretches, row.delay(sweep))
  }

  var before = List.filled(changes.size + 1, 0), lost = 0
  for time, change in changes {
    invariant before.size == changes.size + 1 and lost == lost_in(band.rows, sweep, time - 1)
    invariant before[0] == 0
      and every at in 0..time { before[at + 1] == before[at] + lost_in(band.rows, sweep, at) }

    lost += change
    before[time + 1] = before[time] + lost
  }

  prove every start: Size {
    every width: Width {
      if start + width + sweep <= band.length {
        before[start + width] - before[start] == window_blanked(band, sweep, start, width)
      }
    }
  } by {
    steps_add_up(band, sweep, before, start, width)
  }

  Losses { rows: band.rows.size, sweep, before }
}

proof fn steps_add_up(band: Band, sweep: Int, before: [Int], start: Int, width: Int) {
  require every at in 0..before.size - 1 {
    before[at + 1] == before[at] + lost_in(band.rows, sweep, at)
  }

  claim if start >= 0 and width >= 0 and start + width < before.size {
    before[start + width] - before[start] == window_blanked(band, sweep, start, width)
  }

  if width > 0 { steps_add_up(band, sweep, before, start, width - 1) }
}

fn mark_ends(edit changes: [Int], stretches: [Stretch], delay: Size) {
  proved require blank.are_longest(stretches)
  claim every time, change in changes {
    change
      == (old changes)[time] + is_lost(stretches, delay, time) - is_lost(stretches, delay, time - 1)
  }

  for stretch in stretches {
    (start, end) = (max(stretch.start - delay, 0), max(stretch.end - delay, 0))

    if start < changes.size { changes[start] += 1 }
    if end < changes.size { changes[end] -= 1 }
  }
}

pub spec fn Losses.exact_blanked(self, start: Int, width: Int) -> Int {
  (@before.get(start + width) else 0) - (@before.get(start) else 0)
}

pub fn Losses.blanked(self, start: Size, width: Width) -> Int {
  claim result == @exact_blanked(start, width)

  (@before.get(start + width) else 0) - (@before.get(start) else 0)
}

// A window's noise, given that of a whole one, or 0 if it has too few samples left.
pub spec fn Losses.exact_noise(self, start: Int, width: Int, whole: Int) -> Int {
  left = @rows * width - @exact_blanked(start, width)
  if left == @rows * width { return whole }
  if are_enough(left, @rows * width, @sweep) { exact_noise(left) } else { 0 }
}

// Returns none if the window has too few samples left to give a detection.
pub inline fn Losses.noise(self, start: Size, width: Width, whole: Int) -> Int? {
  require whole > 0
  claim (result else 0) == @exact_noise(start, width, whole) and result != 0

  if @before.is_empty() { return whole }

  blanked = @blanked(start, width)
  if blanked == 0 { return whole }

  left = @rows * width - blanked
  if left < @fewest(width) { none } else { noise_of(left) }
}

fn Losses.fewest(self, width: Width) -> Int {
  if @sweep == 0 { 1 } else { max((@rows * width).ceil_div(4), 1) }
}

// No window that may give a detection has less noise than this.
pub fn Losses.least_noise(self, width: Width, whole: Int) -> Int {
  require whole > 0
  claim result > 0 and every start: Size {
    @exact_noise(start, width, whole) == 0 or @exact_noise(start, width, whole) >= result
  }

  if @before.is_empty() { whole } else { min(noise_of(@fewest(width)), whole) }
}
