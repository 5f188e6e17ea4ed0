// Shows that `find` names just the loud channels of a band that's clear-cut.
//
// A step lies between any quiet channel and a loud one, so each smooth run is of one kind, and the
// raised runs are the loud ones. Without those the band is quiet, and has enough channels left on
// one side of each block for it to stand out.
part of noisy

proof fn quiet_isnt_loud(noise: F64, floor: F64) {
  about is_quiet(noise, floor)
  claim not (is_quiet(noise, floor) and is_loud(noise, floor))
}

proof fn loud_is_above_nothing(noise: F64, floor: F64) {
  about is_loud(noise, floor)
  claim if is_loud(noise, floor) { noise > step_ratio * 0.0 }
}

proof fn loud_is_a_step_up(quiet: F64, loud: F64, floor: F64) {
  about is_quiet(quiet, floor), is_loud(loud, floor)
  claim if is_quiet(quiet, floor) and is_loud(loud, floor) {
    loud > step_ratio * quiet
      and loud > outlier.ratio * quiet
      and loud > quiet
      and quiet <= step_ratio * loud
  } by {
    prove step_ratio * quiet < 4.0 * floor
    prove outlier.ratio * quiet < 4.0 * floor
    prove quiet < loud <= step_ratio * loud
  }
}

proof fn quiet_is_no_step_up(a: F64, b: F64, floor: F64) {
  about is_quiet(a, floor), is_quiet(b, floor)
  claim if is_quiet(a, floor) and is_quiet(b, floor) { a <= step_ratio * b }
}

// This leaves room for rounding in a line between quiet channels.
spec fn is_near_or_above(noise: F64, floor: F64) -> Bool {
  opaque
  0.75 * floor <= noise <= 1e51
}

proof fn quiet_is_no_outlier(quiet: F64, other: F64, floor: F64) {
  about is_quiet(quiet, floor), is_near_or_above(other, floor)
  claim if is_quiet(quiet, floor) { is_near_or_above(quiet, floor) }
  claim if is_quiet(quiet, floor) and is_near_or_above(other, floor) {
    quiet <= outlier.ratio * other
  }
}

proof fn line_stays_up(left: F64, right: F64, distance: F64, gap: F64, floor: F64) {
  require is_quiet(left, floor) and is_quiet(right, floor) and 1.0 <= distance <= gap <= 1e17
  claim is_near_or_above(left + (right - left) / gap * distance, floor)

  part_is_within_whole(right - left, distance, gap, floor)
  sum_stays_up(left, (right - left) / gap * distance, floor)
}

proof fn part_is_within_whole(rise: F64, distance: F64, gap: F64, floor: F64) {
  require 1e-40 <= floor <= 1e40 and 1.0 <= distance <= gap <= 1e17
  require -0.41 * floor <= rise <= 0.41 * floor
  claim min(1.01 * rise, 0.0) - 0.01 * floor <= rise / gap * distance <= 0.42 * floor by {
    cases rise >= 0.0
  }
}

proof fn sum_stays_up(left: F64, change: F64, floor: F64) {
  require 1e-40 <= floor <= 1e40 and floor <= left <= 1.4 * floor
  require -0.43 * floor <= change <= 0.42 * floor
  require left >= 1.2 * floor or change >= -0.23 * floor
  claim 0.75 * floor <= left + change <= 1e51 by { cases left >= 1.2 * floor }
}

// Whether no loud channel of a clear-cut band passes for usual.
spec fn spares_no_block(usual: F64?, noises: [F64?]) -> Bool {
  every floor: F64 {
    every noise: F64 {
      if is_clear_cut(noises, floor) and is_loud(noise, floor) { not is_usual(noise, usual) }
    }
  }
}

proof fn many_include_a_quiet_one(noises: [F64?], low: F64, floor: F64) {
  claim low <= 1.4 * floor
    or noises.count(known => known is some(noise) and is_just_above(noise, low))
      <= noises.count(known => not has_quiet(known, floor))
}

proof fn loud_is_unusual(noise: F64, middle: F64, low: F64, floor: F64) {
  about is_loud(noise, floor), is_just_above(middle, low)
  claim if is_loud(noise, floor) and low <= 1.4 * floor and is_just_above(middle, low) {
    not is_usual(noise, middle)
  }
}

// The number of unmasked channels before this one.
spec fn rank(noises: [F64?], channel: Int) -> Int {
  claim 0 <= result <= max(channel, 0)

  if channel <= 0 {
    0
  } else {
    rank(noises, channel - 1) + Int(noises.get(channel - 1) is some(some(_)))
  }
}

proof fn rank_rises(noises: [F64?], a: Int, b: Int) {
  about rank(noises, a), rank(noises, b)
  claim if a < b {
    rank(noises, a) + Int(noises.get(a) is some(some(_)))
      <= rank(noises, b)
      <= rank(noises, a) + b - a
  }
}

spec fn count_beyond(noises: [F64?], edge: Int, direction: Int, distance: Int) -> Int {
  if direction > 0 {
    rank(noises, edge + distance + 1) - rank(noises, edge + 1)
  } else {
    rank(noises, edge) - rank(noises, edge - distance)
  }
}

spec fn Reading.is_in(self, noises: [F64?]) -> Bool {
  noises.get(@channel) is some(some(noise)) and identical(noise, @noise)
}

spec fn Run.is_in(self, noises: [F64?]) -> Bool {
  @first.is_in(noises)
    and @last.is_in(noises)
    and @first.channel <= @last.channel
    and @count == rank(noises, @last.channel) + 1 - rank(noises, @first.channel)
}

// Whether the runs hold the first `count` unmasked channels, in order.
spec fn are_consecutive(runs: [Run], noises: [F64?], count: Int) -> Bool {
  count == (if runs.last() is some(run) { rank(noises, run.last.channel) + 1 } else { 0 })
    and every index, run in runs {
      run.is_in(noises)
        and rank(noises, run.first.channel)
          == if index == 0 { 0 } else { rank(noises, runs[index - 1].last.channel) + 1 }
        and every earlier in 0..index { runs[earlier].last.channel < run.first.channel }
    }
}

spec fn covers(runs: [Run], channel: Int) -> Bool {
  any run in runs { run.first.channel <= channel <= run.last.channel }
}

spec fn contains(runs: [Run], inner: Run) -> Bool {
  any run in runs {
    run.first.channel <= inner.first.channel and inner.last.channel <= run.last.channel
  }
}

// Whether the run is all quiet or all loud, and its noise says which.
spec fn Run.is_uniform(self, noises: [F64?], floor: F64) -> Bool {
  (is_quiet(@noise, floor) or is_loud(@noise, floor))
    and every channel in @first.channel..=@last.channel {
      if noises.get(channel) is some(some(noise)) {
        is_loud(noise, floor) == is_loud(@noise, floor)
      }
    }
}

spec fn Run.is_block(self, noises: [F64?], floor: F64) -> Bool {
  @is_in(noises) and is_loud(@noise, floor) and @is_uniform(noises, floor)
}

spec fn are_loud(runs: [Run], from: Int, to: Int, floor: F64) -> Bool {
  0 <= from and to < runs.size and every index in from..=to { is_loud(runs[index].noise, floor) }
}

spec fn are_alike(readings: [Reading], from: Int, to: Int, noises: [F64?]) -> Bool {
  0 <= from <= to < readings.size and every floor: F64 {
    if is_clear_cut(noises, floor) {
      every at in from..=to {
        is_loud(readings[at].noise, floor) == is_loud(readings[from].noise, floor)
      }
    }
  }
}

spec fn are_uniform(runs: [Run], noises: [F64?]) -> Bool {
  every floor: F64 {
    if is_clear_cut(noises, floor) {
      every run in runs { run.is_uniform(noises, floor) }
    }
  }
}

// Whether only blocks are raised, and they take in each series of loud runs that begins before
// `start`.
spec fn are_raised_before(raised: [Run], runs: [Run], start: Int, noises: [F64?]) -> Bool {
  opaque
  every floor: F64 {
    if is_clear_cut(noises, floor) {
      (every run in raised { run.is_block(noises, floor) })
        and every from in 0..start { is_series_raised(raised, runs, from, floor) }
    }
  }
}

spec fn is_series_raised(raised: [Run], runs: [Run], from: Int, floor: F64) -> Bool {
  every to, run in runs {
    if from <= to and are_loud(runs, from, to, floor) { contains(raised, run) }
  }
}

spec fn is_series_open_or_raised(
  raised: [Run],
  runs: [Run],
  from: Int,
  to: Int,
  noises: [F64?],
) -> Bool {
  opaque
  every floor: F64 {
    if is_clear_cut(noises, floor) {
      are_loud(runs, from, to, floor) or is_series_raised(raised, runs, from, floor)
    }
  }
}

spec fn is_noise_of_series(noise: F64, runs: [Run], from: Int, to: Int, noises: [F64?]) -> Bool {
  opaque
  every floor: F64 {
    if is_clear_cut(noises, floor) {
      if are_loud(runs, from, to, floor) { is_loud(noise, floor) } else { is_quiet(noise, floor) }
    }
  }
}

spec fn are_loud_part(runs: [Run], noises: [F64?], floor: F64) -> Bool {
  (every run in runs { run.is_block(noises, floor) }) and every channel, known in noises {
    if known is some(noise) and is_loud(noise, floor) { covers(runs, channel) }
  }
}

spec fn are_quiet(noises: [F64?], floor: F64) -> Bool {
  every known in noises {
    if known is some(noise) { is_quiet(noise, floor) }
  }
}

spec fn is_quiet_part(rest: [F64?], noises: [F64?], floor: F64) -> Bool {
  rest.size == noises.size
    and are_quiet(rest, floor)
    and every channel, known in noises { (rest[channel] is not none) == has_quiet(known, floor) }
}

// Whether the run is loud, the rest is quiet, and one side has as many channels as the run within
// reach.
spec fn Run.is_gap_in(self, rest: [F64?], floor: F64) -> Bool {
  are_quiet(rest, floor)
    and is_loud(@noise, floor)
    and is_loud(@first.noise, floor)
    and is_loud(@last.noise, floor)
    and max(
      count_beyond(rest, @first.channel, -1, rest.size / 3),
      count_beyond(rest, @last.channel, 1, rest.size / 3),
    ) >= @count
}

// The number of channels before this one that aren't quiet.
spec fn lost_before(noises: [F64?], channel: Int, floor: F64) -> Int {
  claim if 0 <= channel <= noises.size {
    result == noises[..channel].count(known => not has_quiet(known, floor))
  }

  if channel <= 0 {
    0
  } else {
    lost_before(noises, channel - 1, floor)
      + Int(noises.get(channel - 1) is some(known) and not has_quiet(known, floor))
  }
}

proof fn losses_add_up(noises: [F64?], a: Int, b: Int, floor: F64) {
  about lost_before(noises, a, floor), lost_before(noises, b, floor)
  claim if a <= b {
    lost_before(noises, a, floor) <= lost_before(noises, b, floor)
  }
}

proof fn stretch_is_lost(noises: [F64?], start: Int, end: Int, floor: F64) {
  require 0 <= start <= end <= noises.size
    and every channel in start..end { not has_quiet(noises[channel], floor) }
  claim lost_before(noises, end, floor) == lost_before(noises, start, floor) + end - start

  if start < end { stretch_is_lost(noises, start, end - 1, floor) }
}

proof fn blocks_leave_gaps(noises: [F64?], rest: [F64?], raised: [Run], floor: F64) {
  require is_clear_cut(noises, floor) and is_quiet_part(rest, noises, floor)
  require every run in raised { run.is_block(noises, floor) }
  claim 2 * rank(rest, rest.size) >= noises.size
  claim every run in raised { run.is_gap_in(rest, floor) } by {
    stretch_is_lost(noises, run.first.channel, run.last.channel + 1, floor)
  }

  prove every channel in 0..=noises.size {
    rank(rest, channel) == channel - lost_before(noises, channel, floor)
  }
}

spec fn are_all_runs(runs: [Run], noises: [F64?]) -> Bool {
  are_consecutive(runs, noises, rank(noises, noises.size))
    and are_uniform(runs, noises)
    and every channel, known in noises {
      if known is not none { covers(runs, channel) }
    }
}

// Whether this run joins those from `from` to `to`.
spec fn Run.joins(self, runs: [Run], from: Int, to: Int, noises: [F64?]) -> Bool {
  0 <= from <= to < runs.size
    and identical(@first, runs[from].first)
    and identical(@last, runs[to].last)
    and @is_in(noises)
    and is_noise_of_series(@noise, runs, from, to, noises)
}

proof fn most_are_unmasked(noises: [F64?], channel: Int, floor: F64) {
  require 0 <= channel <= noises.size
  claim rank(noises, channel) >= channel - lost_before(noises, channel, floor)

  if channel > 0 { most_are_unmasked(noises, channel - 1, floor) }
}

proof fn loud_series_is_block(
  joined: Run,
  runs: [Run],
  from: Int,
  to: Int,
  noises: [F64?],
  floor: F64,
) {
  require are_all_runs(runs, noises)
    and joined.joins(runs, from, to, noises)
    and is_clear_cut(noises, floor)
  require are_loud(runs, from, to, floor)
  claim joined.is_block(noises, floor) and joined.count <= noises.size / 3

  prove is_loud(joined.noise, floor)
  prove every index, run in runs {
    from <= index <= to
      or run.last.channel < joined.first.channel
      or joined.last.channel < run.first.channel
  }

  prove every channel in joined.first.channel..=joined.last.channel {
    if noises[channel] is some(noise) { is_loud(noise, floor) }
  }

  stretch_is_lost(noises, joined.first.channel, joined.last.channel + 1, floor)
}

spec fn Run.ends_search(self, runs: [Run], from: Int, noises: [F64?]) -> Bool {
  @count > noises.size / 3 or @noise <= step_ratio * (runs.get(from - 1)?.last.noise else 0.0)
}

proof fn edges_are_like_their_run(run: Run, noises: [F64?], floor: F64) {
  require is_clear_cut(noises, floor) and run.is_in(noises) and run.is_uniform(noises, floor)
  claim is_loud(run.noise, floor)
    or (is_quiet(run.first.noise, floor) and is_quiet(run.last.noise, floor))
}

// A loud series only ends its search if a loud run comes before it, and that one's series has it.
proof fn ending_loses_nothing(
  raised: [Run],
  joined: Run,
  runs: [Run],
  from: Int,
  to: Int,
  noises: [F64?],
) {
  require are_all_runs(runs, noises) and joined.joins(runs, from, to, noises)
  require are_raised_before(raised, runs, from, noises)
    and is_series_open_or_raised(raised, runs, from, to, noises)
  claim if joined.ends_search(runs, from, noises) {
    are_raised_before(raised, runs, from + 1, noises)
  }

  prove every floor: F64 {
    if is_clear_cut(noises, floor)
        and joined.ends_search(runs, from, noises)
        and are_loud(runs, from, to, floor) {
      is_series_raised(raised, runs, from, floor)
    }
  } by {
    loud_series_is_block(joined, runs, from, to, noises, floor)
    edges_are_like_their_run(runs[from - 1], noises, floor)
    prove is_loud(runs[from - 1].noise, floor)
    prove is_series_raised(raised, runs, from - 1, floor)
  }
}

// A series that's a step above both sides is a block, and a loud one that isn't has more to come.
proof fn steps_bound_blocks(
  joined: Run,
  runs: [Run],
  from: Int,
  to: Int,
  noises: [F64?],
  floor: F64,
) {
  require are_all_runs(runs, noises)
    and joined.joins(runs, from, to, noises)
    and is_clear_cut(noises, floor)
  require not joined.ends_search(runs, from, noises)
  claim if joined.steps_down(runs, to) {
    joined.is_block(noises, floor)
  } else if are_loud(runs, from, to, floor) {
    are_loud(runs, from, to + 1, floor)
  }

  if from > 0 { edges_are_like_their_run(runs[from - 1], noises, floor) }
  if to + 1 < runs.size { edges_are_like_their_run(runs[to + 1], noises, floor) }
  if are_loud(runs, from, to, floor) {
    loud_series_is_block(joined, runs, from, to, noises, floor)
  } else {
    most_are_unmasked(noises, noises.size, floor)
    prove is_quiet(joined.noise, floor)
    prove from == 0
  }
}

spec fn Run.steps_down(self, runs: [Run], to: Int) -> Bool {
  @noise > step_ratio * (runs.get(to + 1)?.first.noise else 0.0)
}

proof fn series_carries_on(
  raised: [Run],
  joined: Run,
  runs: [Run],
  from: Int,
  to: Int,
  noises: [F64?],
) {
  require are_all_runs(runs, noises) and joined.joins(runs, from, to, noises)
  require are_raised_before(raised, runs, from, noises)
    and is_series_open_or_raised(raised, runs, from, to, noises)
  require not joined.ends_search(runs, from, noises)

  spec next = if joined.steps_down(runs, to) { raised + [joined] } else { raised }
  claim are_raised_before(next, runs, from, noises)
    and is_series_open_or_raised(next, runs, from, to + 1, noises)

  prove every run in runs {
    if contains(raised, run) { contains(next, run) }
  }

  prove if joined.steps_down(runs, to) {
    every index in from..=to { contains(next, runs[index]) }
  }

  prove every floor: F64 {
    if is_clear_cut(noises, floor) {
      (every run in next { run.is_block(noises, floor) })
        and (every earlier in 0..from { is_series_raised(next, runs, earlier, floor) })
        and (are_loud(runs, from, to + 1, floor) or is_series_raised(next, runs, from, floor))
    }
  } by {
    steps_bound_blocks(joined, runs, from, to, noises, floor)
    prove every earlier in 0..from { is_series_raised(raised, runs, earlier, floor) }
    prove are_loud(runs, from, to, floor) or is_series_raised(raised, runs, from, floor)
  }
}
