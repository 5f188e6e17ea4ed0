type Time = Int where 0 <= it <= 40
data Added { start: Time, end: Time }

fn spans_of(added: [Added]) -> List<Span> {
  added.map(one => Span { start: one.start, end: one.end })
}

test "a set has the times of every span that's added, however they overlap" (
  first: List<Added>,
  second: List<Added>,
) {
  set = no_times.plus(spans_of(first), 40).plus(spans_of(second), 40)
  times = List.filled_by(40, time => time)
  remaining = times.filter(time => not (first + second).any(one => one.start <= time < one.end))
  expect times.filter(time => not set.has(time)) == remaining
  expect set.remove_from(times.map(time => F64(time))) == remaining.map(time => F64(time))
  for index, time in remaining { expect set.time_of(index) == time }
}
