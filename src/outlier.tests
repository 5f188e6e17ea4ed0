type Measure = Int where 1 <= it <= 7  // With so few values, ties are common.

test "an outlier is over twice the measures of at least half of the unmasked channels" (
  own: Measure,
  others: List<Measure?>,
) {
  known = others.filter_map(other => other)
  expected = not known.is_empty() and 2 * known.count(other => own > 2 * other) >= known.size
  measures = others.map(other => other.map(measure => F64(measure)))
  expect is_above(F64(own), measures) == expected
  expect not is_above(none, measures)
}
