// Compares a measure of one channel with the same measure of others. A masked channel has none.

pub const ratio = 2.0

// A channel is compared only with those nearby, since a receiver's gain varies across its band.
pub const neighbors_each_side = 32

// Returns the level above which a measure is an outlier, or none if every channel is masked.
pub fn limit(measures: [F64?]) -> F64? {
  claim if result is some(level) {
    any measure in measures { measure is some(middle) and identical(level, ratio * middle) }
  }

  spec known = measures.filter_map(measure => measure)
  claim (result is none) == known.is_empty()
  claim if result is some(level) and every measure in known { 0.0 <= measure <= 1e50 } {
    every own: F64 {
      (own > level) == (2 * known.count(measure => own > 2.0 * measure) >= known.size)
    }
  }

  sorted = measures.filter_map(measure => measure).sorted()
  prove every own: F64 {
    if sorted.size > 0 and every measure in known { 0.0 <= measure <= 1e50 } {
      (own > 2.0 * sorted[(sorted.size - 1) / 2])
        == (2 * sorted.count(measure => own > 2.0 * measure) >= sorted.size)
    }
  } by {
    lowest_are_passed_first(sorted, (sorted.size - 1) / 2, own)
  }

  ratio * try sorted.get((sorted.size - 1) / 2)
}

pub fn neighbors(measures: [F64?], channel: Size, each_side: Size = neighbors_each_side) -> [F64?] {
  measures[max(channel - each_side, 0)..min(channel + each_side + 1, measures.size)]
}

pub spec fn is_over_twice_any(measure: F64?, others: [F64?]) -> Bool {
  measure is some(own) and any other in others { other is some(level) and own > 2.0 * level }
}

pub fn is_above(measure: F64?, others: [F64?]) -> Bool {
  claim if result { is_over_twice_any(measure, others) }

  // A measure is an outlier if it's over twice as much as half of the others.
  spec known = others.filter_map(other => other)
  claim if measure is some(own) and every level in known { 0.0 <= level <= 1e50 } {
    result == (known.size > 0 and 2 * known.count(level => own > 2.0 * level) >= known.size)
  }

  measure is some(own) and limit(others) is some(level) and own > level
}

proof fn lowest_are_passed_first(sorted: [F64], at: Int, own: F64) {
  require 0 <= at < sorted.size and every measure in sorted { 0.0 <= measure <= 1e50 }
  require every index, measure in sorted {
    if index <= at { measure <= sorted[at] } else { sorted[at] <= measure }
  }

  claim (own > 2.0 * sorted[at]) == (sorted.count(measure => own > 2.0 * measure) > at)

  if own > 2.0 * sorted[at] {
    prove every measure in sorted[..at + 1] { own > 2.0 * measure }
  } else {
    prove sorted[at..].count(measure => own > 2.0 * measure) == 0
  }
}
