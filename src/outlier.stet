// Compares a measure of one channel with the same measure of others. A masked channel has none.

pub const ratio = 2.0

// A channel is compared only with those nearby, since a receiver's gain varies across its band.
pub const neighbors_each_side = 32

// Returns the level above which a measure is an outlier, or none if every channel is masked.
pub fn limit(measures: [F64?]) -> F64? {
  claim if result is some(level) {
    any measure in measures { measure is some(middle) and identical(level, ratio * middle) }
  }

  sorted = measures.filter_map(measure => measure).sorted()
  ratio * try sorted.get((sorted.size - 1) / 2)
}

pub fn neighbors(measures: [F64?], channel: Size, each_side: Size = neighbors_each_side) -> [F64?] {
  measures[max(channel - each_side, 0)..min(channel + each_side + 1, measures.size)]
}

pub spec fn is_over_twice_any(measure: F64?, others: [F64?]) -> Bool {
  measure is some(own) and any other in others { other is some(level) and own > 2.0 * level }
}

pub fn is_above(measure: F64?, others: [F64?]) -> Bool {
  claim if result { is_over_twice_any(measure, others) }

  measure is some(own) and limit(others) is some(level) and own > level
}
