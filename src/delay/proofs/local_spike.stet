// What the tallies hold where no candidate covers anything.
part of local_spike

// The sum of these rows' levels above the baseline.
spec fn raised_among(band: Band, rows: [Bright], time: Int) -> Int {
  rows.sum(one => if band.rows.get(one.index) is some(row) { raised(row, time) } else { 0 })
}

spec fn total_of(rows: [Bright]) -> Int { rows.sum(row => row.total) }

// Whether `raised_among` is at most `limit` at every time around the rows' windows.
spec fn stay_under(band: Band, rows: [Bright], width: Int, limit: Int) -> Bool {
  opaque
  rows.size > 0 and every time in rows[0].start - width..rows[rows.size - 1].start + 2 * width {
    raised_among(band, rows, time) <= limit
  }
}

proof fn roots_rise(a: Int, b: Int) {
  claim if a <= b { floor_sqrt(a) <= floor_sqrt(b) }
}
