import ./fixtures { band_filled_by }

// These crowd around the edge of a page.
type Start = Int where 230 <= it <= 260
type Small = Int where 1 <= it <= 20
data Window { start: Start, sweep: Small, width: Small }

fn Window.detection(self) -> Detection {
  Detection {
    sweep: @sweep,
    start: @start,
    width: @width,
    total: 0,
    snr: 0,
    run_start: @start,
    run_end: @start + @width,
  }
}

const ramp = band_filled_by(300, (channel, time) => 1 + channel + time)

test "each sample is credited to the first candidate that covers it" (
  peaks: [Window; 4],
  probe: Window,
) {
  var coverage = Coverage(ramp), shares = [0; 4]
  for candidate, peak in peaks {
    coverage.add(ramp, Outline { peak: peak.detection() }, candidate)
  }

  for row in ramp.rows {
    for offset in 0..probe.width {
      time = probe.start + row.delay(probe.sweep) + offset
      owner =
        peaks.find_where(peak => -1 <= time - peak.start - row.delay(peak.sweep) <= peak.width)
      if owner is some(candidate) { shares[candidate] += row.levels[time] }
    }
  }

  var uncovered = 0, whole = 0
  for index, row in ramp.rows {
    start = probe.start + row.delay(probe.sweep)
    for gap in coverage.gaps(index, start, start + probe.width) {
      uncovered += row.levels[gap.start..gap.end].sum(level => Int(level))
    }

    whole += row.levels[start..start + probe.width].sum(level => Int(level))
  }

  expect uncovered == whole - shares.sum()

  found = coverage.overlap(ramp, probe.detection())
  expect (found is none) == (shares.sum() == 0)
  overlap = found else return
  expect overlap.total == shares.sum() and shares.max() == shares[overlap.candidate]
  expect overlap.others == shares.sum() - shares[overlap.candidate]
}
