// What the scan's loops keep true, so that no window is missed or listed twice.
part of detect

// By sweep, then width, then start, with no window listed twice.
spec fn is_in_order(detections: [Detection]) -> Bool {
  every later, b in detections {
    every a in detections[..later] { (a.sweep, a.width, a.start) < (b.sweep, b.width, b.start) }
  }
}

// Whether the window at `start` falls in the same piece of the run as this detection.
spec fn Detection.spans(self, start: Int) -> Bool {
  opaque

  claim if result { (start - @start).abs() < widths_per_piece * @width }

  size = widths_per_piece * @width
  @run_start <= min(start, @start) and (start - @run_start) / size == (@start - @run_start) / size
}

spec fn has_piece(pieces: [Detection], start: Int, ratio: Int) -> Bool {
  any piece in pieces { piece.spans(start) and piece.snr.units >= ratio }
}

// The ratio of a window in a series, in hundredths, or 0 if it has too few samples left.
spec fn ratio_at(series: [i32], start: Int, width: Int, lost: Losses, whole: Int) -> Int {
  noise = lost.exact_noise(start, width, whole)
  if noise <= 0 or start < 0 or width < 0 or start + width > series.size { return 0 }
  100 * series[start..start + width].sum() / noise
}

spec fn Detection.is_scaled_by(self, lost: Losses, whole: Int) -> Bool {
  noise = lost.exact_noise(@start, @width, whole)
  @blanked == lost.exact_blanked(@start, @width)
    and noise > 0
    and @snr.units == 100 * @total / noise
}

proof fn joining_misses_nothing(
  first: [Detection],
  second: [Detection],
  band: Band,
  threshold: Threshold,
  glare: Glare,
) {
  claim every sweep: Size {
    every width: Width {
      if misses_nothing(first, band, sweep, width, threshold, glare)
          or misses_nothing(second, band, sweep, width, threshold, glare) {
        misses_nothing(first + second, band, sweep, width, threshold, glare)
      }
    }
  }
}
