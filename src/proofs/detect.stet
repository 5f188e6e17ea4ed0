// What the scan's loops keep true, so that no window is missed or listed twice.
part of detect

// By sweep, then width, then start, with no window listed twice.
spec fn is_in_order(detections: [Detection]) -> Bool {
  every later, b in detections {
    every a in detections[..later] { (a.sweep, a.width, a.start) < (b.sweep, b.width, b.start) }
  }
}

// Whether the window at `start` falls in the same piece of the run as this detection.
spec fn Detection.spans(self, start: Int) -> Bool {
  opaque

  claim if result { (start - @start).abs() < widths_per_piece * @width }

  size = widths_per_piece * @width
  @run_start <= min(start, @start) and (start - @run_start) / size == (@start - @run_start) / size
}

spec fn has_piece(pieces: [Detection], start: Int, total: Int) -> Bool {
  any piece in pieces { piece.spans(start) and piece.total >= total }
}

proof fn joining_misses_nothing(
  first: [Detection],
  second: [Detection],
  band: Band,
  threshold: Threshold,
  glare: Glare,
) {
  claim every sweep: Size {
    every width: Width {
      if misses_nothing(first, band, sweep, width, threshold, glare)
          or misses_nothing(second, band, sweep, width, threshold, glare) {
        misses_nothing(first + second, band, sweep, width, threshold, glare)
      }
    }
  }
}
