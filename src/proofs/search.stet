// Joins what's proved of the scan to what's proved of merging.
part of search

// Whether these are the detections of the findings' trials, with no window missed.
spec fn Findings.is_scanned_as(
  self,
  detections: [Detection],
  widths: [Width],
  threshold: Threshold,
  glare: Glare,
) -> Bool {
  (every found in detections {
    found.is_from(@band) and @sweeps.has(found.sweep) and widths.has(found.width)
  })
    and every sweep in @sweeps {
      every width in widths {
        detect.misses_nothing(detections, @band, sweep, width, threshold, glare)
      }
    }
}

proof fn merging_adds_no_window(findings: Findings, detections: [Detection]) {
  require every found in detections { found.is_from(findings.band) }
  require every found: Detection {
    findings.candidates.sum(one => one.detections.count_of(found)) == detections.count_of(found)
  }

  claim every one in findings.candidates {
    every found in one.detections { found.is_from(findings.band) }
  }
}

proof fn merging_loses_no_window(
  findings: Findings,
  detections: [Detection],
  widths: [Width],
  threshold: Threshold,
  glare: Glare,
) {
  require findings.is_scanned_as(detections, widths, threshold, glare)
  require every found in detections {
    findings.candidates.sum(one => one.detections.count_of(found)) > 0
  }

  claim every sweep in findings.sweeps {
    every width in widths { findings.misses_nothing(sweep, width, threshold, glare) }
  }

  prove every found in detections {
    any one in findings.candidates { one.detections.has(found) }
  }
}

proof fn strongest_undelayed_is_interference(
  findings: Findings,
  detections: [Detection],
  widths: [Width],
  threshold: Threshold,
  glare: Glare,
) {
  require findings.is_scanned_as(detections, widths, threshold, glare) and findings.sweeps.has(0)
  require every found in detections {
    findings.candidates.first() is some(first) and first.outranks(found)
  }

  require if findings.candidates.first() is some(first) { detections.has(first.peak) }
  claim if findings.is_strongest_undelayed(widths, threshold) {
    findings.candidates.first() is some(first) and first.peak.sweep == 0
  }

  band = findings.band
  prove every width in widths {
    every start in 0..band.length {
      if detect.reaches(band, 0, start, width, threshold) {
        any found in detections {
          found.sweep == 0 and found.snr.units >= detect.window_snr(band, 0, start, width)
        }
      }
    }
  }
}
