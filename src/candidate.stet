// Merges detections into ranked candidates. delay/verdict.stet tells bursts from interference.
import ./band { Band }
import ./coverage { Coverage, Outline }
import ./delay/plain_noise { is_on_plain_noise }
import ./delay/verdict { Verdict }
import ./detect { Detection, Snr, Threshold }
import ./free { Free }
import ./hollow
import ./track { Track }

pub type Candidate {
  pub readonly peak: Detection,  // The detection that fits the pulse best.
  pub readonly snr: Snr,         // The peak's ratio, less what it owes to stronger candidates.
  pub readonly detections: List<Detection>,
  track: Track? = none,  // Where the pulse lies, if the peak misses part of it.
  verdict: Verdict,      // What its own samples show of the peak's delay.

  // The best ratio of the undelayed detections that joined it, less what each owes to others.
  undelayed_snr: Snr? = none,
}
  claim @detections.has(@peak)
  claim if @undelayed_snr is not none {
    any found in @detections { found.sweep == 0 }
  }

// Judges a peak by the samples that no stronger candidate covers.
fn Candidate.new(band: Band, covered: Coverage, peak: Detection, snr: Snr) -> Candidate {
  proved require covered.is_around_outlines(band)
  claim result.peak == peak and result.snr == snr and result.is_connected(band)
  claim every other: Detection { result.detections.count_of(other) == Int(other == peak) }

  spec end = peak.start + peak.sweep + peak.width
  claim if is_on_plain_noise(band, peak)
      and every outline in covered.outlines { outline.is_apart(peak.start, end) } {
    not result.verdict.is_false()
  }

  proof coverage.apart_is_clear(covered, band, peak.start, end)

  free = Free { band, covered }

  // `hollow` finds nothing and adds nothing without the zero-DM filter.
  whole = hollow.whole_pulse(free, peak)
  verdict = Verdict.of(free, peak, whole else Track.of(peak))
  own_track: Track? = if verdict is :remnant(source) {
    source
  } else {
    hollow.with_tail(whole else track.follow(band, covered, peak), free, peak)
  }

  Candidate { peak, snr, detections: [peak], track: own_track, verdict }
}

// `snr` leaves out what the detection owes to other candidates.
fn Candidate.join(edit self, found: Detection, snr: Snr) {
  claim @detections == old @detections + [found] and @peak == old @peak and @snr == old @snr
  claim every other: Detection {
    @detections.count_of(other) == (old @detections).count_of(other) + Int(other == found)
  }

  @detections.push(found)
  if found.sweep == 0 { @undelayed_snr = max(@undelayed_snr else snr, snr) }
}

pub table Label | description: Str {
  burst         | "burst"
  interference  | "local interference"
}

pub fn Candidate.label(self) -> Label {
  claim if @is_strongest_undelayed() { result == :interference }

  // `merge` says which samples never give a false delay.
  claim if @is_clearly_delayed() and not @verdict.is_false() { result == :burst }

  if @verdict.is_burst(@peak, @detections, @undelayed_snr) { :burst } else { :interference }
}

pub spec fn Candidate.is_strongest_undelayed(self) -> Bool {
  any undelayed in @detections {
    undelayed.sweep == 0 and every other in @detections { other.snr <= undelayed.snr }
  }
}

pub spec fn Candidate.outranks(self, found: Detection) -> Bool {
  @snr == @peak.snr and (@snr > found.snr or (@snr == found.snr and @peak.sweep <= found.sweep))
}

fn Candidate.outline(self) -> Outline { Outline { peak: @peak, track: @track } }

pub spec fn Candidate.is_connected(self, band: Band) -> Bool {
  opaque
  (if @track is some(own) { own.crosses(@peak, band) })
    and every found in @detections { found == @peak or coverage.touches(found, @outline(), band) }
}

// Whether a candidate is a pulse on plain noise, and none of these others lies during its sweep.
pub spec fn Candidate.stands_clear(self, band: Band, others: [Candidate]) -> Bool {
  opaque
  is_on_plain_noise(band, @peak) and every other in others {
    other.outline().is_apart(@peak.start, @peak.start + @peak.sweep + @peak.width)
  }
}

// Whether it's delayed by more than its width, and wasn't even detected with no delay.
pub spec fn Candidate.is_clearly_delayed(self) -> Bool {
  @peak.sweep > @peak.width and every found in @detections { found.sweep > 0 }
}

// A detection that has no candidate yet, with its ratio when that was last worked out.
data Waiting { detection: Detection, snr: Snr }

// A tie goes to the smaller delay, so that no delay wins one.
fn goes_first(a: Waiting, b: Waiting) -> Bool {
  if a.snr != b.snr { return a.snr > b.snr }
  (a.detection.sweep, a.detection.width, a.detection.start)
    < (b.detection.sweep, b.detection.width, b.detection.start)
}

// A bright pulse is detected at many delays and widths, some far from its own, so nearness doesn't
// say which detections are related. Sharing samples does. Taking the strongest first, a detection
// starts a candidate only if it reaches the threshold without the samples that earlier candidates
// cover. Otherwise it joins the one that it owes most to.
pub fn merge(band: Band, detections: [Detection], threshold: Threshold) -> List<Candidate> {
  // Each detection belongs to exactly one candidate, and candidates hold nothing else.
  claim every found: Detection {
    result.sum(candidate => candidate.detections.count_of(found)) == detections.count_of(found)
  }

  claim every rank in 1..result.size { result[rank - 1].snr >= result[rank].snr }
  claim if every found in detections { found.snr >= threshold } {
    every one in result { threshold <= one.snr <= one.peak.snr }
  }

  // A pulse is never swallowed by a candidate that it doesn't touch.
  claim every one in result { one.is_connected(band) }

  // The first candidate peaks at the strongest detection, and no delay wins a tie.
  claim every found in detections { result.first() is some(first) and first.outranks(found) }

  // A clearly delayed pulse on plain noise is a burst, if it's clear of the stronger ones.
  claim every rank, one in result {
    if one.is_clearly_delayed() and one.stands_clear(band, result[..rank]) { one.label() == :burst }
  }

  var queue =
    Heap.of(detections.map(detection => Waiting { detection, snr: detection.snr }), goes_first)
  var candidates = List<Candidate>(), covered = Coverage(band)
  while queue.pop(goes_first) is some(next) {
    invariant every found: Detection {
      candidates.sum(candidate => candidate.detections.count_of(found))
          + queue.items().count(waiting => waiting.detection == found)
        == detections.count_of(found)
    }

    invariant covered.is_around_outlines(band) and covered.outlines.size == candidates.size
    invariant every index, one in candidates {
      covered.outlines[index] == one.outline() and one.is_connected(band)
    }

    invariant every rank, one in candidates {
      if one.stands_clear(band, candidates[..rank]) { not one.verdict.is_false() }
    }

    invariant is_heap(queue.items(), goes_first)
    invariant every waiting in queue.items() { waiting.snr <= waiting.detection.snr }
    invariant if every found in detections { found.snr >= threshold } {
      every waiting in queue.items() { waiting.snr >= threshold }
    }

    invariant every found in detections {
      if candidates.first() is some(first) {
        first.outranks(found)
      } else {
        queue.items().has(Waiting { detection: found, snr: found.snr })
      }
    }

    invariant if candidates.is_empty() {
      covered.is_empty() and every waiting in queue.items() { waiting.snr == waiting.detection.snr }
    }

    invariant if candidates.last() is some(weakest) {
      every waiting in queue.items() { waiting.snr <= weakest.snr }
    }

    detection = next.detection
    if covered.overlap(band, detection) is some(overlap) {
      noise = detect.noise_of(detection.samples(band))
      own_snr = detect.snr_of(detection.total - overlap.total, noise)
      if own_snr < threshold {
        unshared_snr = detect.snr_of(detection.total - overlap.others, noise)
        candidates[overlap.candidate].join(detection, unshared_snr)
        continue
      }

      if own_snr < next.snr {
        // Another detection may now fit this pulse better.
        queue.push(Waiting { detection, snr: own_snr }, goes_first)
        continue
      }
    }

    started = Candidate(band, covered, detection, next.snr)
    covered.add(band, started.outline(), candidates.size)
    proof pushing_adds_its_count(candidates, started)
    candidates.push(started)
  }

  candidates
}

proof fn pushing_adds_its_count(earlier: [Candidate], last: Candidate) {
  claim every found: Detection {
    (earlier + [last]).sum(candidate => candidate.detections.count_of(found))
      == earlier.sum(candidate => candidate.detections.count_of(found))
        + last.detections.count_of(found)
  }
}
