// Decides whether a candidate's delay is real. A pulse with no delay often peaks at one, so several
// checks look for that. The first of these steps that applies settles the label:
//
//   1. Its strongest detection has no delay.                           interference
//   2. slant: its edges come steadily later in eight channels.         burst
//   3. remnant: it's what --zero-dm left of an uneven pulse.           interference
//   4. floor: it stands on power that's in every channel at once.      interference
//   5. local_spike: it's in a few bright channels that show no delay.  interference
//   6. pulse_fit: an undelayed pulse fits its samples as well.         interference
//   7. Its delay is within its width, or it's 90% as strong with none. interference
//   8. None of these applies.                                          burst
//
// Steps 3 and 6 are skipped if `headroom` rules out an undelayed pulse. Only step 3 needs
// --zero-dm, and it overrules step 2 if the remnant matches the samples better than the window
// whose edges were measured.
//
// `Verdict.of` takes steps 2 to 6 as a candidate starts, from the samples that stronger ones leave
// free. `Verdict.is_burst` takes the rest, once all of its detections have joined it.
import ../detect { Detection, Snr }
import ../free { Free }
import ../hollow
import ../track { Track }
import ./floor
import ./headroom
import ./local_spike
import ./plain_noise { is_alone_on_plain_noise }
import ./pulse_fit
import ./remnant
import ./slant

pub type Verdict =
  | plainly_delayed  // Step 2.
  | remnant(Track)   // Step 3, with where the undelayed pulse lies.
  | false_delay      // Steps 4 to 6.
  | undecided

pub spec fn Verdict.is_false(self) -> Bool { self is :remnant(_) | :false_delay }

// `window` is where the pulse's edges are measured. That's the peak's own window, unless the
// zero-DM filter has hollowed the pulse out.
pub fn Verdict.of(free: Free, peak: Detection, window: Track) -> Verdict {
  claim if is_alone_on_plain_noise(free, peak) { not result.is_false() }
  claim if result is :remnant(source) {
    free.band.is_filtered() and source.crosses(peak, free.band)
  }

  // Step 1 settles these.
  if peak.sweep == 0 { return :undecided }

  may_be_undelayed = not headroom.is_above_every_spectrum(free, peak)
  may_be_remnant = may_be_undelayed and free.band.is_filtered()
  source = if may_be_remnant { remnant.source_of(free, peak) } else { none }

  if not is_astray(free, window, source) and slant.is_plain(free, window) {
    :plainly_delayed
  } else if source is some(pulse) {
    :remnant(pulse)
  } else if floor.explains(free, peak)
      or local_spike.explains(free, peak)
      or (may_be_undelayed and pulse_fit.explains(free, peak)) {
    :false_delay
  } else {
    :undecided
  }
}

// A window that runs along the tail of a remnant's source can seem to show a delay at its edges.
fn is_astray(free: Free, window: Track, source: Track?) -> Bool {
  source is some(pulse) and hollow.match_of(pulse, free) > hollow.match_of(window, free)
}

// `undelayed_snr` is the best ratio of the undelayed detections, less what each owes to others.
pub fn Verdict.is_burst(
  self,
  peak: Detection,
  detections: [Detection],
  undelayed_snr: Snr?,
) -> Bool {
  if detections.any(found => found.sweep == 0 and found.snr >= peak.snr) { return false }

  match self {
    :plainly_delayed => true
    :remnant(_) | :false_delay => false
    :undecided => not is_nearly_undelayed(peak, undelayed_snr)
  }
}

// Noise often moves the peak of an undelayed pulse to a small sweep.
fn is_nearly_undelayed(peak: Detection, undelayed_snr: Snr?) -> Bool {
  peak.sweep <= peak.width
    or (undelayed_snr is some(snr) and (peak.snr - snr) * 10 <= peak.snr.abs())
}
