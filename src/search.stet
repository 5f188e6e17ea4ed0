// The whole search, from a recording to its candidates.
part proofs/search

import ./band { Band, Row }
import ./candidate { Candidate }
import ./detect { Detection, Threshold, Trials, Width }
import ./dispersion { Dm }
import ./glare { Glare }
import ./louder
import ./mask { Blanking, Channel }
import ./recording { Recording }
import ./request
import ./zero_dm

pub data Settings {
  min_dm: Dm,
  max_dm: Dm,
  max_width: Width,
  threshold: Threshold,
  masked_channels: List<Int>,
  blanking: Blanking = Blanking {},
  zero_dm: Bool = false,
}

pub data Findings {
  mask: List<mask.Reason?>,  // For each channel, why it was masked, or none if it was kept.
  is_blanking: Bool,         // Whether any blanking was asked for.
  band: Band,
  sweeps: List<Size>,
  candidates: List<Candidate>,
}

spec fn Findings.misses_nothing(
  self,
  sweep: Int,
  width: Int,
  threshold: Threshold,
  glare: Glare,
) -> Bool {
  opaque
  every start in 0..@band.length {
    if detect.reaches(@band, sweep, start, width, threshold)
        and not glare.outshines(@band, sweep, start, width, threshold) {
      any one in @candidates {
        any found in one.detections { found.stands_for(@band, sweep, start, width) }
      }
    }
  }
}

spec fn Findings.has_none_above(self, snr: Int, widths: [Width]) -> Bool {
  every sweep in @sweeps {
    every width in widths {
      every start in 0..@band.length - sweep - width + 1 {
        if detect.is_usable(@band, sweep, start, width) {
          detect.window_snr(@band, sweep, start, width) <= snr
        }
      }
    }
  }
}

spec fn Findings.is_strongest_undelayed(self, widths: [Width], threshold: Threshold) -> Bool {
  opaque
  any width in widths {
    any start in 0..@band.length {
      detect.reaches(@band, 0, start, width, threshold)
        and @has_none_above(detect.window_snr(@band, 0, start, width), widths)
    }
  }
}

spec fn is_made_from(row: Row, levels: [i16], band: Band) -> Bool {
  if band.is_filtered() {
    zero_dm.is_filtered_from(row, levels, band.means)
  } else {
    row.levels == levels
  }
}

pub data TooFewChannels {}

pub TooFewChannels is Shown {
  fn text(self) -> LogLine { "fewer than two channels are left after masking" }
}

fn widest_pulse(recording: Recording, settings: Settings) -> Width {
  min(settings.max_width, recording.length())
}

fn trial_widths(recording: Recording, settings: Settings) -> List<Width> {
  claim result.first() == 1 and result.last() == min(settings.max_width, recording.length())
  claim every index in 1..result.size { result[index] <= 2 * result[index - 1] }

  detect.widths_up_to(widest_pulse(recording, settings))
}

// Blocks are long enough that the baseline takes only a few percent from the widest pulse.
fn baseline_block_size(recording: Recording, settings: Settings) -> Size {
  max(2048, 32 * widest_pulse(recording, settings))
}

fn steady_band(recording: Recording, take channels: List<Channel>, settings: Settings) -> Band? {
  claim (result is none) == ((old channels).count(channel => channel is :kept(_)) < 2)
  claim if result is some(band) {
    identical(band.axes, recording.axes)
      and band.length == recording.length()
      and not band.is_filtered()
  }

  claim if result is some(band) {
    every number, channel in old channels {
      if channel is :kept(_) {
        any row in band.rows { row.channel == number }
      }
    }
  }

  claim if result is some(band) {
    every row in band.rows {
      (old channels).get(row.channel) is some(:kept(own))
        and row.blanks == own.blanks
        and (if own.blanks.are_zero_in(own.levels) { row.blanks.are_zero_in(row.levels) })
        and if band.loud.is_empty() {
          row.levels == own.levels
        } else {
          row.levels == louder.steadied(
            own.levels,
            row.blanks,
            recording.power(row.channel),
            baseline_block_size(recording, settings),
            band.loud,
          )
        }
    }
  }

  scaled = try Band.of(recording.axes, channels)

  // allow(slow-guard): it's one pass over the rows, once in a search.
  scaled.steadied(recording, baseline_block_size(recording, settings))
}

pub fn run(recording: Recording, settings: Settings) -> Findings {
  // Every detection is a sum over the band's rows, within the recording, and no row is masked.
  claim if succeeds {
    every one in result.candidates {
      every found in one.detections { found.is_from(result.band) }
    }
  }

  claim if succeeds {
    every row in result.band.rows {
      row.channel < result.mask.size
        and result.mask[row.channel] is none
        and not settings.masked_channels.has(row.channel)
    }
  }

  // The findings give the mask's own reasons, and a search is refused only if it leaves too little.
  spec judged = mask.apply(
    recording,
    settings.masked_channels,
    baseline_block_size(recording, settings),
    settings.blanking,
  )
  claim fails == (judged.count(channel => channel is :kept(_)) < 2)
  claim if succeeds {
    every number, channel in judged {
      if channel is :masked(reason) {
        result.mask[number] == reason
      } else {
        result.mask[number] is none
      }
    }
  }

  // Every channel that's shown as unmasked is searched, over the whole recording.
  claim if succeeds {
    result.mask.size == recording.axes.channel_count and every number, reason in result.mask {
      if reason is none {
        any row in result.band.rows { row.channel == number }
      }
    }
  }

  claim if succeeds {
    identical(result.band.axes, recording.axes) and result.band.length == recording.length()
  }

  // A row is made from its own channel's samples alone, but for how far louder noise is scaled
  // down, and what any filter takes.
  claim if succeeds {
    every row in result.band.rows {
      mask.inspect(
        recording.power(row.channel),
        baseline_block_size(recording, settings),
        row.blanks,
      ) is :kept(own)
        and if result.band.loud.is_empty() {
          is_made_from(row, own.levels, result.band)
        } else {
          is_made_from(
            row,
            louder.steadied(
              own.levels,
              row.blanks,
              recording.power(row.channel),
              baseline_block_size(recording, settings),
              result.band.loud,
            ),
            result.band,
          )
        }
    }
  }

  // The filter is applied just if it's asked for. It takes the means of the unmasked channels, and
  // changes no blank or trial delay.
  claim if succeeds {
    result.band.is_filtered() == settings.zero_dm
      and steady_band(recording, judged, settings) is some(plain)
      and result.sweeps == plain.trial_sweeps(settings.min_dm, settings.max_dm)
      and if settings.zero_dm {
        result.band.is_filtered_from(plain)
          and zero_dm.are_taken_from(result.band.means, plain, Trials {
            sweeps: result.sweeps,
            widths: trial_widths(recording, settings),
            threshold: settings.threshold,
          })
      } else {
        identical(result.band, plain)
      }
  }

  // A blanked sample adds nothing to a sum. Those that were requested are just those that the
  // requests name, and only cleaning blanks any others.
  claim if succeeds {
    every row in result.band.rows {
      row.blanks.are_zero_in(row.levels)
        and row.blanks.adds_to(
          request.blanks_of(settings.blanking.requests, recording, row.channel),
          recording.length(),
        )
        and (settings.blanking.cleans
          or row.blanks == request.blanks_of(settings.blanking.requests, recording, row.channel))
    }
  }

  claim if succeeds {
    result.is_blanking == (settings.blanking.cleans or settings.blanking.requests.size > 0)
  }

  // The range of delays that was asked for is tried, and so is no delay.
  claim if succeeds {
    result.sweeps == result.band.trial_sweeps(settings.min_dm, settings.max_dm)
      and result.sweeps.has(0)
  }

  // Each window that reaches the threshold, at any trial, has a detection in some candidate. That
  // leaves out only those that reach it through a stronger undelayed pulse, of ratio 100 or more.
  claim if succeeds {
    Glare(result.band, trial_widths(recording, settings)).is_from(result.band)
  }

  claim if succeeds {
    every sweep in result.sweeps {
      every width in trial_widths(recording, settings) {
        result.misses_nothing(
          sweep,
          width,
          settings.threshold,
          Glare(result.band, trial_widths(recording, settings)),
        )
      }
    }
  }

  // Each detection that the scan finds is in exactly one candidate, once, and there are no others.
  claim if succeeds {
    every found: Detection {
      result.candidates.sum(one => one.detections.count_of(found)) == Int(
        detect.find_all(
          result.band,
          result.sweeps,
          trial_widths(recording, settings),
          settings.threshold,
          Glare(result.band, trial_widths(recording, settings)),
        ).has(found)
      )
    }
  }

  // A candidate holds only detections that touch its own pulse.
  claim if succeeds {
    every one in result.candidates { one.is_connected(result.band) }
  }

  // Every candidate reaches the threshold, and the strongest come first.
  claim if succeeds {
    every one in result.candidates { settings.threshold <= one.snr <= one.peak.snr }
  }

  claim if succeeds {
    every rank in 1..result.candidates.size {
      result.candidates[rank - 1].snr >= result.candidates[rank].snr
    }
  }

  // If no window at any trial is stronger than an undelayed one that reaches the threshold, the
  // first candidate is interference.
  claim if succeeds
      and result.is_strongest_undelayed(trial_widths(recording, settings), settings.threshold) {
    result.candidates.first() is some(first) and first.label() == :interference
  }

  // A clearly delayed pulse on plain noise is a burst, if it's clear of the stronger candidates.
  claim if succeeds {
    every rank, one in result.candidates {
      if one.is_clearly_delayed() and one.stands_clear(result.band, result.candidates[..rank]) {
        one.label() == :burst
      }
    }
  }

  channels = mask.apply(
    recording,
    settings.masked_channels,
    baseline_block_size(recording, settings),
    settings.blanking,
  )
  reasons = channels.map(channel => channel.reason())
  steady = steady_band(recording, channels, settings) else fail TooFewChannels {}
  prove every row in steady.rows { row.blanks.are_zero_in(row.levels) }
  sweeps = steady.trial_sweeps(settings.min_dm, settings.max_dm)
  widths = trial_widths(recording, settings)
  trials = Trials { sweeps, widths, threshold: settings.threshold }
  band = if settings.zero_dm { steady.filtered(zero_dm.to_take(steady, trials)) } else { steady }
  prove every row in band.rows { row.blanks.are_zero_in(row.levels) }
  prove every row in band.rows {
    judged.get(row.channel) is some(:kept(own)) and row.blanks == own.blanks
  }

  glare = Glare(band, widths)
  detections = detect.find_all(band, sweeps, widths, settings.threshold, glare)
  candidates = candidate.merge(band, detections, settings.threshold)
  is_blanking = settings.blanking.cleans or not settings.blanking.requests.is_empty()
  findings = Findings { mask: reasons, is_blanking, band, sweeps, candidates }
  proof merging_adds_no_window(findings, detections)
  proof merging_loses_no_window(findings, detections, widths, settings.threshold, glare)
  proof strongest_undelayed_is_interference(findings, detections, widths, settings.threshold, glare)
  findings
}
