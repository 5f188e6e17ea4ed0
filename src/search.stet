// The whole search, from a recording to its candidates.
part promises, proofs/search

import ./band { Band, Row }
import ./candidate { Candidate }
import ./detect { Detection, Threshold, Trials, Width }
import ./dispersion { Dm }
import ./glare { Glare }
import ./louder
import ./mask { Blanking, Channel }
import ./recording { Recording }
import ./request
import ./zero_dm

pub data Settings {
  min_dm: Dm,
  max_dm: Dm,
  max_width: Width,
  threshold: Threshold,
  masked_channels: List<Int>,
  blanking: Blanking = Blanking {},
  zero_dm: Bool = false,
}

pub data Findings {
  mask: List<mask.Reason?>,  // For each channel, why it was masked, or none if it was kept.
  is_blanking: Bool,         // Whether any blanking was asked for.
  band: Band,
  sweeps: List<Size>,
  candidates: List<Candidate>,
}

pub data TooFewChannels {}

pub TooFewChannels is Shown {
  fn text(self) -> LogLine { "fewer than two channels are left after masking" }
}

fn widest_pulse(recording: Recording, settings: Settings) -> Width {
  min(settings.max_width, recording.length())
}

fn trial_widths(recording: Recording, settings: Settings) -> List<Width> {
  claim result.first() == 1 and result.last() == min(settings.max_width, recording.length())
  claim every index in 1..result.size { result[index] <= 2 * result[index - 1] }

  detect.widths_up_to(widest_pulse(recording, settings))
}

// Blocks are long enough that the baseline takes only a few percent from the widest pulse.
fn baseline_block_size(recording: Recording, settings: Settings) -> Size {
  max(2048, 32 * widest_pulse(recording, settings))
}

// Makes a band of the channels that are kept, with any louder noise scaled down.
fn steady_band(recording: Recording, take channels: List<Channel>, block_size: Size) -> Band? {
  claim (result is none) == are_too_few(old channels)
  claim if result is some(band) { is_over(band, recording) and not band.is_filtered() }
  claim if result is some(band) {
    every number, channel in old channels {
      if channel is :kept(_) {
        any row in band.rows { row.channel == number }
      }
    }
  }

  claim if result is some(band) {
    every row in band.rows {
      (old channels).get(row.channel) is some(:kept(own))
        and row.blanks == own.blanks
        and (if own.blanks.are_zero_in(own.levels) { row.blanks.are_zero_in(row.levels) })
        and row.levels == louder.steady_levels(own.levels, row, recording, block_size, band.loud)
    }
  }

  scaled = try Band.of(recording.axes, channels)

  // allow(slow-guard): it's one pass over the rows, once in a search.
  scaled.steadied(recording, block_size)
}

pub fn run(recording: Recording, settings: Settings) -> Findings {
  // promises.stet spells out each of these claims.
  spec block = baseline_block_size(recording, settings)
  spec judged = mask.apply(recording, settings.masked_channels, block, settings.blanking)
  spec all_widths = trial_widths(recording, settings)

  // What's searched.
  claim fails == are_too_few(judged)
  claim if succeeds { result.gives_reasons_of(judged) }
  claim if succeeds { result.searches_no_masked_channel(settings) }
  claim if succeeds { result.searches_all_the_rest(recording) }
  claim if succeeds { result.makes_rows_from_own_samples(recording, block) }
  claim if succeeds { result.blanks_as_asked(recording, settings.blanking) }
  claim if succeeds {
    steady_band(recording, judged, block) is some(plain)
      and result.filters_as_asked(plain, settings, all_widths)
  }

  // What's detected.
  claim if succeeds { result.tries_delays_as_asked(settings) }
  claim if succeeds { result.has_exact_detections() }
  claim if succeeds { result.misses_no_window(all_widths, settings.threshold) }

  // How it's merged, ranked and labeled.
  claim if succeeds {
    result.has_each_detection_once(all_widths, settings.threshold)
  }

  claim if succeeds { result.merges_only_what_touches() }
  claim if succeeds { result.ranks_by_strength(settings.threshold) }
  claim if succeeds {
    result.labels_strongest_undelayed(all_widths, settings.threshold)
  }

  claim if succeeds { result.labels_clear_bursts() }

  // Scale each channel, and mask or blank what's bad.
  block_size = baseline_block_size(recording, settings)
  channels = mask.apply(recording, settings.masked_channels, block_size, settings.blanking)
  reasons = channels.map(channel => channel.reason())
  steady = steady_band(recording, channels, block_size) else fail TooFewChannels {}
  prove every row in steady.rows { row.blanks.are_zero_in(row.levels) }

  // Choose the trials, and take out what all channels share if that's asked for.
  sweeps = steady.trial_sweeps(settings.min_dm, settings.max_dm)
  widths = trial_widths(recording, settings)
  trials = Trials { sweeps, widths, threshold: settings.threshold }
  band = if settings.zero_dm { steady.filtered(zero_dm.to_take(steady, trials)) } else { steady }
  prove every row in band.rows { row.blanks.are_zero_in(row.levels) }
  prove every row in band.rows {
    judged.get(row.channel) is some(:kept(own)) and row.blanks == own.blanks
  }

  // Scan each trial, and merge the detections into candidates.
  glare = Glare(band, widths)
  detections = detect.find_all(band, sweeps, widths, settings.threshold, glare)
  candidates = candidate.merge(band, detections, settings.threshold)

  is_blanking = settings.blanking.cleans or not settings.blanking.requests.is_empty()
  findings = Findings { mask: reasons, is_blanking, band, sweeps, candidates }
  proof merging_adds_no_window(findings, detections)
  proof merging_loses_no_window(findings, detections, widths, settings.threshold, glare)
  proof strongest_undelayed_is_interference(findings, detections, widths, settings.threshold, glare)
  findings
}
