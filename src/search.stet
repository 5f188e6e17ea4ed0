// The whole search, from a recording to its candidates.
import ./band { Band }
import ./candidate { Candidate }
import ./detect { Threshold, Width }
import ./dispersion { Dm }
import ./mask
import ./recording { Recording }

pub data Settings {
  min_dm: Dm,
  max_dm: Dm,
  max_width: Width,
  threshold: Threshold,
  masked_channels: List<Int>,
}

pub data Findings {
  mask: List<mask.Reason?>,  // For each channel, why it was masked, or none if it was kept.
  band: Band,
  sweeps: List<Size>,
  candidates: List<Candidate>,
}

pub data TooFewChannels {}

pub TooFewChannels is Shown {
  fn text(self) -> LogLine { "fewer than two channels are left after masking" }
}

fn widest_pulse(recording: Recording, settings: Settings) -> Width {
  min(settings.max_width, recording.length())
}

// Blocks are long enough that the baseline takes only a few percent from the widest pulse.
fn baseline_block_size(recording: Recording, settings: Settings) -> Size {
  max(2048, 32 * widest_pulse(recording, settings))
}

pub fn run(recording: Recording, settings: Settings) -> Findings {
  // Every detection is a sum over the band's rows, within the recording, and no row is masked.
  claim if succeeds {
    every one in result.candidates {
      every found in one.detections { found.is_from(result.band) }
    }
  }

  claim if succeeds {
    every row in result.band.rows {
      row.channel < result.mask.size
        and result.mask[row.channel] is none
        and not settings.masked_channels.has(row.channel)
    }
  }

  // Every channel that's shown as unmasked is searched, over the whole recording.
  claim if succeeds {
    result.mask.size == recording.axes.channel_count and every number, reason in result.mask {
      if reason is none {
        any row in result.band.rows { row.channel == number }
      }
    }
  }

  claim if succeeds {
    identical(result.band.axes, recording.axes) and result.band.length == recording.length()
  }

  // A row is made from its own channel's samples alone.
  claim if succeeds {
    every row in result.band.rows {
      mask.inspect(recording.power(row.channel), baseline_block_size(recording, settings))
          is :kept(own)
        and row.levels == own.levels
    }
  }

  channels =
    mask.apply(recording, settings.masked_channels, baseline_block_size(recording, settings))
  reasons = channels.map(channel => channel.reason())
  band = Band.of(recording.axes, channels) else fail TooFewChannels {}
  sweeps = band.trial_sweeps(settings.min_dm, settings.max_dm)
  widths = detect.widths_up_to(widest_pulse(recording, settings))
  detections = detect.find_all(band, sweeps, widths, settings.threshold)
  candidates = candidate.merge(band, detections, settings.threshold)
  Findings { mask: reasons, band, sweeps, candidates }
}
