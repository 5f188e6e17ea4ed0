// A search's findings in physical units, as a table or as JSON.
import json { Json }
import unicode
import ./band { Band }
import ./blank { Stretch }
import ./candidate { Label }
import ./channel_list { ChannelList }
import ./detect { Detection, Snr }
import ./mask { Reason }
import ./search { Findings }

data Measurement { arrival_seconds: F64, dm: F64, width_ms: F64, snr: Snr }

fn Measurement.new(detection: Detection, band: Band) -> Measurement {
  claim identical(
    result.arrival_seconds,
    band.arrival_seconds(detection.sweep, detection.start).round_to(9),
  )
  claim identical(result.dm, band.dm(detection.sweep).round_to(6)) and result.snr == detection.snr

  Measurement {
    arrival_seconds: band.arrival_seconds(detection.sweep, detection.start).round_to(9),
    dm: band.dm(detection.sweep).round_to(6),
    width_ms: (F64(detection.width) * band.axes.sample_seconds * 1000.0).round_to(6),
    snr: detection.snr,
  }
}

data Entry {
  rank: Size,
  label: Label,
  arrival_seconds: F64,
  dm: F64,
  width_ms: F64,
  snr: Snr,
  detections: List<Measurement>,
}

spec fn Entry.is_at(self, peak: Measurement) -> Bool {
  identical((@arrival_seconds, @dm, @width_ms), (peak.arrival_seconds, peak.dm, peak.width_ms))
}

data MaskedChannel { channel: Size, reason: Reason }

// `samples` is for the table.
data Blanked {
  channel: Size,
  from_seconds: F64,
  to_seconds: F64,
  reason: blank.Reason,
  samples: Size = 0,
}

Blanked is Json { skip samples }

fn seconds_at(time: Size, band: Band) -> F64 { (F64(time) * band.axes.sample_seconds).round_to(9) }

fn Blanked.new(channel: Size, stretch: Stretch, band: Band) -> Blanked {
  Blanked {
    channel,
    from_seconds: seconds_at(stretch.start, band),
    to_seconds: seconds_at(stretch.end, band),
    reason: stretch.reason,
    samples: stretch.end - stretch.start,
  }
}

spec fn Blanked.is_of(self, channel: Size, stretch: Stretch, band: Band) -> Bool {
  @channel == channel
    and @reason == stretch.reason
    and @samples == stretch.end - stretch.start
    and identical(@from_seconds, seconds_at(stretch.start, band))
    and identical(@to_seconds, seconds_at(stretch.end, band))
}

// Lists each blanked stretch of the unmasked channels once, and nothing else.
fn list_blanks(band: Band) -> List<Blanked> {
  claim every row in band.rows {
    every stretch in row.blanks.stretches {
      any listed in result { listed.is_of(row.channel, stretch, band) }
    }
  }

  claim every listed in result {
    any row in band.rows {
      any stretch in row.blanks.stretches { listed.is_of(row.channel, stretch, band) }
    }
  }

  claim result.size == band.rows.sum(row => row.blanks.stretches.size)

  band.rows.flat_map(
    row => row.blanks.stretches.map(stretch => Blanked(row.channel, stretch, band))
  )
}

pub type Report {
  channels: Size,
  bottom_mhz: F64,
  top_mhz: F64,
  seconds: F64,
  masked: List<MaskedChannel>,
  blanked: List<Blanked>?,  // It's none unless blanking was asked for.
  zero_dm: Bool?,           // It's none unless the filter was applied.
  trials: Size,
  max_dm: F64,
  candidates: List<Entry>,
}

Report is Json

pub fn Report.new(findings: Findings) -> Report {
  // The report has each candidate in its place, with its own rank, label, ratio and detections.
  claim result.candidates.size == findings.candidates.size
  claim every index, one in findings.candidates {
    result.candidates[index].rank == index + 1
      and result.candidates[index].label == one.label()
      and result.candidates[index].snr == one.snr
      and result.candidates[index].detections.size == one.detections.size
  }

  // A candidate's time, dispersion measure and width are those of its peak.
  claim every index, one in findings.candidates {
    result.candidates[index].is_at(Measurement(one.peak, findings.band))
  }

  claim every index, one in findings.candidates {
    every position, found in one.detections {
      identical(result.candidates[index].detections[position], Measurement(found, findings.band))
    }
  }

  // It lists just the masked channels, in order, and each with its own reason.
  claim every listed in result.masked {
    findings.mask.get(listed.channel) is some(some(reason)) and reason == listed.reason
  }

  claim every channel, verdict in findings.mask {
    if verdict is not none {
      any listed in result.masked { listed.channel == channel }
    }
  }

  claim every index in 1..result.masked.size {
    result.masked[index - 1].channel < result.masked[index].channel
  }

  claim if findings.is_blanking {
    result.blanked is some(listed) and identical(listed, list_blanks(findings.band))
  } else {
    result.blanked is none
  }

  claim result.zero_dm == if findings.band.is_filtered() { true } else { none }
  claim result.channels == findings.band.axes.channel_count
    and result.trials == findings.sweeps.size

  band = findings.band
  var masked = List<MaskedChannel>(), candidates = List<Entry>()
  for channel, verdict in findings.mask {
    if verdict is some(reason) { masked.push(MaskedChannel { channel, reason }) }
  }

  for index, one in findings.candidates {
    Measurement { arrival_seconds, dm, width_ms, .. } = Measurement(one.peak, band)
    detections = one.detections.map(detection => Measurement(detection, band))
    candidates.push(Entry {
      rank: index + 1,
      label: one.label(),
      arrival_seconds,
      dm,
      width_ms,
      snr: one.snr,
      detections,
    })
  }

  Report {
    channels: band.axes.channel_count,
    bottom_mhz: band.axes.bottom_mhz().round_to(6),
    top_mhz: band.axes.top_mhz().round_to(6),
    seconds: seconds_at(band.length, band),
    masked,
    blanked: if findings.is_blanking { list_blanks(band) } else { none },
    zero_dm: if band.is_filtered() { true } else { none },
    trials: findings.sweeps.size,
    max_dm: band.dm(findings.sweeps.max() else panic("no delay is always tried")).round_to(6),
    candidates,
  }
}

pub fn Report.as_json(self) -> Text { "{json.encode(self)}\n" }

pub fn Report.as_table(self) -> Text {
  detections = @candidates.sum(entry => entry.detections.size).with_noun("detection", "detections")
  blanked_line = if @blanked is some(listed) { "\nBlanked    {blanked_text(listed)}" } else { "" }
  filter_line = if @zero_dm == true { "\nFilter     zero-DM" } else { "" }
  summary = """
    Recording  {@seconds} s, {@channels} channels from {@bottom_mhz} to {@top_mhz} MHz
    Masked     {@masked_text()}{blanked_line}{filter_line}
    Searched   {@trials.with_noun("trial delay", "trial delays")}, up to DM {@max_dm.to_fixed(2)}
    Found      {@candidates.size.with_noun("candidate", "candidates")} from {detections}
    """
  if @candidates.is_empty() { "{summary}\n" } else { "{summary}\n\n{@candidates_text()}" }
}

fn Report.masked_text(self) -> Text {
  if @masked.is_empty() { return "nothing" }
  @masked
    .group_by(masked => masked.reason)
    .map((reason, group) => "{ChannelList.of(group.map(masked => masked.channel))} ({reason.name})")
    .join(", ")
}

fn blanked_text(listed: [Blanked]) -> Text {
  if listed.is_empty() { return "nothing" }

  var counts = List<Text>()
  for reason in blank.Reason.all {
    samples = listed.sum(one => if one.reason == reason { one.samples } else { 0 })
    if samples > 0 {
      counts.push("{samples.with_noun("sample", "samples")} ({reason.name})")
    }
  }

  counts.join(", ")
}

fn Report.candidates_text(self) -> Text {
  var rows: List<List<Text>> = [
    ["Rank", "Arrival (s)", "DM", "Width (ms)", "S/N", "Detections", "Label"],
  ]
  for entry in @candidates {
    rows.push([
      "{entry.rank}",
      entry.arrival_seconds.to_fixed(6),
      entry.dm.to_fixed(2),
      entry.width_ms.to_fixed(3),
      "{entry.snr}",
      "{entry.detections.size}",
      entry.label.description,
    ])
  }

  unicode.format_table(rows, List.filled(6, unicode.Align.right))
}
