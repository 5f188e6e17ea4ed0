// The mean of an uneven, undelayed pulse lowers the rows that it isn't in, and so any burst that
// crosses it there. The zero-DM filter spares a pulse if that would hide a burst, or if it's so
// bright that its other rows would give a flood of detections.
import ./band { Band, Row }
import ./detect { Detection, Threshold, Trials }
import ./glare { Uneven }
import ./span { Span }
import ./zero_dm

// A fainter pulse takes too little from a burst to be worth a second look.
const second_look_snr: Threshold = 25.0

// Returns the pulses to spare, in order of time.
pub fn pulses_in(band: Band, means: [Int], trials: Trials) -> List<Uneven> {
  pulses = glare.uneven_pulses(band, means, trials.widths, second_look_snr)
  var is_in_pulse = List.filled(band.length, false)
  for pulse in pulses { is_in_pulse[pulse.start..pulse.end].fill(true) }

  var spared = pulses.filter(pulse => pulse.snr >= glare.flare_snr)
  fainter = pulses.filter(pulse => pulse.snr < glare.flare_snr)

  // Nearby pulses share one search, of the times that a window could share with them.
  reach = (trials.sweeps.max() else 0) + (trials.widths.max() else 0)
  for group in fainter.chunks_by(pulse => pulse.start / (8 * reach)) {
    start = max(group[0].start - reach, 0)
    end = min(group[group.size - 1].end + reach, band.length)
    rest = band.excerpt(Span { start, end }, (row, time) => {
      if is_in_pulse[time] { 0 } else { filtered_level(row, time, means) }
    })

    found = detections_in(rest, trials).map(one => Detection { ..one, start: start + one.start })
    spared += group.filter(pulse => hides(pulse, found, band, means, trials.threshold))
  }

  spared.sorted_by(pulse => pulse.start)
}

// An excerpt may be too short for the longest sweeps.
fn detections_in(excerpt: Band, trials: Trials) -> List<Detection> {
  sweeps = trials.sweeps.filter(sweep => sweep < excerpt.length)
  detect.find_all(excerpt, sweeps, trials.widths, trials.threshold)
}

fn filtered_level(row: Row, time: Size, means: [Int]) -> i16 {
  if row.blanks.has(time) { 0 } else { zero_dm.less(row.levels[time], means[time]) }
}

// Whether a pulse's filtered samples would spoil the strongest of these detections that crosses it.
// They may take it under the threshold, or under one at another delay. Or they may outweigh it, and
// it's then merged with the pulse.
fn hides(
  pulse: Uneven,
  detections: [Detection],
  band: Band,
  means: [Int],
  threshold: Threshold,
) -> Bool {
  crossing = detections.filter(
    one => one.start < pulse.end and pulse.start < one.start + one.sweep + one.width
  )
  found = crossing.max_by(one => one.snr) else return false
  var total = found.total
  for row in band.rows {
    start = found.start + row.delay(found.sweep)
    for time in max(start, pulse.start)..min(start + found.width, pulse.end) {
      total += filtered_level(row, time, means)
    }
  }

  snr = detect.snr_of(total, detect.noise_of(found.samples(band)))
  snr < threshold or 4 * total < 3 * found.total or total > 2 * found.total
}
