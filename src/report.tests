import random
import ./fixtures { Flash, band_of, kept_channel, pick, spectra_with }
import ./mask { Channel }
import ./recording { Axes }
import ./search { Settings }
import ./searches { searched, usual }

// Written from README.md, with none of the program's code.
fn seconds_late(dm: F64, mhz: F64) -> F64 { 4148.808 * dm / (mhz * mhz) }

test "the reported time, DM and width lead back to the samples that were summed" (seed: u16) {
  var rng = random.new(seed)
  (first_mhz, step_mhz) = pick(edit rng, [(800.0, -25.0), (425.0, 25.0)])
  sample_seconds = pick(edit rng, [0.000064, 0.001, 0.25])
  channels = List.filled_by(16, _ => {
    if rng.below(3) == 0 {
      Channel.masked(:requested)
    } else {
      kept_channel(List.filled(1000, i16(0)))
    }
  })

  band =
    Band.of(Axes { channel_count: 16, first_mhz, step_mhz, sample_seconds }, channels) else return

  (sweep, start, width) = (rng.below(500), rng.below(400), 1 + rng.below(64))
  found = Detection { sweep, start, width, total: 0, snr: 0, run_start: 0, run_end: 500 }
  shown = Measurement(found, band)
  expect (shown.width_ms / 1000.0 / sample_seconds).is_near(F64(width), 0.001)
  for row in band.rows {
    mhz = first_mhz + step_mhz * F64(row.channel)
    seconds = shown.arrival_seconds + seconds_late(shown.dm, mhz) - seconds_late(shown.dm, 800.0)
    expect (seconds / sample_seconds).is_near(F64(start + row.delay(sweep)), 0.501)
  }
}

test "the JSON and the table show what's in the report" {
  axes = band_of(16, is_rising: each(false, true))
  burst = Flash { first: 0, count: 16, start: 40, dm: 30.0, width: 2, height: 4.0 }
  spectra = spectra_with(axes, 300, 1, [burst, Flash { ..burst, start: 200, dm: 0.0, width: 1 }])
  settings = Settings { ..usual, max_dm: 50.0, max_width: 4, masked_channels: [0, 15] }
  report = Report(searched(axes, spectra, settings))
  expect report.candidates.map(entry => entry.label) == [:burst, :interference]
  expect json.decode<Report>(report.as_json()) == report

  printed = report.as_table()
  lines = printed.lines()
  expect lines.size == 8 and lines[1] == "Masked     0,15 (requested)"
  for index, entry in report.candidates {
    cells = lines[6 + index].words().list()
    expect cells[0].to_int() == entry.rank and cells[5].to_int() == entry.detections.size
    expect cells[1].to_float() is some(seconds) and seconds.is_near(entry.arrival_seconds, 5e-7)
    expect cells[2].to_float() is some(dm) and dm.is_near(entry.dm, 0.005)
    expect cells[3].to_float() == entry.width_ms and cells[4] == "{entry.snr}"
    expect cells[6..].join(" ") == entry.label.description
  }
}
