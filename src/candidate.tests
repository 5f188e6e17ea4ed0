import ./fixtures { band_filled_by }

type Start = Int where 0 <= it <= 280
type Sweep = Int where 0 <= it <= 100
type PulseWidth = Int where 1 <= it <= 6

// A pulse on a band that has no noise. A level of 64 gives a ratio of sqrt(32 width).
data Planted { start: Start, sweep: Sweep, width: PulseWidth, level: u8, gain: PulseWidth = 1 }

fn band_with(pulses: [Planted]) -> Band {
  rows = band_filled_by(1, (_, _) => 0).rows
  band_filled_by(350, (channel, time) => pulses.sum(pulse => {
    offset = time - pulse.start - rows[channel].delay(pulse.sweep)
    if 0 <= offset < pulse.width { pulse.gain * pulse.level } else { 0 }
  }))
}

fn detections_in(band: Band) -> List<Detection> {
  detect.find_all(band, [0, 1, 2, 5, 20, 50, 78, 80, 82, 100], [1, 2, 4, 8, 16], 7.0)
}

// Lists each candidate's start, sweep, width and ratio.
fn merged(pulses: [Planted]) -> Text {
  band = band_with(pulses)
  merge(band, detections_in(band), 7.0)
    .map(found => "{found.peak.start} {found.peak.sweep} {found.peak.width} {found.snr}")
    .join(", ")
}

expect merged([]) == ""

test "a bright pulse gives one candidate" {
  expect merged([Planted { start: 250, sweep: 80, width: 2, level: 250, gain: 6 }])
    == "250 80 2 187.50"
}

test "a faint pulse just after a bright one keeps its own time and width" {
  // A window of 16 that holds both is stronger than the faint pulse's own.
  bright = Planted { start: 100, sweep: 80, width: 2, level: 250, gain: 6 }
  faint = Planted { start: 110, sweep: 80, width: 2, level: 200 }
  expect merged([faint, bright]) == "100 80 2 187.50, 110 80 2 25.00"
}

test "a pulse that crosses bright interference gains nothing from it" {
  spike = Planted { start: 140, sweep: 0, width: 2, level: 250, gain: 6 }
  pulse = Planted { start: 100, sweep: 80, width: 2, level: 128 }
  expect merged([pulse]) == "100 80 2 16.00"
  expect merged([pulse, spike]) == "140 0 2 188.00, 100 80 2 15.50"
}

test "two spikes don't add up to a pulse between them" {
  spikes = [120, 160].map(start => Planted { start, sweep: 0, width: 2, level: 250, gain: 6 })
  expect merged(spikes) == "120 0 2 187.50, 160 0 2 187.50"
}

test "each detection is in exactly one candidate" (pulses: [Planted; 3]) {
  band = band_with(pulses)
  detections = detections_in(band)
  candidates = merge(band, detections, 7.0)
  expect detections.all(found => candidates.count(one => one.detections.has(found)) == 1)
  expect candidates.all(one => 7.0 <= one.snr <= one.peak.snr)
  expect merge(band, detections.reversed(), 7.0) == candidates
}

// Labels a candidate of width 4, given each detection's sweep and ratio. The first is the peak.
fn label_of(trials: [(Size, Snr)], verdict: Verdict = :undecided) -> Label {
  detections = trials.map(((sweep, snr)) => Detection {
    sweep,
    start: 0,
    width: 4,
    total: 0,
    snr,
    run_start: 0,
    run_end: 4,
  })

  peak = detections[0]
  var candidate = Candidate { peak, snr: peak.snr, detections: [peak], verdict }
  for found in detections[1..] { candidate.join(found, found.snr) }
  candidate.label()
}

test "a pulse is interference unless its delay can be told from none" {
  expect label_of([(0, 20.0), (50, 19.0)]) == :interference
  expect label_of([(50, 20.0), (0, 20.0)]) == :interference
  expect label_of([(50, 20.0), (0, 18.0)]) == :interference
  expect label_of([(50, 20.0), (0, 17.99)]) == :burst
  expect label_of([(4, 20.0)]) == :interference
  expect label_of([(5, 20.0)]) == :burst
}

test "plain edges overrule a small delay, but not a strongest detection that has none" {
  expect label_of([(4, 20.0), (0, 19.0)], :plainly_delayed) == :burst
  expect label_of([(50, 20.0), (0, 20.0)], :plainly_delayed) == :interference
}

test "a delay that a check calls false is interference, however great it is" {
  source = Track { sweep: 0, start: 0, width: 4 }
  expect label_of([(50, 20.0)], each(:false_delay, :remnant(source))) == :interference
}

test "a faint pulse is a burst on a floor that noise would give, and interference on a higher one" {
  // The floor's own ratio is about 2.3 for a level of 10, and 3.7 for one of 16.
  (floor, expected) = each((0, Label.burst), (10, :burst), (16, :interference))
  rows = band_filled_by(1, (_, _) => 0).rows
  band = band_filled_by(100, (channel, time) => {
    if 0 <= time - 50 - rows[channel].delay(10) < 4 { 40 } else { floor }
  })

  candidates = merge(band, detect.find_all(band, [0, 10], [4], 7.0), 7.0)
  expect candidates.map(one => one.label()) == [expected]
}
