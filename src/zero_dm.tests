import random
import ./fixtures {
  Flash, band_blanked_by, band_filled_by, band_of, draw_blanks, pick, recording_of, spectra_with,
}
import ./mask

fn filtered(band: Band) -> Band { band.filtered(means_of(band)) }

test "each remaining sample loses the mean of those at its time, give or take a level" (seed: u16) {
  var rng = random.new(seed)
  var blanks = List.filled(32, draw_blanks(edit rng, 100))
  for edit own in blanks[..pick(edit rng, [0, 1, 20, 32])] { own = draw_blanks(edit rng, 100) }

  levels = List.filled_by(3200, _ => rng.below(20_001) - 10_000)
  before = band_blanked_by(100, blanks, (channel, time) => levels[100 * channel + time])
  after = filtered(before)
  for time in 0..100 {
    left = before.rows.filter(row => not row.blanks.has(time))
    mean = F64(left.sum(row => Int(row.levels[time]))) / F64(left.size)
    for index, row in after.rows {
      expect row.blanks == blanks[index]
      expect if row.blanks.has(time) {
        row.levels[time] == 0
      } else {
        F64(row.levels[time]).is_near(F64(before.rows[index].levels[time]) - mean, 1.0)
      }
    }
  }
}

test "a mean that's rounded the same way for long doesn't add up" {
  raised = each(1, 13, 16, 31)
  band = filtered(band_filled_by(1000, (channel, _) => Int(channel < raised)))
  expect band.dedisperse([0])[0].sum(total => Int(total)).abs() <= 16
}

test "a filtered sample saturates" {
  sign = each(1, -1)
  band = band_filled_by(1, (channel, _) => sign * if channel == 0 { 32_767 } else { -32_767 })
  expect filtered(band).rows[0].levels[0] == sign * 32_767
}

// The times at which the filter doesn't take the mean.
fn spared_times(flashes: [Flash]) -> List<Int> {
  axes = band_of(32)
  spectra = spectra_with(axes, 600, 1, flashes)
  recording = recording_of(axes, spectra)
  channels = List.filled_by(32, number => mask.inspect(recording.power(number), 2048))
  band = Band.of(axes, channels) else panic("no channel is masked")
  sweeps = band.trial_sweeps(0.0, 80.0)
  trials = Trials { sweeps, widths: [1, 2, 4, 8, 16], threshold: 7.0 }
  (taken, means) = (to_take(band, trials), means_of(band))
  List.filled_by(600, time => time).filter(time => taken[time] != means[time])
}

test "an undelayed pulse or dip is spared if the filter would leave it a ratio of 100" {
  // That's a quarter of the height, times the root of 128 samples.
  half = Flash { first: 0, count: 16, start: 100, width: 4, height: each(40.0, -40.0) }
  spared = spared_times([half])
  expect [100, 101, 102, 103].all(time => spared.has(time))
  expect spared.all(time => 96 <= time < 108)
  expect spared_times([Flash { ..half, height: 0.8 * half.height }]).is_empty()
}

test "no burst is spared however bright it is, even on a pulse that's in every channel" {
  burst = Flash {
    first: 0,
    count: each(8, 32),
    start: 100,
    dm: each(20.0, 200.0),
    width: each(1, 8),
    height: 200.0,
  }

  even = Flash { first: 0, count: 32, start: 102, width: 2, height: each(0.0, 300.0) }
  expect spared_times([burst, even]).is_empty()
}

test "a fainter pulse is spared just if it would hide a burst" {
  spike = Flash { first: 0, count: 24, start: 152, width: 3, height: 40.0 }
  burst = Flash { first: 0, count: 32, start: 100, dm: 60.0, width: 4, height: 1.5 }
  expect spared_times([spike, burst]).has(153)

  // These are too bright to be hidden, are over before it, and cross it where it's raised.
  other = each(
    Flash { ..burst, height: 15.0 },
    Flash { ..burst, start: 60 },
    Flash { ..burst, start: 130 },
  )
  expect spared_times([spike, other]).is_empty()
}
