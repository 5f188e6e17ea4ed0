import random
import ./fixtures { band_of, draw_blanks, kept_channel, pick }
import ./blank

test "no trial that a swing may pass is leapt over" (seed: u16) {
  var rng = random.new(seed)
  axes = band_of(20, is_rising: rng.below(2) == 0)
  (rarity, masked_share) = (pick(edit rng, [8, 30, 200]), pick(edit rng, [0, 2, 7]))
  (number, time) = (rng.below(20), rng.below(400))
  channels = List.filled_by(20, at => {
    if at != number and rng.below(10) < masked_share { return Channel.masked(:dead) }
    levels = List.filled_by(400, now => {
      i16(
        if (at, now) == (number, time) { 600 } else if rng.below(rarity) == 0 { 201 } else { 198 }
      )
    })

    kept_channel(levels, if at == number { blank.no_blanks } else { draw_blanks(edit rng, 400) })
  })

  found = Swing.at(axes, channels, number, time) else panic("the power rises there")
  delays = found.delays(pick(edit rng, [3.0, 400.0, 1200.0]))
  var tried = Set<Int>()
  _ = found.find_trial(delays, (trial, _) => {
    tried.add(trial)
    false
  })

  for trial in 0..=delays.last {
    track = found.track(delays, trial)
    open = track.count(finding => finding is :reached | :blanked)
    expect tried.has(trial) or (open <= chance_channels and open <= misses(track))
  }
}
