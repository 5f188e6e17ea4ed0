// What `search.run` promises of its findings, in the order of its claims. Nothing here is run.
part of search

// A search is refused only if the mask leaves too little.
spec fn are_too_few(channels: [Channel]) -> Bool {
  channels.count(channel => channel is :kept(_)) < 2
}

// The findings give the mask's own reasons.
spec fn Findings.gives_reasons_of(self, judged: [Channel]) -> Bool {
  @mask.size == judged.size and every number, channel in judged {
    if channel is :masked(reason) { @mask[number] == reason } else { @mask[number] is none }
  }
}

// No row is of a channel that's shown as masked, or that the user listed.
spec fn Findings.searches_no_masked_channel(self, settings: Settings) -> Bool {
  every row in @band.rows {
    row.channel < @mask.size
      and @mask[row.channel] is none
      and not settings.masked_channels.has(row.channel)
  }
}

// Every channel that's shown as unmasked is searched, over the whole recording.
spec fn Findings.searches_all_the_rest(self, recording: Recording) -> Bool {
  is_over(@band, recording)
    and @mask.size == recording.axes.channel_count
    and every number, reason in @mask {
      if reason is none {
        any row in @band.rows { row.channel == number }
      }
    }
}

spec fn is_over(band: Band, recording: Recording) -> Bool {
  identical(band.axes, recording.axes) and band.length == recording.length()
}

// A row is made from its own channel's samples alone, but for how far louder noise is scaled down,
// and what any filter takes.
spec fn Findings.makes_rows_from_own_samples(self, recording: Recording, block_size: Size) -> Bool {
  every row in @band.rows {
    mask.inspect(recording.power(row.channel), block_size, row.blanks) is :kept(own)
      and is_made_from(
        row,
        louder.steady_levels(own.levels, row, recording, block_size, @band.loud),
        @band,
      )
  }
}

spec fn is_made_from(row: Row, levels: [i16], band: Band) -> Bool {
  if band.is_filtered() {
    zero_dm.is_filtered_from(row, levels, band.means)
  } else {
    row.levels == levels
  }
}

// A blanked sample adds nothing to a sum. Those that were requested are just those that the
// requests name, and only cleaning blanks any others.
spec fn Findings.blanks_as_asked(self, recording: Recording, blanking: Blanking) -> Bool {
  @is_blanking == (blanking.cleans or blanking.requests.size > 0) and every row in @band.rows {
    named = request.blanks_of(blanking.requests, recording, row.channel)
    row.blanks.are_zero_in(row.levels)
      and row.blanks.adds_to(named, recording.length())
      and (blanking.cleans or row.blanks == named)
  }
}

// The filter is applied to the `plain` band just if it's asked for. It takes the means of the
// unmasked channels, and changes no blank or trial delay.
spec fn Findings.filters_as_asked(self, plain: Band, settings: Settings, widths: [Width]) -> Bool {
  trials = Trials { sweeps: @sweeps, widths, threshold: settings.threshold }
  @band.is_filtered() == settings.zero_dm
    and @sweeps == plain.trial_sweeps(settings.min_dm, settings.max_dm)
    and if settings.zero_dm {
      @band.is_filtered_from(plain) and zero_dm.are_taken_from(@band.means, plain, trials)
    } else {
      identical(@band, plain)
    }
}

// The range of delays that was asked for is tried, and so is no delay.
spec fn Findings.tries_delays_as_asked(self, settings: Settings) -> Bool {
  @sweeps == @band.trial_sweeps(settings.min_dm, settings.max_dm) and @sweeps.has(0)
}

// Every detection is a sum over the band's rows, within the recording.
spec fn Findings.has_exact_detections(self) -> Bool {
  every one in @candidates {
    every found in one.detections { found.is_from(@band) }
  }
}

// Each window that reaches the threshold, at any trial, has a detection in some candidate. That
// leaves out only those that reach it through a stronger undelayed pulse, of ratio 100 or more.
spec fn Findings.misses_no_window(self, widths: [Width], threshold: Threshold) -> Bool {
  glare = Glare(@band, widths)
  glare.is_from(@band) and every sweep in @sweeps {
    every width in widths { @misses_nothing(sweep, width, threshold, glare) }
  }
}

spec fn Findings.misses_nothing(
  self,
  sweep: Int,
  width: Int,
  threshold: Threshold,
  glare: Glare,
) -> Bool {
  opaque
  every start in 0..@band.length {
    if detect.reaches(@band, sweep, start, width, threshold)
        and not glare.outshines(@band, sweep, start, width, threshold) {
      any one in @candidates {
        any found in one.detections { found.stands_for(@band, sweep, start, width) }
      }
    }
  }
}

// Each detection that the scan finds is in exactly one candidate, once, and there are no others.
spec fn Findings.has_each_detection_once(self, widths: [Width], threshold: Threshold) -> Bool {
  scanned = detect.find_all(@band, @sweeps, widths, threshold, Glare(@band, widths))
  every found: Detection {
    @candidates.sum(one => one.detections.count_of(found)) == Int(scanned.has(found))
  }
}

// A candidate holds only detections that touch its own pulse.
spec fn Findings.merges_only_what_touches(self) -> Bool {
  every one in @candidates { one.is_connected(@band) }
}

// Every candidate reaches the threshold, and the strongest come first.
spec fn Findings.ranks_by_strength(self, threshold: Threshold) -> Bool {
  (every one in @candidates { threshold <= one.snr <= one.peak.snr })
    and every rank in 1..@candidates.size { @candidates[rank - 1].snr >= @candidates[rank].snr }
}

// If no window at any trial is stronger than an undelayed one that reaches the threshold, the first
// candidate is interference.
spec fn Findings.labels_strongest_undelayed(self, widths: [Width], threshold: Threshold) -> Bool {
  if @is_strongest_undelayed(widths, threshold) {
    @candidates.first() is some(first) and first.label() == :interference
  }
}

spec fn Findings.has_none_above(self, snr: Int, widths: [Width]) -> Bool {
  every sweep in @sweeps {
    every width in widths {
      every start in 0..@band.length - sweep - width + 1 {
        if detect.is_usable(@band, sweep, start, width) {
          detect.window_snr(@band, sweep, start, width) <= snr
        }
      }
    }
  }
}

spec fn Findings.is_strongest_undelayed(self, widths: [Width], threshold: Threshold) -> Bool {
  opaque
  any width in widths {
    any start in 0..@band.length {
      detect.reaches(@band, 0, start, width, threshold)
        and @has_none_above(detect.window_snr(@band, 0, start, width), widths)
    }
  }
}

// A clearly delayed pulse on plain noise is a burst, if it's clear of the stronger candidates.
spec fn Findings.labels_clear_bursts(self) -> Bool {
  every rank, one in @candidates {
    if one.is_clearly_delayed() and one.stands_clear(@band, @candidates[..rank]) {
      one.label() == :burst
    }
  }
}
