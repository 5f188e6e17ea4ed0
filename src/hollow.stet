// The zero-DM filter hollows out a wide pulse of small delay, and leaves mostly its edges. Its peak
// then has just one of them, or runs from the first in the highest row to the last in the lowest.
// This finds the whole pulse, so that the rest of it starts no more candidates.
import math
import parallel
import ./detect { Detection }
import ./free { Free }
import ./signal { sigma }
import ./span { Span }
import ./track { Track }

// A pulse may have its own height in each of this many parts of the band.
const band_parts = 16

// A track's free samples in one part, with their total and what the filter took from them.
data Part { spans: List<Span> = [], total: Int = 0, taken: Int = 0 }

// The square of the ratio with which the filtered samples match a flat pulse along this track, once
// that's filtered too. Its heights are those before the filter, so power that's equal in every row
// may spoil a match, but never makes one.
pub fn match_of(along: Track, free: Free) -> F64 {
  part_size = free.band.rows.size.ceil_div(band_parts)
  var parts = List.filled(free.band.rows.size.ceil_div(part_size), Part {})
  free.each_span(along, (index, span) => {
    edit part = parts[index / part_size]
    part.total += free.band.rows[index].levels[span.start..span.end].sum(level => Int(level))
    part.taken += free.band.means[span.start..span.end].sum()
    part.spans.push(span)
  })

  var sums = List.filled(along.sweep + along.width, 0.0), matched = 0.0, energy = 0.0
  for part in parts {
    if part.total + part.taken <= 0 { continue }
    count = F64(part.spans.sum(span => span.size()))
    height = F64(part.total + part.taken) / count
    matched += height * F64(part.total) / sigma
    energy += height * height * count
    for span in part.spans {
      for edit sum in sums[span.start - along.start..span.end - along.start] { sum += height }
    }
  }

  // The filter leaves only rounding errors of a pulse that's even and undelayed.
  left = energy - math.dot(sums, sums) / F64(free.band.rows.size)
  if matched > 0.0 and left > energy * 1e-9 { matched * matched / left } else { 0.0 }
}

// The changes in sweep, start and width that move a track's edge, or turn it about a corner, its
// middle or an edge's middle.
const moves: [(Int, Int, Int); 8] = [
  (0, 0, 1),
  (0, -1, 1),
  (1, 0, 0),
  (1, -1, 0),
  (-1, 0, 1),
  (-2, 1, 0),
  (-2, 0, 1),
  (-2, 1, 1),
]

// The tracks that differ by one of those, made up to `most` times either way.
fn neighbors(from: Track, most: Size) -> List<Track> {
  var tracks = List<Track>(), step = 1
  while step <= most {
    for (turn, shift, growth) in moves {
      for times in [step, -step] {
        (sweep, width) = (from.sweep + turn * times, from.width + growth * times)
        if sweep >= 0 and width >= 1 {
          tracks.push(Track { sweep, start: from.start + shift * times, width })
        }
      }
    }

    step += max(step / 2, 1)
  }

  tracks
}

// The filter takes little of a pulse that's delayed by over this many times its width.
const most_widths = 8

// A narrow peak may be one edge of a pulse, whose other edge is looked for this far away.
const farthest_edge = 64

// Returns the track that matches a peak's pulse best, or none if the filter can't have hollowed it.
pub fn whole_pulse(free: Free, peak: Detection) -> Track? {
  claim if result is some(found) { free.band.is_filtered() and found.crosses(peak, free.band) }

  if not free.band.is_filtered() or peak.snr < track.least_followed_snr { return none }
  if not (0 < peak.sweep <= most_widths * peak.width) { return none }

  var best = Track.of(peak), most = match_of(best, free), has_moved = true
  while has_moved {
    has_moved = false
    tracks = neighbors(best, max(peak.width, farthest_edge))
    for index, matched in parallel.map(tracks, next => match_of(next, free)) {
      if matched > most { (best, most, has_moved) = (tracks[index], matched, true) }
    }
  }

  // A sample more on each side allows for rounded delays.
  Track { ..best, start: best.start - 1, width: best.width + 2 }.if_crossing(peak, free.band)
}

// A tail halves within this many widths. Power that stays up is something else, and a track that
// followed it would swallow the bursts in the other rows.
const slowest_halving = 4.0

// How long the filtered levels of these rows stay clearly raised after a track, as they fade.
fn tail_in(rows: [Size], along: Track, free: Free) -> Size {
  step = max(along.width / 4, 1)
  var length = 0, first: Int? = none
  loop {
    next = Track { ..along, start: along.start + along.width + length, width: step }
    (total, samples) = next.measure(free.band, free.covered, rows)
    by_chance = 3 * detect.noise_of(samples)
    fading = 0.5.pow(F64(length) / (slowest_halving * F64(along.width)))
    if total <= by_chance or F64(total - by_chance) > F64(first else total) * fading {
      return length
    }

    first = first else total
    length += step
  }
}

// The filter sinks a long tail in the rows that a pulse reaches first, which ends its peak's run.
// In the last rows, the tail goes on. This lengthens the pulse's track to take that in.
pub fn with_tail(found: Track?, free: Free, peak: Detection) -> Track? {
  claim result == found or (result is some(longer) and longer.crosses(peak, free.band))

  if not free.band.is_filtered() or peak.sweep == 0 or peak.snr < track.least_followed_snr {
    return found
  }

  own = found else Track.of(peak)
  rows = List.filled_by(free.band.rows.size, index => Size(index))
  parts = rows.chunks(rows.size.ceil_div(band_parts))
  tail = parts.map(part => tail_in(part, own, free)).max() else return found

  // Half a width is covered anyway.
  if 2 * tail <= own.width { return found }
  Track { ..own, width: own.width + tail }.if_crossing(peak, free.band) else found
}
