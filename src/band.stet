// The unmasked channels, and their sums at trial delays.
//
// A trial delay is named by its sweep: the number of samples by which the lowest of these channels
// lags the highest.
import ./blank { Blanks, no_blanks }
import ./dispersion
import ./louder
import ./mask { Channel }
import ./recording { Axes, Recording }
import ./span { Span }
import ./zero_dm

// A channel's share of the sweep, from 0 in the highest channel to `whole_sweep` in the lowest.
const whole_sweep = 1 << 24
type Lag = Int where 0 <= it <= whole_sweep

// A blanked sample has a level of 0, so it adds nothing to a sum.
pub data Row { channel: Size, lag: Lag, levels: List<i16>, blanks: Blanks }

// Rounds to the nearest sample.
pub fn Row.delay(self, sweep: Size) -> Size {
  claim result == @exact_delay(sweep) and result <= sweep

  (sweep * @lag + whole_sweep / 2) / whole_sweep
}

pub spec fn Row.exact_delay(self, sweep: Int) -> Int { (2 * sweep * @lag / whole_sweep + 1) / 2 }

pub type Band {
  pub readonly axes: Axes,
  pub readonly length: Size,
  pub readonly rows: List<Row>,
  top_mhz: F64,
  bottom_mhz: F64,
  pub readonly loud: List<louder.LoudSpan> = [],  // Where louder noise was scaled down.
  // What the zero-DM filter took at each time, if it's applied.
  pub readonly means: List<Int> = [],
} where rows.size <= 65_536, every row in rows { row.levels.size == length }
  claim @rows.size >= 2

  // No channel is counted twice.
  claim every index in 1..@rows.size { @rows[index - 1].channel < @rows[index].channel }

// Returns none if fewer than two channels are kept, since a delay then can't be measured.
pub fn Band.of(axes: Axes, take channels: List<Channel>) -> Band? {
  claim (result is none) == ((old channels).count(channel => channel is :kept(_)) < 2)
  claim if result is some(band) { identical(band.axes, axes) and not band.is_filtered() }

  // Every channel that was kept has a row.
  claim if result is some(band) {
    every number, channel in old channels {
      if channel is :kept(_) {
        any row in band.rows { row.channel == number }
      }
    }
  }

  // Every row holds the samples of a channel that was kept.
  claim if result is some(band) {
    every row in band.rows {
      (old channels).get(row.channel) is some(:kept(signal))
        and row.levels == signal.levels
        and row.blanks == signal.blanks
    }
  }

  var frequencies = List<F64>()
  for number, channel in channels {
    if channel is :kept(_) { frequencies.push(axes.mhz(number)) }
  }

  if frequencies.size < 2 { return none }
  (top_mhz, bottom_mhz) = (try frequencies.max(), try frequencies.min())
  longest_delay = dispersion.delay_seconds(1.0, bottom_mhz, top_mhz)

  var rows = List<Row>()
  for number, channel in take channels {
    :kept(signal) = take channel else continue
    share = dispersion.delay_seconds(1.0, axes.mhz(number), top_mhz) / longest_delay
    lag = (share * F64(whole_sweep)).round().to_int(0, whole_sweep)
      else panic("a kept channel is outside the band")
    rows.push(Row { channel: number, lag, levels: signal.levels, blanks: signal.blanks })
  }

  Band { axes, length: rows[0].levels.size, rows, top_mhz, bottom_mhz }
}

// Whether only the levels differ.
pub spec fn Band.is_laid_out_as(self, other: Band) -> Bool {
  identical((@axes, @top_mhz, @bottom_mhz), (other.axes, other.top_mhz, other.bottom_mhz))
    and @length == other.length
    and @rows.size == other.rows.size
    and every index, row in @rows {
      row.channel == other.rows[index].channel
        and row.lag == other.rows[index].lag
        and row.blanks == other.rows[index].blanks
    }
}

// Scales down any noise that's louder across the band for a while.
pub fn Band.steadied(take self, recording: Recording, block_size: Size) -> Band {
  require @length == recording.length()
  require every row in @rows { row.channel < recording.axes.channel_count }
  claim result.is_laid_out_as(old self) and result.means == old @means
  claim result.loud == louder.find(old self)
  claim every index, row in result.rows {
    row.levels
      == louder.steady_levels((old @rows)[index].levels, row, recording, block_size, result.loud)
  }

  loud = louder.find(self)
  if not loud.is_empty() {
    @rows.parallel_each((at, edit row) => {
      invariant every index in 0..at {
        @rows[index].levels == louder.steadied(
          (old @rows)[index].levels,
          (old @rows)[index].blanks,
          recording.power((old @rows)[index].channel),
          block_size,
          loud,
        )
      }

      row.levels =
        louder.steadied(row.levels, row.blanks, recording.power(row.channel), block_size, loud)
    })
  }

  @loud = loud
  self
}

// Whether only the levels differ, and those by this band's means.
pub spec fn Band.is_filtered_from(self, before: Band) -> Bool {
  @is_laid_out_as(before) and @loud == before.loud and every index, row in @rows {
    zero_dm.is_filtered_from(row, before.rows[index].levels, @means)
  }
}

// Takes from each sample what the zero-DM filter does at its time.
pub fn Band.filtered(take self, take means: List<Int>) -> Band {
  claim result.is_filtered_from(old self) and result.means == old means

  @rows.parallel_each((_, edit row) => zero_dm.subtract(edit row, means))
  @means = means
  self
}

// A band of just these times, with the levels that `level` gives for a row and a time.
pub fn Band.excerpt(self, times: Span, level: fn(Row, Size) -> i16) -> Band {
  length = times.size()
  rows = @rows.map(row => Row {
    channel: row.channel,
    lag: row.lag,
    levels: List.filled_by(length, at => level(row, times.start + at)),
    blanks: no_blanks,
  })

  Band { axes: @axes, length, rows, top_mhz: @top_mhz, bottom_mhz: @bottom_mhz }
}

pub fn Band.is_filtered(self) -> Bool { not @means.is_empty() }

// Whether no sample is blanked from `start` to `end`.
pub spec fn Band.is_whole(self, start: Int, end: Int) -> Bool {
  every row in @rows { row.blanks.are_outside(start, end) }
}

pub fn Band.has_blanks(self, span: Span) -> Bool {
  claim if @is_whole(span.start, span.end) { not result }

  @rows.any(row => row.blanks.count(span.start, span.end) > 0)
}

// A row's level before any filter. It's 0 outside the recording.
pub fn Band.unfiltered_level(self, row: Row, time: Int) -> Int {
  level = row.levels.get(time) else return 0
  if @is_filtered() and not row.blanks.has(time) { level + @means[time] } else { level }
}

// The dispersion measure that delays a pulse by this sweep.
pub fn Band.dm(self, sweep: Size) -> F64 {
  F64(sweep) * @axes.sample_seconds / dispersion.delay_seconds(1.0, @bottom_mhz, @top_mhz)
}

// When a pulse that reaches the highest unmasked channel at `time` reached the recording's highest
// channel. Times are given there so that they don't depend on the mask.
pub fn Band.arrival_seconds(self, sweep: Size, time: Size) -> F64 {
  F64(time) * @axes.sample_seconds - dispersion.delay_seconds(@dm(sweep), @top_mhz, @axes.top_mhz())
}

// Returns the sweeps that cover a range of dispersion measures, as far as they fit in the
// recording.
pub fn Band.trial_sweeps(self, min_dm: F64, max_dm: F64) -> List<Size> {
  // Interference can only be recognized if no delay is tried too.
  claim result.has(0)
  claim every later in 0..result.size {
    every earlier in 0..later { result[earlier] < result[later] < @length }
  }

  // Both ends of the range are tried, once they're rounded outward and cut to fit.
  spec least = max((min_dm / @dm(1)).floor().to_int_clamped(0, @length), 1)
  spec greatest = min((max_dm / @dm(1)).ceil().to_int_clamped(0, @length), @length - 1)
  claim if least <= greatest { result.has(least) and result.has(greatest) }

  var sweeps: List<Size> = [0]
  var sweep = max((min_dm / @dm(1)).floor().to_int_clamped(0, @length), 1)
  last = min((max_dm / @dm(1)).ceil().to_int_clamped(0, @length), @length - 1)
  channels_spanned = ((@top_mhz - @bottom_mhz) / @axes.step_mhz.abs()).round().to_int()
    else panic("the band is finite")
  while sweep <= last {
    invariant every tried in sweeps { tried < sweep }
    invariant if least <= last { sweep <= last and (sweep == least or sweeps.has(least)) }

    sweeps.push(sweep)
    if sweep == last { break }

    // Steps finer than a pulse's smear within one channel would gain almost nothing.
    sweep = min(sweep + max(sweep / channels_spanned, 1), last)
  }

  sweeps
}

// The number of samples that aren't blanked in a window of these rows.
pub fn samples_left(rows: [Row], sweep: Size, start: Int, width: Size) -> Int {
  rows.sum(row => {
    if row.blanks.is_empty() { return width }
    from = start + row.delay(sweep)
    width - row.blanks.count(from, from + width)
  })
}

pub spec fn Row.level_at(self, time: Int) -> Int { @levels.get(time) else 0 }

// The level of a row at `time`, once its delay is undone.
pub spec fn Row.aligned(self, sweep: Int, time: Int) -> Int {
  @levels.get(time + @exact_delay(sweep)) else 0
}

// A tile's sums stay in the fastest cache, and its levels in the next one, for the following sweep.
const tile_size = 512

// Guards would stop these two from being vectorized. `sum_tile`'s claim shows that they never wrap.
simd fn add_one(edit sums: [i32], levels: [i16]) {
  require levels.size >= sums.size

  for time in 0..sums.size { sums[time] = sums[time] +% i32(levels[time]) }
}

simd fn add_four(edit sums: [i32], a: [i16], b: [i16], c: [i16], d: [i16]) {
  require a.size >= sums.size, b.size >= sums.size, c.size >= sums.size, d.size >= sums.size

  for time in 0..sums.size {
    sums[time] = sums[time] +% (i32(a[time]) + i32(b[time]) + i32(c[time]) + i32(d[time]))
  }
}

// The levels from `start` on, once the row's delay is undone.
fn Row.shifted(self, sweep: Size, start: Size) -> [i16] { @levels[start + @delay(sweep)..] }

fn Band.sum_tile(self, sweep: Size, start: Size, size: Size) -> List<i32> {
  require start + size + sweep <= @length
  claim result.size == size
  claim every offset in 0..size {
    result[offset] == @rows.sum(row => row.aligned(sweep, start + offset))
  }

  var sums = List.filled(size, i32(0)), done = 0
  while done < @rows.size {
    invariant sums.size == size and 0 <= done <= @rows.size
    invariant every offset in 0..size { -32_768 * done <= sums[offset] <= 32_767 * done }
    invariant every offset in 0..size {
      sums[offset] == @rows[..done].sum(added => added.aligned(sweep, start + offset))
    }

    if @rows[done..] is [a, b, c, d, ..] {
      add_four(
        edit sums,
        a.shifted(sweep, start),
        b.shifted(sweep, start),
        c.shifted(sweep, start),
        d.shifted(sweep, start),
      )
      done += 4
    } else {
      add_one(edit sums, @rows[done].shifted(sweep, start))
      done += 1
    }
  }

  sums
}

// Whether `series` is the sum of the rows at each time, with their delays undone.
pub spec fn Band.is_sum(self, sweep: Int, series: [i32]) -> Bool {
  every time in 0..series.size { series[time] == @rows.sum(row => row.aligned(sweep, time)) }
}

// Returns a series of sums for each sweep. It's fastest if the sweeps are close together.
pub fn Band.dedisperse(self, sweeps: [Size]) -> List<List<i32>> {
  require every sweep in sweeps { sweep <= @length }
  claim result.size == sweeps.size

  // A series ends where its most delayed channel runs out, so nothing wraps around.
  claim every trial in 0..sweeps.size {
    result[trial].size == @length - sweeps[trial] and @is_sum(sweeps[trial], result[trial])
  }

  var all_series = List.filled(sweeps.size, List<i32>()), reached = 0
  while reached < @length {
    reached += tile_size
    for trial, sweep in sweeps {
      invariant every at in 0..trial { all_series[at].size == min(reached, @length - sweeps[at]) }
      invariant every at in 0..sweeps.size { @is_sum(sweeps[at], all_series[at]) }

      edit series = all_series[trial]
      series.append(@sum_tile(sweep, series.size, min(reached, @length - sweep) - series.size))
    }
  }

  all_series
}
