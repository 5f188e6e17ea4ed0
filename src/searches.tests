// What the tests of whole searches share.
import ./candidate { Label }
import ./channel_list { ChannelList }
import ./fixtures { recording_of }
import ./mask { Blanking }
import ./recording { Axes }
import ./request { Request }
import ./search { Findings, Settings }

pub const usual = Settings {
  min_dm: 0.0,
  max_dm: 80.0,
  max_width: 64,
  threshold: 7.0,
  masked_channels: [],
}

// `width` samples from `start`, in `count` channels from `first` that are `step` apart.
pub data Hole { first: Size, count: Size, step: Size = 1, start: Size, width: Size }

pub fn Hole.has(self, channel: Int, time: Int) -> Bool {
  @start <= time < @start + @width
    and @first <= channel < @first + @count * @step
    and (channel - @first) % @step == 0
}

// Samples have to be a millisecond apart.
fn Hole.request(self) -> Request {
  Request {
    from: F64(@start) / 1000.0,
    to: F64(@start + @width) / 1000.0,
    channels: ChannelList.of(List.filled_by(@count, index => Size(@first + index * @step))),
  }
}

// Any `holes` are blanked, as by `--blank`.
pub fn searched(
  axes: Axes,
  spectra: [u8],
  settings: Settings = usual,
  holes: [Hole] = [],
) -> Findings {
  requests = settings.blanking.requests + holes.map(hole => hole.request())
  blanking = Blanking { ..settings.blanking, requests }
  search.run(recording_of(axes, spectra), Settings { ..settings, blanking })
}

pub fn labels(findings: Findings) -> List<Label> { findings.candidates.map(one => one.label()) }
