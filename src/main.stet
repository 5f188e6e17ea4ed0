// The command line. This is the only module that reads or writes anything.
import cli
import io
import ./channel_list { ChannelList }
import ./detect { Threshold, Width }
import ./dispersion { Dm }
import ./filterbank
import ./mask { Blanking }
import ./recording { Axes, ChannelCount, ChannelWidth, Megahertz, SampleSeconds }
import ./report { Report }
import ./request { Request }
import ./search
import ./synthetic { Pulse, Scene }

// Searches radio telescope data for pulses that arrive later at lower frequencies.
type Command =
  | search(file: cli.FileOrDash, Search)     // list the candidates in a filterbank file
  | generate(out: cli.FileOrDash, Generate)  // write a filterbank file of noise and planted pulses

data Search {
  min_dm: Dm = 0.0,  // the least dispersion measure to try, apart from 0
  max_dm: Dm = 1000.0,  // the greatest dispersion measure to try
  max_width: Width = 64,  // the widest pulse to try, in samples
  threshold: Threshold = 7.0,  // the least signal-to-noise ratio of a detection
  mask: ChannelList = ChannelList(),  // mask these channels too, as in 7,40-43
  blanks: List<Request>,  // leave out these seconds, as in 1.5-2, or 1.5-2:7,40-43 in some channels
  clean: Bool,  // blank invalid samples, dropouts and spikes, and keep their channels
  zero_dm: Bool,  // take from each sample the mean of the channels at that moment
  json: Bool,  // print JSON, with every detection
} where min_dm <= max_dm, "--min-dm is above --max-dm"

data Generate {
  pulses: List<Pulse>,                 // plant a pulse, given as SECONDS,DM,SNR,WIDTH_MS
  noisy: ChannelList = ChannelList(),  // make these channels noisy, as in 7,40-43
  seconds: F64 = 10.0,                 // the length of the recording
  sample_ms: F64 = 1.0,                // the time between samples
  channels: ChannelCount = 256,        // the number of channels
  top_mhz: Megahertz = 1500.0,         // the frequency of channel 0, which is the highest
  channel_mhz: ChannelWidth = 1.0,     // the width of a channel
  seed: Int = 1,                       // chooses the noise
}

Command is cli.Cli
Search is cli.Cli { mask as "--mask CHANNELS", blanks as "--blank FROM-TO" }
Generate is cli.Cli { pulses as "--pulse PULSE", noisy as "--noisy CHANNELS" }

table BadScene | message: LogLine {
  band         | "the channels reach below 0.001 MHz"
  sample_time  | "--sample-ms has to be from a nanosecond to a million seconds"
  length       | "--seconds has to hold from 1 to 2^56 samples"
}

BadScene is Shown {
  fn text(self) -> LogLine { @message }
}

fn Generate.scene(self) -> Scene {
  if not recording.is_valid_band(@channels, @top_mhz, -@channel_mhz) { fail BadScene.band }
  sample_seconds = SampleSeconds.of(@sample_ms * 0.001) else fail BadScene.sample_time
  length = (@seconds / sample_seconds).round().to_int(1, 1 << 56) else fail BadScene.length
  Scene {
    axes: Axes {
      channel_count: @channels,
      first_mhz: @top_mhz,
      step_mhz: -@channel_mhz,
      sample_seconds,
    },
    length,
    pulses: @pulses,
    noisy_channels: @noisy.channels(@channels),
    seed: @seed,
  }
}

const invalid_input: u8 = 2
const lost_output: u8 = 3

fn search_file(file: Path?, options: Search) -> Report {
  // The search is run with the user's options, and the report is of its findings.
  claim before search.run(searched, used) {
    identical((used.min_dm, used.max_dm), (options.min_dm, options.max_dm))
      and (used.max_width, used.threshold) == (options.max_width, options.threshold)
      and identical(used.blanking.requests, options.blanks)
      and used.blanking.cleans == options.clean
      and used.zero_dm == options.zero_dm
      and every channel in 0..searched.axes.channel_count {
        used.masked_channels.has(channel) == options.mask.has(channel)
      }
  }

  claim if succeeds {
    last search.run returned findings and identical(result, Report(findings))
  }

  bytes = io.reader_or_stdin(file).read_all()
  input = filterbank.decode(bytes)
  settings = search.Settings {
    min_dm: options.min_dm,
    max_dm: options.max_dm,
    max_width: options.max_width,
    threshold: options.threshold,
    masked_channels: options.mask.channels(input.axes.channel_count),
    blanking: Blanking { requests: options.blanks, cleans: options.clean },
    zero_dm: options.zero_dm,
  }

  // This refuses a channel that doesn't exist.
  for one in options.blanks {
    if one.channels is some(listed) { _ = listed.channels(input.axes.channel_count) }
  }

  Report(search.run(input, settings))
}

fn run_search(file: Path?, options: Search) -> u8 {
  claim never uses files except [files.read]

  found = search_file(file, options) catch e { return io.report(invalid_input, "burst: {e}") }
  output = if options.json { found.as_json() } else { found.as_table() }
  io.with_stdout(add => add(output)) catch e { return io.report(lost_output, "burst: {e}") }

  0
}

fn run_generate(out: Path?, options: Generate) -> u8 {
  scene = options.scene() catch e { return io.report(invalid_input, "burst: {e}") }
  io.save_or_print(out, add => {
    add(filterbank.encode_header(scene.axes, synthetic.encoding, scene.length))
    scene.each_spectrum(add)
  }) catch e {
    return io.report(lost_output, "burst: {e}")
  }

  0
}

fn main() -> u8 {
  command = cli.read<Command>("burst") catch e { return cli.report(e) }
  match command {
    :search(file, options) => run_search(file.path(), options)
    :generate(out, options) => run_generate(out.path(), options)
  }
}
