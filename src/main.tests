// These tests run the real main on a simulated machine.
import server/scenarios { CommandResult, check_all_or_nothing, read_file_bytes, run_command }

const small = "--channels 32 --channel-mhz 9.5 --seconds 1"

fn with_tool(scene: fn()) { scenarios.run(main, autostart: false, scene) }

fn refused(reason: Str) -> CommandResult {
  CommandResult { exit_code: 2, stderr: "burst: {reason}\n" }
}

test "generate writes a filterbank file" with scenarios {
  with_tool(() => {
    expect run_command("generate sky {small}") == CommandResult {}
    file = read_file_bytes("sky") else panic("nothing was written")
    decoded = filterbank.decode(file) catch e { panic("{e}") }
    expect (decoded.length(), decoded.axes.channel_count) == (1000, 32)
    expect (decoded.axes.mhz(0), decoded.axes.mhz(31)) == (1500.0, 1205.5)
  })
}

test "generate refuses a scene that can't exist" with scenarios {
  with_tool(() => {
    expect run_command("generate sky --top-mhz 100")
      == refused("the channels reach below 0.001 MHz")
    expect run_command("generate sky --seconds 0")
      == refused("--seconds has to hold from 1 to 2^56 samples")
    expect run_command("generate sky --sample-ms 0")
      == refused("--sample-ms has to be from a nanosecond to a million seconds")
    expect run_command("generate sky --noisy 256")
      == refused("there's no channel 256: they run from 0 to 255")
    expect run_command("generate sky --pulse 1,2").stderr.contains("SECONDS,DM,SNR,WIDTH_MS")
    expect read_file_bytes("sky") is none
    expect run_command("generate nowhere/sky {small}").exit_code == 3
  })
}

test "whatever fails, generate leaves a whole file or none" with scenarios {
  with_tool(() => check_all_or_nothing("generate sky --channels 4 --seconds 0.01"))
}
