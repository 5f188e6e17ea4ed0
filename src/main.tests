// These tests run the real main on a simulated machine.
import json
import server/scenarios {
  CommandResult, check_all_or_nothing, read_file_bytes, run_command, write_file,
}

const small = "--channels 32 --channel-mhz 9.5 --seconds 1"

fn with_tool<E>(scene: fn() fails E) {
  scenarios.run(main, autostart: false, () => scene() catch _ { panic("the scene failed") })
}

fn refused(reason: Str) -> CommandResult {
  CommandResult { exit_code: 2, stderr: "burst: {reason}\n" }
}

test "generate writes a filterbank file" with scenarios {
  with_tool(() => {
    expect run_command("generate sky {small}") == CommandResult {}
    file = read_file_bytes("sky") else panic("nothing was written")
    decoded = filterbank.decode(file)
    expect (decoded.length(), decoded.axes.channel_count) == (1000, 32)
    expect (decoded.axes.mhz(0), decoded.axes.mhz(31)) == (1500.0, 1205.5)
  })
}

test "generate takes both ends of the range of sample times" with scenarios {
  timing = each("--sample-ms 1e-6 --seconds 1e-8", "--sample-ms 1e9 --seconds 1e7")
  with_tool(() => {
    expect run_command("generate sky {timing}") == CommandResult {}
  })
}

test "generate refuses a scene that can't exist" with scenarios {
  with_tool(() => {
    expect run_command("generate sky --top-mhz 100")
      == refused("the channels reach below 0.001 MHz")
    expect run_command("generate sky --seconds 0")
      == refused("--seconds has to hold from 1 to 2^56 samples")
    expect run_command("generate sky --sample-ms 0")
      == refused("--sample-ms has to be from a nanosecond to a million seconds")
    expect run_command("generate sky --noisy 256")
      == refused("there's no channel 256: they run from 0 to 255")
    expect run_command("generate sky --pulse 1,2").stderr.contains("SECONDS,DM,SNR,WIDTH_MS")
    expect read_file_bytes("sky") is none
    expect run_command("generate nowhere/sky {small}").exit_code == 3
  })
}

test "whatever fails, generate leaves a whole file or none" with scenarios {
  with_tool(() => check_all_or_nothing("generate sky --channels 4 --seconds 0.01"))
}

const planted = "{small} --pulse 0.2,40,25,2 --pulse 0.6,0,12,1 --noisy 3-4"

test "search prints a table of ranked candidates" with scenarios {
  with_tool(() => {
    expect run_command("generate sky {planted}") == CommandResult {}
    lines =
      run_command("search sky --max-dm 50 --mask 0,7-8").stdout.lines().map(line => Text(line))
    expect lines[..3].join("\n") == """
      Recording  1 s, 32 channels from 1205.5 to 1500 MHz
      Masked     0,7-8 (requested), 3-4 (noisy)
      Searched   51 trial delays, up to DM 50.64
      """
    expect lines.size == 8
    expect lines[6].ends_with("  burst") and lines[7].ends_with("  local interference")
    expect lines[7].starts_with("   2     0.600000   0.00       1.000")
  })
}

test "the JSON lists each candidate's detections" with scenarios {
  with_tool(() => {
    expect run_command("generate sky {planted}") == CommandResult {}
    output = run_command("search sky --json --min-dm 39 --max-dm 41 --max-width 1").stdout
    found = json.parse(output)
    expect found.at("trials").int() == 5
    expect output.contains(
      `"masked":[{"channel":3,"reason":"noisy"},{"channel":4,"reason":"noisy"}]`
    )

    (first, second) = (found.at("candidates").item(0), found.at("candidates").item(1))
    expect first.at("label").text() == "burst" and second.at("label").text() == "interference"
    expect first.at("dm").float().is_near(40.0, 1.5)
    expect first.at("arrival_seconds").float().is_near(0.2, 0.0015)
    expect first.at("width_ms").float() == 1.0
    expect first.at("detections").items().count() == 4
    expect second.at("detections").items().count() == 1
  })
}

test "finding nothing isn't a failure" with scenarios {
  with_tool(() => {
    expect run_command("generate sky {planted}") == CommandResult {}
    result = run_command("search sky --max-dm 50 --threshold 40")
    expect result.exit_code == 0
    expect result.stdout.ends_with("Found      0 candidates from 0 detections\n")
  })
}

test "search refuses what it can't use" with scenarios {
  with_tool(() => {
    expect run_command("generate sky {small}") == CommandResult {}
    write_file("notes", "hello")
    expect run_command("search x") == refused("\"x\": no such file or folder")
    expect run_command("search notes") == refused("the input isn't a SIGPROC filterbank file")
    expect run_command("search sky --mask 32")
      == refused("there's no channel 32: they run from 0 to 31")
    expect run_command("search sky --mask 1-31")
      == refused("fewer than two channels are left after masking")
    for option in ["--min-dm 1001", "--max-dm -1", "--max-width 0", "--threshold 0"] {
      expect run_command("search sky {option}").exit_code == 2
    }
  })
}

const partial_burst: [u8] = embed "samples/partial_burst.fil"
const partial_burst_and_spike: [u8] = embed "samples/partial_burst_and_spike.fil"
const sloping_gain: [u8] = embed "samples/sloping_gain.fil"

fn expect_table(file: [u8], expected: Str, options: Str = "--max-dm 60 --max-width 8") {
  write_file("part.fil", file)
  expect run_command("search part.fil {options}") == CommandResult { stdout: "{expected}\n" }
}

test "a bright burst in part of the band is found" with scenarios {
  with_tool(() => {
    expect_table(partial_burst, """
      Recording  2 s, 48 channels from 400 to 494 MHz
      Masked     nothing
      Searched   117 trial delays, up to DM 60.37
      Found      1 candidate from 458 detections

      Rank  Arrival (s)     DM  Width (ms)    S/N  Detections  Label
         1     0.500000  28.00       7.813  34.03         458  burst
      """)
  })
}

test "a lone spike is masked, and the bright burst beside it is found" with scenarios {
  with_tool(() => {
    expect_table(partial_burst_and_spike, """
      Recording  2 s, 48 channels from 400 to 494 MHz
      Masked     40 (spiky)
      Searched   117 trial delays, up to DM 60.37
      Found      1 candidate from 507 detections

      Rank  Arrival (s)     DM  Width (ms)    S/N  Detections  Label
         1     0.500000  28.00       7.813  36.25         507  burst
      """)
  })
}

test "a burst is found under a tenfold slope in gain" with scenarios {
  with_tool(() => {
    expect_table(sloping_gain, """
      Recording  1.25 s, 96 channels from 400 to 590 MHz
      Masked     nothing
      Searched   204 trial delays, up to DM 60.22
      Found      1 candidate from 57 detections

      Rank  Arrival (s)     DM  Width (ms)    S/N  Detections  Label
         1     0.500000  17.84       7.813  15.05          57  burst
      """)
  })
}

const separate_spikes: [u8] = embed "samples/separate_spikes.fil"

test "a block of channels that each have a spike of their own is masked" with scenarios {
  with_tool(() => {
    expect_table(
      separate_spikes,
      """
        Recording  1.171875 s, 120 channels from 400 to 638 MHz
        Masked     40-79 (spiky)
        Searched   122 trial delays, up to DM 30.03
        Found      0 candidates from 0 detections
        """,
      "--max-dm 30 --max-width 8",
    )
  })
}

const notch: [u8] = embed "samples/notch.fil"

test "a burst is found in the channels that a notch filter cuts off" with scenarios {
  with_tool(() => {
    expect_table(
      notch,
      """
        Recording  1.171875 s, 96 channels from 400 to 590 MHz
        Masked     nothing
        Searched   109 trial delays, up to DM 30.11
        Found      1 candidate from 299 detections

        Rank  Arrival (s)     DM  Width (ms)    S/N  Detections  Label
           1     0.398438  20.63       7.813  14.39         299  burst
        """,
      "--max-dm 30 --max-width 8",
    )
  })
}

const fast_pulsar: [u8] = embed "samples/fast_pulsar.fil"

test "a bright, fast pulsar masks nothing" with scenarios {
  with_tool(() => {
    expect_table(
      fast_pulsar,
      """
        Recording  2 s, 96 channels from 400 to 590 MHz
        Masked     nothing
        Searched   109 trial delays, up to DM 30.11
        Found      0 candidates from 0 detections
        """,
      "--max-dm 30 --max-width 8 --threshold 10000",
    )
  })
}

const wide_burst: [u8] = embed "samples/wide_burst.fil"

test "a wide burst in eight channels isn't called interference" with scenarios {
  with_tool(() => {
    expect_table(
      wide_burst,
      """
        Recording  2.5 s, 48 channels from 400 to 494 MHz
        Masked     nothing
        Searched   117 trial delays, up to DM 60.37
        Found      1 candidate from 2,565 detections

        Rank  Arrival (s)     DM  Width (ms)     S/N  Detections  Label
           1     0.742188  31.94     125.000  128.42        2565  burst
        """,
      "--max-dm 60",
    )
  })
}

const sharp_burst: [u8] = embed "samples/sharp_burst.fil"

test "a burst of one sample that no trial delay fits gives one candidate" with scenarios {
  with_tool(() => {
    expect_table(sharp_burst, """
      Recording  1.5625 s, 48 channels from 400 to 494 MHz
      Masked     nothing
      Searched   117 trial delays, up to DM 60.37
      Found      1 candidate from 573 detections

      Rank  Arrival (s)     DM  Width (ms)    S/N  Detections  Label
         1     0.414063  42.00       3.906  33.38         573  burst
      """)
  })
}

test "a narrow pulse that's planted in few channels is found" with scenarios {
  with_tool(() => {
    expect run_command("generate sky --channels 32 --channel-mhz 9.5 --pulse 2,495,12,1")
      == CommandResult {}
    expect run_command("search sky").stdout.trim_end() == """
      Recording  10 s, 32 channels from 1205.5 to 1500 MHz
      Masked     nothing
      Searched   159 trial delays, up to DM 1000.03
      Found      1 candidate from 37 detections

      Rank  Arrival (s)      DM  Width (ms)    S/N  Detections  Label
         1     2.000000  496.55      32.000  11.58          37  burst
      """
  })
}

const faint_burst: [u8] = embed "samples/faint_burst.fil"

test "a faint burst with a small delay isn't called interference" with scenarios {
  with_tool(() => {
    expect_table(
      faint_burst,
      """
        Recording  1.171875 s, 32 channels from 400 to 462 MHz
        Masked     nothing
        Searched   51 trial delays, up to DM 30.08
        Found      1 candidate from 38 detections

        Rank  Arrival (s)    DM  Width (ms)   S/N  Detections  Label
           1     0.500000  3.01      15.625  8.91          38  burst
        """,
      "--max-dm 30",
    )
  })
}

const blanked_junk: [u8] = embed "samples/blanked_junk.fil"

test "a burst is found from the samples that a blank leaves" with scenarios {
  with_tool(() => {
    expect_table(
      blanked_junk,
      """
        Recording  2 s, 32 channels from 400 to 462 MHz
        Masked     nothing
        Blanked    1,024 samples (requested)
        Searched   70 trial delays, up to DM 45.12
        Found      1 candidate from 10 detections

        Rank  Arrival (s)     DM  Width (ms)    S/N  Detections  Label
           1     0.500000  36.10       7.813  60.00          10  burst
        """,
      "--max-dm 45 --max-width 4 --threshold 43 --blank 0.625-0.75",
    )
  })
}

const rest_of_spike: [u8] = embed "samples/rest_of_spike.fil"

test "what a blank leaves of an undelayed pulse is interference" with scenarios {
  with_tool(() => {
    expect_table(
      rest_of_spike,
      """
        Recording  2 s, 32 channels from 400 to 462 MHz
        Masked     nothing
        Blanked    960 samples (requested)
        Searched   70 trial delays, up to DM 45.12
        Found      2 candidates from 48 detections

        Rank  Arrival (s)     DM  Width (ms)    S/N  Detections  Label
           1     0.500000  36.10       7.813  96.00          47  burst
           2     1.312500   0.00       7.813  20.00           1  local interference
        """,
      "--max-dm 45 --max-width 2 --threshold 18 --blank 1.25-1.375:0-14,17-31",
    )
  })
}

const quiet: [u8] = embed "samples/quiet.fil"

test "the JSON lists the longest blanked stretches, but not those of masked channels"
    with scenarios {
  blanks = ["0.25-0.5:1-3", "0.4-0.626:2", "0.876-9:6", "0.1-1:4", "5-6"]
  options = "--max-dm 30 --max-width 4 --mask 3 --json --blank {blanks.join(" --blank ")}"
  pieces = [
    `{"channels":8,"bottom_mhz":400,"top_mhz":414,"seconds":1,`,
    `"masked":[{"channel":3,"reason":"requested"},{"channel":4,"reason":"blanked"}],"blanked":[`,
    `{"channel":1,"from_seconds":0.25,"to_seconds":0.5,"reason":"requested"},`,
    `{"channel":2,"from_seconds":0.25,"to_seconds":0.625,"reason":"requested"},`,
    `{"channel":6,"from_seconds":0.875,"to_seconds":1,"reason":"requested"}],`,
    `"trials":15,"max_dm":31.719984,"candidates":[]}`,
  ]
  with_tool(() => expect_table(quiet, pieces.join(""), options))
}

test "blanks are reported just if they were asked for, even if there are none" with scenarios {
  with_tool(() => {
    write_file("sky", quiet)
    expect not run_command("search sky --json").stdout.contains("blanked")
    expect run_command("search sky --json --blank 5-6").stdout.contains(`[],"blanked":[],"trials"`)
    expect run_command("search sky --blank 5-6").stdout.lines()[2] == "Blanked    nothing"
    expect run_command("search sky --blank 0-0.002:5").stdout.lines()[2]
      == "Blanked    1 sample (requested)"
  })
}

test "a channel is masked if blanks leave it under 32 samples, unless it's listed" with scenarios {
  with_tool(() => {
    write_file("sky", quiet)
    options = "--blank 0.125-1:1 --blank 0.121-1:2-3 --mask 3"
    expect run_command("search sky {options}").stdout.lines()[1..3].join("\n") == """
      Masked     2 (blanked), 3 (requested)
      Blanked    224 samples (requested)
      """
  })
}

test "a blank that can't be used is refused" with scenarios {
  with_tool(() => {
    write_file("sky", quiet)
    for value in ["1.5-0.5", "1-1", "1", "1e-1-2", "0-1:x"] {
      result = run_command("search sky --blank {value}")
      expect result.exit_code == 2 and result.stdout == "" and result.stderr.contains("--blank")
    }

    expect run_command("search sky --blank 5-6:8")
      == refused("there's no channel 8: they run from 0 to 7")
    expect run_command("search sky --blank 0-1")
      == refused("fewer than two channels are left after masking")
  })
}

const lost_data: [u8] = embed "samples/lost_data.fil"

test "--clean blanks lost data, and the burst that it crosses is found" with scenarios {
  with_tool(() => {
    expect_table(
      lost_data,
      """
        Recording  2 s, 32 channels from 400 to 462 MHz
        Masked     nothing
        Blanked    896 samples (dropout)
        Searched   70 trial delays, up to DM 45.12
        Found      1 candidate from 13 detections

        Rank  Arrival (s)     DM  Width (ms)    S/N  Detections  Label
           1     0.500000  36.10       7.813  70.14          13  burst
        """,
      "--max-dm 45 --max-width 4 --threshold 47 --clean",
    )
  })
}

const partial_spike: [u8] = embed "samples/partial_spike.fil"

test "--clean blanks a spike in part of the band, and keeps its channels for a burst"
    with scenarios {
  with_tool(() => {
    expect_table(
      partial_spike,
      """
        Recording  2 s, 32 channels from 400 to 462 MHz
        Masked     nothing
        Blanked    56 samples (spike)
        Searched   70 trial delays, up to DM 45.12
        Found      1 candidate from 31 detections

        Rank  Arrival (s)     DM  Width (ms)    S/N  Detections  Label
           1     0.500000  36.10       7.813  30.00          31  burst
        """,
      "--max-dm 45 --max-width 4 --threshold 20 --clean",
    )
  })
}

const bright_burst: [u8] = embed "samples/bright_burst.fil"

test "--clean leaves a bright burst in eight channels alone" with scenarios {
  with_tool(() => {
    expect_table(
      bright_burst,
      """
        Recording  2 s, 32 channels from 400 to 462 MHz
        Masked     nothing
        Blanked    nothing
        Searched   70 trial delays, up to DM 45.12
        Found      1 candidate from 9 detections

        Rank  Arrival (s)     DM  Width (ms)    S/N  Detections  Label
           1     0.500000  36.10       7.813  56.00           9  burst
        """,
      "--max-dm 45 --max-width 4 --threshold 45 --clean",
    )
  })
}

const mixed_faults: [u8] = embed "samples/mixed_faults.fil"

test "each blanked sample is reported with its first reason" with scenarios {
  options = "--max-dm 30 --max-width 4 --blank 0.25-0.375:6 --clean"
  pieces = [
    `{"channels":16,"bottom_mhz":400,"top_mhz":430,"seconds":2,"masked":[],"blanked":[`,
    `{"channel":3,"from_seconds":0.38671875,"to_seconds":0.4765625,"reason":"spike"},`,
    `{"channel":3,"from_seconds":1.16796875,"to_seconds":1.1796875,"reason":"spike"},`,
    `{"channel":6,"from_seconds":0.25,"to_seconds":0.375,"reason":"requested"},`,
    `{"channel":6,"from_seconds":0.78125,"to_seconds":0.78515625,"reason":"invalid"},`,
    `{"channel":9,"from_seconds":1,"to_seconds":1.125,"reason":"dropout"},`,
    `{"channel":12,"from_seconds":1.9921875,"to_seconds":2,"reason":"spike"}],`,
    `"trials":28,"max_dm":30.203551,"candidates":[]}`,
  ]
  with_tool(() => {
    expect_table(mixed_faults, pieces.join(""), "{options} --json")
    expect run_command("search part.fil {options}").stdout.lines()[2]
      == "Blanked    32 samples (requested), 1 sample (invalid), 32 samples (dropout), "
        + "28 samples (spike)"
  })
}

const plain_burst: [u8] = embed "samples/plain_burst.fil"

test "--zero-dm takes from a burst the part that's in the mean" with scenarios {
  with_tool(() => {
    expect_table(
      plain_burst,
      """
        Recording  2 s, 32 channels from 400 to 462 MHz
        Masked     nothing
        Filter     zero-DM
        Searched   70 trial delays, up to DM 45.12
        Found      1 candidate from 15 detections

        Rank  Arrival (s)     DM  Width (ms)    S/N  Detections  Label
           1     0.500000  36.10       7.813  77.18          15  burst
        """,
      "--max-dm 45 --max-width 4 --threshold 45 --zero-dm",
    )
  })
}

const swell: [u8] = embed "samples/swell.fil"

test "a burst on a swell is measured without it, just under --zero-dm" with scenarios {
  with_tool(() => {
    expect_table(
      swell,
      """
        Recording  2 s, 32 channels from 400 to 462 MHz
        Masked     nothing
        Filter     zero-DM
        Searched   70 trial delays, up to DM 45.12
        Found      1 candidate from 15 detections

        Rank  Arrival (s)     DM  Width (ms)    S/N  Detections  Label
           1     0.500000  36.10       7.813  46.31          15  burst
        """,
      "--max-dm 45 --max-width 4 --threshold 27 --zero-dm",
    )
    expect_table(
      swell,
      """
        Recording  2 s, 32 channels from 400 to 462 MHz
        Masked     nothing
        Searched   70 trial delays, up to DM 45.12
        Found      1 candidate from 2,933 detections

        Rank  Arrival (s)     DM  Width (ms)     S/N  Detections  Label
           1     0.500000  34.90      15.625  113.14        2933  burst
        """,
      "--max-dm 45 --max-width 4 --threshold 27",
    )
  })
}

const uneven_gain: [u8] = embed "samples/uneven_gain.fil"

test "--zero-dm takes the mean once each channel is scaled" with scenarios {
  with_tool(() => {
    expect_table(
      uneven_gain,
      """
        Recording  2 s, 32 channels from 400 to 462 MHz
        Masked     nothing
        Blanked    nothing
        Filter     zero-DM
        Searched   70 trial delays, up to DM 45.12
        Found      1 candidate from 15 detections

        Rank  Arrival (s)     DM  Width (ms)    S/N  Detections  Label
           1     0.500000  30.08       7.813  53.59          15  burst
        """,
      "--max-dm 45 --max-width 4 --threshold 32 --clean --zero-dm",
    )
  })
}

const near_burst: [u8] = embed "samples/near_burst.fil"

test "a burst of small delay is still a burst under --zero-dm" with scenarios {
  with_tool(() => {
    expect_table(
      near_burst,
      """
        Recording  2 s, 32 channels from 400 to 462 MHz
        Masked     nothing
        Filter     zero-DM
        Searched   70 trial delays, up to DM 45.12
        Found      1 candidate from 6 detections

        Rank  Arrival (s)    DM  Width (ms)    S/N  Detections  Label
           1     0.500000  9.63      15.625  52.60           6  burst
        """,
      "--max-dm 45 --max-width 4 --threshold 40 --zero-dm",
    )
  })
}

const hum: [u8] = embed "samples/hum.fil"

test "--zero-dm leaves nothing of hum, and says so in the table and the JSON" with scenarios {
  with_tool(() => {
    expect_table(
      hum,
      """
        Recording  2 s, 32 channels from 400 to 462 MHz
        Masked     nothing
        Filter     zero-DM
        Searched   70 trial delays, up to DM 45.12
        Found      0 candidates from 0 detections
        """,
      "--max-dm 45 --max-width 4 --threshold 7 --zero-dm",
    )
    expect_table(
      hum,
      `{"channels":32,"bottom_mhz":400,"top_mhz":462,"seconds":2,"masked":[],"blanked":[],`
        + `"zero_dm":true,"trials":70,"max_dm":45.123517,"candidates":[]}`,
      "--max-dm 45 --max-width 4 --threshold 7 --clean --zero-dm --json",
    )
  })
}

const filled_noise: [u8] = embed "samples/filled_noise.fil"
const filled_quarter: [u8] = embed "samples/filled_quarter.fil"
const filled_band: [u8] = embed "samples/filled_band.fil"

test "filled channels aren't masked, and change no burst's ratio" with scenarios {
  with_tool(() => {
    expect_table(
      filled_noise,
      """
        Recording  8 s, 32 channels from 400 to 462 MHz
        Masked     nothing
        Searched   70 trial delays, up to DM 45.12
        Found      0 candidates from 0 detections
        """,
      "--max-dm 45 --max-width 4 --threshold 7",
    )
    expect_table(
      filled_quarter,
      """
        Recording  4 s, 32 channels from 400 to 462 MHz
        Masked     nothing
        Searched   70 trial delays, up to DM 45.12
        Found      1 candidate from 15 detections

        Rank  Arrival (s)     DM  Width (ms)    S/N  Detections  Label
           1     0.507813  30.08       7.813  64.00          15  burst
        """,
      "--max-dm 45 --max-width 4 --threshold 40",
    )
    expect_table(
      filled_band,
      """
        Recording  4 s, 32 channels from 400 to 462 MHz
        Masked     nothing
        Searched   70 trial delays, up to DM 45.12
        Found      1 candidate from 15 detections

        Rank  Arrival (s)     DM  Width (ms)    S/N  Detections  Label
           1     0.507813  30.08       7.813  64.00          15  burst
        """,
      "--max-dm 45 --max-width 4 --threshold 40",
    )
  })
}

const louder_noise: [u8] = embed "samples/louder_noise.fil"

test "louder noise changes no burst's ratio at other times" with scenarios {
  with_tool(() => {
    expect_table(
      louder_noise,
      """
        Recording  4 s, 32 channels from 400 to 462 MHz
        Masked     nothing
        Searched   70 trial delays, up to DM 45.12
        Found      1 candidate from 15 detections

        Rank  Arrival (s)     DM  Width (ms)    S/N  Detections  Label
           1     0.507813  30.08       7.813  64.00          15  burst
        """,
      "--max-dm 45 --max-width 4 --threshold 40",
    )
  })
}

const faint_after: [u8] = embed "samples/faint_after.fil"
const faint_before: [u8] = embed "samples/faint_before.fil"

test "two bursts that plain noise parts are each listed, in either order" with scenarios {
  with_tool(() => {
    expect_table(
      faint_after,
      """
        Recording  4 s, 32 channels from 400 to 462 MHz
        Masked     nothing
        Searched   70 trial delays, up to DM 45.12
        Found      2 candidates from 180 detections

        Rank  Arrival (s)     DM  Width (ms)     S/N  Detections  Label
           1     1.000000  36.10      62.500  181.03         156  burst
           2     1.093750  36.10      31.250   96.00          24  burst
        """,
      "--max-dm 45 --max-width 16 --threshold 66",
    )
    expect_table(
      faint_before,
      """
        Recording  4 s, 32 channels from 400 to 462 MHz
        Masked     nothing
        Searched   70 trial delays, up to DM 45.12
        Found      2 candidates from 180 detections

        Rank  Arrival (s)     DM  Width (ms)     S/N  Detections  Label
           1     1.062500  36.10      62.500  181.03         156  burst
           2     1.000000  36.10      31.250   96.00          24  burst
        """,
      "--max-dm 45 --max-width 16 --threshold 66",
    )
  })
}

const bright_flat: [u8] = embed "samples/bright_flat.fil"
const bright_tail: [u8] = embed "samples/bright_tail.fil"

test "a bright burst is listed once under --zero-dm, with or without a tail" with scenarios {
  with_tool(() => {
    expect_table(
      bright_flat,
      """
        Recording  4 s, 32 channels from 400 to 462 MHz
        Masked     nothing
        Filter     zero-DM
        Searched   96 trial delays, up to DM 90.25
        Found      1 candidate from 2,378 detections

        Rank  Arrival (s)     DM  Width (ms)     S/N  Detections  Label
           1     1.000000  79.42      62.500  591.29        2378  burst
        """,
      "--max-dm 90 --max-width 16 --threshold 10 --zero-dm",
    )
    expect_table(
      bright_tail,
      """
        Recording  4 s, 32 channels from 400 to 462 MHz
        Masked     nothing
        Filter     zero-DM
        Searched   96 trial delays, up to DM 90.25
        Found      1 candidate from 1,584 detections

        Rank  Arrival (s)     DM  Width (ms)     S/N  Detections  Label
           1     1.000000  60.16      62.500  324.96        1584  burst
        """,
      "--max-dm 90 --max-width 16 --threshold 10 --zero-dm",
    )
  })
}

const burst_and_spike: [u8] = embed "samples/burst_and_spike.fil"

test "the JSON has each candidate's detections, strongest first" with scenarios {
  pieces = [
    `{"channels":32,"bottom_mhz":400,"top_mhz":462,"seconds":2,"masked":[],`,
    `"trials":70,"max_dm":45.123517,"candidates":[`,
    `{"rank":1,"label":"burst","arrival_seconds":0.5078125,"dm":30.082345,`,
    `"width_ms":7.8125,"snr":64.00,`,
    `"detections":[`,
    `{"arrival_seconds":0.5078125,"dm":30.082345,"width_ms":7.8125,"snr":64.00},`,
    `{"arrival_seconds":0.5078125,"dm":29.480698,"width_ms":7.8125,"snr":51.00},`,
    `{"arrival_seconds":0.51171875,"dm":28.879051,"width_ms":7.8125,"snr":49.00},`,
    `{"arrival_seconds":0.5078125,"dm":30.683991,"width_ms":7.8125,"snr":49.00},`,
    `{"arrival_seconds":0.50390625,"dm":31.285638,"width_ms":7.8125,"snr":47.00},`,
    `{"arrival_seconds":0.5078125,"dm":30.683991,"width_ms":3.90625,"snr":46.32},`,
    `{"arrival_seconds":0.51171875,"dm":30.082345,"width_ms":3.90625,"snr":45.96},`,
    `{"arrival_seconds":0.51171875,"dm":29.480698,"width_ms":3.90625,"snr":45.61},`,
    `{"arrival_seconds":0.51171875,"dm":28.277404,"width_ms":7.8125,"snr":39.00},`,
    `{"arrival_seconds":0.50390625,"dm":31.887285,"width_ms":7.8125,"snr":38.00},`,
    `{"arrival_seconds":0.51171875,"dm":28.879051,"width_ms":3.90625,"snr":37.83},`,
    `{"arrival_seconds":0.5078125,"dm":31.285638,"width_ms":3.90625,"snr":36.41}]},`,
    `{"rank":2,"label":"interference","arrival_seconds":1.3828125,"dm":0,`,
    `"width_ms":3.90625,"snr":39.60,`,
    `"detections":[`,
    `{"arrival_seconds":1.3828125,"dm":0,"width_ms":3.90625,"snr":39.60}]}]}`,
  ]
  options = "--max-dm 45 --max-width 2 --threshold 36 --json"
  with_tool(() => expect_table(burst_and_spike, pieces.join(""), options))
}

const wider_pulses: [u8] = embed "samples/wider_pulses.fil"

test "a range of DM may start above 0, and the widest pulse needn't be a power of two"
    with scenarios {
  with_tool(() => {
    expect_table(
      wider_pulses,
      """
        Recording  2 s, 32 channels from 400 to 462 MHz
        Masked     nothing
        Searched   20 trial delays, up to DM 35.50
        Found      2 candidates from 17 detections

        Rank  Arrival (s)     DM  Width (ms)    S/N  Detections  Label
           1     0.507813  30.08      11.719  77.98          15  burst
           2     1.382813   0.00       7.813  64.00           2  local interference
        """,
      "--max-dm 35 --max-width 3 --threshold 50 --min-dm 25",
    )
  })
}

const short_recording: [u8] = embed "samples/short_recording.fil"

test "a range of DM that doesn't fit in the recording leaves only no delay" with scenarios {
  with_tool(() => {
    expect_table(
      short_recording,
      """
        Recording  2 s, 32 channels from 400 to 462 MHz
        Masked     nothing
        Searched   1 trial delay, up to DM 0.00
        Found      0 candidates from 0 detections
        """,
      "--max-dm 600 --max-width 4 --threshold 20 --min-dm 500",
    )
  })
}

const dead_channel: [u8] = embed "samples/dead_channel.fil"

test "a second --mask replaces the first" with scenarios {
  with_tool(() => {
    expect_table(
      dead_channel,
      """
        Recording  2 s, 32 channels from 400 to 462 MHz
        Masked     5 (dead), 30-31 (requested)
        Searched   66 trial delays, up to DM 45.08
        Found      1 candidate from 13 detections

        Rank  Arrival (s)     DM  Width (ms)    S/N  Detections  Label
           1     0.509354  29.84       7.813  54.66          13  burst
        """,
      "--max-dm 45 --max-width 4 --threshold 40 --mask 0-3 --mask 30-31",
    )
  })
}

const four_bits: [u8] = embed "samples/four_bits.fil"

test "four-bit samples in a falling band are read from standard input" with scenarios {
  expected = """
    Recording  2 s, 32 channels from 120.25 to 128 MHz
    Masked     nothing
    Searched   53 trial delays, up to DM 6.03
    Found      1 candidate from 16 detections

    Rank  Arrival (s)    DM  Width (ms)    S/N  Detections  Label
       1     0.500000  4.64       7.813  40.00          16  burst
    """
  with_tool(() => {
    expect run_command("search - --max-dm 6 --max-width 4 --threshold 25", input: four_bits)
      == CommandResult { stdout: "{expected}\n" }
  })
}

const radar: [u8] = embed "samples/radar.fil"

test "a bright undelayed pulse keeps only its undelayed detections" with scenarios {
  with_tool(() => {
    expect_table(
      radar,
      """
        Recording  2 s, 32 channels from 400 to 462 MHz
        Masked     nothing
        Searched   70 trial delays, up to DM 45.12
        Found      2 candidates from 18 detections

        Rank  Arrival (s)     DM  Width (ms)     S/N  Detections  Label
           1     1.382813   0.00       7.813  200.00           3  local interference
           2     0.507813  30.08       7.813   64.00          15  burst
        """,
      "--max-dm 45 --max-width 4 --threshold 40",
    )
  })
}

const uneven_spike: [u8] = embed "samples/uneven_spike.fil"

test "what --zero-dm leaves of an uneven pulse is interference, at a DM above 0" with scenarios {
  with_tool(() => {
    expect_table(
      uneven_spike,
      """
        Recording  2 s, 32 channels from 400 to 462 MHz
        Masked     nothing
        Filter     zero-DM
        Searched   70 trial delays, up to DM 45.12
        Found      1 candidate from 27 detections

        Rank  Arrival (s)    DM  Width (ms)    S/N  Detections  Label
           1     1.382813  1.20       7.813  23.25          27  local interference
        """,
      "--max-dm 45 --max-width 4 --threshold 12 --zero-dm",
    )
  })
}

const cut_short: [u8] = embed "samples/cut_short.fil"

test "a file with fewer spectra than its header declares is refused" with scenarios {
  with_tool(() => {
    write_file("cut.fil", cut_short)
    expect run_command("search cut.fil") == refused("the header declares 65 spectra, but 64 follow")
  })
}
