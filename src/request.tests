import ./fixtures { recording_of, small_band }
import ./recording { Axes }

// The samples that a value blanks in channel 3 of a recording that has 2,000.
fn named(text: Str, sample_seconds: F64 = 0.001) -> Text {
  spectra = List.filled(2000 * 4 * 4, u8(0))
  recording = recording_of(Axes { ..small_band, channel_count: 4, sample_seconds }, spectra)
  request = Request.read(text) else return "refused"
  blanks_of([request], recording, 3).stretches.map(one => "{one.start}..{one.end}").join(" ")
}

expect named("0.1-0.2") == "100..200"
expect named("0.1004-0.2006") == "100..201"
expect named(".5-1.") == "500..1000"
expect named("0.1-0.2:1-3") == "100..200"
expect named("0.1-0.2:0,2") == ""
expect named("0.1001-0.1004") == ""
expect named("1.5-10") == "1500..2000"
expect named("02-3") == ""
expect named("0-{"9".repeat(400)}") == "0..2000"
expect named("1.00000000000000000001-1.00000000000000000002") == ""

test "a sample whose middle is at FROM is blanked, and one whose middle is at TO isn't" {
  microseconds = each(64, 100, 250, 1000)
  for time in 0..400 {
    (from, to) = (microseconds * (2 * time + 1) / 2, microseconds * (2 * time + 7) / 2)
    expect named("0.{from.zero_pad(6)}-0.{to.zero_pad(6)}", F64(microseconds) / 1000.0 * 0.001)
      == "{time}..{time + 3}"
  }
}

test "a malformed value is refused, and so is one whose FROM isn't below its TO" {
  times = ["", "1", "1-", "-1", "-1-2", "+1-2", "1-2-3", "1e0-2", "0-inf", ".-1", "1.2.3-4", "1 -2"]
  for text in times { expect named(text) == "refused" }
  for text in ["1-1", "1.50-01.5", "10-9", "0.5-0.25", "1-2:", "1-2:a", "1-2:3-1", "1-2:1:2"] {
    expect named(text) == "refused"
  }
}
