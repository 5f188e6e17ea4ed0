// Samples that a user asks to have blanked, such as 1.5-2:7,40-43.
import ./blank { Blanks, no_blanks }
import ./channel_list { ChannelList }
import ./recording { Recording }
import ./span { Span }

// Times are in seconds from the recording's start. With no list, it's for every channel.
pub data Request { from: F64, to: F64, channels: ChannelList? = none }

pub Request is Shown {
  fn text(self) -> Text {
    if @channels is some(listed) { "{@from}-{@to}:{listed}" } else { "{@from}-{@to}" }
  }
}

// A plain decimal, with no zeros at either end. These sort by value, however long they are.
data Digits { whole_size: Size, whole: Text, fraction: Text }

Digits is Ordered

fn Digits.of(text: Str) -> Digits? {
  (before, after) = text.cut('.')
  var whole = before, fraction = after else ""
  digits = "{whole}{fraction}"
  if digits.is_empty() or not digits.bytes.all(byte => byte.is_digit()) { return none }

  while whole.strip_prefix("0") is some(shorter) { whole = shorter }
  while fraction.strip_suffix("0") is some(shorter) { fraction = shorter }
  Digits { whole_size: whole.size, whole, fraction }
}

// A number that's too large for a float is past the end of any recording.
fn Digits.seconds(self) -> F64 { "0{@whole}.{@fraction}".to_float() else F64.infinity() }

pub Request is FromText {
  misfit = "has to be FROM-TO in seconds, with FROM below TO, and perhaps channels, as in 1.5-2:7,9"

  fn read(text: Str) -> Request? {
    (times, listed) = text.cut(':')
    (first, second) = times.cut('-')
    (from, to) = (try Digits.of(first), try Digits.of(try second))
    if from >= to or listed == "" { return none }

    everywhere = Request { from: from.seconds(), to: to.seconds() }
    Request { ..everywhere, channels: try ChannelList.read(listed else return everywhere) }
  }
}

// Few decimals are exact as floats. This keeps a sample's middle from seeming to be before itself.
const rounding = 1e-15

// The number of samples whose middles are before this time.
fn samples_before(recording: Recording, seconds: F64) -> Size {
  samples = seconds / recording.axes.sample_seconds * (1.0 - rounding)
  (samples - 0.5).ceil().to_int_clamped(0, recording.length())
}

// The times that it names in one channel.
pub fn Request.span(self, recording: Recording, channel: Size) -> Span {
  if @channels is some(listed) and not listed.includes(channel) { return Span { start: 0, end: 0 } }
  Span { start: samples_before(recording, @from), end: samples_before(recording, @to) }
}

pub fn blanks_of(requests: [Request], recording: Recording, channel: Size) -> Blanks {
  claim every time in 0..recording.length() {
    result.covers(time) == result.gives(time, :requested)
      and result.covers(time) == any one in requests {
        one.span(recording, channel).start <= time < one.span(recording, channel).end
      }
  }

  claim if requests.is_empty() { result.is_empty() }

  spans = requests.map(one => one.span(recording, channel)).filter(span => span.start < span.end)
  no_blanks.plus(spans, :requested, recording.length())
}
