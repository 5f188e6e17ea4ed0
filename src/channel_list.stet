// Channel numbers as a user writes them, such as 7,40-43.

data Span { first: Int, last: Int }

pub type ChannelList { spans: List<Span> }

pub fn ChannelList.new() -> ChannelList { ChannelList { spans: [] } }

pub fn ChannelList.of(channels: [Size]) -> ChannelList {
  var spans = List<Span>()
  for channel in channels {
    if edit spans.last() is some(span) and span.last + 1 == channel {
      span.last = channel
    } else {
      spans.push(Span { first: channel, last: channel })
    }
  }

  ChannelList { spans }
}

pub ChannelList is Shown {
  fn text(self) -> Text {
    @spans
      .map(span => if span.first == span.last {
        "{span.first}"
      } else {
        "{span.first}-{span.last}"
      })
      .join(",")
  }
}

pub ChannelList is FromText {
  misfit = "has to be channel numbers and ranges, such as 7,40-43"

  fn read(text: Str) -> ChannelList? {
    var spans = List<Span>()
    if text.is_empty() { return ChannelList { spans } }
    for part in text.split(',') {
      (first, last) = part.cut('-')
      span = Span {
        first: try first.parse_digits(10),
        last: try (last else first).parse_digits(10),
      }

      if span.last < span.first { return none }
      spans.push(span)
    }

    ChannelList { spans }
  }
}

pub data NoSuchChannel { channel: Int, channel_count: Size }

pub NoSuchChannel is Shown {
  fn text(self) -> LogLine {
    "there's no channel {@channel}: they run from 0 to {@channel_count - 1}"
  }
}

pub spec fn ChannelList.has(self, channel: Int) -> Bool {
  any span in @spans { span.first <= channel <= span.last }
}

pub fn ChannelList.includes(self, channel: Int) -> Bool {
  claim result == @has(channel)

  @spans.any(span => span.first <= channel <= span.last)
}

// Returns the listed channels of a recording that has `channel_count` of them, in order.
pub fn ChannelList.channels(self, channel_count: Size) -> List<Int> {
  claim fails == any span in @spans { span.last >= channel_count }
  claim if succeeds {
    every channel: Int {
      result.has(channel) == (0 <= channel < channel_count and @has(channel))
    }
  }

  for span in @spans {
    if span.last >= channel_count { fail NoSuchChannel { channel: span.last, channel_count } }
  }

  List.filled_by(channel_count, channel => channel).filter(channel => @includes(channel))
}
