// Channel numbers as a user writes them, such as 7,40-43.

// It includes both ends.
data ChannelRange { first: Int, last: Int }

pub type ChannelList { ranges: List<ChannelRange> }

pub fn ChannelList.new() -> ChannelList { ChannelList { ranges: [] } }

pub fn ChannelList.of(channels: [Size]) -> ChannelList {
  var ranges = List<ChannelRange>()
  for channel in channels {
    if edit ranges.last() is some(range) and range.last + 1 == channel {
      range.last = channel
    } else {
      ranges.push(ChannelRange { first: channel, last: channel })
    }
  }

  ChannelList { ranges }
}

pub ChannelList is Shown {
  fn text(self) -> Text {
    @ranges
      .map(range => if range.first == range.last {
        "{range.first}"
      } else {
        "{range.first}-{range.last}"
      })
      .join(",")
  }
}

pub ChannelList is FromText {
  misfit = "has to be channel numbers and ranges, such as 7,40-43"

  fn read(text: Str) -> ChannelList? {
    var ranges = List<ChannelRange>()
    if text.is_empty() { return ChannelList { ranges } }
    for part in text.split(',') {
      (first, last) = part.cut('-')
      range = ChannelRange {
        first: try first.parse_digits(10),
        last: try (last else first).parse_digits(10),
      }

      if range.last < range.first { return none }
      ranges.push(range)
    }

    ChannelList { ranges }
  }
}

pub data NoSuchChannel { channel: Int, channel_count: Size }

pub NoSuchChannel is Shown {
  fn text(self) -> LogLine {
    "there's no channel {@channel}: they run from 0 to {@channel_count - 1}"
  }
}

pub spec fn ChannelList.has(self, channel: Int) -> Bool {
  any range in @ranges { range.first <= channel <= range.last }
}

pub fn ChannelList.includes(self, channel: Int) -> Bool {
  claim result == @has(channel)

  @ranges.any(range => range.first <= channel <= range.last)
}

// Returns the listed channels of a recording that has `channel_count` of them, in order.
pub fn ChannelList.channels(self, channel_count: Size) -> List<Int> {
  claim fails == any range in @ranges { range.last >= channel_count }
  claim if succeeds {
    every channel: Int {
      result.has(channel) == (0 <= channel < channel_count and @has(channel))
    }
  }

  for range in @ranges {
    if range.last >= channel_count { fail NoSuchChannel { channel: range.last, channel_count } }
  }

  List.filled_by(channel_count, channel => channel).filter(channel => @includes(channel))
}
