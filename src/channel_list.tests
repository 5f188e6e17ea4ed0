fn listed(text: Str) -> ChannelList { ChannelList.read(text) else panic("not a list of channels") }

expect listed("7,2-4,3").channels(8) == [2, 3, 4, 7]
expect listed("").channels(8).is_empty()
expect listed("2-8").channels(8) fails NoSuchChannel { channel: 8, .. }
expect ChannelList.of([7, 40, 41, 42, 43]) == listed("7,40-43")
expect listed("7,40-43").text() == "7,40-43"

test "a malformed list is refused" {
  expect ChannelList.read(each("4-2", "-1", "1-", "1,,2", "1-2-3", "a")) is none
}
