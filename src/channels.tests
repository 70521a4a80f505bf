test "each channel has a number of its own" {
  for channel in Channel.all { expect Channel.from_number(channel.number) == channel }
  expect Channel.from_number(each(0, 100, 111, 401)) is none
}
