const instant = Window { start: 0s, length: 1ms }

test "each channel has a number of its own" {
  for channel in Channel.all { expect Channel.from_number(channel.number) == channel }
  expect Channel.from_number(each(0, 100, 111, 401)) is none
}

test "a probe shows up as a voltage or a resistance" {
  expect ours.wiring(:ice).source.volts(instant).mean.is_near(-943e-6, 1e-9)
  expect ours.wiring(:bath).source.ohms(instant).mean.is_near(114.38, 0.01)
  expect ours.wiring(:bath).source.volts(instant).mean == 0.0
}
