test "there's a gap between one relay and the next" {
  var relays = Relays.new()
  expect relays.connect(:ch101, 0s) == 3ms
  expect relays.connect(:ch101, 5ms) == 3ms
  expect relays.connect(:ch104, 10ms) == 13ms
  expect [2ms, 3ms, 9ms, 10ms, 12ms, 13ms].map(time => relays.closed_channels(time))
    == [[], [:ch101], [:ch101], [], [], [:ch104]]
}

test "a relay that's still on its way when it's released never closes" {
  var relays = Relays.new()
  _ = relays.connect(:ch101, 0s)
  relays.release(1ms)
  expect relays.connect(:ch104, 1ms) == 4ms
  expect relays.contacts == [Contact { channel: :ch104, closed_at: 4ms }]
}

test "only the latest contacts are remembered" {
  var relays = Relays.new()
  for i in 0..150 { _ = relays.connect(Channel.all[i % 2], 10ms * i) }
  expect relays.contacts.size == 100 and relays.contacts[0].closed_at == 503ms
}
