import ./our_bench { Device }

const instant = Window { start: 0s, length: 1ms }

test "a probe shows up as a voltage or a resistance" {
  expect Device.ice.source.volts(instant).mean.is_near(-943e-6, 1e-9)
  expect Device.bath.source.ohms(instant).mean.is_near(114.38, 0.01)
  expect Device.bath.source.volts(instant).mean == 0.0
}
