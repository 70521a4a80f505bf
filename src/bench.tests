import ./our_bench { Device }

test "a probe shows up as a voltage or a resistance" {
  (ice, bath) = (Device.ice.source, Device.bath.source)
  expect ice.wave() == :steady(0.0) and ice.volts(0.0).is_near(-943e-6, 1e-9)
  expect bath.wave() == :steady(37.0) and bath.ohms(37.0).is_near(114.38, 0.01)
  expect bath.volts(37.0) == 0.0
}
