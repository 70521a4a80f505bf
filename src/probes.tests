test "the curves are close to the published tables" {
  expect Probe.rtd.signal(100.0).is_near(138.506, 0.001)
  expect Probe.thermistor.signal(25.0).is_near(10_000.0, 0.001)
  expect Probe.thermistor.signal(50.0).is_near(3588.0, 1.0)
  expect (Probe.thermocouple.signal(100.0) - Probe.thermocouple.signal(0.0)).is_near(4.096e-3, 1e-5)
}

test "a signal means its own temperature within the probe's span, and nothing outside it" {
  probe = each(Probe.all)
  for degrees in -250..1300 {
    celsius = F64(degrees)
    found = probe.celsius(probe.signal(celsius))
    expect (found is not none) == (probe.coldest <= celsius <= probe.hottest)
    if found is some(value) { expect value.is_near(celsius, 1e-9) }
  }
}
