import ./helpers { Script, overload }
import ./our_bench { Device }

fn on_range(function: Function, range: Range, cycles: F64 = 1.0) -> Setup {
  var setup = Setup(function)
  setup.ranger.range = range
  Setup { ..setup, cycles }
}

// Connects a device at `at`, and reads it after `delay`.
fn Converter.measure(
  edit self,
  device: Device,
  setup: Setup,
  at: Duration,
  delay: Duration,
) -> Value {
  window = Window { start: at + delay, length: setup.aperture(@mains) }
  @convert(device.wiring(), setup, at, window)
}

fn settled(device: Device, setup: Setup) -> Value {
  var converter = Converter(50, seed: 1)
  converter.measure(device, setup, 0s, 2s)
}

fn Value.amount(self) -> F64 {
  if self is :number(amount) { amount } else { panic("an overload") }
}

// How far apart a hundred settled readings are.
fn spread(device: Device, setup: Setup, mains: Mains) -> F64 {
  var converter = Converter(mains, seed: 1)
  readings = List.filled_by(100, i => converter.measure(device, setup, 1001ms * i, 500ms).amount())
  (readings.max() else panic("none")) - (readings.min() else panic("none"))
}

test "whole line cycles reject hum, and parts of one don't" {
  mains: Mains = each(50, 60)
  expect spread(:logic_supply, on_range(:voltage, 1, cycles: 0.02), mains).is_near(0.1, 0.002)
  expect spread(:logic_supply, on_range(:voltage, 1, cycles: 1.5), mains).is_near(0.0212, 0.001)
  expect spread(:logic_supply, on_range(:voltage, 1, cycles: 1.0), mains) < 0.0003
}

test "longer averaging and a lower range each lower the noise" {
  usual = spread(:reference, on_range(:voltage, 2), 50)
  expect (usual / spread(:reference, on_range(:voltage, 2, cycles: 16.0), 50)).is_near(4.0, 0.2)
  expect (usual / spread(:reference, on_range(:voltage, 1), 50)).is_near(10.0, 0.5)
}

fn deviation(readings: [F64]) -> F64 {
  mean = readings.sum() / F64(readings.size)
  (readings.sum(reading => (reading - mean).powi(2)) / F64(readings.size)).sqrt()
}

// Half a cycle of a sine wave averages up to 2/π of its amplitude, so over all phases the readings
// deviate by 0.45 of it. The noise is under a tenth of the hum on these channels.
test "every function picks up hum over half a line cycle, and not over a whole one" {
  (function, choice, channel, amplitude) = each(
    ("VOLT", "10", 103, 0.05),
    ("RES", "1e8", 208, 0.05 * 46.6e6),
    ("FRES", "1e7", 207, 0.02 * 10.04e6),
    ("TEMP", "TC", 303, 1e-4 / 41e-6),
    ("TEMP", "RTD", 308, 3e-4 * 168.48 / 0.37),  // In ohms, over the ohms for each degree.
    ("TEMP", "THER", 309, 1e-3 / 0.0382),        // Its resistance falls by 3.82% a degree.
  )
  (cycles, share) = each((0.5, 0.45), (1.0, 0.0))
  var script = Script()
  _ = script.ask("CONF:{function} {choice},(@{channel});:{function}:NPLC {cycles};:FORM:ELEM READ")
  readings = script.numbers("ROUT:CHAN:DEL 1;:TRIG:SOUR TIM;TIM 2.001;COUN 100;:READ?")
  expect (deviation(readings) / amplitude).is_near(share, 0.1)
}

test "the noise is 3 ppm of the range at one cycle" {
  var script = Script()
  readings = script.numbers("CONF:VOLT 100,(@102);:SAMP:COUN 2000;:FORM:ELEM READ;:READ?")
  expect deviation(readings).is_near(300e-6, 15e-6)
}

// Both peak at 10,000 Ω, and have a mean of 5887 Ω. Only the first's hum takes it past 12,000 Ω.
test "a changing resistance's hum is a share of its mean" {
  thermistor = "thermistor sine 40 15 0.002"
  var script = Script("201 {thermistor} hum=0.36\n202 {thermistor} hum=0.33")
  expect script.numbers("MEAS:FRES? 1e4,(@201,202)") is [first, second]
    and first == overload
    and second.is_near(5878.0, 10.0)
  expect script.errors() == []
}

test "two wires measure the leads too" {
  expect settled(:shunt, on_range(:resistance, 2)).amount().is_near(0.9, 0.002)
  expect settled(:shunt, on_range(:four_wire, 2)).amount().is_near(0.1, 0.002)
}

test "probes give their temperatures" {
  expect settled(:kettle, Setup(:temperature(:thermocouple))).amount().is_near(99.6, 0.05)
  expect settled(:bath, on_range(:temperature(:rtd), 2)).amount().is_near(37.0, 0.01)
  expect settled(:heat_sink, on_range(:temperature(:thermistor), 4)).amount().is_near(48.5, 0.02)
}

test "what's out of range is an overload" {
  expect settled(:negative_supply, on_range(:voltage, 1)) is :overload
  expect settled(:divider, on_range(:voltage, 0)) is :overload  // Only its hum is over 1.2 V.
  expect settled(:broken, Setup(:resistance)) is :overload
  expect settled(:cell, Setup(:resistance)) is :overload
  expect settled(:broken, Setup(:temperature(:thermocouple))) is :overload
}
