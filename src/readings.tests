// Compares a script's readings and overloads with the model's.
import ./channels { Channel }
import ./converter
import ./drawing { Sketch }
import ./helpers { Script, overload }
import ./model { Input, input_at, sampled }
import ./our_bench { Device }
import ./probes { Probe }
import ./ranging
import ./setup { Function }
import ./waveforms { Window }

// Three channels whose signals change, on our bench.
const sine_wave = Device.sine_wave.channel
const pulses = Device.pulses.channel
const photocell = Device.photocell.channel

// Those that change are read at several points of their period, for a short and a long time. The
// sine wave is also read all through its fall past zero, where it crosses a thermocouple's span.
fn moments(channel: Channel) -> List<(Duration, Int)> {
  if not [sine_wave, pulses, photocell].has(channel) { return [(0s, 1)] }
  List.filled_by(12, i => (1300ms * i, 1))
    + List.filled_by(8, i => (1300ms * i, 100))
    + List.filled_by(if channel == sine_wave { 30 } else { 0 }, i => (3970ms + 1ms * i, 1))
}

test "a voltage or a resistance is an overload exactly when its peak is out of range" {
  (function, input, ranges) = each(
    ("VOLT", Input.volts, "0.1 1 10 100 1000 AUTO"),
    ("RES", :two_wire, "1e2 1e3 1e4 1e5 1e6 1e7 1e8 AUTO"),
    ("FRES", :four_wire, "1e2 1e3 1e4 1e5 1e6 1e7 1e8 AUTO"),
  )
  for channel in Channel.all {
    for range in ranges.words() {
      for (wait, cycles) in moments(channel) {
        var script = Script()
        script.sleep(wait)
        _ = script.ask("CONF:{function} {range},(@{channel.number});:{function}:NPLC {cycles}")
        taken = model.read_settled(edit script)
        signal = sampled(our_bench.wired.wiring(channel), input, taken.start, 20ms * cycles)
        if range != "AUTO" { expect taken.range == range.to_float() }
        if signal.peak > 1.2 * taken.range {
          expect taken.value == overload
          if range == "AUTO" { expect taken.range == 1e8 }
        } else {
          mean = model.input_mean(script, input, taken, 250us)
          expect taken.value.is_near(mean, 2e-5 * taken.range + 3e-4 * signal.hum)
        }
      }
    }
  }
}

test "a temperature is an overload exactly when the signal is out of range or beyond the span" {
  (probe, input, coldest, hottest, highest_range) = each(
    (Probe.thermocouple, Input.thermocouple, -50.0, 1200.0, 0.1),
    (:rtd, :four_wire, -200.0, 850.0, 1e8),
    (:thermistor, :two_wire, -40.0, 125.0, 1e8),
  )
  expect (probe.coldest, probe.hottest) == (coldest, hottest)
  for channel in Channel.all {
    for (wait, cycles) in moments(channel) {
      var script = Script()
      script.sleep(wait)
      _ = script.ask("CONF:TEMP {probe.keyword},(@{channel.number});:TEMP:NPLC {cycles}")
      taken = model.read_settled(edit script)
      signal = sampled(our_bench.wired.wiring(channel), input, taken.start, 20ms * cycles)
      samples = List.filled_by(
        20 * cycles + 1,
        ms => input_at(our_bench.wired.wiring(channel), input, taken.start + 1ms * ms),
      )
      stays_in_span = samples.all(sample => probe.celsius(sample) is not none)
      if signal.peak <= 1.2 * highest_range and stays_in_span {
        celsius = probe.celsius(signal.mean) else panic("the mean is beyond its samples")
        expect taken.value.is_near(celsius, 0.05)
      } else {
        expect taken.value == overload
      }
    }
  }
}

test "the peak that decides an overload is the largest swing either way, and the hum" (
  start_ms: u16,
  extra_ms: u8,
) {
  (function, input) = each(
    (Function.voltage, Input.volts),
    (:resistance, :two_wire),
    (:four_wire, :four_wire),
    (:temperature(:thermocouple), :thermocouple),
    (:temperature(:rtd), :four_wire),
    (:temperature(:thermistor), :two_wire),
  )
  window = Window { start: 1ms * Int(start_ms), length: 1ms * (1 + Int(extra_ms)) }
  for channel in Channel.all {
    peak = sampled(our_bench.wired.wiring(channel), input, window.start, window.length).peak

    // The samples miss half a millisecond at each end, in which the sine generator moves 1.6 mV.
    missed = if channel == sine_wave { 1.6e-3 } else if channel == photocell { 2.7 } else { 0.0 }
    found = ranging.amount_of(converter.level(our_bench.wired.wiring(channel), function, window))
    expect found.is_near(peak, missed + 1e-6 + 1e-6 * peak)
  }
}

test "a probe that swings within a conversion gives the mean in ohms, and not in degrees" {
  kind = each("rtd", "thermistor")
  signal = each(
    "square 0 100 0.006",
    "sine 40 80 0.007",
    "sine 700 790 0.031",
    "sine 700 790 1.4",
    "decay 1500 -90 0.2",
    "decay -90 1500 1",
    "decay 0 20 86400",
  )
  var script = Script("101 {kind} {signal}")
  _ = script.ask("CONF:FRES (@101);:FRES:NPLC {each(2, 10)}")
  taken = model.read_settled(edit script)
  mean = model.input_mean(script, :four_wire, taken, 2us)
  expect taken.value.is_near(mean, 1e-5 * taken.range + 1e-5 * mean)
}

test "on any bench, a reading is the input's mean, or an overload if its peak is out of range" (
  sketch: Sketch,
  is_fixed: Bool,
) {
  (function, input, fixed) = if sketch.kind is :volts | :tc {
    ("VOLT", Input.volts, "1")
  } else {
    each(("RES", Input.two_wire, "1e4"), ("FRES", :four_wire, "1e3"))
  }

  var script = Script(sketch.line())
  _ = script.ask("CONF:{function} {if is_fixed { fixed } else { "AUTO" }}")
  taken = model.read_settled(edit script)
  wiring = script.meter.bench.wiring(:ch101)
  samples = List.filled_by(4000, i => input_at(wiring, input, taken.start + 5us * i + 2us))
  mean = samples.sum() / 4000.0
  hum = if input.is_ohms { mean * wiring.hum } else { wiring.hum }
  ends = [taken.start, taken.start + 19_999us].map(time => input_at(wiring, input, time))
  peak = ((samples + ends).map(sample => sample.abs()).max() else panic("no samples")) + hum

  // The samples may just miss the true peak.
  if peak > 1.2001 * taken.range { expect taken.value == overload }
  if taken.value == overload {
    expect peak > 1.19 * taken.range
    if not is_fixed {
      expect taken.range == if input.is_ohms { 1e8 } else { 1e3 }
    }
  } else {
    expect taken.value.is_near(model.input_mean(script, input, taken, 10us), 1e-3 * taken.range)
  }
}
