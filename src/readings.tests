// Compares a script's readings and overloads with the model's.
import random
import ./bench { Channel, ours }
import ./converter
import ./drawing { DrawnChannel, Sketch, pick }
import ./helpers { Script, overload }
import ./model { Charge, Input, Taken, input_at, sampled }
import ./probes { Probe }
import ./ranging
import ./relays { Contact }
import ./setup { Function }
import ./waveforms { Window }

// Those that change are read at several points of their period, for a short and a long time. The
// sine wave is also read all through its fall past zero, where it crosses a thermocouple's span.
fn moments(channel: Channel) -> List<(Duration, Int)> {
  if channel is not :sine_wave | :pulses | :photocell { return [(0s, 1)] }
  List.filled_by(12, i => (1300ms * i, 1))
    + List.filled_by(8, i => (1300ms * i, 100))
    + List.filled_by(if channel is :sine_wave { 30 } else { 0 }, i => (3970ms + 1ms * i, 1))
}

test "a voltage or a resistance is an overload exactly when its peak is out of range" {
  (function, input, ranges) = each(
    ("VOLT", Input.volts, "0.1 1 10 100 1000 AUTO"),
    ("RES", :two_wire, "1e2 1e3 1e4 1e5 1e6 1e7 1e8 AUTO"),
    ("FRES", :four_wire, "1e2 1e3 1e4 1e5 1e6 1e7 1e8 AUTO"),
  )
  for channel in Channel.all {
    for range in ranges.words() {
      for (wait, cycles) in moments(channel) {
        var script = Script()
        script.sleep(wait)
        _ = script.ask("CONF:{function} {range},(@{channel.number});:{function}:NPLC {cycles}")
        taken = model.read_settled(edit script)
        signal = sampled(ours.wiring(channel), input, taken.start, 20ms * cycles)
        if range != "AUTO" { expect taken.range == range.to_float() }
        if signal.peak > 1.2 * taken.range {
          expect taken.value == overload
          if range == "AUTO" { expect taken.range == 1e8 }
        } else {
          mean = model.input_mean(script, input, taken, 250us)
          expect taken.value.is_near(mean, 2e-5 * taken.range + 3e-4 * signal.hum)
        }
      }
    }
  }
}

test "a temperature is an overload exactly when the signal is out of range or beyond the span" {
  (probe, input, coldest, hottest, highest_range) = each(
    (Probe.thermocouple, Input.thermocouple, -50.0, 1200.0, 0.1),
    (:rtd, :four_wire, -200.0, 850.0, 1e8),
    (:thermistor, :two_wire, -40.0, 125.0, 1e8),
  )
  expect (probe.coldest, probe.hottest) == (coldest, hottest)
  for channel in Channel.all {
    for (wait, cycles) in moments(channel) {
      var script = Script()
      script.sleep(wait)
      _ = script.ask("CONF:TEMP {probe.keyword},(@{channel.number});:TEMP:NPLC {cycles}")
      taken = model.read_settled(edit script)
      signal = sampled(ours.wiring(channel), input, taken.start, 20ms * cycles)
      samples = List.filled_by(
        20 * cycles + 1,
        ms => input_at(ours.wiring(channel), input, taken.start + 1ms * ms),
      )
      stays_in_span = samples.all(sample => probe.celsius(sample) is not none)
      if signal.peak <= 1.2 * highest_range and stays_in_span {
        celsius = probe.celsius(signal.mean) else panic("the mean is beyond its samples")
        expect taken.value.is_near(celsius, 0.05)
      } else {
        expect taken.value == overload
      }
    }
  }
}

test "the peak that decides an overload is the largest swing either way, and the hum" (
  start_ms: u16,
  extra_ms: u8,
) {
  (function, input) = each(
    (Function.voltage, Input.volts),
    (:resistance, :two_wire),
    (:four_wire, :four_wire),
    (:temperature(:thermocouple), :thermocouple),
    (:temperature(:rtd), :four_wire),
    (:temperature(:thermistor), :two_wire),
  )
  window = Window { start: 1ms * Int(start_ms), length: 1ms * (1 + Int(extra_ms)) }
  for channel in Channel.all {
    peak = sampled(ours.wiring(channel), input, window.start, window.length).peak

    // The samples miss half a millisecond at each end, in which the sine generator moves 1.6 mV.
    missed = if channel is :sine_wave { 1.6e-3 } else if channel is :photocell { 2.7 } else { 0.0 }
    found = ranging.amount_of(converter.level(ours.wiring(channel), function, window))
    expect found.is_near(peak, missed + 1e-6 + 1e-6 * peak)
  }
}

test "a probe that swings within a conversion gives the mean in ohms, and not in degrees" {
  kind = each("rtd", "thermistor")
  signal = each(
    "square 0 100 0.006",
    "sine 40 80 0.007",
    "sine 700 790 0.031",
    "sine 700 790 1.4",
    "decay 1500 -90 0.2",
    "decay -90 1500 1",
    "decay 0 20 86400",
  )
  var script = Script("101 {kind} {signal}")
  _ = script.ask("CONF:FRES (@101);:FRES:NPLC {each(2, 10)}")
  taken = model.read_settled(edit script)
  mean = model.input_mean(script, :four_wire, taken, 2us)
  expect taken.value.is_near(mean, 1e-5 * taken.range + 1e-5 * mean)
}

test "on any bench, a reading is the input's mean, or an overload if its peak is out of range" (
  sketch: Sketch,
  is_fixed: Bool,
) {
  (function, input, fixed) = if sketch.kind is :volts | :tc {
    ("VOLT", Input.volts, "1")
  } else {
    each(("RES", Input.two_wire, "1e4"), ("FRES", :four_wire, "1e3"))
  }

  var script = Script(sketch.line())
  _ = script.ask("CONF:{function} {if is_fixed { fixed } else { "AUTO" }}")
  taken = model.read_settled(edit script)
  wiring = script.meter.bench.wiring(:cell)
  samples = List.filled_by(4000, i => input_at(wiring, input, taken.start + 5us * i + 2us))
  mean = samples.sum() / 4000.0
  hum = if input.is_ohms { mean * wiring.hum } else { wiring.hum }
  ends = [taken.start, taken.start + 19_999us].map(time => input_at(wiring, input, time))
  peak = ((samples + ends).map(sample => sample.abs()).max() else panic("no samples")) + hum

  // The samples may just miss the true peak.
  if peak > 1.2001 * taken.range { expect taken.value == overload }
  if taken.value == overload {
    expect peak > 1.19 * taken.range
    if not is_fixed {
      expect taken.range == if input.is_ohms { 1e8 } else { 1e3 }
    }
  } else {
    expect taken.value.is_near(model.input_mean(script, input, taken, 10us), 1e-3 * taken.range)
  }
}

// Checks each reading in the buffer against a charge that's carried through every moment that a
// relay was closed. `last_range` is that of the reading before, on a relay that's still closed.
fn Script.check_charges(
  self,
  channels: [DrawnChannel],
  started_at: Duration,
  edit charge: Charge,
  edit last_range: F64,
) {
  contacts = @meter.relays.contacts
  for reading in @meter.scan.buffer {
    start = started_at + reading.measurement.time
    range = ranging.span(reading.measurement.range)
    (drawn, wiring) = (channels[Int(reading.channel)], @meter.bench.wiring(reading.channel))
    at = contacts.find_last_where(contact => contact.closed_at <= start) else panic("no relay")
    if charge.at < contacts[at].closed_at {
      if at > 0 {
        Contact { channel, opened_at, .. } = contacts[at - 1]
        input = channels[Int(channel)].input
        _ = charge.follow(@meter.bench.wiring(channel), input, last_range, opened_at else start)
        if input != drawn.input { charge.amount = 0.0 }
      }

      charge.at = contacts[at].closed_at
      last_range = range
    }

    _ = charge.follow(wiring, drawn.input, max(range, last_range), start)
    mean = charge.follow(wiring, drawn.input, range, start + drawn.aperture)
    last_range = range

    // The shortest conversion's noise is 21 ppm.
    if reading.measurement.value is :number(found) {
      expect found.is_near(mean, range * if drawn.input.is_ohms { 1e-3 } else { 1.2e-4 })
      expect found.abs() <= 1.20012 * range
    }
  }
}

// Drawn cases like these are rare, and each needs shorter steps than its wave would.
test "the input follows a steep curve, a changing time constant and a dive within the range" {
  (source, function, range, aperture, delay, tolerance) = each(
    ("thermistor decay -175 1215 0.1", "RES", 1e4, 7ms, 15ms, 1.0),
    ("ohms decay 8.7e6 4e4 0.452", "RES", 1e7, 20ms, 300us, 1e4),
    ("ohms sine 1.7388e8 1.7379e8 0.002", "RES", 1e8, 400us, 104_200us, 1e5),
    ("volts sine 1200 1330 0.1 source=3e7", "VOLT", 100.0, 7ms, 163ms, 2e-3),
  )
  var script = Script("101 {source}")
  _ = script.ask("CONF:{function} {range};:{function}:APER {aperture};:ROUT:CHAN:DEL {delay}")
  taken = Taken { value: script.numbers("READ?")[0], range, start: 3ms + delay }
  mean = model.input_mean(script, if function == "RES" { :two_wire } else { :volts }, taken, 2us)
  expect taken.value.is_near(mean, tolerance)
}

test "the input follows a channel until its relay opens, and the next starts from there" (
  seed: Int,
) {
  var rng = random.new(seed)
  channels = [DrawnChannel(edit rng, 101), DrawnChannel(edit rng, 102)]
  var script = Script("{channels[0].line}\n{channels[1].line}")
  for channel in channels { _ = script.ask(channel.settings(edit rng)) }
  _ = script.ask("ROUT:SCAN (@{pick(edit rng, ["101", "101,102"])})")
  _ = script.ask("TRIG:COUN 3;DEL {pick(edit rng, [0, 1, 13, 90])}ms;:READ?")
  expect script.errors() == []

  var charge = Charge { at: 0s }, last_range = 0.0
  script.check_charges(channels, 0s, edit charge, edit last_range)
}

test "an input that's closed by hand follows its signal, whenever it's read" (seed: Int) {
  var rng = random.new(seed)
  channel = DrawnChannel(edit rng, 101)
  var script = Script(channel.line)
  _ = script.ask("{channel.settings(edit rng)};:ROUT:CLOS (@101)")
  var charge = Charge { at: script.meter.now }
  var last_range = ranging.span(script.meter.config.setup(:cell).ranger.range)
  for _ in 0..3 {
    script.sleep(1ms * rng.below(100))
    started_at = script.meter.now
    _ = script.ask("{channel.settings(edit rng)};:READ?")
    expect script.errors() == []
    script.check_charges([channel], started_at, edit charge, edit last_range)
  }
}

// The electrode gives 0.177 V behind 10 MΩ, so its time constant is 10.2 ms.
test "leftover charge dies away at one rate from sample to sample" {
  var script = Script()
  _ = script.ask("CONF:VOLT 10,(@102,108);:SAMP:COUN 3;:FORM:ELEM READ")
  left = script.numbers("READ?")[3..].map(volts => volts - 0.177)
  for at in 1..3 {
    expect (left[at] / left[at - 1]).is_near((-20.0 / 10.2).exp(), 0.002)
  }
}

test "no charge is left from an earlier scan, or from a resistance to a voltage" {
  var script = Script()
  _ = script.ask("FORM:ELEM READ;:CONF:RES (@204);:CONF:VOLT 10,(@102,108)")
  _ = script.ask(each("ROUT:SCAN (@102);:READ?;:ROUT:SCAN (@108)", "ROUT:SCAN (@204,108)"))

  // From 0 V, it's 71% of the way there on average, after 4 ms of settling.
  expect (script.numbers("READ?").last() else panic("no readings")).is_near(0.125, 0.001)
}

test "a hurried resistance holds some of the previous one" {
  var script = Script()
  _ = script.ask("CONF:FRES 1e7,(@207,206);:ROUT:CHAN:DEL 0,(@206);:FORM:ELEM READ")

  // The time constant is 1.2 ms, which is 6% of the window.
  expect script.numbers("READ?")[1].is_near(0.9984e6 + 0.06 * (10.04e6 - 0.9984e6), 2e3)
}
