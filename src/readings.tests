// Compares a script's readings with a plain model of the bench, which samples each signal every
// millisecond. It shares only the wiring table and the probes' curves with the meter.
import math { tau }
import random
import ./bench { Channel, Wiring, ours }
import ./converter
import ./helpers { Script, overload }
import ./probes { Probe }
import ./ranging
import ./relays { Contact }
import ./setup { Function }
import ./waveforms { Waveform, Window }

fn value_at(wave: Waveform, time: Duration) -> F64 {
  match wave {
    :steady(value) => value
    :sine(middle, amplitude, period) =>
      middle + amplitude * (tau * time.float_seconds() / period.float_seconds()).sin()
    :square(low, high, period) => if time.micros() % period.micros() < period.micros() / 2 {
      high
    } else {
      low
    }
    :decay(start, end, time_constant) =>
      end + (start - end) * (-time.float_seconds() / time_constant.float_seconds()).exp()
  }
}

fn volts_at(wiring: Wiring, time: Duration) -> F64 {
  match wiring.source {
    :voltage(wave, _) => value_at(wave, time)
    :probe(:thermocouple, wave) => Probe.thermocouple.signal(value_at(wave, time))
    :probe(_, _) | :resistor(_) | :open => 0.0
  }
}

fn ohms_at(wiring: Wiring, time: Duration) -> F64 {
  match wiring.source {
    :voltage(_, ohms) => ohms
    :resistor(wave) => value_at(wave, time)
    :probe(:thermocouple, _) => 10.0
    :probe(probe, wave) => probe.signal(value_at(wave, time))
    :open => 1e10
  }
}

table Input    | is_ohms: Bool {
  volts        | false
  thermocouple | false
  two_wire     | true
  four_wire    | true
}

fn input_at(wiring: Wiring, input: Input, time: Duration) -> F64 {
  if input.is_ohms and wiring.source is :voltage(_, _) { return 1e10 }
  match input {
    :volts => volts_at(wiring, time)
    :thermocouple => volts_at(wiring, time) + 1e-8 * ohms_at(wiring, time)
    :two_wire => ohms_at(wiring, time) + 0.8
    :four_wire => ohms_at(wiring, time)
  }
}

// `hum` is an amplitude, and `peak` includes it.
data Signal { mean: F64, hum: F64, peak: F64 }

fn sampled(wiring: Wiring, input: Input, start: Duration, length: Duration) -> Signal {
  samples = List.filled_by(length.ms(), ms => input_at(wiring, input, start + 1ms * ms + 500us))
  mean = samples.sum() / F64(samples.size)
  hum = if input.is_ohms { mean * wiring.hum } else { wiring.hum }
  largest = samples.map(sample => sample.abs()).max() else panic("no samples")
  Signal { mean, hum, peak: largest + hum }
}

// What the input holds at a moment.
data Charge { amount: F64 = 0.0, at: Duration }

// Moves toward the signal in small steps, and never beyond 120% of the range. Returns its mean.
fn Charge.follow(
  edit self,
  wiring: Wiring,
  input: Input,
  range: F64,
  until: Duration,
  step: Duration = 2us,
) -> F64 {
  length = until - @at
  var area = 0.0
  @amount = @amount.clamp(-1.2 * range, 1.2 * range)
  while @at < until {
    middle = @at + step / 2
    gap = input_at(wiring, input, middle) - @amount
    lags = step.float_seconds() / (200e-6 + 1e-9 * ohms_at(wiring, middle))
    share = -(-lags).expm1()
    area += (@amount + gap * (1.0 - share / lags)) * step.float_seconds()
    @amount = (@amount + gap * share).clamp(-1.2 * range, 1.2 * range)
    @at += step
  }

  area / length.float_seconds()
}

data Taken { value: F64, range: F64, start: Duration }

// Takes a reading of a configured channel, once it has had a second to settle.
fn Script.read_settled(edit self) -> Taken {
  asked_at = @meter.now
  [value, range, seconds] = @numbers("ROUT:CHAN:DEL 1;:FORM:ELEM READ,RANG,TIME;:READ?")
    else panic("a reading has the wrong fields")
  expect @errors() == []
  Taken {
    value,
    range,
    start: asked_at + (Duration.from_float_seconds(seconds) else panic("no time")),
  }
}

// The input's mean during that reading, having started from zero as its relay closed.
fn Script.followed(self, input: Input, taken: Taken, step: Duration) -> F64 {
  contact = @meter.relays.contacts.last() else panic("no relay has closed")
  wiring = @meter.bench.wiring(contact.channel)
  var charge = Charge { at: contact.closed_at }
  _ = charge.follow(wiring, input, taken.range, taken.start, step)
  charge.follow(wiring, input, taken.range, @meter.now, step)
}

// Those that change are read at several points of their period, for a short and a long time. The
// sine wave is also read all through its fall past zero, where it crosses a thermocouple's span.
fn moments(channel: Channel) -> List<(Duration, Int)> {
  if channel is not :sine_wave | :pulses | :photocell { return [(0s, 1)] }
  List.filled_by(12, i => (1300ms * i, 1))
    + List.filled_by(8, i => (1300ms * i, 100))
    + List.filled_by(if channel is :sine_wave { 30 } else { 0 }, i => (3970ms + 1ms * i, 1))
}

test "a voltage or a resistance is an overload exactly when its peak is out of range" {
  (function, input, ranges) = each(
    ("VOLT", Input.volts, "0.1 1 10 100 1000 AUTO"),
    ("RES", :two_wire, "1e2 1e3 1e4 1e5 1e6 1e7 1e8 AUTO"),
    ("FRES", :four_wire, "1e2 1e3 1e4 1e5 1e6 1e7 1e8 AUTO"),
  )
  for channel in Channel.all {
    for range in ranges.words() {
      for (wait, cycles) in moments(channel) {
        var script = Script()
        script.sleep(wait)
        _ = script.ask("CONF:{function} {range},(@{channel.number});:{function}:NPLC {cycles}")
        taken = script.read_settled()
        signal = sampled(ours.wiring(channel), input, taken.start, 20ms * cycles)
        if range != "AUTO" { expect taken.range == range.to_float() }
        if signal.peak > 1.2 * taken.range {
          expect taken.value == overload
          if range == "AUTO" { expect taken.range == 1e8 }
        } else {
          mean = script.followed(input, taken, 250us)
          expect taken.value.is_near(mean, 2e-5 * taken.range + 3e-4 * signal.hum)
        }
      }
    }
  }
}

test "a temperature is an overload exactly when the signal is out of range or beyond the span" {
  (probe, input, coldest, hottest, highest_range) = each(
    (Probe.thermocouple, Input.thermocouple, -50.0, 1200.0, 0.1),
    (:rtd, :four_wire, -200.0, 850.0, 1e8),
    (:thermistor, :two_wire, -40.0, 125.0, 1e8),
  )
  expect (probe.coldest, probe.hottest) == (coldest, hottest)
  for channel in Channel.all {
    for (wait, cycles) in moments(channel) {
      var script = Script()
      script.sleep(wait)
      _ = script.ask("CONF:TEMP {probe.keyword},(@{channel.number});:TEMP:NPLC {cycles}")
      taken = script.read_settled()
      signal = sampled(ours.wiring(channel), input, taken.start, 20ms * cycles)
      samples = List.filled_by(
        20 * cycles + 1,
        ms => input_at(ours.wiring(channel), input, taken.start + 1ms * ms),
      )
      stays_in_span = samples.all(sample => probe.celsius(sample) is not none)
      if signal.peak <= 1.2 * highest_range and stays_in_span {
        celsius = probe.celsius(signal.mean) else panic("the mean is beyond its samples")
        expect taken.value.is_near(celsius, 0.05)
      } else {
        expect taken.value == overload
      }
    }
  }
}

test "the peak that decides an overload is the largest swing either way, and the hum" (
  start_ms: u16,
  extra_ms: u8,
) {
  (function, input) = each(
    (Function.voltage, Input.volts),
    (:resistance, :two_wire),
    (:four_wire, :four_wire),
    (:temperature(:thermocouple), :thermocouple),
    (:temperature(:rtd), :four_wire),
    (:temperature(:thermistor), :two_wire),
  )
  window = Window { start: 1ms * Int(start_ms), length: 1ms * (1 + Int(extra_ms)) }
  for channel in Channel.all {
    peak = sampled(ours.wiring(channel), input, window.start, window.length).peak

    // The samples miss half a millisecond at each end, in which the sine generator moves 1.6 mV.
    missed = if channel is :sine_wave { 1.6e-3 } else if channel is :photocell { 2.7 } else { 0.0 }
    found = ranging.amount_of(converter.level(ours.wiring(channel), function, window))
    expect found.is_near(peak, missed + 1e-6 + 1e-6 * peak)
  }
}

test "a swing below the range is an overload, though the wave starts within it" {
  var script = Script()
  script.sleep(4900ms)
  expect script.numbers("CONF:VOLT 1,(@109);:VOLT:NPLC 100;:READ?")[0] == overload
}

// It falls from 31 mV to -31 mV in this window, which a thermocouple would give at -740 °C.
test "a swing beyond a probe's span is an overload, though its mean is within it" {
  var script = Script()
  expect script.ask("CONF:TEMP TC,(@109);:TRIG:DEL 4.983;:READ?") == "+9.90000000E+37,4.990000,109"
}

test "a probe that swings within a conversion gives the mean in ohms, and not in degrees" {
  kind = each("rtd", "thermistor")
  signal = each(
    "square 0 100 0.006",
    "sine 40 80 0.007",
    "sine 700 790 0.031",
    "sine 700 790 1.4",
    "decay 1500 -90 0.2",
    "decay -90 1500 1",
    "decay 0 20 86400",
  )
  var script = Script("101 {kind} {signal}")
  _ = script.ask("CONF:FRES (@101);:FRES:NPLC {each(2, 10)}")
  taken = script.read_settled()
  mean = script.followed(:four_wire, taken, 2us)
  expect taken.value.is_near(mean, 1e-5 * taken.range + 1e-5 * mean)
}

type Percent = Int where 0 <= it <= 100
type Shape = steady | sine | square | decay

table Kind   | low: F64 | high: F64 {
  volts      | -1e4     | 1e4
  ohms       | 0.0      | 1e10
  tc         | -200.0   | 1500.0
  rtd        | -200.0   | 1500.0
  thermistor | -200.0   | 1500.0
}

// From the kind's lowest value to its highest, crowded toward 0 so that every range comes up.
fn Kind.value(self, percent: Percent) -> F64 {
  if percent < 30 { return @low * (F64(30 - percent) / 30.0).powi(4) }
  @high * (F64(percent - 30) / 70.0).powi(if self is :ohms | :volts { 8 } else { 2 })
}

data Sketch { kind: Kind, shape: Shape, one: Percent, other: Percent, time: Percent, hum: Percent }

fn Sketch.line(self, channel: Int = 101) -> Text {
  (one, other) = (@kind.value(@one), @kind.value(@other))
  (low, high) = (min(one, other), max(one, other))
  seconds = F64(2 + 2 * @time * @time) / 1000.0
  signal = match @shape {
    :sine if low < high => "sine {(low + high) / 2.0} {(high - low) / 2.001} {seconds}"
    :square if low < high => "square {low} {high} {seconds}"
    :decay => "decay {one} {other} {seconds}"
    :steady | :sine | :square => "steady {one}"
  }

  "{channel} {@kind.name} {signal} hum={10.0 * (F64(@hum) / 100.0).powi(6)}"
}

test "on any bench, a reading is the input's mean, or an overload if its peak is out of range" (
  sketch: Sketch,
  is_fixed: Bool,
) {
  (function, input, fixed) = if sketch.kind is :volts | :tc {
    ("VOLT", Input.volts, "1")
  } else {
    each(("RES", Input.two_wire, "1e4"), ("FRES", :four_wire, "1e3"))
  }

  var script = Script(sketch.line())
  _ = script.ask("CONF:{function} {if is_fixed { fixed } else { "AUTO" }}")
  taken = script.read_settled()
  wiring = script.meter.bench.wiring(:cell)
  samples = List.filled_by(4000, i => input_at(wiring, input, taken.start + 5us * i + 2us))
  mean = samples.sum() / 4000.0
  hum = if input.is_ohms { mean * wiring.hum } else { wiring.hum }
  ends = [taken.start, taken.start + 19_999us].map(time => input_at(wiring, input, time))
  peak = ((samples + ends).map(sample => sample.abs()).max() else panic("no samples")) + hum

  // The samples may just miss the true peak.
  if peak > 1.2001 * taken.range { expect taken.value == overload }
  if taken.value == overload {
    expect peak > 1.19 * taken.range
    if not is_fixed {
      expect taken.range == if input.is_ohms { 1e8 } else { 1e3 }
    }
  } else {
    expect taken.value.is_near(script.followed(input, taken, 10us), 1e-3 * taken.range)
  }
}

fn pick<T: Copy>(edit rng: random.Rng, choices: [T]) -> T { choices[rng.below(choices.size)] }

// A channel with no hum, and how a script measures it.
data Probed { number: Int, line: Text, input: Input, aperture: Duration, delay: Duration }

// It draws evenly, since generated values lean toward 0, which makes most signals steady.
fn Probed.new(edit rng: random.Rng, number: Int) -> Probed {
  sketch = Sketch {
    kind: pick(edit rng, Kind.all[..] + [Kind.volts, :volts]),
    shape: pick(edit rng, Shape.all),
    one: rng.below(101),
    other: rng.below(101),
    time: pick(edit rng, [0, 1, 2, 4, 7, 15, 40, 100]),
    hum: 0,
  }

  source = if sketch.kind is :volts { "source={pick(edit rng, [0.0, 1e6, 3e7, 1e9])}" } else { "" }
  Probed {
    number,
    line: "{sketch.line(number)} {source}",
    input: if sketch.kind is :volts | :tc { :volts } else { :two_wire },
    aperture: pick(edit rng, [400us, 2ms, 7ms, 20ms]),
    delay: pick(edit rng, [0s, 300us, 4ms, 30ms]),
  }
}

// Sets the channel up, on any range.
fn Probed.settings(self, edit rng: random.Rng) -> Text {
  (function, ranges) = if @input.is_ohms {
    ("RES", ["AUTO", "AUTO", "1e4", "1e7"])
  } else {
    ("VOLT", ["AUTO", "AUTO", "1", "100"])
  }

  "CONF:{function} {pick(edit rng, ranges)},(@{@number});:ROUT:CHAN:DEL {@delay.float_seconds()};"
    + ":{function}:APER {@aperture.float_seconds()};:SAMP:COUN {1 + rng.below(3)}"
}

// Checks each reading in the buffer against a charge that's carried through every moment that a
// relay was closed. `last_range` is that of the reading before, on a relay that's still closed.
fn Script.check_charges(
  self,
  channels: [Probed],
  started_at: Duration,
  edit charge: Charge,
  edit last_range: F64,
) {
  contacts = @meter.relays.contacts
  for reading in @meter.scan.buffer {
    start = started_at + reading.measurement.time
    range = ranging.span(reading.measurement.range)
    (probed, wiring) = (channels[Int(reading.channel)], @meter.bench.wiring(reading.channel))
    at = contacts.find_last_where(contact => contact.closed_at <= start) else panic("no relay")
    if charge.at < contacts[at].closed_at {
      if at > 0 {
        Contact { channel, opened_at, .. } = contacts[at - 1]
        input = channels[Int(channel)].input
        _ = charge.follow(@meter.bench.wiring(channel), input, last_range, opened_at else start)
        if input != probed.input { charge.amount = 0.0 }
      }

      charge.at = contacts[at].closed_at
      last_range = range
    }

    _ = charge.follow(wiring, probed.input, max(range, last_range), start)
    mean = charge.follow(wiring, probed.input, range, start + probed.aperture)
    last_range = range

    // The shortest conversion's noise is 21 ppm.
    if reading.measurement.value is :number(found) {
      expect found.is_near(mean, range * if probed.input.is_ohms { 1e-3 } else { 1.2e-4 })
      expect found.abs() <= 1.20012 * range
    }
  }
}

// Drawn cases like these are rare, and each needs shorter steps than its wave would.
test "the input follows a steep curve, a changing time constant and a dive within the range" {
  (source, function, range, aperture, delay, tolerance) = each(
    ("thermistor decay -175 1215 0.1", "RES", 1e4, 7ms, 15ms, 1.0),
    ("ohms decay 8.7e6 4e4 0.452", "RES", 1e7, 20ms, 300us, 1e4),
    ("ohms sine 1.7388e8 1.7379e8 0.002", "RES", 1e8, 400us, 104_200us, 1e5),
    ("volts sine 1200 1330 0.1 source=3e7", "VOLT", 100.0, 7ms, 163ms, 2e-3),
  )
  var script = Script("101 {source}")
  _ = script.ask("CONF:{function} {range};:{function}:APER {aperture};:ROUT:CHAN:DEL {delay}")
  taken = Taken { value: script.numbers("READ?")[0], range, start: 3ms + delay }
  mean = script.followed(if function == "RES" { :two_wire } else { :volts }, taken, 2us)
  expect taken.value.is_near(mean, tolerance)
}

test "the input follows a channel until its relay opens, and the next starts from there" (
  seed: Int,
) {
  var rng = random.new(seed)
  channels = [Probed(edit rng, 101), Probed(edit rng, 102)]
  var script = Script("{channels[0].line}\n{channels[1].line}")
  for channel in channels { _ = script.ask(channel.settings(edit rng)) }
  _ = script.ask("ROUT:SCAN (@{pick(edit rng, ["101", "101,102"])})")
  _ = script.ask("TRIG:COUN 3;DEL {pick(edit rng, [0, 1, 13, 90])}ms;:READ?")
  expect script.errors() == []

  var charge = Charge { at: 0s }, last_range = 0.0
  script.check_charges(channels, 0s, edit charge, edit last_range)
}

test "an input that's closed by hand follows its signal, whenever it's read" (seed: Int) {
  var rng = random.new(seed)
  channel = Probed(edit rng, 101)
  var script = Script(channel.line)
  _ = script.ask("{channel.settings(edit rng)};:ROUT:CLOS (@101)")
  var charge = Charge { at: script.meter.now }
  var last_range = ranging.span(script.meter.config.setup(:cell).ranger.range)
  for _ in 0..3 {
    script.sleep(1ms * rng.below(100))
    started_at = script.meter.now
    _ = script.ask("{channel.settings(edit rng)};:READ?")
    expect script.errors() == []
    script.check_charges([channel], started_at, edit charge, edit last_range)
  }
}

// Its leads, or the current that checks for a break, could take its signal back within the span.
test "a probe that's just beyond its span is an overload, and one that's just within it isn't" {
  (kind, keyword, inside, outside) = each(
    ("tc", "TC", -49.9, -50.001),
    ("tc", "TC", 1199.9, 1200.001),
    ("rtd", "RTD", 849.9, 850.001),
    ("thermistor", "THER", -39.9, -40.001),
    ("thermistor", "THER", 124.9, 125.05),
  )
  var script = Script(
    "101 {kind} steady {inside}\n102 {kind} square {min(outside, 20.0)} {max(outside, 20.0)} 0.001"
  )
  expect script.numbers("MEAS:TEMP? {keyword},(@101)")[0].is_near(inside, 0.15)
  expect script.numbers("MEAS:TEMP? {keyword},(@102)") == [overload]
}

// On average it gives 40 mV, which is about 1000 °C, but its peak is twice that.
test "a loose contact that's read as a thermocouple is judged by its peak" {
  var script = Script("101 ohms square 10 8e6 0.002")
  expect script.numbers("CONF:TEMP TC;:ROUT:CHAN:DEL 1;:READ?")[0] == overload
}

// Both peak at 10,000 Ω, and have a mean of 5887 Ω. Only the first's hum takes it past 12,000 Ω.
test "a changing resistance's hum is a share of its mean" {
  thermistor = "thermistor sine 40 15 0.002"
  var script = Script("201 {thermistor} hum=0.36\n202 {thermistor} hum=0.33")
  expect script.numbers("MEAS:FRES? 1e4,(@201,202)") is [first, second]
    and first == overload
    and second.is_near(5878.0, 10.0)
  expect script.errors() == []
}

test "a decay counts from power-on, and a reset doesn't restart it" {
  var script = Script("101 volts decay 10 0 2")
  script.sleep(2s)
  expect script.numbers("*RST;MEAS:VOLT?")[0].is_near(10.0 * (-2.027 / 2.0).exp(), 1e-3)
}

test "a decay that starts out of range is an overload, though its mean is within it" {
  var script = Script("101 volts decay 10 0 0.02")
  expect script.numbers("CONF:VOLT 1;:VOLT:NPLC 100;:READ?")[0] == overload
}

fn deviation(readings: [F64]) -> F64 {
  mean = readings.sum() / F64(readings.size)
  (readings.sum(reading => (reading - mean).powi(2)) / F64(readings.size)).sqrt()
}

// Half a cycle of a sine wave averages up to 2/π of its amplitude, so over all phases the readings
// deviate by 0.45 of it. The noise is under a tenth of the hum on these channels.
test "every function picks up hum over half a line cycle, and not over a whole one" {
  (function, choice, channel, amplitude) = each(
    ("VOLT", "10", 103, 0.05),
    ("RES", "1e8", 208, 0.05 * 46.6e6),
    ("FRES", "1e7", 207, 0.02 * 10.04e6),
    ("TEMP", "TC", 303, 1e-4 / 41e-6),
    ("TEMP", "RTD", 308, 3e-4 * 168.48 / 0.37),  // In ohms, over the ohms for each degree.
    ("TEMP", "THER", 309, 1e-3 / 0.0382),        // Its resistance falls by 3.82% a degree.
  )
  (cycles, share) = each((0.5, 0.45), (1.0, 0.0))
  var script = Script()
  _ = script.ask("CONF:{function} {choice},(@{channel});:{function}:NPLC {cycles};:FORM:ELEM READ")
  readings = script.numbers("ROUT:CHAN:DEL 1;:TRIG:SOUR TIM;TIM 2.001;COUN 100;:READ?")
  expect (deviation(readings) / amplitude).is_near(share, 0.1)
}

test "the noise is 3 ppm of the range at one cycle" {
  var script = Script()
  readings = script.numbers("CONF:VOLT 100,(@102);:SAMP:COUN 2000;:FORM:ELEM READ;:READ?")
  expect deviation(readings).is_near(300e-6, 15e-6)
}

// The electrode gives 0.177 V behind 10 MΩ, so its time constant is 10.2 ms.
test "leftover charge dies away at one rate from sample to sample" {
  var script = Script()
  _ = script.ask("CONF:VOLT 10,(@102,108);:SAMP:COUN 3;:FORM:ELEM READ")
  left = script.numbers("READ?")[3..].map(volts => volts - 0.177)
  for at in 1..3 {
    expect (left[at] / left[at - 1]).is_near((-20.0 / 10.2).exp(), 0.002)
  }
}

test "no charge is left from an earlier scan, or from a resistance to a voltage" {
  var script = Script()
  _ = script.ask("FORM:ELEM READ;:CONF:RES (@204);:CONF:VOLT 10,(@102,108)")
  _ = script.ask(each("ROUT:SCAN (@102);:READ?;:ROUT:SCAN (@108)", "ROUT:SCAN (@204,108)"))

  // From 0 V, it's 71% of the way there on average, after 4 ms of settling.
  expect (script.numbers("READ?").last() else panic("no readings")).is_near(0.125, 0.001)
}

test "a hurried resistance holds some of the previous one" {
  var script = Script()
  _ = script.ask("CONF:FRES 1e7,(@207,206);:ROUT:CHAN:DEL 0,(@206);:FORM:ELEM READ")

  // The time constant is 1.2 ms, which is 6% of the window.
  expect script.numbers("READ?")[1].is_near(0.9984e6 + 0.06 * (10.04e6 - 0.9984e6), 2e3)
}
