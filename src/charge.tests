// Checks the input's charge, through the commands that a script would send.
import math { tau }
import random
import ./drawing { DrawnChannel, pick }
import ./helpers { Script, overload }
import ./model { ModelCharge, Taken }
import ./relays { Contact }

const slow_pulses = "110 volts square 0 5 2 source=1e8"

fn Script.expect_volts(edit self, line: Str, expected: [F64]) {
  readings = @numbers("FORM:ELEM READ;:{line}")
  expect readings.size == expected.size and @errors() == []
  for at, volts in readings { expect volts.is_near(expected[at], 1e-3) }
}

// What one channel leaves for the next.

test "a hurried scan of constant signals has just this charge, hum and noise" {
  var script = Script()
  _ = script.ask("CONF:VOLT 1,(@106);:CONF:VOLT (@103,108);:CONF:RES (@207,206);:CONF:TEMP (@303)")
  _ = script.ask("ROUT:SCAN (@106,108,103,207,206,303);CHAN:DEL 1ms;:SAMP:COUN 2;:FORM:ELEM READ")
  readings = script.numbers("VOLT:NPLC 0.1;:RES:NPLC 0.3;:READ?")
  expect readings[..6] == [overload, overload, 0.3799316, 0.3360719, 5.066879, 5.045966]
  expect readings[6..] == [3097160.0, 6228920.0, 1003283.0, 1001230.0, 99.6034146, 99.6109756]
}

test "a hurried reading holds some of the previous channel" {
  (delay, expected) = each((0ms, 4.4816), (20ms, 0.7829), (200ms, 0.177))
  var script = Script()
  _ = script.ask("CONF:VOLT 10,(@102,108);:ROUT:CHAN:DEL 10ms,(@102);DEL {delay},(@108)")
  script.expect_volts("READ?", [10.0, expected])
}

test "the automatic delay is enough for a resistance" {
  (channel, range, ohms) = each((203, 1e3, 1103.0), (207, 1e7, 10.04e6), (208, 1e8, 46.6e6))
  var script = Script()
  expect script.numbers("MEAS:FRES? {range},(@{channel})")[0].is_near(ohms, ohms * 3e-5)
}

// The electrode gives 0.177 V behind 10 MΩ, so its time constant is 10.2 ms.
test "leftover charge dies away at one rate from sample to sample" {
  var script = Script()
  _ = script.ask("CONF:VOLT 10,(@102,108);:SAMP:COUN 3;:FORM:ELEM READ")
  left = script.numbers("READ?")[3..].map(volts => volts - 0.177)
  for at in 1..3 {
    expect (left[at] / left[at - 1]).is_near((-20.0 / 10.2).exp(), 0.002)
  }
}

test "no charge is left from an earlier scan, or from a resistance to a voltage" {
  var script = Script()
  _ = script.ask("FORM:ELEM READ;:CONF:RES (@204);:CONF:VOLT 10,(@102,108)")
  _ = script.ask(each("ROUT:SCAN (@102);:READ?;:ROUT:SCAN (@108)", "ROUT:SCAN (@204,108)"))

  // From 0 V, it's 71% of the way there on average, after 4 ms of settling.
  expect (script.numbers("READ?").last() else panic("no readings")).is_near(0.125, 0.001)
}

test "a hurried resistance holds some of the previous one" {
  var script = Script()
  _ = script.ask("CONF:FRES 1e7,(@207,206);:ROUT:CHAN:DEL 0,(@206);:FORM:ELEM READ")

  // The time constant is 1.2 ms, which is 6% of the window.
  expect script.numbers("READ?")[1].is_near(0.9984e6 + 0.06 * (10.04e6 - 0.9984e6), 2e3)
}

// At 5e21 Ω its time constant is thousands of years.
test "the coldest thermistor holds the last channel's charge" {
  var script = Script("101 volts steady 5\n102 thermistor steady -200")
  _ = script.ask(
    "CONF:VOLT 10,(@101,102);:VOLT:NPLC {each(0.02, 0.03, 1.0)},(@102);:FORM:ELEM READ"
  )
  expect script.numbers("READ?")[1].is_near(5.0, 0.002)
}

test "leftover charge doesn't hide a probe that's too hot" {
  var script = Script()

  // The first scan finds the ranges, so that the second leaves the charge no time to die away.
  _ = script.ask("MEAS:TEMP? THER,(@309,310);:TEMP:NPLC 0.02;:ROUT:CHAN:DEL 0,(@310)")
  expect script.numbers("FORM:ELEM READ;:READ?")[1] == overload and script.errors() == []
}

test "leftover charge can push a good probe off its scale" {
  var script = Script()
  _ = script.ask("CONF:VOLT 10,(@102);:CONF:TEMP TC,(@303);:TEMP:NPLC 0.02;:ROUT:CHAN:DEL 0")
  expect script.numbers("ROUT:SCAN (@102,303);:FORM:ELEM READ;:READ?")[1] == overload
    and script.errors() == []
}

// How the input follows a changing signal.

test "a slow source's step is slow, though its relay was closed by hand" {
  var script = Script(slow_pulses)
  script.expect_volts("ROUT:CLOS (@110);:CONF:VOLT 10,(@110);:TRIG:SOUR EXT;:SAMP:COUN 3;:READ?", [
    0.645, 1.433, 2.078,
  ])
}

test "a slow source's step is slow, though its relay stayed closed between triggers" {
  var script = Script(slow_pulses)
  script.expect_volts("CONF:VOLT 10,(@110);:TRIG:SOUR EXT;COUN 3;:READ?", [0.645, 0.645, 0.645])
}

test "a slow source smooths a fast wave" {
  var script = Script("102 volts sine 0 5 0.1 source=1e9\n110 volts square 0 5 0.1")
  script.expect_volts(
    "CONF:VOLT 10,(@102);:ROUT:CHAN:DEL 5.012;:TRIG:SOUR EXT;:SAMP:COUN 6;:READ?",
    [0.002, 0.072, 0.043, -0.044, -0.070, 0.002],
  )
}

test "an edge within one conversion doesn't spoil the next" {
  var script = Script()
  script.expect_volts("CONF:VOLT 10,(@110);:TRIG:SOUR EXT;DEL 0.943;:SAMP:COUN 6;:READ?", [
    8.0, 8.0, 4.1045, 0.05, 0.05, 0.05,
  ])
}

test "an edge within one conversion doesn't spoil the next channel" {
  var script = Script()
  _ = script.ask("CONF:VOLT 10,(@110,104);:VOLT:NPLC 10,(@110);:ROUT:CHAN:DEL 0,(@104)")
  script.expect_volts("TRIG:SOUR EXT;DEL 0.893;:READ?", [4.033, 0.003])
}

test "a pulse that has ended doesn't spoil the next sweep" {
  var script = Script()
  script.expect_volts(
    "CONF:VOLT 10,(@108,110);:ARM:SOUR EXT;:TRIG:SOUR TIM;TIM 1.5;COUN 2;:READ?",
    [0.1246, 8.0, 0.1394, 0.05],
  )
}

test "a signal that has just come within the range leaves no more charge than the range allows" {
  var script = Script(slow_pulses)
  _ = script.ask("FORM:ELEM READ;:CONF:VOLT 1,(@110);:ROUT:CLOS (@110)")
  expect 1.0 < script.numbers("TRIG:SOUR EXT;DEL 1;:READ?")[0] < 1.2 and script.errors() == []
}

// It falls from 1.2 V, whether or not it was read while it was high or has been since.
test "the range limits the charge between readings too" {
  var script = Script(slow_pulses)
  _ = script.ask("CONF:VOLT 1,(@110);:ROUT:CLOS (@110)")
  script.sleep(each(10ms, 900ms, 1010ms))
  _ = script.ask(each("", "READ?"))
  script.sleep(1196ms - script.meter.now)
  script.expect_volts("READ?", [1.2 * (-210.0 / 100.2).exp()])
}

test "a lower range doesn't drain what the input held before it was chosen" {
  var script = Script("110 volts square 0.5 5 2 source=1e8")
  _ = script.ask("ROUT:CLOS (@110);:MEAS:VOLT? 10,(@110)")
  script.sleep(1296ms - script.meter.now)
  script.expect_volts("MEAS:VOLT? 1", [0.5 + 4.5 * (-310.0 / 100.2).exp()])
}

test "a wave is still followed exactly after millions of periods" {
  (ohms, period) = (each(0.0, 1e6, 1e9), each(1001us, 7ms, 3s))
  var script = Script("101 volts sine 1 9 {period.float_seconds()} source={ohms}")
  _ = script.ask("CONF:VOLT 10;:VOLT:APER 10.5ms;:ROUT:CHAN:DEL 0;:ROUT:CLOS (@101)")
  script.sleep(each(1h, 1000h))

  // A lag shrinks and delays a sine wave, and the conversion averages that.
  lag = tau * (200e-6 + 1e-9 * ohms) / period.float_seconds()
  start = tau * F64(script.meter.now.micros() % period.micros()) / F64(period.micros()) - lag.atan()
  angle = tau * 0.0105 / period.float_seconds()
  mean = 1.0 + 9.0 / lag.hypot(1.0) * (start.cos() - (start + angle).cos()) / angle
  expect script.numbers("READ?")[0].is_near(mean, 1e-4)
}

test "a square wave of an odd period is high for exactly half of the time" {
  var script = Script("101 volts square -10 10 0.001001 source=1e9")
  _ = script.ask("ROUT:CLOS (@101)")
  script.sleep(1m)
  script.expect_volts("CONF:VOLT 10;:VOLT:APER 20.02ms;:READ?", [0.0])
}

// Its mean resistance in the first conversion would take a twentieth of a second to settle.
test "a resistance that has dropped settles as fast as its new value does" {
  var script = Script("101 ohms square 1000 1e8 0.4")
  _ = script.ask("CONF:FRES 1e8;:FRES:NPLC 15;:ROUT:CHAN:DEL 0;:ROUT:CLOS (@101);:READ?")
  expect script.numbers("CONF:FRES 1e4;:ROUT:CHAN:DEL 0;:READ?")[0].is_near(1000.0, 0.1)
}

// The charge on a relay that's closed by hand.

test "a scan straight after closing reads as a fresh scan does, but 3 ms sooner" {
  (closing, time) = each(("ROUT:CLOS (@108);:", 0.004), ("", 0.007))
  var script = Script()
  fields = script.numbers("CONF:VOLT 10,(@108);:{closing}READ?")
  expect 0.124 < fields[0] < 0.125 and fields[1..] == [time, 108.0]
  expect script.errors() == []
}

test "an electrode that's closed by hand settles, and stays settled until it's opened" {
  var script = Script()
  _ = script.ask("ROUT:CLOS (@108)")
  script.sleep(500ms)
  expect script.numbers("MEAS:VOLT? 10,(@108)")[0].is_near(0.177, 1e-3)
  answers = script.ask("FORM:ELEM READ;:READ?;:READ?").split(';').list()
  expect answers.size == 2
  for answer in answers {
    expect answer.to_float() is some(volts) and volts.is_near(0.177, 1e-3)
  }

  expect script.ask("ROUT:CLOS:STAT?;:DIAG:REL:LOG?") == "(@108);0.003000,108,CLOSE"
  expect 0.124 < script.numbers("ROUT:OPEN:ALL;:READ?")[0] < 0.125
  expect script.errors() == []
}

test "the input starts from zero as the relay closes, whatever was read before" {
  var script = Script()
  _ = script.ask(
    each("MEAS:VOLT? (@102)", "MEAS:VOLT? (@108)", "ROUT:CLOS (@102);:MEAS:VOLT? (@102)")
  )
  script.sleep(1s)
  _ = script.ask("ROUT:OPEN:ALL;:ROUT:CLOS (@108)")
  wait_ms = each(0, 5, 20)
  script.sleep(1ms * wait_ms)

  // The time constant is 10.2 ms, the delay is 4 ms and the conversion takes 20 ms.
  left = (-F64(wait_ms + 4) / 10.2).exp() * (1.0 - (-20.0 / 10.2).exp()) * 10.2 / 20.0
  expect script.numbers("MEAS:VOLT? 10,(@108)")[0].is_near(0.177 * (1.0 - left), 2e-4)
}

test "charge carries from scan to scan as it does between triggers" {
  // With a time constant of a second, it's still settling all the way through.
  var triggered = Script("101 volts steady 5 source=1e9")
  _ = triggered.ask("CONF:VOLT 10,(@101);:FORM:ELEM READ")
  var by_hand = copy triggered
  expected = triggered.numbers("TRIG:COUN 5;:READ?")

  _ = by_hand.ask("ROUT:CLOS (@101)")
  command = each("READ?", "MEAS:VOLT? 10", "ABOR;:ROUT:CLOS (@101);:INIT;FETC?")
  expect List.filled_by(5, _ => by_hand.numbers(command)[0]) == expected
  expect expected[4] > expected[0] + 0.4
}

test "a resistance leaves no charge for a voltage, even with the relay closed by hand" {
  var script = Script()
  _ = script.ask("ROUT:CLOS (@108);:MEAS:RES? (@108)")
  expect 0.124 < script.numbers("MEAS:VOLT? 10,(@108)")[0] < 0.125
}

test "an overload drains the input to its range's limit, even with the relay closed by hand" {
  var script = Script("101 volts steady 5 source=1e9")
  _ = script.ask("ROUT:CLOS (@101)")
  script.sleep(1m)
  expect script.numbers("MEAS:VOLT? 1") == [overload]
  expect script.numbers("MEAS:VOLT? 10")[0].is_near(5.0 - 3.8 * (-0.014).exp(), 1e-3)
}

// The input falls from 5 V if the relay closed on the 10 V range, and otherwise from 1.2 V.
test "closing by hand counts as a reading on the channel's range then" {
  (range, volts) = each((10, 0.7043), (1, 0.5318))
  var script = Script("110 volts square 0.5 5 2 source=1e8")
  script.expect_volts(
    "CONF:VOLT {range},(@110);:ROUT:CLOS (@110);:CONF:VOLT 1;:TRIG:SOUR EXT;DEL 1.296;:READ?",
    [volts],
  )
}

test "a thermocouple is read in volts, so its overload drains the input to 0.12 V and not to zero" {
  var script = Script("101 volts steady 5 source=1e9")
  script.expect_volts("CONF:VOLT 10,(@101);:ROUT:CLOS (@101);:TRIG:DEL 1;:READ?", [3.1858])
  script.expect_volts("MEAS:TEMP? TC", [overload])
  script.expect_volts("MEAS:VOLT? 10", [0.1878])
}

// Drawn benches, compared with the model.

// Checks each reading in the buffer against a charge that's carried through every moment that a
// relay was closed. `last_range` is that of the reading before, on a relay that's still closed.
fn Script.check_charges(
  self,
  channels: [DrawnChannel],
  started_at: Duration,
  edit charge: ModelCharge,
  edit last_range: F64,
) {
  contacts = @meter.relays.contacts
  for reading in @meter.scan.buffer {
    start = started_at + reading.measurement.time
    range = ranging.span(reading.measurement.range)
    (drawn, wiring) = (channels[Int(reading.channel)], @meter.bench.wiring(reading.channel))
    at = contacts.find_last_where(contact => contact.closed_at <= start) else panic("no relay")
    if charge.at < contacts[at].closed_at {
      if at > 0 {
        Contact { channel, opened_at, .. } = contacts[at - 1]
        input = channels[Int(channel)].input
        _ = charge.follow(@meter.bench.wiring(channel), input, last_range, opened_at else start)
        if input != drawn.input { charge.amount = 0.0 }
      }

      charge.at = contacts[at].closed_at
      last_range = range
    }

    _ = charge.follow(wiring, drawn.input, max(range, last_range), start)
    mean = charge.follow(wiring, drawn.input, range, start + drawn.aperture)
    last_range = range

    // The shortest conversion's noise is 21 ppm.
    if reading.measurement.value is :number(found) {
      expect found.is_near(mean, range * if drawn.input.is_ohms { 1e-3 } else { 1.2e-4 })
      expect found.abs() <= 1.20012 * range
    }
  }
}

// Drawn cases like these are rare, and each needs shorter steps than its wave would.
test "the input follows a steep curve, a changing time constant and a dive within the range" {
  (source, function, range, aperture, delay, tolerance) = each(
    ("thermistor decay -175 1215 0.1", "RES", 1e4, 7ms, 15ms, 1.0),
    ("ohms decay 8.7e6 4e4 0.452", "RES", 1e7, 20ms, 300us, 1e4),
    ("ohms sine 1.7388e8 1.7379e8 0.002", "RES", 1e8, 400us, 104_200us, 1e5),
    ("volts sine 1200 1330 0.1 source=3e7", "VOLT", 100.0, 7ms, 163ms, 2e-3),
  )
  var script = Script("101 {source}")
  _ = script.ask("CONF:{function} {range};:{function}:APER {aperture};:ROUT:CHAN:DEL {delay}")
  taken = Taken { value: script.numbers("READ?")[0], range, start: 3ms + delay }
  mean = model.input_mean(script, if function == "RES" { :two_wire } else { :volts }, taken, 2us)
  expect taken.value.is_near(mean, tolerance)
}

test "the input follows a channel until its relay opens, and the next starts from there" (
  seed: Int,
) {
  var rng = random.new(seed)
  channels = [DrawnChannel(edit rng, 101), DrawnChannel(edit rng, 102)]
  var script = Script("{channels[0].line}\n{channels[1].line}")
  for channel in channels { _ = script.ask(channel.settings(edit rng)) }
  _ = script.ask("ROUT:SCAN (@{pick(edit rng, ["101", "101,102"])})")
  _ = script.ask("TRIG:COUN 3;DEL {pick(edit rng, [0, 1, 13, 90])}ms;:READ?")
  expect script.errors() == []

  var charge = ModelCharge { at: 0s }, last_range = 0.0
  script.check_charges(channels, 0s, edit charge, edit last_range)
}

test "an input that's closed by hand follows its signal, whenever it's read" (seed: Int) {
  var rng = random.new(seed)
  channel = DrawnChannel(edit rng, 101)
  var script = Script(channel.line)
  _ = script.ask("{channel.settings(edit rng)};:ROUT:CLOS (@101)")
  var charge = ModelCharge { at: script.meter.now }
  var last_range = ranging.span(script.meter.config.setup(:ch101).ranger.range)
  for _ in 0..3 {
    script.sleep(1ms * rng.below(100))
    started_at = script.meter.now
    _ = script.ask("{channel.settings(edit rng)};:READ?")
    expect script.errors() == []
    script.check_charges([channel], started_at, edit charge, edit last_range)
  }
}
