// Checks that the input follows a changing signal, through the commands that a script would send.
import math { tau }
import ./helpers { Script, overload }

const slow_pulses = "110 volts square 0 5 2 source=1e8"

fn Script.expect_volts(edit self, line: Str, expected: [F64]) {
  readings = @numbers("FORM:ELEM READ;:{line}")
  expect readings.size == expected.size and @errors() == []
  for at, volts in readings { expect volts.is_near(expected[at], 1e-3) }
}

test "a slow source's step is slow, though its relay was closed by hand" {
  var script = Script(slow_pulses)
  script.expect_volts("ROUT:CLOS (@110);:CONF:VOLT 10,(@110);:TRIG:SOUR EXT;:SAMP:COUN 3;:READ?", [
    0.645, 1.433, 2.078,
  ])
}

test "a slow source's step is slow, though its relay stayed closed between triggers" {
  var script = Script(slow_pulses)
  script.expect_volts("CONF:VOLT 10,(@110);:TRIG:SOUR EXT;COUN 3;:READ?", [0.645, 0.645, 0.645])
}

test "a slow source smooths a fast wave" {
  var script = Script("102 volts sine 0 5 0.1 source=1e9\n110 volts square 0 5 0.1")
  script.expect_volts(
    "CONF:VOLT 10,(@102);:ROUT:CHAN:DEL 5.012;:TRIG:SOUR EXT;:SAMP:COUN 6;:READ?",
    [0.002, 0.072, 0.043, -0.044, -0.070, 0.002],
  )
}

test "an edge within one conversion doesn't spoil the next" {
  var script = Script()
  script.expect_volts("CONF:VOLT 10,(@110);:TRIG:SOUR EXT;DEL 0.943;:SAMP:COUN 6;:READ?", [
    8.0, 8.0, 4.1045, 0.05, 0.05, 0.05,
  ])
}

test "an edge within one conversion doesn't spoil the next channel" {
  var script = Script()
  _ = script.ask("CONF:VOLT 10,(@110,104);:VOLT:NPLC 10,(@110);:ROUT:CHAN:DEL 0,(@104)")
  script.expect_volts("TRIG:SOUR EXT;DEL 0.893;:READ?", [4.033, 0.003])
}

test "a pulse that has ended doesn't spoil the next sweep" {
  var script = Script()
  script.expect_volts(
    "CONF:VOLT 10,(@108,110);:ARM:SOUR EXT;:TRIG:SOUR TIM;TIM 1.5;COUN 2;:READ?",
    [0.1246, 8.0, 0.1394, 0.05],
  )
}

test "a signal that has just come within the range leaves no more charge than the range allows" {
  var script = Script(slow_pulses)
  _ = script.ask("FORM:ELEM READ;:CONF:VOLT 1,(@110);:ROUT:CLOS (@110)")
  expect 1.0 < script.numbers("TRIG:SOUR EXT;DEL 1;:READ?")[0] < 1.2 and script.errors() == []
}

// It falls from 1.2 V, whether or not it was read while it was high or has been since.
test "the range limits the charge between readings too" {
  var script = Script(slow_pulses)
  _ = script.ask("CONF:VOLT 1,(@110);:ROUT:CLOS (@110)")
  script.sleep(each(10ms, 900ms, 1010ms))
  _ = script.ask(each("", "READ?"))
  script.sleep(1196ms - script.meter.now)
  script.expect_volts("READ?", [1.2 * (-210.0 / 100.2).exp()])
}

test "a lower range doesn't drain what the input held before it was chosen" {
  var script = Script("110 volts square 0.5 5 2 source=1e8")
  _ = script.ask("ROUT:CLOS (@110);:MEAS:VOLT? 10,(@110)")
  script.sleep(1296ms - script.meter.now)
  script.expect_volts("MEAS:VOLT? 1", [0.5 + 4.5 * (-310.0 / 100.2).exp()])
}

// The input falls from 5 V if the relay closed on the 10 V range, and otherwise from 1.2 V.
test "closing by hand counts as a reading on the channel's range then" {
  (range, volts) = each((10, 0.7043), (1, 0.5318))
  var script = Script("110 volts square 0.5 5 2 source=1e8")
  script.expect_volts(
    "CONF:VOLT {range},(@110);:ROUT:CLOS (@110);:CONF:VOLT 1;:TRIG:SOUR EXT;DEL 1.296;:READ?",
    [volts],
  )
}

test "a thermocouple is read in volts, so its overload drains the input to 0.12 V and not to zero" {
  var script = Script("101 volts steady 5 source=1e9")
  script.expect_volts("CONF:VOLT 10,(@101);:ROUT:CLOS (@101);:TRIG:DEL 1;:READ?", [3.1858])
  script.expect_volts("MEAS:TEMP? TC", [overload])
  script.expect_volts("MEAS:VOLT? 10", [0.1878])
}

test "a wave is still followed exactly after millions of periods" {
  (ohms, period) = (each(0.0, 1e6, 1e9), each(1001us, 7ms, 3s))
  var script = Script("101 volts sine 1 9 {period.float_seconds()} source={ohms}")
  _ = script.ask("CONF:VOLT 10;:VOLT:APER 10.5ms;:ROUT:CHAN:DEL 0;:ROUT:CLOS (@101)")
  script.sleep(each(1h, 1000h))

  // A lag shrinks and delays a sine wave, and the conversion averages that.
  lag = tau * (200e-6 + 1e-9 * ohms) / period.float_seconds()
  start = tau * F64(script.meter.now.micros() % period.micros()) / F64(period.micros()) - lag.atan()
  angle = tau * 0.0105 / period.float_seconds()
  mean = 1.0 + 9.0 / lag.hypot(1.0) * (start.cos() - (start + angle).cos()) / angle
  expect script.numbers("READ?")[0].is_near(mean, 1e-4)
}

test "a square wave of an odd period is high for exactly half of the time" {
  var script = Script("101 volts square -10 10 0.001001 source=1e9")
  _ = script.ask("ROUT:CLOS (@101)")
  script.sleep(1m)
  script.expect_volts("CONF:VOLT 10;:VOLT:APER 20.02ms;:READ?", [0.0])
}

// Its mean resistance in the first conversion would take a twentieth of a second to settle.
test "a resistance that has dropped settles as fast as its new value does" {
  var script = Script("101 ohms square 1000 1e8 0.4")
  _ = script.ask("CONF:FRES 1e8;:FRES:NPLC 15;:ROUT:CHAN:DEL 0;:ROUT:CLOS (@101);:READ?")
  expect script.numbers("CONF:FRES 1e4;:ROUT:CHAN:DEL 0;:READ?")[0].is_near(1000.0, 0.1)
}

test "a hurried scan of constant signals has just this charge, hum and noise" {
  var script = Script()
  _ = script.ask("CONF:VOLT 1,(@106);:CONF:VOLT (@103,108);:CONF:RES (@207,206);:CONF:TEMP (@303)")
  _ = script.ask("ROUT:SCAN (@106,108,103,207,206,303);CHAN:DEL 1ms;:SAMP:COUN 2;:FORM:ELEM READ")
  readings = script.numbers("VOLT:NPLC 0.1;:RES:NPLC 0.3;:READ?")
  expect readings[..6] == [overload, overload, 0.3799316, 0.3360719, 5.066879, 5.045966]
  expect readings[6..] == [3097160.0, 6228920.0, 1003283.0, 1001230.0, 99.6034146, 99.6109756]
}
