// Checks that the input follows a changing signal, through the commands that a script would send.
import ./helpers { Script }

const slow_pulses = "110 volts square 0 5 2 source=1e8"

fn Script.expect_volts(edit self, line: Str, expected: [F64]) {
  readings = @numbers("FORM:ELEM READ;:{line}")
  expect readings.size == expected.size and @errors() == []
  for at, volts in readings { expect volts.is_near(expected[at], 1e-3) }
}

test "a slow source's step is slow, though its relay was closed by hand" {
  var script = Script.wired(slow_pulses)
  script.expect_volts("ROUT:CLOS (@110);:CONF:VOLT 10,(@110);:TRIG:SOUR EXT;:SAMP:COUN 3;:READ?", [
    0.645, 1.433, 2.078,
  ])
}

test "a slow source's step is slow, though its relay stayed closed between triggers" {
  var script = Script.wired(slow_pulses)
  script.expect_volts("CONF:VOLT 10,(@110);:TRIG:SOUR EXT;COUN 3;:READ?", [0.645, 0.645, 0.645])
}

test "a slow source smooths a fast wave" {
  var script = Script.wired("102 volts sine 0 5 0.1 source=1e9\n110 volts square 0 5 0.1")
  script.expect_volts(
    "CONF:VOLT 10,(@102);:ROUT:CHAN:DEL 5.012;:TRIG:SOUR EXT;:SAMP:COUN 6;:READ?",
    [0.002, 0.072, 0.043, -0.044, -0.070, 0.002],
  )
}

test "an edge within one conversion doesn't spoil the next" {
  var script = Script()
  script.expect_volts("CONF:VOLT 10,(@110);:TRIG:SOUR EXT;DEL 0.943;:SAMP:COUN 6;:READ?", [
    8.0, 8.0, 4.1045, 0.05, 0.05, 0.05,
  ])
}

test "an edge within one conversion doesn't spoil the next channel" {
  var script = Script()
  _ = script.ask("CONF:VOLT 10,(@110,104);:VOLT:NPLC 10,(@110);:ROUT:CHAN:DEL 0,(@104)")
  script.expect_volts("TRIG:SOUR EXT;DEL 0.893;:READ?", [4.033, 0.003])
}

test "a pulse that has ended doesn't spoil the next sweep" {
  var script = Script()
  script.expect_volts(
    "CONF:VOLT 10,(@108,110);:ARM:SOUR EXT;:TRIG:SOUR TIM;TIM 1.5;COUN 2;:READ?",
    [0.1246, 8.0, 0.1394, 0.05],
  )
}

test "a signal that has just come within the range leaves no more charge than the range allows" {
  var script = Script.wired(slow_pulses)
  _ = script.ask("FORM:ELEM READ;:CONF:VOLT 1,(@110);:ROUT:CLOS (@110)")
  expect 1.0 < script.numbers("TRIG:SOUR EXT;DEL 1;:READ?")[0] < 1.2 and script.errors() == []
}

test "a hurried scan of constant signals has just this charge, hum and noise" {
  var script = Script()
  _ = script.ask("CONF:VOLT 1,(@106);:CONF:VOLT (@103,108);:CONF:RES (@207,206);:CONF:TEMP (@303)")
  _ = script.ask("ROUT:SCAN (@106,108,103,207,206,303);CHAN:DEL 1ms;:SAMP:COUN 2;:FORM:ELEM READ")
  readings = script.numbers("VOLT:NPLC 0.1;:RES:NPLC 0.3;:READ?")
  expect readings == [
    9.9e37, 9.9e37, 0.3799316, 0.3360719, 5.066879, 5.045966,
    3097160.0, 6228920.0, 1003283.0, 1001230.0, 99.6034146, 99.6109756,
  ]
}
