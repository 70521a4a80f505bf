import ./helpers { Script }

// A meter that takes 3 ms to close a relay, no time to settle, and 20 ms for a reading.
fn prepared(settings: Str) -> Script {
  var script = Script()
  _ = script.ask("*CLS;CONF:VOLT 10,(@101);:ROUT:CHAN:DEL 0;:{settings}")
  expect script.errors() == []
  script
}

fn Script.times(edit self, query: Str) -> List<F64> { helpers.column(@numbers(query), 1) }

test "each layer has its own timer and delay" {
  var script = prepared("ARM:SOUR TIM;TIM 10;COUN 2;DEL 1;:TRIG:SOUR TIM;TIM 0.5;COUN 3;DEL 0.1")
  expect script.times("READ?") == [1.103, 1.6, 2.1, 11.1, 11.6, 12.1]
  expect script.ask("STAT:QUES?;:ARM:SOUR?;COUN?;TIM?;DEL?")
    == "0;TIM;2;+1.00000000E+01;+1.00000000E+00"
}

test "a timer that's too fast is flagged, and loses no reading" {
  var script = prepared("TRIG:SOUR TIM;TIM 10ms;COUN 3")
  expect script.times("READ?") == [0.003, 0.023, 0.043]
  expect script.ask("STAT:QUES?") == "4"
}

test "*TRG serves whichever layer is waiting, and is ignored while the meter is busy" {
  var script = prepared("ARM:SOUR BUS;:TRIG:SOUR BUS;COUN 2")
  expect script.ask("*TRG;INIT;STAT:OPER:COND?;*TRG;COND?;*TRG;*TRG") == "64;32"
  expect script.errors() == [-211, -211]
  script.sleep(1s)
  expect script.times("*TRG;FETC?") == [0.003, 1.0]
}

test "the external trigger follows the pulse generator's rising edges" {
  var script = prepared("CONF:VOLT 10,(@110);:TRIG:SOUR EXT;COUN 2;DEL 0.95;:SAMP:COUN 4")
  script.sleep(300ms)
  fields = script.numbers("READ?")
  expect helpers.column(fields, 1)[..5] == [2.657, 2.677, 2.697, 2.717, 4.654]

  // The third sample of each sweep straddles the falling edge.
  expect helpers.column(fields, 0).map(volts => volts.round())
    == [8.0, 8.0, 1.0, 0.0, 8.0, 8.0, 3.0, 0.0]
}

test "the external trigger keeps the period of whatever square wave is on channel 110" {
  var script = Script("110 volts square -3 -1 0.070001")
  _ = script.ask("CONF:VOLT 10,(@101);:ROUT:CHAN:DEL 0;:{each("ARM", "TRIG")}:SOUR EXT;COUN 3")
  expect script.times("READ?") == [0.073001, 0.140002, 0.210003]
}

test "a scan that needs an edge is refused, unless channel 110 has a square wave of volts" {
  source =
    each("open", "volts steady 5", "volts sine 0 5 1", "ohms square 1 5 1", "tc square 1 5 1")
  (external, other) = each(("ARM", "TRIG"), ("TRIG", "ARM"))
  var script = Script("101 volts steady 1.5624\n110 {source}")
  _ = script.ask("READ?;:{external}:SOUR EXT;:{other}:SOUR {each("IMM", "BUS", "EXT")}")
  expect script.errors() == []
  expect script.ask("{each("INIT", "READ?")};:DATA:POIN?;:STAT:OPER:COND?") == "1;256"
  expect script.errors() == [-221]

  // Measuring restores the immediate trigger, so it needs no edge.
  expect script.numbers("MEAS:VOLT? (@101)")[0].is_near(1.5624, 2e-4)
}

test "waiting for a scan that needs *TRG is an error, and not a hang" {
  (layer, code) = each(("ARM", -215), ("TRIG", -214))
  var script = prepared("{layer}:SOUR BUS")
  expect script.ask("READ?;:STAT:OPER:COND?") == "0"
  expect script.ask("INIT;FETC?;*OPC?;*WAI") == ""
  expect script.errors() == [code, code, code, code]
  expect script.ask("*TRG;*OPC?") == "1"
}

test "each way to start a second scan has its own error" {
  (source, errors): (Str, List<Int>) =
    each(("IMM", [-213, -213, -221]), ("BUS", [-213, -214, -221]))
  var script = prepared("TRIG:SOUR {source};:INIT")
  expect script.ask("INIT;READ?;:MEAS:VOLT?") == "" and script.errors() == errors
}

test "configuring restores immediate triggers" {
  var script = prepared("TRIG:SOUR BUS;COUN 5;:ARM:COUN 2")
  expect script.ask("CONF:VOLT;:TRIG:SOUR?;COUN?;:ARM:COUN?") == "IMM;1;1"
}

test "a timer that runs out just as the meter is free isn't too fast" {
  var script = prepared("TRIG:SOUR TIM;TIM 23ms;COUN 2")
  expect script.times("READ?") == [0.003, 0.023]
  expect script.ask("STAT:QUES?") == "0"
}

test "the last relay stays closed between triggers, and opens when the scan ends" {
  var script = prepared("ROUT:SCAN (@101,102);:TRIG:SOUR BUS;COUN 2;:INIT;*TRG")
  script.sleep(1s)
  expect script.ask("ROUT:CLOS:STAT?;*TRG;*WAI;STAT?") == "(@102);(@)"
}
