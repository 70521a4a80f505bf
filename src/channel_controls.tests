import ./helpers { Script, overload }

test "a setting applies to the listed channels, or else to the scan list" {
  var script = Script()
  _ = script.ask("ROUT:SCAN (@101,102);:VOLT:NPLC 10;NPLC 0.5,(@102:103)")
  expect script.numbers("SENS:VOLT:DC:NPLC? (@101:104)") == [10.0, 0.5, 0.5, 1.0]
  expect script.numbers("VOLT:NPLC?") == [10.0, 0.5]
}

test "the aperture and the line cycles are one setting" {
  var script = Script()
  (command, expected) =
    each(("APER 0.4ms", "0.02 0.0004"), ("APER MAX", "200 4"), ("NPLC 2.5", "2.5 0.05"))
  _ = script.ask("VOLT:{command}")
  expect "{script.numbers("VOLT:NPLC?")[0]} {script.numbers("VOLT:APER?")[0]}" == expected
}

test "the shortest aperture that a 60 Hz meter reports can be set" {
  var script = Script(mains: 60)
  expect script.ask("VOLT:APER MIN;APER?") == "+3.33000000E-04"
  expect script.ask("VOLT:APER DEF;APER 333us;NPLC?") == "+2.00000000E-02"
  expect script.ask("VOLT:APER 332us;:SYST:ERR?") == `-222,"Data out of range"`
}

test "a fixed range overloads, and flags it until the next scan" {
  var script = Script()
  expect script.ask("VOLT:RANG 500mV;RANG?;RANG:AUTO?") == "+1.00000000E+00;0"
  expect script.ask("READ?;:STAT:QUES:COND?") == "+9.90000000E+37,0.007000,101;1"
  expect script.numbers("VOLT:RANG:AUTO ON;:READ?")[0].is_near(1.5624, 1e-4)
  expect script.ask("VOLT:RANG?;:STAT:QUES:COND?;EVEN?") == "+1.00000000E+01;0;1"
}

test "the automatic delay is too short for the electrode, and a longer one cures it" {
  var script = Script()
  _ = script.ask("ROUT:SCAN (@102,108);:VOLT:RANG 10")
  expect script.ask("ROUT:CHAN:DEL? (@108);DEL:AUTO? (@108)") == "+4.00000000E-03;1"
  expect script.numbers("READ?")[3] > 3.0
  expect script.numbers("ROUT:CHAN:DEL 150ms,(@108);:READ?")[3].is_near(0.177, 2e-4)
  expect script.ask("ROUT:CHAN:DEL:AUTO?;AUTO ON;AUTO?") == "1,0;1,1"
}

test "a setting is refused if it's out of range, or for another function" {
  var script = Script()
  _ = script.ask("VOLT:RANG 1001;NPLC 0.01;APER 5;:ROUT:CHAN:DEL -1;:RES:NPLC 1;NPLC? (@101)")
  expect script.errors() == [-222, -222, -222, -222, -221, -221]
}

test "a measurement gives just the values" {
  var script = Script()
  (query, expected, tolerance) = each(
    ("VOLT? (@105)", -12.1, 1e-3),
    ("VOLT:DC? 100 mV,(@104)", 2.5e-3, 2e-6),
    ("RES? AUTO,(@202)", 100.67, 2e-3),
    ("FRES? 1 MOHM,(@206)", 998_400.0, 20.0),
    ("RES? (@210)", overload, 0.0),
    ("TEMP? (@302)", 0.0, 0.05),
    ("TEMP? RTD,(@308)", 180.0, 0.05),
    ("TEMP? thermistor,(@309)", 48.5, 0.05),
  )
  found = script.numbers("MEAS:{query}")
  expect found.size == 1 and found[0].is_near(expected, tolerance)
}

test "each function has its own overload bit" {
  var script = Script()
  (query, bit) = each(("VOLT? 1,(@106)", "1"), ("TEMP? (@305)", "16"), ("FRES? (@210)", "512"))
  expect script.ask("MEAS:{query};:STAT:QUES?") == "+9.90000000E+37;{bit}"
}

test "configuring sets the scan list and the usual settings, and leaves other channels alone" {
  var script = Script()
  _ = script.ask("VOLT:NPLC 10,(@101,201);:SAMP:COUN 5;:CONF:RES 1k,(@201)")
  expect script.errors() == [-131]
  _ = script.ask("CONF:RES 1kohm,(@201:202)")
  expect script.ask("ROUT:SCAN?;:SAMP:COUN?;:FUNC? (@101,201)") == `(@201,202);1;"VOLT","RES"`
  expect script.numbers("RES:NPLC?") == [1.0, 1.0] and script.numbers("VOLT:NPLC? (@101)") == [10.0]
}

test "one scan can mix functions" {
  var script = Script()
  _ = script.ask(`FUNC "fres",(@203);FUNC 'TEMPerature',(@306);TEMP:TRAN RTD,(@306)`)
  _ = script.ask("ROUT:SCAN (@101,203,306);:TEMP:NPLC 10;:FRES:NPLC 100")
  expect script.ask("TEMP:TRAN?;NPLC?;:SYST:ERR:COUN?") == "RTD;+1.00000000E+01;0"
  expect helpers.column(script.numbers("READ?"), 0).map(value => value.round_to(1))
    == [1.6, 1103.0, 37.0]
}

test "measuring a steady signal again doesn't move the range" {
  var script = Script()
  _ = script.ask("MEAS:VOLT? (@101:108);*CLS")
  _ = script.ask("MEAS:VOLT? (@108:101)")
  expect script.ask("STAT:OPER?") == "274"  // It settled, measured and completed, but didn't range.
}

test "a refused command changes no channel, even those listed before the bad one" {
  var script = Script()
  _ = script.ask("CONF:RES (@201)")
  before = script.meter.config
  _ = script.ask(
    each(
      "VOLT:NPLC 10,(@101,201)",
      "CONF:VOLT 2000,(@102)",
      "MEAS:TEMP? IR,(@301)",
      "FUNC 'AMPS'",
      "FUNC VOLT",
    )
  )
  expect script.errors().size == 1 and script.meter.config == before
}

test "no setting but a fixed range moves a range that has been found" {
  (configure, change) = each(
    ("TEMP RTD,(@306)", "TEMP:TRAN RTD"),
    ("TEMP THER,(@309)", "TEMP:TRAN THER"),
    ("TEMP RTD,(@306)", "TEMP:TRAN THER"),
    ("TEMP RTD,(@306)", "FUNC 'TEMP'"),
    ("TEMP RTD,(@306)", "CONF:TEMP RTD"),
    ("TEMP RTD,(@306)", "FUNC 'FRES'"),
    ("RES (@204)", "FUNC 'FRES'"),
    ("RES (@204)", "CONF:RES AUTO"),
    ("VOLT (@101)", "FUNC 'VOLT'"),
    ("VOLT (@101)", "VOLT:RANG AUTO;RANG DEF"),
    ("VOLT (@101)", "VOLT:RANG:AUTO OFF;AUTO ON"),
    ("VOLT (@101)", "VOLT:NPLC 2;APER 0.1"),
    ("VOLT (@101)", "ROUT:CHAN:DEL 0;DEL:AUTO ON"),
    ("VOLT (@101)", "ROUT:SCAN (@101);:SAMP:COUN 1;:ABOR"),
  )
  var script = Script()
  range = script.ask("CONF:{configure};:FORM:ELEM RANG;:READ?")
  expect script.ask("*CLS;{change};:READ?;:STAT:OPER?") == "{range};274"  // It didn't range.
  expect script.errors() == []
}

test "a range of AUTO or DEF frees a fixed range" {
  var script = Script()
  expect script.ask("VOLT:RANG 1;RANG {each("AUTO", "DEF")};RANG:AUTO?") == "1"
}

test "a channel delay of DEF is the automatic one" {
  var script = Script()
  _ = script.ask("CONF:FRES 1e8,(@208);:ROUT:CHAN:DEL 1;DEL DEF")
  expect script.numbers("READ?")[0].is_near(46.6e6, 5e3)
  expect script.ask("ROUT:CHAN:DEL:AUTO?") == "1"
}
