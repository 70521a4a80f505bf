import ./helpers { Script }

test "a setting applies to the listed channels, or else to the scan list" {
  var script = Script()
  _ = script.ask("ROUT:SCAN (@101,102);:VOLT:NPLC 10;NPLC 0.5,(@102:103)")
  expect script.numbers("SENS:VOLT:DC:NPLC? (@101:104)") == [10.0, 0.5, 0.5, 1.0]
  expect script.numbers("VOLT:NPLC?") == [10.0, 0.5]
}

test "the aperture and the line cycles are one setting" {
  var script = Script()
  (command, expected) =
    each(("APER 0.4ms", "0.02 0.0004"), ("APER MAX", "200 4"), ("NPLC 2.5", "2.5 0.05"))
  _ = script.ask("VOLT:{command}")
  expect "{script.numbers("VOLT:NPLC?")[0]} {script.numbers("VOLT:APER?")[0]}" == expected
}

test "a fixed range overloads, and flags it until the next scan" {
  var script = Script()
  expect script.ask("VOLT:RANG 500mV;RANG?;RANG:AUTO?") == "+1.00000000E+00;0"
  expect script.ask("READ?;:STAT:QUES:COND?") == "+9.90000000E+37,0.007000,101;1"
  expect script.numbers("VOLT:RANG:AUTO ON;:READ?")[0].is_near(1.5624, 1e-4)
  expect script.ask("VOLT:RANG?;:STAT:QUES:COND?;EVEN?") == "+1.00000000E+01;0;1"
}

test "the automatic delay is too short for the electrode, and a longer one cures it" {
  var script = Script()
  _ = script.ask("ROUT:SCAN (@102,108);:VOLT:RANG 10")
  expect script.ask("ROUT:CHAN:DEL? (@108);DEL:AUTO? (@108)") == "+4.00000000E-03;1"
  expect script.numbers("READ?")[3] > 3.0
  expect script.numbers("ROUT:CHAN:DEL 150ms,(@108);:READ?")[3].is_near(0.177, 2e-4)
  expect script.ask("ROUT:CHAN:DEL:AUTO?;AUTO ON;AUTO?") == "1,0;1,1"
}

test "a setting is refused if it's out of range, or for another function" {
  var script = Script()
  _ = script.ask("VOLT:RANG 1001;NPLC 0.01;APER 5;:ROUT:CHAN:DEL -1;:RES:NPLC 1;NPLC? (@101)")
  expect script.errors() == [-222, -222, -222, -222, -221, -221]
}
