import ./helpers { Script }

test "a header may be short or long, in any case, but nothing between" {
  var script = Script()
  expect script.ask(each("SYST:ERR?", ":system:error:next?", "Syst:Error?")) == `0,"No error"`
  expect script.ask("SYSTE:ERR?") == ""
  expect script.ask("SYST:ERR?") == `-113,"Undefined header"`
}

test "a line's answers are joined, and a command error drops the rest of it" {
  var script = Script()
  expect script.ask("SYST:VERS?;ERR:COUN?;*CLS 1;*IDN?") == "1999.0;0"
  expect script.errors() == [-108]
}

test "a full error queue keeps the oldest errors, and says that it overflowed" {
  var script = Script()
  for _ in 0..25 { _ = script.ask("OOPS") }
  expect script.errors() == List.filled(19, -113) + [-350]
}

test "a refused command doesn't drop the rest of its line" {
  var script = Script()
  expect script.ask("*ESE 4;*ESE 256;*ESE?") == "4"
  expect script.errors() == [-222]
}

test "each kind of error sets its own event bit, which reading clears" {
  var script = Script()
  expect script.ask("*ESR?;*ESR?") == "128;0"
  _ = script.ask("*ESE")
  expect script.ask("*ESR?;*ESE -1;*ESR?") == "32;16"
}

test "the status byte sums up what's enabled" {
  var script = Script()
  expect script.ask("*STB?") == "0"
  _ = script.ask("OOPS")
  expect script.ask("*STB?;*ESE 32;*STB?;*SRE 255;*STB?;*SRE?") == "4;36;100;191"
  expect script.ask("*CLS;*STB?;*ESE?;:SYST:ERR:COUN?") == "0;32;0"
}

test "a preset clears SCPI's masks, and leaves IEEE 488.2's" {
  var script = Script()
  expect script.ask("*ESE 1;:STAT:OPER:ENAB 256;ENAB?;:STAT:QUES:ENAB 1;ENAB?") == "256;1"
  expect script.ask("STAT:PRES;OPER:ENAB?;:STAT:QUES:ENAB?;*ESE?") == "0;0;1"
}
