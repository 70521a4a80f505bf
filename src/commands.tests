import ./helpers { Script }

test "a header may be short or long, in any case, but nothing between" {
  var script = Script()
  expect script.ask(each("SYST:ERR?", ":system:error:next?", "Syst:Error?")) == `0,"No error"`
  expect script.ask("SYSTE:ERR?") == ""
  expect script.ask("SYST:ERR?") == `-113,"Undefined header"`
}

test "a line's answers are joined, and a command error drops the rest of it" {
  var script = Script()
  expect script.ask("SYST:VERS?;ERR:COUN?;*CLS 1;*IDN?") == "1999.0;0"
  expect script.errors() == [-108]
}

test "a full error queue keeps the oldest errors, and says that it overflowed" {
  var script = Script()
  for _ in 0..25 { _ = script.ask("OOPS") }
  expect script.errors() == List.filled(19, -113) + [-350]
}
