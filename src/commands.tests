import ./helpers { Script, overload }

test "a header may be short or long, in any case, but nothing between" {
  var script = Script()
  expect script.ask(each("SYST:ERR?", ":system:error:next?", "Syst:Error?")) == `0,"No error"`
  expect script.ask("SYSTE:ERR?") == ""
  expect script.ask("SYST:ERR?") == `-113,"Undefined header"`
}

test "a line's answers are joined, and a command error drops the rest of it" {
  var script = Script()
  expect script.ask("SYST:VERS?;ERR:COUN?;*CLS 1;*IDN?") == "1999.0;0"
  expect script.errors() == [-108]
}

test "a full error queue keeps the oldest errors, and says that it overflowed" {
  var script = Script()
  for _ in 0..25 { _ = script.ask("OOPS") }
  expect script.errors() == List.filled(19, -113) + [-350]
}

test "a refused command doesn't drop the rest of its line" {
  var script = Script()
  expect script.ask("*ESE 4;*ESE 256;*ESE?") == "4"
  expect script.errors() == [-222]
}

test "each kind of error sets its own event bit, which reading clears" {
  var script = Script()
  expect script.ask("*ESR?;*ESR?") == "128;0"
  _ = script.ask("*ESE")
  expect script.ask("*ESR?;*ESE -1;*ESR?") == "32;16"
}

test "the status byte sums up what's enabled" {
  var script = Script()
  expect script.ask("*STB?") == "0"
  _ = script.ask("OOPS")
  expect script.ask("*STB?;*ESE 32;*STB?;*SRE 255;*STB?;*SRE?") == "4;36;100;191"
  expect script.ask("*CLS;*STB?;*ESE?;:SYST:ERR:COUN?") == "0;32;0"
}

test "a preset clears SCPI's masks, and leaves IEEE 488.2's" {
  var script = Script()
  expect script.ask("*ESE 1;:STAT:OPER:ENAB 256;ENAB?;:STAT:QUES:ENAB 1;ENAB?") == "256;1"
  expect script.ask("STAT:PRES;OPER:ENAB?;:STAT:QUES:ENAB?;*ESE?") == "0;0;1"
}

test "a fetch waits for the scan, and gives each reading's value, time and channel" {
  var script = Script()
  fields = script.numbers("ROUT:SCAN (@102,101);:SAMP:COUN 2;:INIT;FETC?")
  expect helpers.column(fields, 0).map(volts => volts.round_to(3)) == [10.0, 10.0, 1.562, 1.562]
  expect helpers.column(fields, 1) == [0.012, 0.032, 0.069, 0.089]
  expect helpers.column(fields, 2) == [102.0, 102.0, 101.0, 101.0]
  expect script.numbers("FETC?") == fields
  expect script.ask("ROUT:SCAN?;:SAMP:COUN?") == "(@102,101);2"
}

test "README.md's first scan gives what it shows" {
  var script = Script()
  fields = script.numbers("CONF:VOLT 10,(@101,102);:READ?")
  expect fields.map(field => field.round_to(3)) == [1.562, 0.007, 101.0, 10.0, 0.034, 102.0]
  expect script.errors() == []
}

test "a reset stops the scan, and restores the settings and an empty buffer" {
  var script = Script()
  _ = script.ask("SAMP:COUN 50;:INIT")
  script.sleep(100ms)
  expect script.ask("INIT;SAMP:COUN 2;*RST;COUN?;:FETC?;:STAT:OPER:COND?") == "1;0"
  expect script.errors() == [-213, -221, -230]
}

test "*OPC sets its bit when the scan ends, unless it's canceled" {
  var script = Script()
  (command, events) = each(("", "1"), ("*CLS", "0"), ("*RST", "0"))
  expect script.ask("*CLS;INIT;*OPC;*ESR?;{command}") == "0"
  script.sleep(1s)
  expect script.ask("*ESR?;*OPC;*ESR?") == "{events};1"
}

test "a completed scan can show in the status byte" {
  var script = Script()
  expect script.ask("STAT:OPER:ENAB 256;:INIT;*STB?;*WAI;*STB?;:STAT:OPER?;*STB?") == "0;128;278;0"
}

test "a script can watch one relay open before the next closes" {
  var script = Script()
  _ = script.ask("CONF:VOLT 10,(@101,102);:INIT")
  script.sleep(26ms)
  expect script.ask("ROUT:CLOS:STAT?") == "(@101)"
  script.sleep(2ms)
  expect script.ask("ROUT:CLOS:STAT?;:DIAG:REL:LOG?") == "(@);0.003000,101,CLOSE,0.027000,101,OPEN"
  expect script.ask("*WAI;DIAG:REL:LOG?").ends_with("OPEN,0.030000,102,CLOSE,0.054000,102,OPEN")
}

test "a script can ask what's wired to a channel" {
  var script = Script()
  expect script.ask("ROUT:CHAN:LAB?;LAB? (@210,305)")
    == `"alkaline cell";"nothing","broken thermocouple"`
}

test "a meter plays the bench that it was given, before and after a reset" {
  var script = Script("101 ohms steady 470 label=\"load\"\n102 volts steady 10 label=\"supply\"")
  for _ in 0..2 {
    expect script.ask("ROUT:CHAN:LAB? (@101,102)") == `"load","supply"`
    expect script.numbers("MEAS:FRES? (@101);*RST")[0].is_near(470.0, 0.05)
  }
}

test "a teacher's bench has our channels, but none of our wiring" {
  var script = Script(`210 ohms steady 470 label="load"`)
  expect script.ask("ROUT:SCAN?") == "(@101)"
  expect script.ask("ROUT:CHAN:LAB? (@101,209,210)") == `"nothing","nothing","load"`
  expect script.numbers("MEAS:FRES? (@210:209)") is [load, open]
    and load.is_near(470.0, 0.05)
    and open == overload
  expect script.errors() == []
}

test "a second INIT is refused, and loses no reading" {
  var script = Script()
  _ = script.ask("TRIG:SOUR BUS;COUN 2;:INIT;*TRG")
  script.sleep(200ms)
  expect script.ask("INIT;:DATA:POIN?") == "1"
  expect script.errors() == [-213]
}

test "an abort or a reset opens the relay, whatever the scan is doing" {
  command = each("ABOR", "*RST")
  for ms in 0..100 {
    var script = Script()
    _ = script.ask("ROUT:SCAN (@101,102);:TRIG:SOUR BUS;COUN 2;:INIT;*TRG")
    script.sleep(1ms * ms)
    expect script.ask("{command};:ROUT:CLOS:STAT?") == "(@)"
    script.sleep(3ms)
    expect script.ask("ROUT:CLOS:STAT?;:STAT:OPER:COND?") == "(@);0"
    log = script.ask("DIAG:REL:LOG?")
    expect if ms < 3 { log == "" } else { log.ends_with("OPEN") }
  }
}

test "scans that are stopped at once close no relay, and don't hold up the next" {
  var script = Script()
  _ = script.ask("INIT;{each("ABOR", "*RST")};".repeat(400))
  expect script.ask("FORM:ELEM TIME;:READ?") == "0.017000"
  expect script.ask("DIAG:REL:LOG?") == "0.003000,101,CLOSE,0.037000,101,OPEN"
}

test "a scan's end only sets the operation complete bit if an *OPC is waiting for it" {
  var script = Script()
  expect script.ask("*ESR?;INIT;*WAI;*ESR?") == "128;0"
  expect script.ask("INIT;*OPC;*WAI;*ESR?;INIT;*WAI;*ESR?") == "1;0"
}

test "an overflow of the error queue is a device error" {
  var script = Script()
  for _ in 0..20 { _ = script.ask("OOPS") }
  expect script.ask("*ESR?;*TRG;*ESR?") == "160;24"
}

test "a reset clears the conditions, and restores each setting to what README.md says" {
  var script = Script()
  _ = script.ask("CONF:RES 100,(@101,102);:RES:NPLC 2;:ROUT:CHAN:DEL 1;:SAMP:COUN 2")
  for stage in ["ARM", "TRIG"] { _ = script.ask("{stage}:SOUR TIM;TIM 5;DEL 2;COUN 2") }
  conditions = "STAT:OPER:COND?;:STAT:QUES:COND?"
  expect script.ask("INIT;*WAI;{conditions}") == "256;516"
  expect script.ask("*RST;{conditions}") == "0;0"
  expect script.ask("ROUT:SCAN?;CHAN:DEL:AUTO?;:FUNC?;VOLT:NPLC?;RANG:AUTO?;:SAMP:COUN?")
    == `(@101);1;"VOLT";+1.00000000E+00;1;1`
  expect script.ask("{each("ARM", "TRIG")}:SOUR?;TIM?;DEL?;COUN?")
    == "IMM;+1.00000000E+00;+0.00000000E+00;1"
}

test "each limit in README.md is accepted, and what's just past it is refused" {
  (header, limit, past) = each(
    ("VOLT:NPLC", "0.02", "0.0199"),
    ("VOLT:NPLC", "200", "200.01"),
    ("ROUT:CHAN:DEL", "0", "-0.001"),
    ("ROUT:CHAN:DEL", "60", "60.001"),
    ("TRIG:TIM", "0.001", "0.0009"),
    ("ARM:TIM", "3600", "3600.001"),
    ("ARM:DEL", "0", "-0.001"),
    ("TRIG:DEL", "3600", "3600.001"),
    ("ARM:COUN", "1", "0"),
    ("TRIG:COUN", "1000000", "1000001"),
    ("SAMP:COUN", "1000000", "1000001"),
  )
  var script = Script()
  expect script.numbers("{header} {limit};:{header} {past};:{header}?")[0] == limit.to_float()
  expect script.errors() == [-222]
}

test "a parameter that's missing or unwanted is refused" {
  (command, code) = each(
    ("SAMP:COUN? 1", -108),
    ("VOLT:NPLC? 1,(@101)", -108),
    ("ROUT:CHAN:LAB? 1", -108),
    ("FORM:ELEM", -109),
  )
  var script = Script()
  expect script.ask(command) == "" and script.errors() == [code]
}

test "a scan that ends early can be fetched, and isn't complete" {
  (ending, last) = each(("ABOR", 3.0), ("*WAI", 10_000.0))
  var script = Script()
  _ = script.ask("FORM:ELEM SAMP;:SAMP:COUN 10001;:INIT")
  script.sleep(80ms)
  expect script.numbers("{ending};FETC?").last() == last
  expect script.ask("STAT:OPER:COND?;EVEN?;:ROUT:CLOS:STAT?") == "0;22;(@)"
}

fn pauses_in(line: Str) -> Int {
  var script = Script()
  _ = script.ask("SAMP:COUN 100;:INIT;*WAI")
  script.pauses = 0
  _ = script.ask(line)
  script.sleep(1m)
  script.pauses
}

test "long work pauses at least once for each reading that it takes, and each that it writes" {
  taking = pauses_in("INIT;*WAI")
  expect taking >= 100
  expect pauses_in(each("INIT", "INIT;*OPC?")) == taking
  expect pauses_in(each("FETC?", "DATA:REM?")) == 100
  expect pauses_in(each("READ?", "INIT;FETC?")) == taking + 100
  expect pauses_in("MEAS:VOLT? (@101:310)") >= 2 * 30
}

test "a huge number is out of range, and its line carries on" {
  var script = Script()
  _ = script.ask("TRIG:DEL 1E400;COUN 3")
  expect script.errors() == [-222]
  expect script.ask("TRIG:COUN?;DEL?") == "3;+0.00000000E+00"
}

test "a number is out of range however large it is, and a data type error only if it's garbled" {
  (line, errors): (Str, List<Int>) = each(
    ("TRIG:DEL -1E400", [-222]),
    ("TRIG:DEL 1E99999999999999999999", [-222]),
    ("SAMP:COUN 1E400", [-222]),
    ("VOLT:RANG 1E400", [-222]),
    ("*ESE 1E400", [-222]),
    ("DATA:REM? 1E400", [-222]),
    ("ROUT:SCAN (@101:99999999999999999999)", [-222]),
    ("TRIG:DEL 1E400us", [-222]),
    ("TRIG:DEL 1E400V", [-131]),
    ("TRIG:DEL 1E-400", []),
    ("TRIG:DEL 1.2.3", [-104]),
  )
  var script = Script()
  _ = script.ask(line)
  expect script.errors() == errors
}
