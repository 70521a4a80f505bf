// Closes relays by hand, through the commands that a script would send. What that does to the
// input's charge is in charge.tests.
import ./helpers { Script }

const relay_queries = "ROUT:CLOS:STAT?;:DIAG:REL:LOG?"

test "a relay closes and opens by hand, and shows in the state and the log" {
  var script = Script()
  expect script.ask("ROUT:CLOS (@108);CLOS:STAT?") == "(@108)"
  expect script.ask("ROUT:SCAN?") == "(@101)"
  script.sleep(1s)
  expect script.ask("ROUT:OPEN:ALL;:ROUT:CLOS:STAT?") == "(@)"
  expect script.ask("DIAG:REL:LOG?") == "0.003000,108,CLOSE,1.003000,108,OPEN"
  expect script.ask("STAT:OPER?") == "0" and script.errors() == []
}

test "closing what's closed and opening what's open do nothing, and take no time" {
  var script = Script()
  line = "ROUT:OPEN:ALL;:route:close (@203);:ROUT:CLOS (@203);:ROUT:OPEN:ALL;:DIAG:REL:LOG?"
  expect script.ask(line) == "0.003000,203,CLOSE,0.003000,203,OPEN"
  expect script.meter.now == 3ms and script.errors() == []
}

test "neither command changes a setting, the buffer or a status bit" {
  var script = Script()
  _ = script.ask("CONF:VOLT 1,(@102,103);:READ?;*OPC;{each("", "*CLS")}")
  before = copy script.meter
  for command in ["ROUT:CLOS (@108)", "ROUT:CLOS (@108)", "ROUT:OPEN:ALL", "ROUT:OPEN:ALL"] {
    expect script.ask(command) == ""
    expect script.meter.config == before.config and script.meter.status == before.status
    expect script.meter.scan.buffer == before.scan.buffer
  }
}

test "a bad parameter is refused, and moves no relay" {
  var script = Script()
  for line in ["ROUT:CLOS", "ROUT:CLOS (@111)", "ROUT:CLOS 101", "ROUT:OPEN:ALL 1"] {
    _ = script.ask(line)
  }

  expect script.errors() == [-109, -222, -104, -108]
  expect script.ask(relay_queries) == "(@);"
}

test "a bad list gives the error that a scan list would, even during a scan" {
  list = each("", "(@)", "(@101", "(@101,101)", "(@101,111)", "(@101),(@102)", "(@x)")
  var script = Script()
  _ = script.ask(each("", "INIT"))
  _ = script.ask("ROUT:SCAN {list}")
  expected = script.errors()
  _ = script.ask("ROUT:CLOS {list}")
  expect script.errors() == expected and expected.size == 1
}

test "both commands are refused during a scan, and only a reset opens the relay" {
  var script = Script()
  _ = script.ask("ROUT:CLOS (@101);:TRIG:SOUR BUS;:INIT")
  _ = script.ask("ROUT:OPEN:ALL;:ROUT:CLOS (@101)")
  expect script.errors() == [-221, -221]
  expect script.ask("{each("ABOR;", "")}:ROUT:CLOS:STAT?") == "(@101)"
  expect script.ask("*RST;:{relay_queries}") == "(@);0.003000,101,CLOSE,0.003000,101,OPEN"
  expect script.numbers("MEAS:VOLT? (@102)").size == 1 and script.errors() == []
}

test "a scan's own relay can't be kept closed or opened by hand" {
  var script = Script()
  _ = script.ask("INIT")
  script.sleep(10ms)
  _ = script.ask(each("ROUT:CLOS (@101)", "ROUT:OPEN:ALL"))
  expect script.errors() == [-221]
  expect script.ask("*WAI;:{relay_queries}") == "(@);0.003000,101,CLOSE,0.037000,101,OPEN"
}

test "a relay that's closed by hand stays closed, however a scan ends" {
  (line, errors): (Str, List<Int>) = each(
    ("ABOR", []),
    ("CONF:RES (@201,202);:ROUT:SCAN (@301)", []),
    ("MEAS:VOLT?;:MEAS:RES? (@101);:READ?;:READ?", []),
    ("ARM:COUN 2;:TRIG:COUN 2;:READ?", []),
    ("INIT;ABOR", []),
    ("VOLT:NPLC MIN;:SAMP:COUN 10001;:READ?", [301]),
  )
  var script = Script()
  _ = script.ask("ROUT:CLOS (@101);:{line}")
  script.sleep(1s)
  expect script.ask(relay_queries) == "(@101);0.003000,101,CLOSE"
  expect script.errors() == errors
}

test "a scan doesn't spend the 3 ms again, but finds its range and waits its delay" {
  var script = Script()
  expect script.ask("ROUT:CLOS (@101);:FORM:ELEM TIME;:READ?;:READ?") == "0.014000;0.004000"
  expect script.ask("ROUT:CHAN:DEL 50ms;:READ?") == "0.050000"
}

test "several channels can't be closed together" {
  var script = Script()
  _ = script.ask("ROUT:CLOS {each("(@101,102)", "(@101:310)")}")
  expect script.errors() == [-221] and script.meter.now == 0s
  expect script.ask(relay_queries) == "(@);"
}

test "whatever needs a second relay is refused, and changes nothing, until the first is opened" {
  (setup, command) = each(
    ("ROUT:SCAN (@102)", "ROUT:CLOS (@102)"),
    ("ROUT:SCAN (@102)", "INIT"),
    ("ROUT:SCAN (@108,102)", "READ?"),
    ("ROUT:SCAN (@102,108)", "MEAS:RES?"),
    ("SAMP:COUN 3", "MEAS:VOLT? 1,(@102)"),
    ("SAMP:COUN 3", "MEAS:TEMP? RTD,(@108,306)"),
  )
  var script = Script()
  _ = script.ask("ROUT:CLOS (@108);:MEAS:VOLT? (@108);:{setup}")
  before = copy script.meter
  expect script.ask(command) == "" and script.errors() == [-221]
  expect script.meter.config == before.config and script.meter.scan.buffer == before.scan.buffer
  expect script.ask("STAT:OPER:COND?;:{relay_queries}") == "256;(@108);0.003000,108,CLOSE"

  _ = script.ask("ROUT:OPEN:ALL;:{command}")
  expect script.errors() == []
}

test "a second relay's conflict comes ahead of a deadlock" {
  var script = Script()
  expect script.ask("ROUT:CLOS (@108);:TRIG:SOUR BUS;:READ?;:ROUT:SCAN (@108);:READ?") == ""
  expect script.errors() == [-221, -214]
}

test "a bad range comes ahead of a second relay's conflict, and neither changes a setting" {
  var script = Script()
  _ = script.ask("ROUT:CLOS (@108);:TRIG:SOUR BUS")
  expect script.ask("MEAS:VOLT? 2000,(@101)") == "" and script.errors() == [-222]
  expect script.ask("MEAS:VOLT? 10,(@101)") == "" and script.errors() == [-221]
  expect script.ask("TRIG:SOUR?;:ROUT:SCAN?;CLOS:STAT?") == "BUS;(@101);(@108)"
}

test "an abort completes a waiting *OPC, and leaves the relay that's closed by hand" {
  var script = Script()
  expect script.ask("*CLS;ROUT:CLOS (@101);:SAMP:COUN 100;:INIT;*OPC;*ESR?") == "0"
  expect script.ask("ABOR;*ESR?;:STAT:OPER:COND?;:ROUT:CLOS:STAT?") == "1;0;(@101)"
  expect script.errors() == []
}

const relay_commands: [Str] = [
  "ROUT:CLOS (@101)",
  "ROUT:CLOS (@108)",
  "ROUT:CLOS (@101,108)",
  "ROUT:OPEN:ALL",
  "*RST",
  "ABOR",
  "INIT",
  "*WAI",
  "READ?",
  "MEAS:VOLT? (@101)",
  "MEAS:VOLT? (@108)",
  "ROUT:SCAN (@108,101)",
  "TRIG:SOUR BUS;COUN 2",
  "*TRG",
]

// Too few to fill the log.
data Session { steps: List<(u8, u8)> } where steps.size <= 40

// What the log leaves closed, as a list.
fn Script.closed_by_log(edit self) -> Text {
  if @checked_relay_log().last() is some(last) and last.is_closing {
    "(@{last.channel})"
  } else {
    "(@)"
  }
}

test "the state and the log agree, and only ever show one relay, whoever moves it" (
  session: Session,
) {
  var script = Script(), by_hand = "(@)", log = ""
  for (choice, pause) in session.steps {
    command = relay_commands[choice % relay_commands.size]
    _ = script.ask(command)
    if script.errors() == [] {
      if command.strip_prefix("ROUT:CLOS ") is some(list) {
        expect by_hand == "(@)" or by_hand == list
        by_hand = list
      }

      if command is "ROUT:OPEN:ALL" | "*RST" { by_hand = "(@)" }
    }

    script.sleep([0ms, 1ms, 3ms, 30ms][pause % 4])
    state = script.ask("ROUT:CLOS:STAT?")
    expect state == script.closed_by_log()
    if by_hand != "(@)" or not script.meter.is_scanning() { expect state == by_hand }

    // What has been logged is never taken back.
    longer = script.ask("DIAG:REL:LOG?")
    expect longer.starts_with(log)
    log = longer
  }
}

test "a full log still ends with the relay that's closed by hand" {
  var script = Script()
  _ = script.ask("ROUT:SCAN (@101,102);:TRIG:COUN 60;:READ?;:ROUT:CLOS (@108);:MEAS:VOLT? (@108)")
  expect script.closed_by_log() == "(@108)" and script.ask("ROUT:CLOS:STAT?") == "(@108)"
  expect script.ask("DIAG:REL:LOG?").count("CLOSE") == 100
}
