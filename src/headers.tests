import tasks
import ./channels { Channel }
import ./helpers { Script }

const odd_parameters: [Str] = [
  "", "0", "1", "-1", "MIN", "MAX", "DEF", "1e308", "1e-320", "ON", "AUTO", "BUS", "RTD", "TIME",
  ",", "'RES'", "'", "(", "é", "(@101:310)", "MAX,(@101:310)", "MIN,(@101,201)", "1,2,3",
  "1 V,(@999)",
]

fn one_spelling_of_each() -> List<Text> {
  var commands = List<Command>(), spellings = List<Text>()
  for spelling, command in by_spelling {
    if commands.has(command) { continue }
    commands.push(command)
    spellings.push(spelling)
  }

  spellings
}

const all_headers: List<Text> = one_spelling_of_each()

test "every command either works, or leaves one error and the settings as they were" {
  var prepared = Script()
  _ = prepared.ask(
    "CONF:RES (@201);:CONF:FRES (@202);:CONF:TEMP (@301);:ROUT:SCAN (@101,201,202,301)"
  )
  _ = prepared.ask(each("INIT;*WAI", "TRIG:SOUR BUS;:INIT"))
  for header in all_headers {
    for parameters in odd_parameters {
      var script = copy prepared
      answer = script.ask("{header} {parameters}")
      errors = script.meter.status.errors
      if errors.is_empty() {
        if not header.ends_with("?") { expect answer == "" }
        continue
      }

      expect errors.size == 1 and answer == ""
      expect script.meter.config == prepared.meter.config
      expect script.meter.elements == prepared.meter.elements
      expect script.meter.scan.buffer == prepared.meter.scan.buffer
    }
  }
}

const numeric_headers: List<Text> = all_headers.filter(header => match find(header) {
  some(:set(:scan_list | :elements | :source(_))) => false
  some(:set_channels(:function | :probe | :auto_range(_) | :auto_delay)) => false
  some(:set(_) | :set_channels(_)) => true
  else => false
})

// A meter on each power line, whose scan list has a channel of every function.
fn each_mixed_meter() -> Script {
  var script = Script(mains: each(50, 60))
  _ = script.ask(
    "CONF:RES (@201);:CONF:FRES (@202);:CONF:TEMP (@301);:ROUT:SCAN (@101,201,202,301)"
  )
  script
}

test "DEF puts any number back to what it was at power-on" {
  (header, fresh) = (each(numeric_headers), each_mixed_meter())
  var script = copy fresh
  _ = script.ask("{header} MAX;:{header} DEF")
  expect script.errors() == []
  expect script.meter.config == fresh.meter.config and script.meter.status == fresh.meter.status
}

test "any number that a setting reports can be sent back, whichever setting it was made by" {
  (header, prepared) = (each(numeric_headers), each_mixed_meter())
  var script = copy prepared
  _ = script.ask("{header} {each("MIN", "MAX", "DEF")}")
  for other in numeric_headers {
    saved = script.ask("{other}?").cut(',').0
    var restored = copy prepared
    expect restored.ask("{other} {saved};:{other}?").cut(',').0 == saved
    expect restored.errors() == []
  }
}

test "a command for some channels leaves every other channel as it was" {
  var prepared = each_mixed_meter()
  _ = prepared.ask("ROUT:CHAN:DEL 0.1,(@101:310);:INIT;*WAI")
  for header in all_headers {
    if find(header) is not some(:set_channels(_) | :configure(_) | :measure(_)) { continue }
    for listed in [101, 201, 202, 301] {
      for value in ["MIN", "MAX", "OFF", "RTD", "'FRES'"] {
        var script = copy prepared
        _ = script.ask("{header} {value},(@{listed})")
        for channel in Channel.all.filter(other => other.number != listed) {
          expect script.meter.config.setup(channel) == prepared.meter.config.setup(channel)
        }
      }
    }
  }
}

data Step { header: u8, parameters: u8, pause_ms: u8 }

test "any run of commands leaves a meter that a reset restores" (steps: List<Step>, noise: Text) {
  var script = Script()
  for step in steps {
    header = all_headers[step.header % all_headers.size]
    _ = script.ask("{header} {odd_parameters[step.parameters % odd_parameters.size]}")
    _ = script.ask("{header};:{header} {noise}")
    script.sleep(1ms * Int(step.pause_ms))
  }

  expect script.numbers("*RST;MEAS:VOLT?")[0].is_near(1.5624, 2e-4)
}

const line_pieces: [Str] = [
  "A",
  "A:",
  ";A",
  ";A:",
  ";:A",
  ";",
  ",",
  " ",
  "'",
  "(",
  ":",
  "*IDN?;",
  "TRIG:",
  "COUN 1;",
  "VOLT:NPLC? (@101:310);",
]

test "the longest lines take little of a connection's memory, whatever they repeat" {
  (first, second) = (each(line_pieces), each(line_pieces))
  line = first.repeat(2048 / first.size) + second.repeat(2048 / second.size)
  tasks.isolated(limits: tasks.Limits { memory: 400 << 10 }, () => {
    var script = Script()
    _ = script.ask(line)
  })
}

// What a script can find out about the scan, now and as it goes on, apart from its errors.
fn Script.observe(edit self) -> List<Text> {
  List.filled_by(3, _ => {
    seen = @ask("DATA:POIN?;REM?;:STAT:OPER:COND?;EVEN?;:STAT:QUES:COND?;:DIAG:REL:LOG?;*TRG")
    @sleep(1s)
    seen
  })
}

test "a scan and its readings carry on as if a refused command had never been sent" {
  (start, pause) = each(
    ("INIT", 1s),                      // It's complete.
    ("INIT", 70ms),                    // It's in the middle of its third reading.
    ("TRIG:SOUR BUS;:INIT;*TRG", 1s),  // It's waiting for its second trigger.
    ("ARM:SOUR BUS;:INIT;*TRG", 1s),   // It's waiting for its second arm.
    ("ARM:SOUR BUS;:INIT;*TRG;*TRG", 5ms),
  )
  var prepared = Script()
  _ = prepared.ask("CONF:VOLT 10,(@101,106);:ARM:COUN 2;:TRIG:COUN 2;:{start};*CLS")
  prepared.sleep(pause)
  for header in all_headers {
    for parameters in odd_parameters {
      var script = copy prepared, untouched = copy prepared
      _ = script.ask("{header} {parameters}")
      if script.errors() == [] { continue }

      // A wait is only refused once the scan has got as far as it can.
      untouched.meter.advance(script.meter.now, () => {})
      expect script.observe() == untouched.observe()
    }
  }
}
