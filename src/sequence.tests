// Checks the rules of NOTES.md on whole scans, through the commands that a script would send.
import ./helpers { Script, overload }

// `peak` is the signal with its hum, worked out by hand, or none if it isn't steady.
table Fixture | number: Int | function: Str | peak: F64? {
  reference   | 102         | "VOLT"        | 10.0001
  bridge      | 104         | "VOLT"        | 0.0027
  supply      | 106         | "VOLT"        | 251.5
  divider     | 107         | "VOLT"        | 1.205
  electrode   | 108         | "VOLT"        | 0.197
  pulses      | 110         | "VOLT"        | none
  resistor    | 203         | "RES"         | 1103.9
  megohm      | 206         | "FRES"        | 1.0034e6
  open        | 210         | "RES"         | 1e10
}

type Few = Int where 1 <= it <= 3
type Choice = Int where 0 <= it <= 3
data Input { fixture: Fixture, range: Choice, cycles: Choice, is_hurried: Bool }
data Events { source: Choice, count: Few }

data Request { inputs: List<Input>, arm: Events, trigger: Events, samples: Few }
  where 1 <= inputs.size <= 4

// Returns the channels, in the order of the scan list.
fn Script.prepare(edit self, request: Request) -> List<Fixture> {
  var fixtures = List<Fixture>()
  for Input { fixture, range, cycles, is_hurried } in request.inputs {
    fixtures.push_unique(fixture)
    list = "(@{fixture.number})"
    _ = @ask("CONF:{fixture.function} {["AUTO", "MIN", "AUTO", "1"][range]},{list}")
    _ = @ask("{fixture.function}:NPLC {[0.02, 0.3, 1.0, 10.0][cycles]},{list}")
    if is_hurried { _ = @ask("ROUT:CHAN:DEL 0,{list}") }
  }

  for (stage, events) in [("ARM", request.arm), ("TRIG", request.trigger)] {
    _ = @ask(
      "{stage}:SOUR {["IMM", "BUS", "TIM", "EXT"][events.source]};TIM 0.1;COUN {events.count}"
    )
  }

  _ = @ask("ROUT:SCAN (@{fixtures.map(fixture => "{fixture.number}").join(",")})")
  _ = @ask("SAMP:COUN {request.samples};:FORM:ELEM ARM,TRIG,CHAN,SAMP,READ,RANG,TIME")
  expect @errors() == []
  fixtures
}

data Row { place: List<F64>, channel: F64, value: F64, range: F64, time: F64 }

// Polls, triggers and removes readings until the scan is complete.
fn Script.collect(edit self, interval: Duration) -> List<Row> {
  var rows = List<Row>()
  _ = @ask("INIT")
  loop {
    @sleep(interval)
    expect not @ask("ROUT:CLOS:STAT?").contains(",")
    condition = @ask("STAT:OPER:COND?")
    if @ask("DATA:POIN?") != "0" {
      for fields in @numbers("DATA:REM?").chunks(7) {
        rows.push(Row {
          place: fields[..4],
          channel: fields[2],
          value: fields[4],
          range: fields[5],
          time: fields[6],
        })
      }
    }

    if condition == "256" { return rows }
    if condition is "32" | "64" { _ = @ask("*TRG") }
  }
}

test "a scan keeps every rule, however it's set up" (request: Request, pace: Choice) {
  var script = Script()
  fixtures = script.prepare(request)
  rows = script.collect([37ms, 100ms, 1s, 1m][pace])

  var places = List<List<F64>>()
  for arm in 1..=request.arm.count {
    for trigger in 1..=request.trigger.count {
      for fixture in fixtures {
        for sample in 1..=request.samples {
          places.push([arm, trigger, fixture.number, sample].map(n => F64(n)))
        }
      }
    }
  }

  expect rows.map(row => row.place) == places
  for at in 1..rows.size { expect rows[at - 1].time < rows[at].time }

  // Each reading was taken through its own channel's relay. The scan began at power-on.
  for row in rows {
    time = Duration.from_float_seconds(row.time) else panic("a bad time")
    expect script.meter.relays.closed_channels(time).map(channel => F64(channel.number))
      == [row.channel]
  }

  for fixture in fixtures {
    peak = fixture.peak else continue
    own_rows = rows.filter(row => row.channel == F64(fixture.number))
    for row in own_rows {
      expect row.range == own_rows[0].range
      expect (row.value == overload) == (peak > 1.2 * row.range)
      expect row.value == overload or row.value.abs() < 1.201 * row.range
    }
  }
}

test "no steady channel moves its range after the first sweep, even in a hurry" {
  var script = Script()
  _ = script.ask("CONF:RES (@201:208,210);:CONF:TEMP THER,(@309:310);:CONF:TEMP (@301:303,305)")
  _ = script.ask("ROUT:SCAN (@101:108,201:208,210,301:303,305,309:310);CHAN:DEL 0")
  for function in ["VOLT", "RES", "TEMP"] { _ = script.ask("{function}:NPLC {each(0.02, 1.0)}") }
  expect script.ask("INIT;*WAI;*CLS;TRIG:COUN 30;:INIT;*WAI;STAT:OPER?") == "274"
}

test "a steady signal at a range's border keeps one range, from whichever side it starts" {
  signal = each(
    "steady 1.2",
    "steady 0.99 hum=0.01",
    "steady 1.19 hum=0.02",
    "sine 1.1 0.0999 0.013",
    "sine 1.15 0.1 0.013",
    "square -1.21 1.05 0.013",
    "decay 1.19 0.995 0.05",
    "decay 1.01 1.21 0.05",
  )
  var script = Script("101 volts {signal} source={each(0.0, 1e9)}\n102 volts steady 900")
  _ = script.ask("VOLT:RANG {each(0.1, 1000.0)};RANG:AUTO ON;:VOLT:NPLC {each(0.02, 1.0)}")
  ranges = script.numbers("ROUT:SCAN (@101,102);:TRIG:COUN 50;:FORM:ELEM RANG;:READ?")
  var own = ranges.chunks(2).map(sweep => sweep[0])
  own.dedup()
  expect own.size <= 2
}

test "a probe that drifts a little keeps one range through its whole period" {
  (probe, channel) = each(("TC", 304), ("RTD", 307))
  var script = Script()
  _ = script.ask("MEAS:TEMP? {probe},(@{channel});*CLS;:TRIG:SOUR TIM;TIM 5;COUN 121")
  expect script.ask("INIT;*WAI;STAT:OPER?") == "306"  // It also waited for triggers.
}

test "an abort or a reset at any moment leaves the relays safe for the next scan" {
  command = each("ABOR", "*RST")
  for tenths_of_ms in 0..100 {
    var script = Script()
    _ = script.ask("CONF:VOLT 10,(@101,102);:VOLT:NPLC MIN;:ROUT:CHAN:DEL 0;:INIT")
    script.sleep(100us * tenths_of_ms)
    _ = script.ask("{command};ROUT:SCAN (@103);:INIT;*WAI")

    // The scan that was cut short is still in the log, with each relay that it had closed.
    closings = [30, 64].count(closed_at => closed_at <= tenths_of_ms) + 1
    expect script.checked_relay_log().size == 2 * closings
  }
}

// The ranges that each reading passes through, seen every millisecond, from the one it starts on.
fn Script.watch_ranges(edit self) -> List<List<F64>> {
  var paths: List<List<F64>> = [@numbers("VOLT:RANG?")]
  _ = @ask("INIT")
  while @meter.is_scanning() {
    if @meter.scan.buffer.size == paths.size {
      paths.push([paths[paths.size - 1].last() else panic("no range")])
    }

    paths[paths.size - 1].extend(@numbers("VOLT:RANG?"))
    @sleep(1ms)
  }

  for edit path in paths { path.dedup() }
  paths
}

test "a range that has gone up stays up for that reading, though the pulse has ended" {
  var script = Script()
  script.sleep(1s)
  _ = script.ask("ROUT:SCAN (@110);CHAN:DEL 0;:READ?;:SAMP:COUN 2")

  // The relay closes 2 ms before the pulse falls from 8 V to 50 mV.
  script.sleep(2995ms - script.meter.now)
  expect script.watch_ranges() == [[0.1, 1.0], [1.0, 0.1]]
}

test "within a reading, a changing signal's range never comes down after going up" {
  (channel, edge) = each((110, 3s), (110, 4s), (109, 5s))
  cycles = each(0.05, 1.0)
  for lead_ms in 0..40 {
    var script = Script()
    _ = script.ask("ROUT:SCAN (@{channel});:VOLT:NPLC {cycles};RANG MIN;RANG:AUTO ON;:SAMP:COUN 3")
    script.sleep(edge - 1ms * lead_ms - script.meter.now)
    for path in script.watch_ranges() {
      for at in 2..path.size {
        expect path[at - 1] < path[at - 2] or path[at - 1] < path[at]
      }
    }
  }
}
