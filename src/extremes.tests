// Measures the largest, smallest, fastest and slowest signals that a bench file allows.
import ./helpers { Script, overload }

// Each kind at its limits, with each signal at its own.
fn extreme_sources() -> List<Text> {
  var sources: List<Text> = ["open", "volts steady 1e-320", "volts square -1e4 1e4 1 source=1e9"]
  for (kind, low, high) in [
    ("volts", -1e4, 1e4),
    ("ohms", 0.0, 1e10),
    ("tc", -200.0, 1500.0),
    ("rtd", -200.0, 1500.0),
    ("thermistor", -200.0, 1500.0),
  ] {
    sources.extend(["{kind} steady {low}", "{kind} steady {high}"])
    for time in ["0.001", "86400"] {
      sources.push("{kind} sine {(low + high) / 2.0} {(high - low) / 2.0} {time}")
      sources.push("{kind} square {low} {high} {time}")
      sources.push("{kind} decay {low} {high} {time}")
      sources.push("{kind} decay {high} {low} {time}")
    }
  }

  sources
}

test "any function gives each of its readings on any source, and spoils no later one" {
  (source, hum) = (each(extreme_sources()), each(0, 10))
  var fresh = Script("101 {source} hum={hum}\n102 ohms steady 470", mains: 60)

  // The slowest sine wave is then at its start, its crest and its trough.
  for wait in [0s, 6h, 18h - 30ms] {
    for (function, choice) in [
      ("VOLT", "AUTO"),
      ("RES", "AUTO"),
      ("FRES", "MIN"),
      ("TEMP", "TC"),
      ("TEMP", "RTD"),
      ("TEMP", "THER"),
    ] {
      for cycles in ["MIN", "MAX"] {
        var script = copy fresh
        script.sleep(wait)
        _ = script.ask(
          "CONF:FRES (@102);:CONF:{function} {choice},(@101);:{function}:NPLC {cycles}"
        )
        fields =
          script.numbers("ROUT:SCAN (@101,102);:SAMP:COUN 3;:FORM:ELEM READ,RANG,CHAN;:READ?")
        expect script.errors() == [] and script.ask("STAT:OPER:COND?") == "256"
        expect helpers.column(fields, 2) == [101.0, 101.0, 101.0, 102.0, 102.0, 102.0]
        expect fields[15].is_near(470.0, 0.05)
        if function == "TEMP" { continue }
        for row in fields.chunks(3) { expect row[0] == overload or row[0].abs() < 1.201 * row[1] }
      }
    }
  }
}

test "any source that's closed by hand can be read with one function after another" {
  var script = Script("101 {each(extreme_sources())} hum={each(0, 10)}")
  _ = script.ask("ROUT:CLOS (@101)")
  queries = ["VOLT? MAX", "VOLT? MIN", "TEMP? TC", "RES?", "TEMP? THER", "FRES? MIN", "TEMP? RTD"]
  for wait in [0s, 6h] {
    for query in queries {
      script.sleep(wait)
      expect script.numbers("MEAS:{query}").size == 1 and script.errors() == []
    }
  }
}

test "a resistance far beyond the highest range is an overload" {
  var script = Script(
    "101 {each("thermistor steady -200", "ohms steady 1e10 hum=10", "open hum=10", "volts steady 1 hum=10")}"
  )
  expect script.numbers("MEAS:{each("RES?", "FRES?", "TEMP? RTD", "TEMP? THER")}") == [overload]
}

// It's within 0.002 Ω of zero for 12 ms either side of its trough.
test "a large, slow sine wave is still exact in the shortest conversion" {
  var script = Script("101 ohms sine 5e9 5e9 86400 hum=10")
  _ = script.ask("CONF:FRES 100;:FRES:NPLC MIN;:ROUT:CHAN:DEL 5ms;:SAMP:COUN 20;:FORM:ELEM READ")
  script.sleep(18h - 12ms)
  expect script.numbers("READ?").all(ohms => ohms.abs() < 0.02)
}
