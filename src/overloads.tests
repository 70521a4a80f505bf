// Signals that are out of range, or beyond a probe's span, only briefly or only just.
import ./helpers { Script, overload }

test "a swing below the range is an overload, though the wave starts within it" {
  var script = Script()
  script.sleep(4900ms)
  expect script.numbers("CONF:VOLT 1,(@109);:VOLT:NPLC 100;:READ?")[0] == overload
}

// It falls from 31 mV to -31 mV in this window, which a thermocouple would give at -740 °C.
test "a swing beyond a probe's span is an overload, though its mean is within it" {
  var script = Script()
  expect script.ask("CONF:TEMP TC,(@109);:TRIG:DEL 4.983;:READ?") == "+9.90000000E+37,4.990000,109"
}

test "a decay that starts out of range is an overload, though its mean is within it" {
  var script = Script("101 volts decay 10 0 0.02")
  expect script.numbers("CONF:VOLT 1;:VOLT:NPLC 100;:READ?")[0] == overload
}

// Its leads, or the current that checks for a break, could take its signal back within the span.
test "a probe that's just beyond its span is an overload, and one that's just within it isn't" {
  (kind, keyword, inside, outside) = each(
    ("tc", "TC", -49.9, -50.001),
    ("tc", "TC", 1199.9, 1200.001),
    ("rtd", "RTD", 849.9, 850.001),
    ("thermistor", "THER", -39.9, -40.001),
    ("thermistor", "THER", 124.9, 125.05),
  )
  var script = Script(
    "101 {kind} steady {inside}\n102 {kind} square {min(outside, 20.0)} {max(outside, 20.0)} 0.001"
  )
  expect script.numbers("MEAS:TEMP? {keyword},(@101)")[0].is_near(inside, 0.15)
  expect script.numbers("MEAS:TEMP? {keyword},(@102)") == [overload]
}

// On average it gives 40 mV, which is about 1000 °C, but its peak is twice that.
test "a loose contact that's read as a thermocouple is judged by its peak" {
  var script = Script("101 ohms square 10 8e6 0.002")
  expect script.numbers("CONF:TEMP TC;:ROUT:CHAN:DEL 1;:READ?")[0] == overload
}
