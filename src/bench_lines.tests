fn is_good(line: Str) -> Bool { parse(line) is :wires(_, _) }

fn is_bad(line: Str) -> Bool { parse(line) is :bad(_) }

test "any kind goes on any channel, with any signal" {
  (text, wave) = each(
    ("steady +3.3", Waveform.steady(3.3)),
    ("sine 5. .5 2e-1", :sine(5.0, 0.5, 200ms)),
    ("square 0 5 0.0010004", :square(0.0, 5.0, 1ms)),
    ("decay 1E2 20 0.0010006", :decay(100.0, 20.0, 1001us)),
  )
  (kind, source) = each(
    ("volts", Source.voltage(wave, 0.0)),
    ("ohms", :resistor(wave)),
    ("tc", :probe(:thermocouple, wave)),
    ("rtd", :probe(:rtd, wave)),
    ("thermistor", :probe(:thermistor, wave)),
  )
  for channel in Channel.all {
    expect parse("{channel.number} {kind} {text}")
      == :wires(channel, Wiring { source, hum: 0.0, label: "" })
  }
}

test "options come in any order, and a label may hold what would end a word" {
  line = each(
    `101 volts steady 1 hum=0.5 source=50 label=" a #1, b=c\ "`,
    "\t101  volts\tsteady 1 label=\" a #1, b=c\\ \" source=50\thum=0.5# \"é",
    `101 volts steady 1 source=5e1 hum=.5 label=" a #1, b=c\ "#"`,
  )
  expect parse(line) == :wires(:ch101, Wiring {
    source: :voltage(:steady(1.0), 50.0),
    hum: 0.5,
    label: ` a #1, b=c\ `,
  })

  expect parse(`210 open label="" hum=1`) == :wires(:ch210, Wiring { source: :open, hum: 1.0 })
}

test "a line with only spaces or a comment is blank" {
  expect parse(each("", " \t", "#", "  # 101 open", "# \"é", "# ends with CR\r")) == :blank
}

test "each limit is accepted, and what's just past it is refused" {
  (form, low, below, high, above) = each(
    ("volts steady N", "-10000", "-10000.001", "1e4", "10000.001"),
    ("ohms steady N", "0", "-1e-300", "1e10", "10000000001"),
    ("tc steady N", "-200", "-200.001", "1500", "1500.001"),
    ("rtd decay N 0 1", "-200", "-200.001", "1500", "1500.001"),
    ("thermistor decay 0 N 1", "-200", "-200.001", "1500", "1500.001"),
    ("ohms square N 5 1", "0", "-0.001", "4.999", "5"),
    ("volts square 5 N 1", "5.001", "4", "10000", "10000.001"),
    ("volts sine N 10 1", "-9990", "-9990.001", "9990", "9990.001"),
    ("ohms sine 100 N 1", "1e-320", "0", "100", "100.001"),
    ("volts sine 0 1 N", "0.001", "0.0009999", "86400", "86400.0000001"),
    ("volts square 0 1 N", "0.001", "0.0009999", "86400", "86400.0000001"),
    ("volts decay 0 1 N", "0.001", "0.0009999", "86400", "86400.0000001"),
    ("open hum=N", "0", "-0.001", "10", "10.001"),
    ("volts steady 1 source=N", "0", "-0.001", "1e9", "1000000001"),
  )
  for value in [low, high] { expect is_good("101 {form.replace("N", value)}") }
  for value in [below, above, "", "x", "1V", "1,5", "0x1", "1e", "inf", "nan", "MAX", "1e999"] {
    expect is_bad("101 {form.replace("N", value)}")
  }
}

test "a sine wave may touch its limits exactly, and not pass them by a hair" {
  for tenths in 0..6500 {
    expect is_good("101 tc sine {tenths}e-1 {tenths + 2000}e-1 1")
    expect is_bad("101 tc sine {tenths}e-1 {tenths + 2000}.00000000001e-1 1")
  }

  expect is_bad(each("101 volts sine 10000 1e-300 1", "101 volts sine 0 1e308 1"))
}

test "a label has up to 40 printable characters" {
  expect is_good("101 open label=\"{"~".repeat(40)}\"")
  expect is_bad("101 open label=\"{each("~".repeat(41), "é", "a\tb", "\u{7f}", "a\"\"b")}\"")
}

const malformed: [Str] = [
  "101",
  "open",
  "111 open",
  "+101 open",
  "0101 open",
  "101.0 open",
  "101:102 open",
  "101 OPEN",
  "101 amps steady 1",
  "101 open steady 1",
  "101 volts",
  "101 volts 1",
  "101 volts Steady 1",
  "101 volts hum=1",
  "101 volts steady 1 2",
  "101 volts steady 1 V",
  "101 volts sine 0 1",
  "101 volts sine 0 -1 1",
  "101 volts decay 1 0 1 1",
  "101 volts hum=1 steady 1",
  "101 volts steady 1 hum=1 2",
  "101 open hum",
  "101 open hum = 1",
  "101 open Hum=1",
  "101 open gain=1",
  "101 open =",
  "101 open hum=0 hum=0",
  "101 open source=0",
  "101 tc steady 1 source=0",
  "101 volts steady 1 source=1 hum=1 source=1",
  `101 open hum="1"`,
  "101 open label=a",
  "101 open label=",
  "101 open label='a'",
  `101 open label="`,
  `101 open label="a # b`,
  `101 open label="a"b`,
  `101 open label="a"hum=1`,
  `101 open label="" label=""`,
  "101\u{a0}open",
  "101\u{c}open",
  "\u{c}",
  "\u{feff}101 open",
  "101 open\r",
  "101 open\r102 open",
  "# Lab\r101 open\r",
]

test "a line that breaks the form is bad, for a reason that fits on one line" {
  :bad(reason) = parse(each(malformed)) else panic("the line was accepted")
  expect not reason.is_empty() and reason.bytes.all(c => c >= ' ')
}

test "a reason says what was expected" {
  expect parse("101 volts steady 5V")
    == :bad(`expected a number from -10000 to 10000 for VALUE, but found "5V"`)
  expect parse("201 ohms sine 100 150 1")
    == :bad("the whole wave has to stay within 0 to 10000000000")
}
