import ./bench { Wiring }
import ./our_bench

fn bad_numbers(contents: Str) -> List<Int> {
  _ = parse(contents) catch bad { return bad.lines.map(line => line.number) }
  []
}

test "a channel that isn't listed is like our channel 210" {
  wired = parse(each("", "\u{feff}", "\n\n", "# nothing yet"))
  for channel in Channel.all {
    expect wired.wiring(channel) == Wiring { source: :open, hum: 0.05, label: "nothing" }
  }
}

test "lines come in any order, however they end, after any byte order mark" {
  (mark, newline) = (each("", "\u{feff}"), each("\n", "\r\n"))
  lines: List<Text> = ["310 ohms steady 5", "", "# a comment", `101 open label="a"`]
  wired = parse("{mark}{lines.join(newline)}{each("", newline)}")
  expect wired.wiring(:ch310) == Wiring { source: :resistor(:steady(5.0)) }
  expect wired.wiring(:ch101) == Wiring { source: :open, label: "a" }
  expect wired.wirings.count(wiring => wiring == unwired) == 28
}

test "every bad line is reported, counting blank ones and comments" {
  expect bad_numbers("\u{feff}# Lab\r\n\r\noops\r\n101 open\n\n\u{feff}102 open\n103") == [3, 6, 7]
  expect bad_numbers("\u{feff}\u{feff}101 open") == [1]
}

test "only a good line takes its channel" {
  expect bad_numbers("101 volts\n101 open\n101 open\n102 open\n101 ohms steady 1") == [1, 3, 5]
  expect parse("210 open\n\n210 open") fails BadLines {
    lines: [BadLine { number: 3, reason: "line 1 already wired 210" }],
  }
}

test "our bench prints as thirty lines in order, which load as the same bench" {
  lines = text(our_bench.wired).lines().map(line => copy line)
  expect lines.map(line => line.cut(' ').0.to_int() else 0) == Channel.all.map(each => each.number)
  expect lines[7] == `108 volts steady 0.177 hum=0.02 source=10000000 label="pH electrode"`
  expect lines[24] == `305 open hum=0.05 label="broken thermocouple"`
  expect parse(text(our_bench.wired)) == our_bench.wired
}

// From 0 to 1, with all of a float's digits.
fn share(bits: u64) -> F64 {
  F64(Int((bits *% 0x9e37_79b9_7f4a_7c15) >> 11)) / F64(1 << 53)
}

test "any bench that loads prints as text that loads as the same bench" (
  a: u64,
  b: u64,
  c: u64,
  label: List<u8>,
) {
  scale = each("e-320", "e-9", "")
  (middle, swing) = ("{500.0 + 100.0 * share(a)}{scale}", "{1.0 + 400.0 * share(b)}{scale}")
  seconds = 0.001 + 86_399.0 * share(c).powi(8)
  printable =
    label.map(byte => 32 + byte % 95).filter(byte => byte != '"').first_items(40).utf8_lossy()
  var contents = "101 volts steady -{middle} source={swing}\n102 open\n", at = 2
  for kind in ["volts", "ohms", "tc", "rtd", "thermistor"] {
    for signal in [
      "steady {middle}",
      "sine {middle} {swing} {seconds}",
      "square {swing} {middle} {seconds}",
      "decay {middle} {swing} {seconds}",
    ] {
      contents.add(
        "{Channel.all[at].number} {kind} {signal} hum={share(a)} label=\"{printable}\"\n"
      )
      at += 1
    }
  }

  wired = parse(contents)
  expect parse(text(wired)) == wired
}
