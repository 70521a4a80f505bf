import ./bench { Wiring }

fn bad_numbers(text: Str) -> List<Int> {
  _ = parse(text) catch bad { return bad.lines.map(line => line.number) }
  []
}

test "a channel that isn't listed is like our channel 210" {
  wired = parse(each("", "\u{feff}", "\n\n", "# nothing yet"))
  for channel in Channel.all {
    expect wired.wiring(channel) == Wiring { source: :open, hum: 0.05, label: "nothing" }
  }
}

test "lines come in any order, however they end, after any byte order mark" {
  (mark, newline) = (each("", "\u{feff}"), each("\n", "\r\n"))
  lines: List<Text> = ["310 ohms steady 5", "", "# a comment", `101 open label="a"`]
  wired = parse("{mark}{lines.join(newline)}{each("", newline)}")
  expect wired.wiring(:hot_plate) == Wiring { source: :resistor(:steady(5.0)) }
  expect wired.wiring(:cell) == Wiring { source: :open, label: "a" }
  expect wired.wirings.count(wiring => wiring == unlisted) == 28
}

test "every bad line is reported, counting blank ones and comments" {
  expect bad_numbers("\u{feff}# Lab\r\n\r\noops\r\n101 open\n\n\u{feff}102 open\n103") == [3, 6, 7]
  expect bad_numbers("\u{feff}\u{feff}101 open") == [1]
}

test "only a good line takes its channel" {
  expect bad_numbers("101 volts\n101 open\n101 open\n102 open\n101 ohms steady 1") == [1, 3, 5]
  expect parse("210 open\n\n210 open") fails BadLines {
    lines: [BadLine { number: 3, reason: "line 1 already wired 210" }],
  }
}
