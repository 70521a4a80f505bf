// One line of a bench file, such as `101 volts steady 3.3 hum=0.01 label="logic"  # a comment`.
import big { Integer }
import ./bench { Source, Wiring }
import ./channels { Channel }
import ./waveforms { Waveform }

pub type BenchLine = blank | wires(Channel, Wiring) | bad(reason: Text)

data Mistake { reason: Text }

data Bounds { low: F64, high: F64 }

const volts_bounds = Bounds { low: -10_000.0, high: 10_000.0 }
const ohms_bounds = Bounds { low: 0.0, high: 1e10 }
const celsius_bounds = Bounds { low: -200.0, high: 1500.0 }
const seconds_bounds = Bounds { low: 0.001, high: 86_400.0 }
const hum_bounds = Bounds { low: 0.0, high: 10.0 }
const source_bounds = Bounds { low: 0.0, high: 1e9 }
const max_label_size = 40

pub fn parse(line: Str) -> BenchLine {
  parse_words(split(line)) catch mistake { BenchLine.bad(mistake.reason) }
}

// The words before any comment. Between quotes, a space or a `#` is part of its word.
fn split(line: Str) -> List<Str> {
  var words = List<Str>(), start = 0, is_quoted = false
  for at, c in line.bytes {
    if c == '"' { is_quoted = not is_quoted }
    if is_quoted or c is not ' ' | '\t' | '#' { continue }
    if start < at { words.push(line[start..at]) }
    start = at + 1
    if c == '#' {
      // Otherwise a file whose lines end with CR alone could pass for one long comment.
      if line[at..].trim_end().has('\r') {
        fail Mistake { reason: "a line has to end with LF or CRLF, and not with CR alone" }
      }

      return words
    }
  }

  if start < line.size { words.push(line[start..]) }
  words
}

fn parse_words(words: [Str]) -> BenchLine {
  first = words.first() else return :blank
  channel = Channel.all.first_where(each => "{each.number}" == first)
    else fail unexpected(first, "a channel of 101 to 110, 201 to 210 or 301 to 310")
  kind = words.get(1) else fail Mistake { reason: "the channel needs a kind" }

  rest = words[2..]
  signal_size = rest.find_where(word => word.has('=')) else rest.size
  var wiring = Wiring { source: parse_source(kind, rest[..signal_size]) }
  var names = List<Str>()
  for option in rest[signal_size..] {
    set_option(edit wiring, option)
    name = option.cut('=').0
    if names.has(name) { fail Mistake { reason: "{name} is given twice" } }
    names.push(name)
  }

  :wires(channel, wiring)
}

fn parse_source(kind: Str, signal: [Str]) -> Source {
  match kind {
    "volts" => :voltage(parse_signal(signal, volts_bounds), 0.0)
    "ohms" => :resistor(parse_signal(signal, ohms_bounds))
    "tc" => :probe(:thermocouple, parse_signal(signal, celsius_bounds))
    "rtd" => :probe(:rtd, parse_signal(signal, celsius_bounds))
    "thermistor" => :probe(:thermistor, parse_signal(signal, celsius_bounds))
    "open" if signal.is_empty() => :open
    "open" => fail Mistake { reason: "an open circuit takes no signal" }
    else => fail unexpected(kind, "volts, ohms, tc, rtd, thermistor or open")
  }
}

fn parse_signal(words: [Str], bounds: Bounds) -> Waveform {
  match words {
    ["steady", value] => :steady(number("VALUE", value, bounds))
    ["sine", middle, amplitude, period] => sine(
      number("MIDDLE", middle, bounds),
      amplitude.to_float() else fail unexpected(amplitude, "a number for AMPLITUDE"),
      seconds("PERIOD", period),
      bounds,
    )
    ["square", low, high, period] =>
      square(number("LOW", low, bounds), number("HIGH", high, bounds), seconds("PERIOD", period))
    ["decay", start, end, tau] =>
      :decay(number("START", start, bounds), number("END", end, bounds), seconds("TAU", tau))
    else => fail unexpected(
      words.join(" "),
      "steady VALUE, sine MIDDLE AMPLITUDE PERIOD, square LOW HIGH PERIOD or decay START END TAU",
    )
  }
}

fn sine(middle: F64, amplitude: F64, period: Duration, bounds: Bounds) -> Waveform {
  if amplitude <= 0.0 { fail Mistake { reason: "AMPLITUDE has to be above 0" } }
  if is_sum_above(middle, amplitude, bounds.high) or is_sum_above(-middle, amplitude, -bounds.low) {
    fail Mistake { reason: "the whole wave has to stay within {bounds.low} to {bounds.high}" }
  }

  :sine(middle, amplitude, period)
}

// It adds them as the decimals that were written, since in floats 100.1 - 300.1 is below -200.
fn is_sum_above(one: F64, other: F64, limit: F64) -> Bool {
  exact(one).add(exact(other)).compare(exact(limit)) > 0
}

// In units of 1e-400, which is finer than any float's last digit.
fn exact(value: F64) -> Integer {
  (digits, power) = value.decimal_digits() else panic("a number isn't finite")
  Integer.from_int(10).pow(power + 400).mul_int(digits)
}

fn square(low: F64, high: F64, period: Duration) -> Waveform {
  if low >= high { fail Mistake { reason: "LOW has to be below HIGH" } }
  :square(low, high, period)
}

fn set_option(edit wiring: Wiring, option: Str) {
  match option.cut('=') {
    ("hum", some(text)) => wiring.hum = number("hum", text, hum_bounds)
    ("source", some(text)) => {
      :voltage(volts, _) = wiring.source else fail Mistake { reason: "source is only for volts" }
      wiring.source = :voltage(volts, number("source", text, source_bounds))
    }
    ("label", some(text)) => wiring.label = parse_label(text)
    else => fail unexpected(option, `hum=N, source=N or label="..."`)
  }
}

fn parse_label(text: Str) -> Text {
  label = text.strip_prefix("\"")?.strip_suffix("\"")
    else fail Mistake { reason: "a label has to be in double quotes" }
  if label.size > max_label_size or not label.bytes.all(c => c is ' '..='~' and c != '"') {
    fail Mistake {
      reason: "a label is up to {max_label_size} printable ASCII characters, with no \"",
    }
  }

  label
}

fn number(name: Str, word: Str, bounds: Bounds) -> F64 {
  if word.to_float() is some(value) and bounds.low <= value <= bounds.high { return value }
  fail unexpected(word, "a number from {bounds.low} to {bounds.high} for {name}")
}

fn seconds(name: Str, word: Str) -> Duration {
  Duration.from_float_seconds(number(name, word, seconds_bounds))
    else panic("a time within its limits is too long")
}

fn unexpected(found: Str, expected: Str) -> Mistake {
  Mistake { reason: "expected {expected}, but found {quoted_line(found)}" }
}

// Numbers have all the digits that they need to be read back exactly.
pub fn text(channel: Channel, wiring: Wiring) -> Text {
  var line = "{channel.number} {source_text(wiring.source)}"
  if wiring.hum > 0.0 { line.add(" hum={wiring.hum}") }
  if wiring.source is :voltage(_, ohms) and ohms > 0.0 { line.add(" source={ohms}") }
  if not wiring.label.is_empty() { line.add(" label=\"{wiring.label}\"") }
  line
}

fn source_text(source: Source) -> Text {
  match source {
    :voltage(wave, _) => "volts {signal_text(wave)}"
    :resistor(wave) => "ohms {signal_text(wave)}"
    :probe(:thermocouple, wave) => "tc {signal_text(wave)}"
    :probe(:rtd, wave) => "rtd {signal_text(wave)}"
    :probe(:thermistor, wave) => "thermistor {signal_text(wave)}"
    :open => "open"
  }
}

fn signal_text(wave: Waveform) -> Text {
  match wave {
    :steady(value) => "steady {value}"
    :sine(middle, amplitude, period) => "sine {middle} {amplitude} {period.float_seconds()}"
    :square(low, high, period) => "square {low} {high} {period.float_seconds()}"
    :decay(start, end, tau) => "decay {start} {end} {tau.float_seconds()}"
  }
}
