// Reads a command's parameters, and writes the values in an answer.
import ./faults { Fault }
import ./syntax

pub fn expect_none(parameters: [Text]) {
  if not parameters.is_empty() { fail Fault.parameter_not_allowed }
}

pub fn only(parameters: [Text]) -> Text {
  if parameters.size > 1 { fail Fault.parameter_not_allowed }
  parameters.first() else fail Fault.missing_parameter
}

// Whether `text` is the short or long form of a keyword such as `MINimum`.
pub fn is_keyword(text: Str, keyword: Str) -> Bool {
  text.equals_no_case_ascii(keyword) or text.equals_no_case_ascii(syntax.short_form(keyword))
}

pub fn boolean(text: Str) -> Bool {
  match text.upper_ascii() {
    "ON" | "1" => true
    "OFF" | "0" => false
    else => fail Fault.illegal_value
  }
}

pub fn quoted(text: Str) -> Str {
  for quote in ["\"", "'"] {
    if text.strip_prefix(quote)?.strip_suffix(quote) is some(inside) { return inside }
  }

  fail Fault.wrong_data_type
}

// What a numeric setting accepts. `unit` is its suffix in capitals, if it has one.
pub data Limits { low: F64, high: F64, preset: F64, unit: Text = "" }

// Reads a number such as `1e-3`, `20 ms` or `MAX`.
pub fn number(text: Str, limits: Limits) -> F64 {
  if text.is_empty() { fail Fault.missing_parameter }
  if is_keyword(text, "MINimum") { return limits.low }
  if is_keyword(text, "MAXimum") { return limits.high }
  if is_keyword(text, "DEFault") { return limits.preset }

  last_digit =
    text.bytes.find_last_where(c => c.is_digit() or c == '.') else fail Fault.wrong_data_type
  written = text[..last_digit + 1].parse_float() catch reason {
    match reason {
      :malformed => fail Fault.wrong_data_type
      :too_large => F64.infinity()  // Whatever its sign, it's beyond every limit.
    }
  }

  power = suffix_power(text[last_digit + 1..].trim().upper_ascii(), limits.unit)
  value = if power < 0 { written / F64(10).powi(-power) } else { written * F64(10).powi(power) }
  if not (limits.low <= value <= limits.high) { fail Fault.out_of_range }
  value
}

fn suffix_power(suffix: Str, unit: Str) -> Int {
  if suffix.is_empty() { return 0 }
  if unit.is_empty() { fail Fault.invalid_suffix }
  prefix = suffix.strip_suffix(unit) else fail Fault.invalid_suffix
  match prefix {
    "U" => -6
    "M" => if unit == "OHM" { 6 } else { -3 }  // SCPI ignores case, and makes MOHM a megohm.
    "" => 0
    "K" => 3
    else => fail Fault.invalid_suffix
  }
}

// A fraction is rounded, as IEEE 488.2 asks. The default is `low`.
pub fn integer(text: Str, low: Int, high: Int) -> Int {
  value = number(text, Limits { low: F64(low), high: F64(high), preset: F64(low) })
  value.round().to_int(low, high) else panic("a number within its limits was rounded out of them")
}

// Reads a time in seconds, to the nearest microsecond.
pub fn duration(text: Str, low: Duration, high: Duration, preset: Duration) -> Duration {
  limits = Limits {
    low: low.float_seconds(),
    high: high.float_seconds(),
    preset: preset.float_seconds(),
    unit: "S",
  }

  Duration.from_float_seconds(number(text, limits))
    else panic("a time within its limits is too long")
}

pub fn duration_text(time: Duration) -> Text { number_text(time.float_seconds()) }

pub fn boolean_text(is_on: Bool) -> Text {
  if is_on { "1" } else { "0" }
}

const significant_digits = 9

// Writes a finite number as meters do, such as `+1.23456789E-03`.
pub fn number_text(value: F64) -> Text {
  (shortest, power) = value.decimal_digits() else panic("a number isn't finite")
  size = "{shortest.abs()}".size
  rounded = if size <= significant_digits {
    shortest.abs() * 10.pow(significant_digits - size)
  } else {
    step = 10.pow(size - significant_digits)
    (shortest.abs() + step / 2) / step
  }

  digits = rounded.zero_pad(significant_digits)  // Rounding up may have added one.
  exponent = power + size - 1 + digits.size - significant_digits
  mantissa = "{digits[..1]}.{digits[1..significant_digits]}"
  "{sign(shortest)}{mantissa}E{sign(exponent)}{exponent.abs().zero_pad(2)}"
}

fn sign(n: Int) -> Str {
  if n < 0 { "-" } else { "+" }
}
