const seconds = Limits { low: 0.0, high: 10.0, preset: 1.0, unit: "S" }
const ohms = Limits { low: 0.0, high: 1e8, preset: 1.0, unit: "OHM" }

test "a number may have a unit, or be a keyword" {
  expect number(each("0.02", "+2E-2", "20ms", "20 MS", "20000us", ".02s"), seconds) == 0.02
  expect number("1 MOhm", ohms) == 1e6 and number("4.7kohm", ohms) == 4700.0
  expect number("min", seconds) == 0.0 and number("Maximum", seconds) == 10.0
  expect number("DEF", seconds) == 1.0
}

test "a bad number says what's wrong with it" {
  expect number(each("-1", "10.001", "1ks", "1e308ks"), seconds) fails :out_of_range
  expect number(each("1V", "1m", "1 xs", "1é"), seconds) fails :invalid_suffix
  expect number(each("nan", "inf", "1..2", "1 2", "é1"), seconds) fails :wrong_data_type
  expect number("", seconds) fails :missing_parameter
  expect integer("1s", 0, 9) fails :invalid_suffix
}

test boolean {
  "on"  => true
  "1"   => true
  "Off" => false
  "0"   => false
}

test number_text {
  0.0         => "+0.00000000E+00"
  -0.00125    => "-1.25000000E-03"
  1234.567896 => "+1.23456790E+03"
  9.999999999 => "+1.00000000E+01"
  9.9e37      => "+9.90000000E+37"
}

test "a written number reads back to nine digits" (digits: Int, power: i8) {
  value = F64.from_decimal(digits, power)
  read_back = number_text(value).to_float() else panic("not a number")
  expect (read_back - value).abs() <= value.abs() * 5.1e-9
}
