// Temperature probes: the signal that each gives, and the temperature that a signal means.

pub table Probe | keyword: Str | coldest: F64 | hottest: F64 {
  thermocouple  | "TCouple"    | -50.0        | 1200.0
  rtd           | "RTD"        | -200.0       | 850.0
  thermistor    | "THERmistor" | -40.0        | 125.0
}

// A type K thermocouple, taken as linear, against the meter's terminals.
const volts_per_degree = 41e-6
const terminal_celsius = 23.0

// A Pt100, by the two main terms of the Callendar-Van Dusen equation.
const rtd_ohms = 100.0
const rtd_a = 3.9083e-3
const rtd_b = -5.775e-7

// A 10 kilohm thermistor, by the beta equation.
const thermistor_ohms = 10_000.0
const thermistor_beta = 3950.0
const thermistor_kelvin = 298.15
const freezing_kelvin = 273.15

// Volts for a thermocouple, and ohms for the others.
pub fn Probe.signal(self, celsius: F64) -> F64 {
  match self {
    :thermocouple => volts_per_degree * (celsius - terminal_celsius)
    :rtd => rtd_ohms * (1.0 + rtd_a * celsius + rtd_b * celsius * celsius)
    :thermistor => {
      coldness = 1.0 / (celsius + freezing_kelvin) - 1.0 / thermistor_kelvin
      thermistor_ohms * (thermistor_beta * coldness).exp()
    }
  }
}

// Returns none for a signal that's outside the probe's span.
pub fn Probe.celsius(self, signal: F64) -> F64? {
  cold = @signal(@coldest)
  hot = @signal(@hottest)
  if not (min(cold, hot) <= signal <= max(cold, hot)) { return none }

  match self {
    :thermocouple => terminal_celsius + signal / volts_per_degree
    :rtd =>
      ((rtd_a * rtd_a - 4.0 * rtd_b * (1.0 - signal / rtd_ohms)).sqrt() - rtd_a) / (2.0 * rtd_b)
    :thermistor => {
      coldness = (signal / thermistor_ohms).ln() / thermistor_beta
      1.0 / (coldness + 1.0 / thermistor_kelvin) - freezing_kelvin
    }
  }
}
