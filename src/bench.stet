// The made-up things that are wired to the scanner, and what each shows the meter.
import ./probes { Probe }
import ./waveforms { Summary, Waveform, Window }

pub type Source =
  | voltage(volts: Waveform, ohms: F64)
  | resistor(ohms: Waveform)
  | probe(Probe, celsius: Waveform)
  | open

// What's on one channel. `hum` is the peak voltage that it picks up from the power line.
pub data Wiring { source: Source, hum: F64 = 0.0, label: Text = "" }

// Each channel is named for what our own bench has on it.
pub table Channel | number: Int | our_label: Str              | our_hum: F64 | our_source: Source {
  cell            | 101         | "alkaline cell"             | 1e-3         | :voltage(:steady(1.5624), 0.2)
  reference       | 102         | "10 V reference"            | 1e-4         | :voltage(:steady(10.0), 0.1)
  logic_supply    | 103         | "5 V supply"                | 0.05         | :voltage(:steady(5.02), 0.1)
  bridge          | 104         | "strain gauge bridge"       | 2e-4         | :voltage(:steady(2.5e-3), 350.0)
  negative_supply | 105         | "-12 V supply"              | 0.02         | :voltage(:steady(-12.1), 0.1)
  tube_supply     | 106         | "250 V supply"              | 1.5          | :voltage(:steady(250.0), 100.0)
  divider         | 107         | "voltage divider"           | 0.01         | :voltage(:steady(1.195), 5e3)
  electrode       | 108         | "pH electrode"              | 0.02         | :voltage(:steady(0.177), 1e7)
  sine_wave       | 109         | "sine generator"            | 1e-3         | :voltage(:sine(0.0, 5.0, 10s), 50.0)
  pulses          | 110         | "pulse generator"           | 1e-3         | :voltage(:square(0.05, 8.0, 2s), 50.0)
  shunt           | 201         | "0.1 ohm shunt"             | 1e-4         | :resistor(:steady(0.1))
  ohms_100        | 202         | "100 ohm resistor"          | 1e-4         | :resistor(:steady(99.87))
  ohms_1k1        | 203         | "1.1 kohm resistor"         | 1e-4         | :resistor(:steady(1103.0))
  ohms_4k7        | 204         | "4.7 kohm resistor"         | 2e-4         | :resistor(:steady(4687.0))
  ohms_47k        | 205         | "47 kohm resistor"          | 5e-4         | :resistor(:steady(47_210.0))
  ohms_1m         | 206         | "1 Mohm resistor"           | 5e-3         | :resistor(:steady(998_400.0))
  ohms_10m        | 207         | "10 Mohm resistor"          | 0.02         | :resistor(:steady(10.04e6))
  ohms_47m        | 208         | "47 Mohm resistor"          | 0.05         | :resistor(:steady(46.6e6))
  photocell       | 209         | "photoresistor"             | 5e-4         | :resistor(:sine(30e3, 25e3, 30s))
  unused          | 210         | "nothing"                   | 0.05         | :open
  room            | 301         | "thermocouple in the room"  | 2e-5         | :probe(:thermocouple, :steady(22.4))
  ice             | 302         | "thermocouple in ice water" | 2e-5         | :probe(:thermocouple, :steady(0.0))
  kettle          | 303         | "thermocouple in a kettle"  | 1e-4         | :probe(:thermocouple, :steady(99.6))
  furnace         | 304         | "thermocouple in a furnace" | 4e-4         | :probe(:thermocouple, :sine(650.0, 5.0, 1m))
  broken          | 305         | "broken thermocouple"       | 0.05         | :open
  bath            | 306         | "RTD in a water bath"       | 1e-4         | :probe(:rtd, :steady(37.0))
  freezer         | 307         | "RTD in a freezer"          | 1e-4         | :probe(:rtd, :sine(-18.0, 2.0, 10m))
  oven            | 308         | "RTD in an oven"            | 3e-4         | :probe(:rtd, :steady(180.0))
  heat_sink       | 309         | "thermistor on a heat sink" | 1e-3         | :probe(:thermistor, :steady(48.5))
  hot_plate       | 310         | "thermistor on a hot plate" | 1e-3         | :probe(:thermistor, :steady(160.0))
}

pub fn Channel.from_number(number: Int) -> Channel? {
  Channel.all.first_where(channel => channel.number == number)
}

fn Channel.our_wiring(self) -> Wiring {
  Wiring { source: @our_source, hum: @our_hum, label: @our_label }
}

// What's on each channel.
pub data Bench { wirings: List<Wiring> } where wirings.size == Channel.all.size

pub const ours = Bench { wirings: Channel.all.map(channel => channel.our_wiring()) }

pub fn Bench.wiring(self, channel: Channel) -> edit Wiring { @wirings[Int(channel)] }

// The time between the rising edges that the external trigger follows, or none if there are none.
pub fn Bench.edge_period(self) -> Duration? {
  if @wiring(:pulses).source is :voltage(:square(_, _, period), _) { period } else { none }
}

// Whether it stays exactly the same, apart from its hum.
pub spec fn Source.is_constant(self) -> Bool {
  self is :voltage(:steady(_), _) | :resistor(:steady(_)) | :probe(_, :steady(_)) | :open
}

// The quantity that it follows, in volts, ohms or degrees.
pub fn Source.wave(self) -> Waveform {
  match self {
    :voltage(wave, _) | :resistor(wave) | :probe(_, wave) => wave
    :open => :steady(0.0)
  }
}

// The same source, if its wave stayed at one value.
pub fn Source.held_at(self, value: F64) -> Source {
  match self {
    :voltage(_, ohms) => :voltage(:steady(value), ohms)
    :resistor(_) => :resistor(:steady(value))
    :probe(probe, _) => :probe(probe, :steady(value))
    :open => :open
  }
}

const leakage_ohms = 1e10  // The insulation across an open circuit.
const thermocouple_ohms = 10.0

pub fn Source.volts(self, window: Window) -> Summary {
  match self {
    :voltage(volts, _) => volts.over(window)
    :probe(:thermocouple, celsius) => probe_signal(:thermocouple, celsius, window)
    :probe(_, _) | :resistor(_) | :open => Summary.constant(0.0)
  }
}

// The source's own resistance, without its leads.
pub fn Source.ohms(self, window: Window) -> Summary {
  match self {
    :voltage(_, ohms) => Summary.constant(ohms)
    :resistor(ohms) => ohms.over(window)
    :probe(:thermocouple, _) => Summary.constant(thermocouple_ohms)
    :probe(probe, celsius) => probe_signal(probe, celsius, window)
    :open => Summary.constant(leakage_ohms)
  }
}

// Whether it's this kind of probe, and gets too hot or too cold for it.
pub fn Source.leaves_span(self, probe: Probe, window: Window) -> Bool {
  :probe(own, celsius) = self else return false
  Summary { low, high, .. } = celsius.over(window)
  own == probe and (low < probe.coldest or high > probe.hottest)
}

fn probe_signal(probe: Probe, celsius: Waveform, window: Window) -> Summary {
  claim if celsius is :steady(degrees) {
    identical(result, Summary.constant(probe.signal(degrees)))
  }

  if celsius is :steady(degrees) { return Summary.constant(probe.signal(degrees)) }
  summary = celsius.over(window)
  cold = probe.signal(summary.low)
  hot = probe.signal(summary.high)

  // A thermocouple's curve is a straight line.
  mean = if probe is :thermocouple {
    probe.signal(summary.mean)
  } else {
    celsius.mean_through(window, degrees => probe.signal(degrees))
  }

  Summary { mean, low: min(cold, hot), high: max(cold, hot) }
}
