// What can be wired to the scanner, and what each thing shows the meter.
import ./channels { Channel }
import ./probes { Probe }
import ./waveforms { Summary, Waveform, Window }

pub type Source =
  | voltage(volts: Waveform, ohms: F64)
  | resistor(ohms: Waveform)
  | probe(Probe, celsius: Waveform)
  | open

// What's on one channel. `hum` is the peak voltage that it picks up from the power line.
pub data Wiring { source: Source, hum: F64 = 0.0, label: Text = "" }

// A channel with nothing on it.
pub const unwired = Wiring { source: :open, hum: 0.05, label: "nothing" }

// What's on each channel.
pub data Bench { wirings: List<Wiring> } where wirings.size == Channel.all.size

pub fn Bench.wiring(self, channel: Channel) -> edit Wiring { @wirings[Int(channel)] }

// The external trigger is connected to this channel, on any bench.
const trigger_channel = Channel.ch110

// The time between the rising edges that the external trigger follows, or none if there are none.
pub fn Bench.edge_period(self) -> Duration? {
  if @wiring(trigger_channel).source is :voltage(:square(_, _, period), _) { period } else { none }
}

// Whether it stays exactly the same, apart from its hum.
pub spec fn Source.is_constant(self) -> Bool {
  self is :voltage(:steady(_), _) | :resistor(:steady(_)) | :probe(_, :steady(_)) | :open
}

// The quantity that it follows, in volts, ohms or degrees.
pub fn Source.wave(self) -> Waveform {
  match self {
    :voltage(wave, _) | :resistor(wave) | :probe(_, wave) => wave
    :open => :steady(0.0)
  }
}

// The same source, if its wave stayed at one value.
pub fn Source.held_at(self, value: F64) -> Source {
  match self {
    :voltage(_, ohms) => :voltage(:steady(value), ohms)
    :resistor(_) => :resistor(:steady(value))
    :probe(probe, _) => :probe(probe, :steady(value))
    :open => :open
  }
}

const leakage_ohms = 1e10  // The insulation across an open circuit.
const thermocouple_ohms = 10.0

pub fn Source.volts(self, window: Window) -> Summary {
  match self {
    :voltage(volts, _) => volts.over(window)
    :probe(:thermocouple, celsius) => probe_signal(:thermocouple, celsius, window)
    :probe(_, _) | :resistor(_) | :open => Summary.constant(0.0)
  }
}

// The source's own resistance, without its leads.
pub fn Source.ohms(self, window: Window) -> Summary {
  match self {
    :voltage(_, ohms) => Summary.constant(ohms)
    :resistor(ohms) => ohms.over(window)
    :probe(:thermocouple, _) => Summary.constant(thermocouple_ohms)
    :probe(probe, celsius) => probe_signal(probe, celsius, window)
    :open => Summary.constant(leakage_ohms)
  }
}

// Whether it's this kind of probe, and gets too hot or too cold for it.
pub fn Source.leaves_span(self, probe: Probe, window: Window) -> Bool {
  :probe(own, celsius) = self else return false
  Summary { low, high, .. } = celsius.over(window)
  own == probe and (low < probe.coldest or high > probe.hottest)
}

fn probe_signal(probe: Probe, celsius: Waveform, window: Window) -> Summary {
  claim if celsius is :steady(degrees) {
    identical(result, Summary.constant(probe.signal(degrees)))
  }

  if celsius is :steady(degrees) { return Summary.constant(probe.signal(degrees)) }
  summary = celsius.over(window)
  cold = probe.signal(summary.low)
  hot = probe.signal(summary.high)

  // A thermocouple's curve is a straight line.
  mean = if probe is :thermocouple {
    probe.signal(summary.mean)
  } else {
    celsius.mean_through(window, degrees => probe.signal(degrees))
  }

  Summary { mean, low: min(cold, hot), high: max(cold, hot) }
}
