// What can be wired to the scanner, and what each thing shows the meter.
import ./channels { Channel }
import ./probes { Probe }
import ./waveforms { Extremes, Waveform, Window }

pub type Source =
  | voltage(volts: Waveform, ohms: F64)
  | resistor(ohms: Waveform)
  | probe(Probe, celsius: Waveform)
  | open

// What's on one channel. `hum` is the peak voltage that it picks up from the power line.
pub data Wiring { source: Source, hum: F64 = 0.0, label: Text = "" }

// A channel with nothing on it.
pub const unwired = Wiring { source: :open, hum: 0.05, label: "nothing" }

// What's on each channel.
pub data Bench { wirings: List<Wiring> } where wirings.size == Channel.all.size

pub fn Bench.wiring(self, channel: Channel) -> edit Wiring { @wirings[Int(channel)] }

// The external trigger is connected to this channel, on any bench.
const trigger_channel = Channel.ch110

// The time between the rising edges that the external trigger follows, or none if there are none.
pub fn Bench.edge_period(self) -> Duration? {
  if @wiring(trigger_channel).source is :voltage(:square(_, _, period), _) { period } else { none }
}

pub fn Bench.has_edges(self) -> Bool { @edge_period() is not none }

// Whether it stays exactly the same, apart from its hum.
pub spec fn Source.is_constant(self) -> Bool {
  self is :voltage(:steady(_), _) | :resistor(:steady(_)) | :probe(_, :steady(_)) | :open
}

// The quantity that it follows, in volts, ohms or degrees.
pub fn Source.wave(self) -> Waveform {
  match self {
    :voltage(wave, _) | :resistor(wave) | :probe(_, wave) => wave
    :open => :steady(0.0)
  }
}

pub const leakage_ohms = 1e10  // The insulation across an open circuit.
const thermocouple_ohms = 10.0

// Its voltage while its wave is at `value`.
pub fn Source.volts(self, value: F64) -> F64 {
  match self {
    :voltage(_, _) => value
    :probe(:thermocouple, _) => Probe.thermocouple.signal(value)
    :probe(_, _) | :resistor(_) | :open => 0.0
  }
}

// Its own resistance, without its leads, while its wave is at `value`.
pub fn Source.ohms(self, value: F64) -> F64 {
  match self {
    :voltage(_, ohms) => ohms
    :resistor(_) => value
    :probe(:thermocouple, _) => thermocouple_ohms
    :probe(probe, _) => probe.signal(value)
    :open => leakage_ohms
  }
}

// The mean of that resistance, which only sizes its hum.
pub fn Source.mean_ohms(self, window: Window) -> F64 {
  match self {
    :voltage(_, ohms) => ohms
    :resistor(ohms) => ohms.mean(window)
    :probe(:thermocouple, _) => thermocouple_ohms
    :probe(probe, celsius) => celsius.mean_through(window, degrees => probe.signal(degrees))
    :open => leakage_ohms
  }
}

// Whether it's this kind of probe, and gets too hot or too cold for it.
pub fn Source.leaves_span(self, probe: Probe, window: Window) -> Bool {
  :probe(own, celsius) = self else return false
  Extremes { low, high } = celsius.extremes(window)
  own == probe and (low < probe.coldest or high > probe.hottest)
}
