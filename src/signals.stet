// What a source puts on the meter's input, in volts or ohms, for the function that's measuring it.
// The input takes time to follow this signal, so none of these is a reading.
import ./bench { Source, Wiring, leakage_ohms }
import ./setup { Function }
import ./waveforms { Extremes, Window }

const lead_ohms = 0.8
const test_volts = 1.0  // What the meter puts across a resistance, for the hum to compete with.
const open_check_amps = 1e-8  // It drives a broken thermocouple off the scale.

// The signal while the source's wave is at `value`.
pub fn at(source: Source, function: Function, value: F64) -> F64 {
  match function.ladder() {
    :volts => source.volts(value)
    :thermocouple => source.volts(value) + open_check_amps * source.ohms(value)
    :ohms => measured_ohms(source, function, source.ohms(value))
  }
}

fn measured_ohms(source: Source, function: Function, own_ohms: F64) -> F64 {
  if source is :voltage(_, _) { return leakage_ohms }  // A live source overpowers the test current.
  is_two_wire = function is :resistance | :temperature(:thermistor)
  if is_two_wire { own_ohms + lead_ohms } else { own_ohms }
}

// A signal only rises, or only falls, as its wave rises. So it has its extremes when the wave does.
pub fn extremes(source: Source, function: Function, window: Window) -> Extremes {
  Extremes { low, high } = source.wave().extremes(window)
  at_low = at(source, function, low)
  Extremes.between(at_low, if low == high { at_low } else { at(source, function, high) })
}

// A resistance's hum is a share of its mean over the window.
pub fn hum_amplitude(wiring: Wiring, function: Function, window: Window) -> F64 {
  if function.ladder() is not :ohms { return wiring.hum }
  measured_ohms(wiring.source, function, wiring.source.mean_ohms(window)) * wiring.hum / test_volts
}
