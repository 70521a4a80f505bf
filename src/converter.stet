// The analog side of the meter, where settling, hum and noise get into a reading.
import random
import ./bench { Wiring }
import ./charge { Charge }
import ./ranging { Level, Range }
import ./setup { Delay, Function, Mains, Setup }
import ./signals
import ./waveforms { Extremes, Window }

const assumed_source_ohms = 10e3
const noise_at_one_cycle = 3e-6  // A standard deviation, as a share of full scale.
const counts_at_full_scale = 1e7

pub type Value = number(F64) | overload

// The signal's peak with its hum, which decides ranges and overloads. It leaves out the charge from
// the previous channel, or a hurried scan would send the range up and down on every pass.
pub fn level(wiring: Wiring, function: Function, window: Window) -> Level {
  peak(
    signals.extremes(wiring.source, function, window),
    signals.hum_amplitude(wiring, function, window),
  )
}

fn peak(extremes: Extremes, hum_amplitude: F64) -> Level {
  ranging.level_of(max(extremes.low.abs(), extremes.high.abs()) + hum_amplitude)
}

// `level` is too long for the prover to look inside unasked.
pub proof fn constant_source_has_one_level(wiring: Wiring, function: Function) {
  claim every one: Window {
    every other: Window {
      if wiring.source.is_constant()
          and level(wiring, function, one) returns first
          and level(wiring, function, other) returns second {
        first == second
      }
    }
  } by {
    unfold level
  }
}

// The automatic delay lets a step die away to under a millionth. The meter can't know a voltage
// source's resistance, so it assumes a low one.
pub fn settling_delay(setup: Setup) -> Delay {
  if setup.delay is some(delay) { return delay }
  ohms = if setup.function.ladder() is :ohms {
    ranging.amount_of(ranging.limit(setup.ranger.range))
  } else {
    assumed_source_ohms
  }

  wait =
    Duration.from_float_seconds(15.0 * charge.time_constant(ohms)) else panic("a range is too high")
  wait.round_up(1ms)
}

pub type Converter { pub readonly mains: Mains, pub charge: Charge = Charge(), noise: random.Rng }

pub fn Converter.new(mains: Mains, seed: Int) -> Converter {
  Converter { mains, noise: random.new(seed) }
}

// Takes one reading of a channel whose relay has been closed since `connected_at`.
pub fn Converter.convert(
  edit self,
  wiring: Wiring,
  setup: Setup,
  connected_at: Duration,
  window: Window,
) -> Value {
  // An out-of-range signal is always an overload, and a voltage or resistance in range never is.
  spec is_out_of_range =
    ranging.is_overload(setup.ranger.range, level(wiring, setup.function, window))
  claim if is_out_of_range { result is :overload }
  claim if not is_out_of_range and setup.function is not :temperature(_) { result is :number(_) }

  range = setup.ranger.range
  extremes = signals.extremes(wiring.source, setup.function, window)
  hum_amplitude = signals.hum_amplitude(wiring, setup.function, window)
  input = @charge.average(wiring.source, setup, connected_at, window)
  hum = hum_amplitude * waveforms.mean_of_sine(window, line_period(@mains))

  // The hum fades in as the charge from the last conversion fades out.
  measured = @digitize(input.mean + hum * (1.0 - input.leftover_share), range, setup.cycles)
  if ranging.is_overload(range, peak(extremes, hum_amplitude)) { return :overload }
  :temperature(probe) = setup.function else return :number(measured)

  // Averaging, leftover charge and the leads mustn't pull a probe that goes beyond its span back to
  // a plausible temperature.
  if wiring.source.leaves_span(probe, window) { return :overload }
  if probe.celsius(extremes.low) is none or probe.celsius(extremes.high) is none {
    return :overload
  }

  :number(probe.celsius(measured) else return :overload)
}

// The line runs 0.02% slow, as a real one may, so whole cycles reject hum well but not perfectly.
fn line_period(mains: Mains) -> Duration { 1_000_200us / mains }

fn Converter.digitize(edit self, input: F64, range: Range, cycles: F64) -> F64 {
  full_scale = ranging.span(range)
  share = input / full_scale + @noise.normal() * noise_at_one_cycle / cycles.sqrt()
  (share * counts_at_full_scale).round() / counts_at_full_scale * full_scale
}
