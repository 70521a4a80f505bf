// The analog side of the meter, where settling, hum and noise get into a reading.
import random
import ./bench { Source, Wiring }
import ./ranging { Level, Range }
import ./settling { Drive, Response }
import ./setup { Delay, Function, Mains, Setup }
import ./signals
import ./waveforms { Extremes, Window }

const amplifier_lag = 200e-6  // Its time constant, in seconds.
const wiring_farads = 1e-9
const assumed_source_ohms = 10e3
const noise_at_one_cycle = 3e-6  // A standard deviation, as a share of full scale.
const counts_at_full_scale = 1e7

pub type Value = number(F64) | overload

// The signal's peak with its hum, which decides ranges and overloads. It leaves out the charge from
// the previous channel, or a hurried scan would send the range up and down on every pass.
pub fn level(wiring: Wiring, function: Function, window: Window) -> Level {
  Extremes { low, high } = signals.extremes(wiring.source, function, window)
  ranging.level_of(max(low.abs(), high.abs()) + signals.hum_amplitude(wiring, function, window))
}

// `level` is too long for the prover to look inside unasked.
pub proof fn constant_source_has_one_level(wiring: Wiring, function: Function) {
  claim every one: Window {
    every other: Window {
      if wiring.source.is_constant()
          and level(wiring, function, one) returns first
          and level(wiring, function, other) returns second {
        first == second
      }
    }
  } by {
    prove identical(wiring.source.wave().extremes(one), wiring.source.wave().extremes(other))
    prove identical(wiring.source.mean_ohms(one), wiring.source.mean_ohms(other))
    unfold level
  }
}

fn time_constant(source_ohms: F64) -> F64 { amplifier_lag + source_ohms * wiring_farads }

// The automatic delay lets a step die away to under a millionth. The meter can't know a voltage
// source's resistance, so it assumes a low one.
pub fn settling_delay(setup: Setup) -> Delay {
  if setup.delay is some(delay) { return delay }
  ohms = if setup.function.ladder() is :ohms {
    ranging.amount_of(ranging.ceiling(setup.ranger.range))
  } else {
    assumed_source_ohms
  }

  wait = Duration.from_float_seconds(15.0 * time_constant(ohms)) else panic("a range is too high")
  wait.round_up(1ms)
}

pub type Converter {
  pub readonly mains: Mains,
  noise: random.Rng,
  charge: F64 = 0.0,  // What the input held at `charged_at`.
  clamps: F64 = 0.0,  // The most that its range allowed then.
  is_charge_in_ohms: Bool = false,
  charged_at: Duration = 0s,
}

pub fn Converter.new(mains: Mains, seed: Int) -> Converter {
  Converter { mains, noise: random.new(seed) }
}

pub fn Converter.discharge(edit self) { @charge = 0.0 }

// Takes one reading of a channel whose relay has been closed since `connected_at`.
pub fn Converter.convert(
  edit self,
  wiring: Wiring,
  setup: Setup,
  connected_at: Duration,
  window: Window,
) -> Value {
  // An out-of-range signal is always an overload, and a voltage or resistance in range never is.
  spec is_out_of_range =
    ranging.is_overload(setup.ranger.range, level(wiring, setup.function, window))
  claim if is_out_of_range { result is :overload }
  claim if not is_out_of_range and setup.function is not :temperature(_) { result is :number(_) }

  range = setup.ranger.range
  input = @average_input(wiring, setup, connected_at, window)
  measured = @digitize(input, range, setup.cycles)
  if ranging.is_overload(range, level(wiring, setup.function, window)) { return :overload }
  :temperature(probe) = setup.function else return :number(measured)

  // Averaging, leftover charge and the leads mustn't pull a probe that goes beyond its span back to
  // a plausible temperature.
  if wiring.source.leaves_span(probe, window) { return :overload }
  Extremes { low, high } = signals.extremes(wiring.source, setup.function, window)
  if probe.celsius(low) is none or probe.celsius(high) is none { return :overload }
  :number(probe.celsius(measured) else return :overload)
}

// The mean of the input over a window, with the hum that reaches it.
fn Converter.average_input(
  edit self,
  wiring: Wiring,
  setup: Setup,
  connected_at: Duration,
  window: Window,
) -> F64 {
  hum = signals.hum_amplitude(wiring, setup.function, window)
    * waveforms.mean_of_sine(window, line_period(@mains))

  waiting = @follow(wiring, setup, connected_at, window.start)
  charge = @charge
  converting = @follow(wiring, setup, connected_at, window.end())

  // The hum fades in as the charge from the last conversion fades out.
  seconds = window.length.float_seconds()
  converting.area(charge) / seconds + hum * (1.0 - waiting.kept * converting.kept_area / seconds)
}

// Brings the charge up to `time`, on a channel whose relay has been closed since `connected_at`.
pub fn Converter.follow(
  edit self,
  wiring: Wiring,
  setup: Setup,
  connected_at: Duration,
  time: Duration,
) -> Response {
  is_in_ohms = setup.function.ladder() is :ohms
  if is_in_ohms != @is_charge_in_ohms { (@charge, @clamps) = (0.0, 0.0) }

  // The range may have changed at any time since the charge was last known, and most likely only
  // just now. So a lower one doesn't drain what a relay that stayed closed held meanwhile.
  clamps = ranging.amount_of(ranging.ceiling(setup.ranger.range))
  limit = if connected_at <= @charged_at { max(clamps, @clamps) } else { clamps }

  from = max(connected_at, @charged_at)
  response = settling.response(wiring.source.wave(), from, time, limit, value => {
    drive(wiring.source, setup.function, value)
  })

  @charge = response.end(@charge.clamp(-limit, limit)).clamp(-clamps, clamps)
  @clamps = clamps
  @is_charge_in_ohms = is_in_ohms
  @charged_at = time
  response
}

fn drive(source: Source, function: Function, value: F64) -> Drive {
  Drive { target: signals.at(source, function, value), lag: time_constant(source.ohms(value)) }
}

// The line runs 0.02% slow, as a real one may, so whole cycles reject hum well but not perfectly.
fn line_period(mains: Mains) -> Duration { 1_000_200us / mains }

fn Converter.digitize(edit self, input: F64, range: Range, cycles: F64) -> F64 {
  full_scale = ranging.span(range)
  share = input / full_scale + @noise.normal() * noise_at_one_cycle / cycles.sqrt()
  (share * counts_at_full_scale).round() / counts_at_full_scale * full_scale
}
