// A slow, plain model of the bench and the meter's input, for tests to compare readings with. It
// finds a peak by sampling the signal every millisecond, and a reading by moving the input's charge
// in small steps, of 2 µs unless a test asks for longer ones. It shares only the wiring and the
// probes' curves with the meter, and has to stay that way, or one slip would change both.
import math { tau }
import ./bench { Wiring }
import ./helpers { Script }
import ./probes { Probe }
import ./waveforms { Waveform }

fn value_at(wave: Waveform, time: Duration) -> F64 {
  match wave {
    :steady(value) => value
    :sine(middle, amplitude, period) =>
      middle + amplitude * (tau * time.float_seconds() / period.float_seconds()).sin()
    :square(low, high, period) => if time.micros() % period.micros() < period.micros() / 2 {
      high
    } else {
      low
    }
    :decay(start, end, time_constant) =>
      end + (start - end) * (-time.float_seconds() / time_constant.float_seconds()).exp()
  }
}

fn volts_at(wiring: Wiring, time: Duration) -> F64 {
  match wiring.source {
    :voltage(wave, _) => value_at(wave, time)
    :probe(:thermocouple, wave) => Probe.thermocouple.signal(value_at(wave, time))
    :probe(_, _) | :resistor(_) | :open => 0.0
  }
}

fn ohms_at(wiring: Wiring, time: Duration) -> F64 {
  match wiring.source {
    :voltage(_, ohms) => ohms
    :resistor(wave) => value_at(wave, time)
    :probe(:thermocouple, _) => 10.0
    :probe(probe, wave) => probe.signal(value_at(wave, time))
    :open => 1e10
  }
}

// How the meter is measuring.
pub table Input | is_ohms: Bool {
  volts         | false
  thermocouple  | false
  two_wire      | true
  four_wire     | true
}

pub fn input_at(wiring: Wiring, input: Input, time: Duration) -> F64 {
  if input.is_ohms and wiring.source is :voltage(_, _) { return 1e10 }
  match input {
    :volts => volts_at(wiring, time)
    :thermocouple => volts_at(wiring, time) + 1e-8 * ohms_at(wiring, time)
    :two_wire => ohms_at(wiring, time) + 0.8
    :four_wire => ohms_at(wiring, time)
  }
}

// `hum` is an amplitude, and `peak` includes it.
pub data Signal { mean: F64, hum: F64, peak: F64 }

// From one sample in the middle of each millisecond.
pub fn sampled(wiring: Wiring, input: Input, start: Duration, length: Duration) -> Signal {
  samples = List.filled_by(length.ms(), ms => input_at(wiring, input, start + 1ms * ms + 500us))
  mean = samples.sum() / F64(samples.size)
  hum = if input.is_ohms { mean * wiring.hum } else { wiring.hum }
  largest = samples.map(sample => sample.abs()).max() else panic("no samples")
  Signal { mean, hum, peak: largest + hum }
}

// What the input holds at a moment.
pub data ModelCharge { amount: F64 = 0.0, at: Duration }

// Moves toward the signal in small steps, and never beyond 120% of the range. Returns its mean.
pub fn ModelCharge.follow(
  edit self,
  wiring: Wiring,
  input: Input,
  range: F64,
  until: Duration,
  step: Duration = 2us,
) -> F64 {
  length = until - @at
  var area = 0.0
  @amount = @amount.clamp(-1.2 * range, 1.2 * range)
  while @at < until {
    middle = @at + step / 2
    gap = input_at(wiring, input, middle) - @amount
    lags = step.float_seconds() / (200e-6 + 1e-9 * ohms_at(wiring, middle))
    share = -(-lags).expm1()
    area += (@amount + gap * (1.0 - share / lags)) * step.float_seconds()
    @amount = (@amount + gap * share).clamp(-1.2 * range, 1.2 * range)
    @at += step
  }

  area / length.float_seconds()
}

pub data Taken { value: F64, range: F64, start: Duration }

// Takes a reading of a configured channel, once it has had a second to settle.
pub fn read_settled(edit script: Script) -> Taken {
  asked_at = script.meter.now
  [value, range, seconds] = script.numbers("ROUT:CHAN:DEL 1;:FORM:ELEM READ,RANG,TIME;:READ?")
    else panic("a reading has the wrong fields")
  expect script.errors() == []
  Taken {
    value,
    range,
    start: asked_at + (Duration.from_float_seconds(seconds) else panic("no time")),
  }
}

// The input's mean during that reading, having started from zero as its relay closed.
pub fn input_mean(script: Script, input: Input, taken: Taken, step: Duration) -> F64 {
  contact = script.meter.relays.contacts.last() else panic("no relay has closed")
  wiring = script.meter.bench.wiring(contact.channel)
  var charge = ModelCharge { at: contact.closed_at }
  _ = charge.follow(wiring, input, taken.range, taken.start, step)
  charge.follow(wiring, input, taken.range, script.meter.now, step)
}
