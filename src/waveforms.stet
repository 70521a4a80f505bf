// How a quantity on the bench changes with time. Times count from the meter's power-on.
import math { pi, tau }

pub type Waveform =
  | steady(F64)
  | sine(middle: F64, amplitude: F64, period: Duration)
  | square(low: F64, high: F64, period: Duration)  // It's high for the first half of each period.
  | decay(start: F64, end: F64, time_constant: Duration)

// The stretch of time over which a conversion averages.
pub data Window { start: Duration, length: Duration } where length > 0s

pub fn Window.end(self) -> Duration { @start + @length }

// The least and the most that a quantity was during a window.
pub data Extremes { low: F64, high: F64 }

pub fn Extremes.between(one: F64, other: F64) -> Extremes {
  Extremes { low: min(one, other), high: max(one, other) }
}

pub fn Waveform.extremes(self, window: Window) -> Extremes {
  match self {
    :steady(value) => Extremes { low: value, high: value }
    :sine(middle, amplitude, period) => {
      (from, to) = cycles(window, period)
      ends = Extremes.between((tau * from).sin(), (tau * to).sin())
      Extremes {
        low: middle + amplitude * if passes(from, to, 0.75) { -1.0 } else { ends.low },
        high: middle + amplitude * if passes(from, to, 0.25) { 1.0 } else { ends.high },
      }
    }
    :square(low, high, period) => {
      share = share_high(window, period)
      Extremes {
        low: if share == 1.0 { high } else { low },
        high: if share == 0.0 { low } else { high },
      }
    }
    :decay(start, end, time_constant) => {
      (gap, length) = decay_during(window, start - end, time_constant)
      Extremes.between(end + gap, end + gap * (-length).exp())
    }
  }
}

// This isn't a reading, which comes from `settling.response`. The meter only takes a wave's mean,
// here or in `mean_through`, to size a resistance's hum.
pub fn Waveform.mean(self, window: Window) -> F64 {
  match self {
    :steady(value) => value
    :sine(middle, amplitude, period) => middle + amplitude * mean_of_sine(window, period)
    :square(low, high, period) => {
      share = share_high(window, period)
      if share == 1.0 { high } else { low + (high - low) * share }
    }
    :decay(start, end, time_constant) => {
      (gap, length) = decay_during(window, start - end, time_constant)
      end + gap * mean_of_decay(length)
    }
  }
}

// These are short enough for a thermistor's curve, as far as the highest range can read it.
const sine_step = 1.0 / 64.0    // In periods.
const first_decay_step = 0.002  // In time constants.

// The mean of a curve of the wave, which isn't the curve of its mean unless it's a straight line.
// It's worked out with care because hum counts toward a peak, and so can decide an overload.
pub fn Waveform.mean_through(self, window: Window, curve: fn(F64) -> F64) -> F64 {
  match self {
    :steady(value) => curve(value)
    :sine(middle, amplitude, period) =>
      mean_over_phases(window, period, phase => curve(middle + amplitude * (tau * phase).sin()))
    :square(low, high, period) => {
      share = share_high(window, period)
      curve(low) * (1.0 - share) + curve(high) * share
    }
    :decay(start, end, time_constant) => {
      (gap, length) = decay_during(window, start - end, time_constant)
      decay_area(length, at => curve(end + gap * (-at).exp())) / length
    }
  }
}

// `f` is a curve of a sine wave, so its rise from trough to crest has half of a period's area.
fn mean_over_phases(window: Window, period: Duration, f: fn(F64) -> F64) -> F64 {
  (from, to) = cycles(window, period)
  whole = (to - from).floor()
  var area = sine_area(from, to - whole, f)
  if whole > 0.0 { area += 2.0 * whole * sine_area(-0.25, 0.25, f) }
  area / (to - from)
}

fn sine_area(from: F64, to: F64, f: fn(F64) -> F64) -> F64 {
  steps = ((to - from) / sine_step).ceil()
  width = (to - from) / steps
  var area = 0.0
  for i in 0..step_count(steps) { area += step_area(from + width * F64(i), width, f) }
  area
}

// It works back from the end in ever shorter steps, since a decay is fastest at its start.
fn decay_area(length: F64, f: fn(F64) -> F64) -> F64 {
  var left = length, area = 0.0
  for _ in 0..step_count((2.0 * (length / first_decay_step).log2()).ceil()) {
    width = left * (1.0 - 0.5.sqrt())
    left -= width
    area += step_area(left, width, f)
  }

  area + step_area(0.0, left, f)
}

fn step_count(steps: F64) -> Int { steps.to_int() else panic("a window isn't finite") }

// By Gauss's three-point rule.
fn step_area(left: F64, width: F64, f: fn(F64) -> F64) -> F64 {
  var total = 0.0
  for (at, weight) in [(0.5 - 0.15.sqrt(), 5.0), (0.5, 8.0), (0.5 + 0.15.sqrt(), 5.0)] {
    total += weight * f(left + width * at)
  }

  width * total / 18.0
}

// The mean of a sine wave of amplitude 1, which is 0 over any whole number of periods. As a
// difference of two cosines, it would lose half its digits over a short part of a slow wave.
pub fn mean_of_sine(window: Window, period: Duration) -> F64 {
  half_angle = pi * ratio(window.length, period)
  (tau * cycles(window, period).0 + half_angle).sin() * (half_angle.sin() / half_angle)
}

// The mean of a decay from 1 to 0, over a `length` in time constants, however short.
pub fn mean_of_decay(length: F64) -> F64 { -(-length).expm1() / length }

fn ratio(time: Duration, unit: Duration) -> F64 { time.float_seconds() / unit.float_seconds() }

// What's left of a decay's `whole` gap as the window starts, and its length in time constants.
fn decay_during(window: Window, whole: F64, time_constant: Duration) -> (F64, F64) {
  (whole * (-ratio(window.start, time_constant)).exp(), ratio(window.length, time_constant))
}

// The window's ends, in periods since the start of the period that it begins in.
fn cycles(window: Window, period: Duration) -> (F64, F64) {
  from = ratio(window.start - window.start.round_down(period), period)
  (from, from + ratio(window.length, period))
}

fn passes(from: F64, to: F64, phase: F64) -> Bool { from <= phase <= to or phase + 1.0 <= to }

// It counts in integers, so a window that ends on an edge doesn't cross it.
fn share_high(window: Window, period: Duration) -> F64 {
  high = half_micros_high(window.end(), period) - half_micros_high(window.start, period)
  F64(high) / F64(2 * window.length.micros())
}

fn half_micros_high(until: Duration, period: Duration) -> Int {
  whole_periods = until.round_down(period)
  (whole_periods + min((until - whole_periods) * 2, period)).micros()
}
