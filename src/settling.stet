// How the meter's input follows a signal: as a capacitor behind a resistor does, up to a limit.
import math { tau }
import ./waveforms { Waveform }

// Where a source is pulling the input at one moment, and its time constant in seconds.
pub data Drive { target: F64, lag: F64 }

// What a stretch of time does to whatever charge it starts with. That ends as `kept` of itself plus
// `added`, held between `low` and `high`. The areas give its integral in the same way, provided
// that the signal stays within the limit.
pub data Response {
  kept: F64 = 1.0,
  added: F64 = 0.0,
  low: F64,
  high: F64,
  kept_area: F64 = 0.0,
  added_area: F64 = 0.0,
}

fn Response.idle(limit: F64) -> Response { Response { low: -limit, high: limit } }

pub fn Response.end(self, charge: F64) -> F64 { (@kept * charge + @added).clamp(@low, @high) }

pub fn Response.area(self, charge: F64) -> F64 { @kept_area * charge + @added_area }

fn Response.then(self, next: Response) -> Response {
  Response {
    kept: next.kept * @kept,
    added: next.kept * @added + next.added,
    low: next.end(@low),
    high: next.end(@high),
    kept_area: @kept_area + next.kept_area * @kept,
    added_area: @added_area + next.area(@added),
  }
}

// By doubling, since an hour's wait may hold millions of periods.
fn Response.repeated(self, times: Int) -> Response {
  require times >= 1
  decreases times

  if times == 1 { return self }
  pairs = @then(self).repeated(times / 2)
  if times % 2 == 0 { pairs } else { pairs.then(self) }
}

// A parabola fits a step this short to about a hundred-thousandth of the wave's size.
const steps_per_period = 50
const steps_per_time_constant = 10
const time_constants_to_decay = 40  // After that, a float can't show what's left.

// `drive` says what each of the wave's values does to the input.
pub fn response(
  wave: Waveform,
  from: Duration,
  to: Duration,
  limit: F64,
  drive: fn(F64) -> Drive,
) -> Response {
  require from <= to

  match wave {
    :steady(value) => constant(drive(value), (to - from).float_seconds(), limit)
    :sine(middle, amplitude, period) => periodic(from, to, period, (start, end) => {
      smooth(start, end, period / steps_per_period, limit, seconds => {
        drive(middle + amplitude * (tau * seconds / period.float_seconds()).sin())
      })
    })
    :square(low, high, period) => periodic(from, to, period, (start, end) => {
      // Times are doubled, since an odd period's falling edge is halfway through a microsecond.
      var whole = Response.idle(limit)
      for half, value in [high, low, high, low] {
        twice = min(end * 2, period * (half + 1)) - max(start * 2, period * half)
        if twice <= 0s { continue }
        whole = whole.then(constant(drive(value), twice.float_seconds() / 2.0, limit))
      }

      whole
    })
    :decay(start, end, time_constant) => {
      over_at = (time_constant * time_constants_to_decay).clamp(from, to)
      decaying = smooth(from, over_at, time_constant / steps_per_time_constant, limit, seconds => {
        drive(end + (start - end) * (-seconds / time_constant.float_seconds()).exp())
      })

      decaying.then(constant(drive(end), (to - over_at).float_seconds(), limit))
    }
  }
}

// `part` is only asked about one period or less, which starts within the wave's first.
fn periodic(
  from: Duration,
  to: Duration,
  period: Duration,
  part: fn(Duration, Duration) -> Response,
) -> Response {
  start = from - from.round_down(period)
  periods = (to - from) / period
  rest = part(start, start + (to - from) - period * periods)
  if periods == 0 { rest } else { part(start, start + period).repeated(periods).then(rest) }
}

// Halves a stretch until each piece can be taken in one step. `drive_at` takes seconds.
fn smooth(
  from: Duration,
  to: Duration,
  longest: Duration,
  limit: F64,
  drive_at: fn(F64) -> Drive,
) -> Response {
  require 0s <= from <= to
  decreases (to - from).micros()

  is_shortest = to - from <= 1us
  if is_shortest or to - from <= longest {
    (start, end) = (from.float_seconds(), to.float_seconds())
    step = Step {
      seconds: (to - from).float_seconds(),
      drives: [drive_at(start), drive_at((start + end) / 2.0), drive_at(end)],
    }

    if is_shortest or not step.is_rough(limit) { return step.response(limit) }
  }

  middle = from + (to - from) / 2
  smooth(from, middle, longest, limit, drive_at).then(smooth(middle, to, longest, limit, drive_at))
}

fn constant(drive: Drive, seconds: F64, limit: F64) -> Response {
  Step { seconds, drives: [drive; 3] }.response(limit)
}

// The drives are those at its start, its middle and its end.
data Step { seconds: F64, drives: [Drive; 3] }

// Whether it's too long to take in one go. The bounds keep a changing resistance's reading within a
// thousandth of its range.
fn Step.is_rough(self, limit: F64) -> Bool {
  [first, middle, last] = @drives
  (low, high) = (min(first.target, last.target), max(first.target, last.target))

  // A step only applies the limit at its end.
  if low < limit < high or low < -limit < high { return true }

  // The input hardly moves in this one, so its shape doesn't matter.
  fastest = min(first.lag, last.lag)
  lags = @seconds / fastest
  if lags < 0.001 { return false }

  // A step has one time constant, which matters most if it's about that long. And a parabola can't
  // fit much of a thermistor's curve.
  spread = (first.lag - last.lag).abs() / fastest
  is_bent = (middle.target - (low + high) / 2.0).abs() > 0.01 * max(-low, high)
  spread > 0.08 or spread * min(lags, 1.0 / lags) > 0.004 or (is_bent and lags > 0.02)
}

// The exact response to the parabola through its targets, with the mean of its time constants.
fn Step.response(self, limit: F64) -> Response {
  [first, middle, last] = @drives
  lags = @seconds * 6.0 / (first.lag + 4.0 * middle.lag + last.lag)
  (half_rise, rise) = (middle.target - first.target, last.target - first.target)
  (slope, bend) = (4.0 * half_rise - rise, 4.0 * rise - 8.0 * half_rise)
  [one, two, three, four] = decay_integrals(lags)
  Response {
    ..Response.idle(limit),
    kept: (-lags).exp(),
    added: lags * (first.target * one + slope * two + bend * three),
    kept_area: @seconds * one,
    added_area: @seconds * lags * (first.target * two + slope * three + bend * four),
  }
}

// exp(-lags × t), integrated once, twice, three and four times, from t = 0 to 1.
fn decay_integrals(lags: F64) -> [F64; 4] {
  // Each follows from its neighbor, but dividing by a small number would lose their digits.
  if lags < 0.01 {
    four = 1.0 / 24.0 - lags / 120.0 + lags * lags / 720.0
    three = 1.0 / 6.0 - lags * four
    two = 0.5 - lags * three
    return [1.0 - lags * two, two, three, four]
  }

  one = waveforms.mean_of_decay(lags)
  two = (1.0 - one) / lags
  three = (0.5 - two) / lags
  [one, two, three, (1.0 / 6.0 - three) / lags]
}
