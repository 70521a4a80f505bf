// The charge on the meter's input, which follows the signal of whichever channel is connected. A
// reading is this charge's mean. Its limit is the most that the range can read.
import ./bench { Source }
import ./ranging
import ./settling { Drive, Response }
import ./setup { Function, Setup }
import ./signals
import ./waveforms { Window }

const amplifier_lag = 200e-6  // Its time constant, in seconds.
const wiring_farads = 1e-9

pub fn time_constant(source_ohms: F64) -> F64 { amplifier_lag + source_ohms * wiring_farads }

// It's only worked out when it's needed, so this is how it stood at `time`.
pub type Charge {
  amount: F64 = 0.0,
  is_in_ohms: Bool = false,
  limit: F64 = 0.0,
  time: Duration = 0s,
}

// An empty input, which no relay has closed on yet.
pub fn Charge.new() -> Charge { Charge {} }

// An empty input, whose relay is closed at `time` on the setup's range.
pub fn Charge.empty_on(setup: Setup, time: Duration) -> Charge {
  Charge { is_in_ohms: is_in_ohms(setup), limit: limit_of(setup), time }
}

fn is_in_ohms(setup: Setup) -> Bool { setup.function.ladder() is :ohms }

fn limit_of(setup: Setup) -> F64 { ranging.amount_of(ranging.limit(setup.ranger.range)) }

// Follows a source until `time`. Its relay has been closed since `connected_at`.
pub fn Charge.follow(
  edit self,
  source: Source,
  setup: Setup,
  connected_at: Duration,
  time: Duration,
) {
  @carry_over(setup, connected_at)
  @apply(@response(source, setup.function, time), setup, time)
}

// `leftover_share` is how much of the charge from before the wait is still in the mean.
pub data Average { mean: F64, leftover_share: F64 }

// Follows a source in the same way, through the wait for a conversion and then its window.
pub fn Charge.average(
  edit self,
  source: Source,
  setup: Setup,
  connected_at: Duration,
  window: Window,
) -> Average {
  @carry_over(setup, connected_at)
  waiting = @response(source, setup.function, window.start)
  @apply(waiting, setup, window.start)

  converting = @response(source, setup.function, window.end())
  area = converting.area(@amount)
  @apply(converting, setup, window.end())

  seconds = window.length.float_seconds()
  Average { mean: area / seconds, leftover_share: waiting.kept * converting.kept_area / seconds }
}

// Allows for a change of function, relay or range since the charge was last worked out.
fn Charge.carry_over(edit self, setup: Setup, connected_at: Duration) {
  limit = limit_of(setup)
  if is_in_ohms(setup) != @is_in_ohms {
    self = Charge.empty_on(setup, max(connected_at, @time))
  } else if connected_at > @time {
    // A relay has closed since, and the input kept its charge until then.
    self = Charge { ..self, amount: @amount.clamp(-limit, limit), limit, time: connected_at }
  } else {
    // The range may have changed at any time since, and most likely only just now. So a lower one
    // doesn't drain what a relay that stayed closed held meanwhile.
    @limit = max(@limit, limit)
  }
}

// What following a source until `time` would do to the charge.
fn Charge.response(self, source: Source, function: Function, time: Duration) -> Response {
  settling.response(source.wave(), @time, time, @limit, value => Drive {
    target: signals.at(source, function, value),
    lag: time_constant(source.ohms(value)),
  })
}

// Moves on to `time`, by when the setup's own range applies.
fn Charge.apply(edit self, response: Response, setup: Setup, time: Duration) {
  @limit = limit_of(setup)
  @amount = response.end(@amount).clamp(-@limit, @limit)
  @time = time
}
