// The two layers of the trigger model. Each waits for its event and then for its delay. The arm
// layer then lets in some triggers, and the trigger layer starts a sweep of the scan list.
import ./bench { Bench }
import ./faults { Fault }
import ./scan { Count }
import ./setup { Delay }
import ./status { Flag }

pub table Stage | pattern: Str | waiting: Flag        | deadlock: Fault {
  arm           | "ARM"        | :waiting_for_arm     | :arm_deadlock
  trigger       | "TRIGger"    | :waiting_for_trigger | :trigger_deadlock
}

pub table EventSource | keyword: Str {
  immediate           | "IMMediate"
  bus                 | "BUS"
  timer               | "TIMer"
  external            | "EXTernal"
}

pub const usual_interval = 1s

pub data Layer {
  source: EventSource = :immediate,
  count: Count = 1,
  interval: Duration = usual_interval,
  delay: Delay = 0s,
}

// When a layer that starts to wait at `now` gets its event, or none if only *TRG can give it one.
// `previous` is its last event, unless this will be the first of its count.
pub fn Layer.next_event(self, now: Duration, previous: Duration?, wired: Bench) -> Duration? {
  proved require @source is not :external or wired.has_edges()

  match @source {
    :immediate => now
    :bus => none
    :timer => if previous is some(time) { max(now, time + @interval) } else { now }
    :external => {
      period = wired.edge_period() else panic("the bench has no edges")
      now.round_down(period) + period
    }
  }
}

// Whether the timer ran out while the meter was still busy. Its event is then late, but not lost.
pub fn Layer.is_overrun(self, now: Duration, previous: Duration?) -> Bool {
  @source is :timer and previous is some(time) and time + @interval < now
}
