// Handles one connection, which has a meter to itself, and keeps that meter in step with the clock.
import tasks
import server/listener
import ./bench { Bench }
import ./commands { CommandLine }
import ./inbox { Inbox }
import ./meter { Meter }
import ./setup { Mains }
import ./turns { Turn }

// A script may sleep through a long scan, or at a breakpoint, and closing would lose its meter.
const max_silence = 1h

// A script that has closed its side may still be reading, as with `echo ... | nc`, or may be gone.
const patience_after_close = 10m

// A shutdown doesn't end `Inbox.watch`, so a long wait looks for one this often.
const shutdown_check_interval = 250ms

pub const options: listener.Options = listener.Options {
  idle_timeout: max_silence,
  write_timeout: max_silence,
  shutdown_timeout: 4s,
  files_per_connection: 0,
  memory_per_connection: 2 << 20,  // A full buffer, and one answer that holds all of it.

  // A shutdown doesn't wait for the work of all who are queued for a turn.
  limits: tasks.Limits { cpu: :per_slice(10s), memory: 8 << 20, stop_after_cancel: 50ms },

  // A script that's kept waiting to connect can't tell, and its first triggers would pile up.
  queues_new_callers: false,
}

pub fn handle_connection(edit connection: listener.Connection, mains: Mains, wired: Bench) {
  var meter = Meter(mains, seed: Random.below(1 << 60), wired), inbox = Inbox(), turn = Turn()
  powered_on_at = Clock.monotonic()
  loop {
    connection.mark_idle()
    received = inbox.read_line(edit connection)

    // An empty or dropped line may reach none of the calls below, and a script can send thousands.
    turn.give_way(edit inbox, edit connection)

    // A line counts from when it came, and not from when its turn does, or two triggers that were
    // sent well apart could reach the meter together. A scan may have much to catch up on by then.
    meter.advance(
      received.arrived_at - powered_on_at,
      () => turn.give_way(edit inbox, edit connection),
    )
    bytes = received.bytes else {
      meter.report(:input_overrun)
      continue
    }

    // One command may take or write thousands of readings, so it gives way as it goes.
    var line = CommandLine(bytes.utf8_lossy())
    while line.run_next(edit meter, () => turn.give_way(edit inbox, edit connection))
        is some(output) {
      inbox.check_connection()

      // A command that waits leaves the meter ahead of the real clock.
      wait_until(edit inbox, edit connection, powered_on_at + meter.now)

      // A line may have hundreds of commands that never pause. This comes before sending, since a
      // whole class's long answers may fall due together.
      turn.give_way(edit inbox, edit connection)
      if not output.is_empty() { connection.send(output) }
    }
  }
}

fn wait_until(edit inbox: Inbox, edit connection: listener.Connection, time: MonotonicTime) {
  while Clock.monotonic() < time {
    connection.flush()
    if listener.is_draining() { fail listener.EndReason.draining }
    if inbox.closed_at is some(closed_at) and time > closed_at + patience_after_close {
      fail listener.EndReason.closed
    }

    inbox.watch(edit connection, min(time - Clock.monotonic(), shutdown_check_interval))
  }
}
