// Handles one connection, which has a meter to itself.
import tasks
import server/listener
import ./bench { Bench }
import ./commands
import ./meter { Meter }
import ./setup { Mains }

const max_line_size = 4096

// A script may sleep through a long scan, or at a breakpoint, and closing would lose its meter.
const max_silence = 1h

// A script that has closed its side may still be reading, as with `echo ... | nc`, or may be gone.
const patience_after_close = 10m

const shutdown_check_interval = 250ms
const never_woken = tasks.Notify.new()

pub const options: listener.Options = listener.Options {
  idle_timeout: max_silence,
  write_timeout: max_silence,
  shutdown_timeout: 4s,
  files_per_connection: 0,
  memory_per_connection: 2 << 20,  // A full buffer, and one answer that holds all of it.
  limits: tasks.Limits { cpu: :per_slice(10s), memory: 8 << 20 },
}

// Ties the meter's time to the real clock.
type Pacer { powered_on_at: MonotonicTime, peer_closed_at: Duration? = none }

fn Pacer.now(self) -> Duration { Clock.monotonic() - @powered_on_at }

pub fn handle_connection(edit connection: listener.Connection, mains: Mains, wired: Bench) {
  var meter = Meter(mains, seed: Random.below(1 << 60), wired)
  var pacer = Pacer { powered_on_at: Clock.monotonic() }
  loop {
    connection.mark_idle()
    bytes = connection.read_line(max_line_size) catch :too_long {
      connection.skip_line()
      meter.advance(pacer.now(), () => {})
      meter.report(:input_overrun)
      continue
    }

    meter.advance(pacer.now(), () => {})
    var line = commands.Line(bytes.utf8_lossy())
    while line.run_next(edit meter, () => {}) is some(output) {
      pacer.wait_until(edit connection, meter.now)
      if not output.is_empty() { connection.send(output) }
      _ = tasks.yield_now()  // One long line of fetches mustn't hold up the rest of the class.
    }
  }
}

fn Pacer.wait_until(edit self, edit connection: listener.Connection, time: Duration) {
  while @now() < time {
    connection.flush()
    if listener.is_draining() { fail listener.EndReason.draining }
    if @peer_closed_at is some(closed_at) and time > closed_at + patience_after_close {
      fail listener.EndReason.closed
    }

    outcome =
      connection.wait_for(never_woken, min(time - @now(), shutdown_check_interval), () => false)
    if outcome is :peer_closed { @peer_closed_at = @now() }
  }
}
