// Handles one connection, which has a meter to itself.
import semaphore
import tasks
import server/listener
import ./bench { Bench }
import ./commands
import ./meter { Meter }
import ./setup { Mains }

const max_line_size = 4096

// A script may sleep through a long scan, or at a breakpoint, and closing would lose its meter.
const max_silence = 1h

// A script that has closed its side may still be reading, as with `echo ... | nc`, or may be gone.
const patience_after_close = 10m

const shutdown_check_interval = 250ms
const never_woken = tasks.Notify.new()

pub const options: listener.Options = listener.Options {
  idle_timeout: max_silence,
  write_timeout: max_silence,
  shutdown_timeout: 4s,
  files_per_connection: 0,
  memory_per_connection: 2 << 20,  // A full buffer, and one answer that holds all of it.

  // A shutdown doesn't wait for the work of all who are queued for a turn.
  limits: tasks.Limits { cpu: :per_slice(10s), memory: 8 << 20, stop_after_cancel: 50ms },

  // A script that's kept waiting to connect can't tell, and its first triggers would pile up.
  queues_new_callers: false,
}

// Connections queue here for their turns at work. With one permit, the server looks at all of its
// sockets between one turn and the next, however many are waiting.
pub shared port Turns = semaphore.Semaphore

const turn_length = 200us

// Ties the meter's time to the real clock. Its times count from power-on.
type Pacer {
  powered_on_at: MonotonicTime,
  peer_closed_at: Duration? = none,
  turn_ends_at: Duration = 0s,
  arrivals: Deque<Duration> = Deque(),  // When the lines that are waiting to be read came in.
  failure: listener.EndReason? = none,  // What ended the connection while its meter was at work.
}

fn Pacer.now(self) -> Duration { Clock.monotonic() - @powered_on_at }

pub fn handle_connection(edit connection: listener.Connection, mains: Mains, wired: Bench) {
  var meter = Meter(mains, seed: Random.below(1 << 60), wired)
  var pacer = Pacer { powered_on_at: Clock.monotonic() }
  loop {
    connection.mark_idle()
    received: List<u8>? = connection.read_line(max_line_size) catch :too_long {
      connection.skip_line()
      none
    }

    // A line counts from when it came, and not from when its turn does, or two triggers that were
    // sent well apart could reach the meter together.
    arrived_at = pacer.arrivals.pop_front() else pacer.now()
    pacer.give_way(edit connection)
    meter.advance(arrived_at, () => pacer.give_way(edit connection))
    bytes = received else {
      meter.report(:input_overrun)
      continue
    }

    var line = commands.CommandLine(bytes.utf8_lossy())
    while line.run_next(edit meter, () => pacer.give_way(edit connection)) is some(output) {
      if pacer.failure is some(reason) { fail reason }
      pacer.wait_until(edit connection, meter.now)
      pacer.give_way(edit connection)  // A whole class's long answers may fall due together.
      if not output.is_empty() { connection.send(output) }
    }
  }
}

// If this connection's turn is over, waits for its next one.
fn Pacer.give_way(edit self, edit connection: listener.Connection) {
  if @now() < @turn_ends_at { return }
  tasks.cancel_when(() => @note_arrivals(edit connection), wait_for_turn)
  @turn_ends_at = @now() + turn_length
}

// It only fails at a shutdown, when there's nobody left to wait for.
fn wait_for_turn() {
  semaphore.with_permit(Turns, () => { _ = tasks.sleep(0s) }) catch _ {}
}

// Notes the time as each line comes in, until it's canceled.
fn Pacer.note_arrivals(edit self, edit connection: listener.Connection) {
  loop {
    lines = connection.buffered().count(byte => byte == '\n')
    while @arrivals.size < lines { @arrivals.push_back(@now()) }

    if Net.wait_for_any([connection.socket], []) is not :ready(_) { return }
    size = connection.buffered_size()

    // This only takes in what has come, and mustn't mistake the start of our turn for a shutdown.
    tasks.uncanceled(forever, () => @watch(edit connection, 0s)) catch reason { @failure = reason }

    // The script has closed its side, or has sent all that there's room for.
    if connection.buffered_size() == size { break }
  }

  _ = tasks.sleep(forever)
}

fn Pacer.wait_until(edit self, edit connection: listener.Connection, time: Duration) {
  while @now() < time {
    connection.flush()
    if listener.is_draining() { fail listener.EndReason.draining }
    if @peer_closed_at is some(closed_at) and time > closed_at + patience_after_close {
      fail listener.EndReason.closed
    }

    @watch(edit connection, min(time - @now(), shutdown_check_interval))
  }
}

// Buffers what the script sends for a while, and notes if it closes its side.
fn Pacer.watch(edit self, edit connection: listener.Connection, time: Duration) {
  if connection.wait_for(never_woken, time, () => false) is :peer_closed {
    @peer_closed_at = @now()
  }
}
