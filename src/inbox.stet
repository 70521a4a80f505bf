// The lines that a script has sent and its meter hasn't run yet, and when each of them came.
import tasks
import server/listener

const max_line_size = 4096

pub type Inbox {
  pub readonly closed_at: MonotonicTime? = none,  // When the script closed its sending side.
  arrivals: Deque<MonotonicTime> = Deque(),       // For the oldest of the buffered lines, in order.
  failure: listener.EndReason? = none,            // See `check_connection`.
}

pub fn Inbox.new() -> Inbox { Inbox {} }

// `bytes` is none if the line was too long.
pub data Received { bytes: List<u8>?, arrived_at: MonotonicTime }

pub fn Inbox.read_line(edit self, edit connection: listener.Connection) -> Received {
  bytes: List<u8>? = connection.read_line(max_line_size) catch :too_long {
    connection.skip_line()
    none
  }

  // A line that hasn't been noted counts from now.
  Received { bytes, arrived_at: @arrivals.pop_front() else Clock.monotonic() }
}

// Notes the time as each line comes in. It only returns once it's canceled.
pub fn Inbox.note_arrivals(edit self, edit connection: listener.Connection) {
  loop {
    lines = connection.buffered().count(byte => byte == '\n')
    while @arrivals.size < lines { @arrivals.push_back(Clock.monotonic()) }

    if Net.wait_for_any([connection.socket], []) is not :ready(_) { return }
    size = connection.buffered_size()

    // This only takes in what has come, and mustn't mistake the start of our turn for a shutdown.
    tasks.uncanceled(forever, () => @watch(edit connection, 0s)) catch reason { @failure = reason }

    // The script has closed its side, or has sent all that there's room for. Its socket stays ready
    // then, so looping would spin.
    if connection.buffered_size() == size { break }
  }

  // Returning now would cancel the caller's wait for its turn, and so let it jump the queue.
  _ = tasks.sleep(forever)
}

// Fails if the connection broke during `note_arrivals`. That can't fail itself, since it runs in
// the middle of a meter's work, where the only failure allowed is a refused command.
pub fn Inbox.check_connection(self) {
  if @failure is some(reason) { fail reason }
}

// The listener only buffers input during a wait for something, so `watch` waits for this in vain.
const never_woken = tasks.Notify.new()

// Buffers what the script sends for a while, and notes if it closes its side.
pub fn Inbox.watch(edit self, edit connection: listener.Connection, time: Duration) {
  if connection.wait_for(never_woken, time, () => false) is :peer_closed {
    @closed_at = Clock.monotonic()
  }
}
