// All connections share one core, and the server can't notice a line while one of them is at work.
// So they work in short turns, or one script's long scan would cost another its triggers.
import semaphore
import tasks
import server/listener
import ./inbox { Inbox }

// Connections queue here for their turns. With one permit, the server looks at all of its sockets
// between one turn and the next, however many are waiting.
pub shared port Turns = semaphore.Semaphore

// A line can go unnoticed for about a turn, so this has to stay well under the few milliseconds
// that README.md promises. A shorter one would spend more of the core on queuing. Nothing else
// needs this exact value.
const turn_length = 200us

// One connection's latest turn.
pub type Turn { ends_at: MonotonicTime }

pub fn Turn.new() -> Turn { Turn { ends_at: MonotonicTime.distant_past() } }

// If the turn is over, waits for the next one, and notes the lines that come in meanwhile.
// Otherwise it only reads the clock, so it can be called often.
pub fn Turn.give_way(edit self, edit inbox: Inbox, edit connection: listener.Connection) {
  if Clock.monotonic() < @ends_at { return }
  tasks.cancel_when(() => inbox.note_arrivals(edit connection), wait_for_turn)
  @ends_at = Clock.monotonic() + turn_length
}

// Tasks only switch at a wait, and a sleep of 0s is the shortest one. It's what lets the server
// look at its sockets, and the permit keeps the rest of the queue from working until it has. The
// turn itself needs no permit, since nothing can interrupt it.
fn wait_for_turn() {
  // This only fails at a shutdown, when there's nobody left to wait for.
  semaphore.with_permit(Turns, () => { _ = tasks.sleep(0s) }) catch _ {}
}
