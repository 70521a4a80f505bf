// Handles one connection, which has a meter to itself.
import tasks
import server/listener
import ./commands
import ./meter { Meter }
import ./setup { Mains }

const max_line_size = 4096

pub const options: listener.Options = listener.Options {
  idle_timeout: 1h,  // A script may sleep through a long scan, and closing would lose its meter.
  read_timeout: 60s,
  shutdown_timeout: 4s,
  files_per_connection: 0,
  limits: tasks.Limits { cpu: :per_slice(10s), memory: 8 << 20 },
}

pub fn handle_connection(edit connection: listener.Connection, mains: Mains) {
  var meter = Meter(mains, seed: Random.below(1 << 60))
  loop {
    connection.mark_idle()
    line = connection.read_line(max_line_size) catch :too_long {
      connection.skip_line()
      meter.status.report(:input_overrun)
      continue
    }

    commands.run_line(edit meter, line.utf8_lossy(), output => connection.send(output))
  }
}
