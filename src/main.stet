// A simulated scanning multimeter, which takes SCPI commands over TCP.

import cli
import net
import tasks
import server/listener
import ./meter { Meter }
import ./scan { Scan }
import ./setup { Mains }
import ./talk

// So the claims on `store_reading` cover every reading.
claim never uses Scan.record except [Meter.store_reading]

data Options is cli.Cli {
  listen: net.Address,  // where scripts connect
  mains: Mains = 50,    // the power line's frequency, in hertz
}

// The exit code is 2 for a bad option, and 1 for any other failure.
fn main() {
  Options { listen: address, mains } = cli.read<Options>("multimeter")
  has_listened = listener.serve(
    address.host,
    address.port,
    talk.options,
    port => Console.line("listening on {address.line_with_port(port)}"),
    connection => talk.handle_connection(edit connection, mains),
    (_, _) => {},  // A script would take a parting message for the answer to its query.
  )
  if not has_listened { tasks.quit(1) }
}
