// A simulated scanning multimeter, which takes SCPI commands over TCP.

import cli
import io
import net
import semaphore
import tasks
import server/listener
import ./bench { Bench }
import ./bench_file
import ./meter { Meter }
import ./our_bench
import ./scan { Scan }
import ./setup { Mains }
import ./talk
import ./turns { Turns }

// So the claims on `store_reading` cover every reading.
claim never uses Scan.record except [Meter.store_reading]

const max_bench_size = 65_536

data Options is cli.Cli {
  listen: net.Address?,  // where scripts connect (required, except with --print-bench)
  mains: Mains = 50,     // the power line's frequency, in hertz
  bench: cli.File?,      // a file that says what's wired to the channels, in place of our own bench
  print_bench: Bool,     // print the bench in that file's form, and exit
} where listen is not none or print_bench, "--listen is needed"

// The exit code is 2 for a bad option, and 1 for any other failure.
fn main() {
  options = cli.read<Options>("multimeter")
  wired = if options.bench is some(file) {
    load_bench(file.path(), file.text()) else tasks.quit(1)
  } else {
    our_bench.wired
  }

  if options.print_bench { return io.write_stdout(bench_file.text(wired)) }

  address = options.listen else panic("the options have no address")
  with Turns = semaphore.Semaphore.new(1) {
    has_listened = listener.serve(
      address.host,
      address.port,
      talk.options,
      port => Console.line("listening on {address.line_with_port(port)}"),
      connection => talk.handle_connection(edit connection, options.mains, wired),
      (_, _) => {},  // A script would take a parting message for the answer to its query.
    )
    if not has_listened { tasks.quit(1) }
  }
}

// Returns none once it has said all that's wrong with the file.
fn load_bench(path: Path, name: Str) -> Bench? {
  bytes = io.read(path, max_bench_size) catch e {
    io.print_error(
      if e.reason is :too_large { "{name}: it's over {max_bench_size} bytes" } else { e.unquoted() }
    )
    return none
  }

  contents = bytes.utf8() else {
    io.print_error("{name}: it isn't UTF-8")
    return none
  }

  bench_file.parse(contents) catch bad {
    for line in bad.lines { io.print_error("{name}:{line.number}: {line.reason}") }
    return none
  }
}
