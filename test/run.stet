// Tries the built server over real sockets, at its largest sizes. PROGRAM is its path, and PORT is
// a free port.
import exec
import io
import net
import settings
import tasks
import unix

const class_size = 50
const buffer_size = 10_000
const max_bench_size = 65_536
const all_fields = "READ,UNIT,TIME,CHAN,RANG,ARM,TRIG,SAMP"

fn main() {
  program = Env.get("PROGRAM") else panic("PROGRAM isn't set")
  port = settings.port("PORT") else panic("PORT isn't set")
  ours = start(program, ["--listen", "127.0.0.1:{port}"])
  check_a_class_filling_its_buffers(port, class_size, "VOLT:NPLC MIN")
  check_scripts_that_close_their_side(port)
  stop(ours)

  check_the_worst_file(program)
  io.save("lab.txt", largest_bench())
  wired = start(program, ["--listen", "127.0.0.1:{port}", "--bench", "lab.txt"])
  check_that_time_counts_from_connecting(port)
  check_a_class_filling_its_buffers(port, 3, "CONF:FRES 1e8,(@102);:FRES:NPLC MIN")
  stop(wired)
}

fn start(program: Setting, arguments: [Text]) -> exec.Child {
  command = exec.any_program(program, arguments)
  :started(server) = exec.start(command, exec.Start { output: :pipe, error: :inherit })
    else panic("the server didn't start")
  if Exec.stream(server, :output)?.next() is none { panic("the server didn't start") }
  server
}

fn stop(server: exec.Child) {
  // On Windows, :term is a kill.
  stopped = exec.stop(server, :term, 10s)
  if stopped is not :exited(0) and Process.system() is not :windows {
    panic("the server didn't stop cleanly")
  }
}

// A fast thermistor is the most work to average.
fn largest_bench() -> Text {
  lines = "101 volts decay 10 0 1\n102 thermistor sine 700 790 0.001 hum=10\n"
  lines + "#".repeat(max_bench_size - lines.size)
}

fn check_the_worst_file(program: Setting) {
  io.save("bad.txt", "x\n".repeat(max_bench_size / 2))
  run = exec.run(exec.any_program(program, ["--bench", "bad.txt", "--print-bench"]), exec.Start {
    output: :pipe,
    error: :pipe,
  })

  reasons = run.error.utf8_lossy()
  if run.code() != 1 or not run.unchecked_output.is_empty() { panic("a bad file was accepted") }
  if reasons.count("\n") != max_bench_size / 2 { panic("a bad line wasn't reported") }
}

fn check_that_time_counts_from_connecting(port: net.Port) {
  client = net.connect("127.0.0.1", port)
  _ = tasks.sleep(2s)
  client.add("MEAS:VOLT? (@101)\n".bytes)
  volts = read_line(client).to_float() else panic("a reading isn't a number")
  if volts > 5.0 { panic("the decay waited for the first command") }
}

fn check_a_class_filling_its_buffers(port: net.Port, size: Int, setup: Str) {
  var students = List<net.Conn>()
  for _ in 0..size { students.push(net.connect("127.0.0.1", port)) }

  started_at = Clock.monotonic()
  for student in students {
    student.add("{setup};:SAMP:COUN {buffer_size};:FORM:ELEM {all_fields};:READ?\n".bytes)
  }

  for student in students {
    answer = read_line(student)
    if answer.count(",") + 1 != 8 * buffer_size { panic("a scan has the wrong number of fields") }
    if not answer.ends_with(",{buffer_size}") { panic("a scan's last reading is wrong") }
  }

  if Clock.monotonic() - started_at < 400us * buffer_size { panic("the scans were too quick") }

  // This answer is larger than a connection's memory limit, so it has to be sent in pieces.
  students[0].add("{"FETC?;".repeat(40)}:SYST:ERR:COUN?\n".bytes)
  fetches = read_line(students[0])
  if fetches.count(";") != 40 or not fetches.ends_with(";0") { panic("a line of fetches failed") }
}

fn check_scripts_that_close_their_side(port: net.Port) {
  piped = ask_and_close(port, "MEAS:VOLT? (@101)")
  if not read_line(piped).starts_with("+1.56") { panic("a piped script got the wrong answer") }

  for seconds in [3600, 610] {
    departed = ask_and_close(port, "TRIG:DEL {seconds};:READ?")
    if departed.next() is not none { panic("the server answered early") }
  }

  patient = ask_and_close(port, "TRIG:DEL 590;:READ?")
  if tasks.within(1s, () => patient.next() catch _ { none }) is :whole(_) {
    panic("the server didn't wait for an answer that's due within ten minutes")
  }
}

fn ask_and_close(port: net.Port, line: Str) -> net.Conn {
  client = net.connect("127.0.0.1", port)
  client.add("{line}\n".bytes)
  _ = Net.shutdown(client)
  client
}

// Only one answer may be on its way.
fn read_line(client: net.Conn) -> Text {
  var line = List<u8>()
  while not line.ends_with("\n") { line.append(client.next() else panic("the server hung up")) }
  line.utf8_lossy().trim()
}
