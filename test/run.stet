// Tries the built server over real sockets, at its largest sizes. PROGRAM is its path, and PORT is
// a free port. The checks are in one script so that none takes the processor from one that's timed.
import exec
import io
import net
import settings
import tasks
import unix

const class_size = 50
const buffer_size = 10_000
const max_bench_size = 65_536
const all_fields = "READ,UNIT,TIME,CHAN,RANG,ARM,TRIG,SAMP"

fn main() {
  program = Env.get("PROGRAM") else panic("PROGRAM isn't set")
  port = settings.port("PORT") else panic("PORT isn't set")
  ours = start(program, ["--listen", "127.0.0.1:{port}"])
  check_a_class_filling_its_buffers(port, class_size, "VOLT:NPLC MIN")
  check_scripts_that_close_their_side(port)
  check_triggers_on_our_bench(port)
  check_triggers_among_dropped_lines(port)
  stop(ours)

  check_the_worst_file(program)
  io.save("lab.txt", largest_bench())
  wired = start(program, ["--listen", "127.0.0.1:{port}", "--bench", "lab.txt"])
  check_that_time_counts_from_connecting(port)
  check_a_class_filling_its_buffers(port, 3, "CONF:FRES 1e8,(@102);:FRES:NPLC MIN")
  check_triggers_beside_any_work(port)
  stop(wired)
}

fn start(program: Setting, arguments: [Text]) -> exec.Child {
  command = exec.any_program(program, arguments)
  :started(server) = exec.start(command, exec.Start { output: :pipe, error: :inherit })
    else panic("the server didn't start")
  if Exec.stream(server, :output)?.next() is none { panic("the server didn't start") }
  server
}

fn stop(server: exec.Child) {
  // On Windows, :term is a kill.
  stopped = exec.stop(server, :term, 10s)
  if stopped is not :exited(0) and Process.system() is not :windows {
    panic("the server didn't stop cleanly")
  }
}

// A fast thermistor is the most work to average.
fn largest_bench() -> Text {
  lines = """
    101 volts decay 10 0 1
    102 thermistor sine 700 790 0.001 hum=10
    201 thermistor sine 30 5 0.0101

    """
  lines + "#".repeat(max_bench_size - lines.size)
}

fn check_the_worst_file(program: Setting) {
  io.save("bad.txt", "x\n".repeat(max_bench_size / 2))
  run = exec.run(exec.any_program(program, ["--bench", "bad.txt", "--print-bench"]), exec.Start {
    output: :pipe,
    error: :pipe,
  })

  reasons = run.error.utf8_lossy()
  if run.code() != 1 or not run.unchecked_output.is_empty() { panic("a bad file was accepted") }
  if reasons.count("\n") != max_bench_size / 2 { panic("a bad line wasn't reported") }
}

fn check_that_time_counts_from_connecting(port: net.Port) {
  client = net.connect("127.0.0.1", port)
  _ = tasks.sleep(2s)
  client.add("MEAS:VOLT? (@101)\n".bytes)
  volts = read_line(client).to_float() else panic("a reading isn't a number")
  if volts > 5.0 { panic("the decay waited for the first command") }
}

fn connect_class(port: net.Port, size: Int) -> List<net.Conn> {
  var students = List<net.Conn>()
  for _ in 0..size { students.push(net.connect("127.0.0.1", port)) }
  students
}

fn send_from_each(students: [net.Conn], line: Str) {
  for student in students { student.add("{line}\n".bytes) }
}

fn check_a_class_filling_its_buffers(port: net.Port, size: Int, setup: Str) {
  students = connect_class(port, size)
  started_at = Clock.monotonic()
  send_from_each(students, "{setup};:SAMP:COUN {buffer_size};:FORM:ELEM {all_fields};:READ?")
  for student in students {
    answer = read_line(student)
    if answer.count(",") + 1 != 8 * buffer_size { panic("a scan has the wrong number of fields") }
    if not answer.ends_with(",{buffer_size}") { panic("a scan's last reading is wrong") }
  }

  if Clock.monotonic() - started_at < 400us * buffer_size { panic("the scans were too quick") }

  // This answer is larger than a connection's memory limit, so it has to be sent in pieces.
  students[0].add("{"FETC?;".repeat(40)}:SYST:ERR:COUN?\n".bytes)
  fetches = read_line(students[0])
  if fetches.count(";") != 40 or not fetches.ends_with(";0") { panic("a line of fetches failed") }
}

fn check_scripts_that_close_their_side(port: net.Port) {
  piped = ask_and_close(port, "MEAS:VOLT? (@101)")
  if not read_line(piped).starts_with("+1.56") { panic("a piped script got the wrong answer") }

  started_at = Clock.monotonic()
  waiting = ask_and_close(port, "SAMP:COUN 50;:INIT\n*OPC?\nDATA:POIN?")
  if read_to_end(waiting) != "1\n50\n" { panic("a piped script's later lines weren't answered") }
  if Clock.monotonic() - started_at < 1s { panic("a piped script's scan was too quick") }

  for seconds in [3600, 610] {
    departed = ask_and_close(port, "TRIG:DEL {seconds};:READ?")
    if departed.next() is not none { panic("the server answered early") }
  }

  patient = ask_and_close(port, "TRIG:DEL 590;:READ?")
  if tasks.within(1s, () => patient.next() catch _ { none }) is :whole(_) {
    panic("the server didn't wait for an answer that's due within ten minutes")
  }
}

// Triggers with plenty of time between them for their samples.
data Triggers { setup: Text, count: Int, gap: Duration, samples: Int = 1 }

const unhurried = Triggers { setup: "CONF:VOLT 10,(@101)", count: 10, gap: 100ms }

// With a reading of a whole cycle, a hiccup of 3 ms in the system would cost one of these.
const brisk = Triggers {
  setup: "CONF:VOLT 10,(@101);:VOLT:NPLC MIN;:ROUT:CHAN:DEL 0",
  count: 20,
  gap: 30ms,
}

fn check_triggers_on_our_bench(port: net.Port) {
  scan = "CONF:TEMP RTD,(@307);:SAMP:COUN 10000"
  check_triggers(port, unhurried, connect_class(port, 30), "{scan};:READ?")

  pollers = connect_class(port, 30)
  send_from_each(pollers, "{scan};:TEMP:NPLC 0.02;:INIT")
  _ = tasks.sleep(5s)
  check_triggers(port, unhurried, pollers, "DATA:POIN?")
}

// Each line has its own time of arrival, even one that's empty or too long to keep.
fn check_triggers_among_dropped_lines(port: net.Port) {
  others = connect_class(port, 30)
  mine = net.connect("127.0.0.1", port)
  mine.add("FORM:ELEM READ;:CONF:VOLT 10,(@101);:TRIG:SOUR BUS;COUN 10;:INIT\n".bytes)
  for sent in 1..=10 {
    mine.add("{"x".repeat(5000)}\n\n*TRG\n".bytes)
    if sent == 3 {
      send_from_each(others, "CONF:TEMP RTD,(@307);:SAMP:COUN 10000;:READ?")
    }

    _ = tasks.sleep(100ms)
  }

  mine.add("{":SYST:ERR?;".repeat(11)}\n".bytes)
  errors = read_line(mine)
  if errors != `-363,"Input buffer overrun";`.repeat(10) + `0,"No error"` {
    panic("lines that were too long left the errors {errors}")
  }

  mine.add("FETC?\n".bytes)
  readings = read_line(mine).split(',').filter_map(field => field.to_float())
  if readings.size != 10 or not readings.all(volts => volts.is_near(1.5624, 1e-3)) {
    panic("triggers among dropped lines gave the readings {readings}")
  }
}

// These give my own meter milliseconds of work each, so that it has to wait its turn among the
// others.
const laborious = Triggers {
  setup: "CONF:FRES 1e8,(@102);:FRES:NPLC 0.05;:ROUT:CHAN:DEL 0;:SAMP:COUN 100",
  count: 10,
  gap: 140ms,
  samples: 100,
}

// Tries each way for a class to keep the server busy. One's work is left running during the next.
fn check_triggers_beside_any_work(port: net.Port) {
  scan = "CONF:TEMP THER,(@201);:SAMP:COUN {buffer_size}"
  check_triggers(port, brisk, connect_class(port, 1), "{scan};:READ?")

  filled = "VOLT:NPLC MIN;:SAMP:COUN {buffer_size};:FORM:ELEM {all_fields};:INIT"
  running = "{scan};:TEMP:NPLC MIN;:INIT"
  every_channel = "ROUT:SCAN (@101:310);{":VOLT:NPLC 1;".repeat(300)}\n"
  loads: List<(Triggers, Text, Text)> = [
    (brisk, filled, "FETC?"),
    (brisk, filled, "DATA:REM?"),
    (brisk, "", every_channel.repeat(15)),
    (brisk, "", "OOPS\n\n".repeat(10_000)),
    (brisk, running, "*STB?"),
    (brisk, running, "x".repeat(5000)),
    (brisk, scan, "INIT;FETC?"),
    (brisk, scan, "INIT;*WAI"),
    (brisk, scan, "INIT;*OPC?"),
    (laborious, scan, "READ?"),
  ]
  classes = loads.map(_ => connect_class(port, class_size))
  for at, (_, preparation, _) in loads { send_from_each(classes[at], preparation) }
  _ = tasks.sleep(5s)
  for at, (triggers, _, line) in loads { check_triggers(port, triggers, classes[at], line) }
}

// Each of my triggers has to count, though the others all send a line after my third. One more
// comes straight after my fifth, while my meter is busy, and that one alone has to be ignored.
fn check_triggers(port: net.Port, triggers: Triggers, others: [net.Conn], their_line: Str) {
  Triggers { setup, count, gap, samples } = triggers
  mine = net.connect("127.0.0.1", port)
  mine.add("FORM:ELEM READ;:{setup};:TRIG:SOUR BUS;COUN {count};:INIT\n".bytes)
  for sent in 1..=count {
    mine.add("*TRG\n".repeat(if sent == 5 { 2 } else { 1 }).bytes)
    if sent == 3 { send_from_each(others, their_line) }
    _ = tasks.sleep(gap)
  }

  mine.add("SYST:ERR:COUN?\n".bytes)
  errors = read_line(mine)
  if errors != "1" {
    panic("{errors} triggers were ignored beside {their_line.first_bytes(60)}")
  }

  mine.add("FETC?\n".bytes)
  if read_line(mine).count(",") + 1 != count * samples { panic("a trigger gave no reading") }
}

fn ask_and_close(port: net.Port, line: Str) -> net.Conn {
  client = net.connect("127.0.0.1", port)
  client.add("{line}\n".bytes)
  _ = Net.shutdown(client)
  client
}

// Only one answer may be on its way.
fn read_line(client: net.Conn) -> Text {
  var line = List<u8>()
  while not line.ends_with("\n") { line.append(client.next() else panic("the server hung up")) }
  line.utf8_lossy().trim()
}

// All that comes until the server hangs up.
fn read_to_end(client: net.Conn) -> Text {
  var bytes = List<u8>()
  while client.next() is some(more) { bytes.append(more) }
  bytes.utf8_lossy()
}
