// Tries the built server over real sockets, at its largest sizes. PROGRAM is its path, and PORT is
// a free port.
import exec
import net
import settings
import tasks
import unix

const class_size = 50
const buffer_size = 10_000
const all_fields = "READ,UNIT,TIME,CHAN,RANG,ARM,TRIG,SAMP"

fn main() {
  program = Env.get("PROGRAM") else panic("PROGRAM isn't set")
  port = settings.port("PORT") else panic("PORT isn't set")
  command = exec.any_program(program, ["--listen", "127.0.0.1:{port}"])
  :started(server) = exec.start(command, exec.Start { output: :pipe, error: :inherit })
    else panic("the server didn't start")
  if Exec.stream(server, :output)?.next() is none { panic("the server didn't start") }

  check_a_class_filling_its_buffers(port)
  check_scripts_that_close_their_side(port)

  // On Windows, :term is a kill.
  stopped = exec.stop(server, :term, 10s)
  if stopped is not :exited(0) and Process.system() is not :windows {
    panic("the server didn't stop cleanly")
  }
}

fn check_a_class_filling_its_buffers(port: net.Port) {
  var students = List<net.Conn>()
  for _ in 0..class_size { students.push(net.connect("127.0.0.1", port)) }

  started_at = Clock.monotonic()
  for student in students {
    student.add("VOLT:NPLC MIN;:SAMP:COUN {buffer_size};:FORM:ELEM {all_fields};:READ?\n".bytes)
  }

  for student in students {
    answer = read_line(student)
    if answer.count(",") + 1 != 8 * buffer_size { panic("a scan has the wrong number of fields") }
    if not answer.ends_with(",{buffer_size}") { panic("a scan's last reading is wrong") }
  }

  if Clock.monotonic() - started_at < 400us * buffer_size { panic("the scans were too quick") }

  // This answer is larger than a connection's memory limit, so it has to be sent in pieces.
  students[0].add("{"FETC?;".repeat(40)}:SYST:ERR:COUN?\n".bytes)
  fetches = read_line(students[0])
  if fetches.count(";") != 40 or not fetches.ends_with(";0") { panic("a line of fetches failed") }
}

fn check_scripts_that_close_their_side(port: net.Port) {
  piped = ask_and_close(port, "MEAS:VOLT? (@101)")
  if not read_line(piped).starts_with("+1.56") { panic("a piped script got the wrong answer") }

  for seconds in [3600, 610] {
    departed = ask_and_close(port, "TRIG:DEL {seconds};:READ?")
    if departed.next() is not none { panic("the server answered early") }
  }

  patient = ask_and_close(port, "TRIG:DEL 590;:READ?")
  if tasks.within(1s, () => patient.next() catch _ { none }) is :whole(_) {
    panic("the server didn't wait for an answer that's due within ten minutes")
  }
}

fn ask_and_close(port: net.Port, line: Str) -> net.Conn {
  client = net.connect("127.0.0.1", port)
  client.add("{line}\n".bytes)
  _ = Net.shutdown(client)
  client
}

// Only one answer may be on its way.
fn read_line(client: net.Conn) -> Text {
  var line = List<u8>()
  while not line.ends_with("\n") { line.append(client.next() else panic("the server hung up")) }
  line.utf8_lossy().trim()
}
