// Carries out a script's commands on a meter.
import ./faults { Fault }
import ./headers
import ./meter { Meter }
import ./syntax { Statement }

// Runs a line, and passes on its answer piece by piece, since the whole may be very large. A query
// that's refused gets no answer, and a command that isn't understood drops the rest of its line.
pub fn run_line<E>(edit meter: Meter, line: Str, output: fn(Str) fails E) fails E {
  var has_answered = false
  for statement in syntax.statements(line) {
    answer = run(edit meter, statement) catch fault {
      meter.status.report(fault)
      if fault.is_command_error() { break }
      none
    }

    if answer is some(text) {
      output(if has_answered { ";{text}" } else { text })
      has_answered = true
    }
  }

  if has_answered { output("\n") }
}

fn run(edit meter: Meter, statement: Statement) -> Text? {
  command = headers.find(statement.header) else fail Fault.undefined_header
  if not statement.parameters.is_empty() { fail Fault.parameter_not_allowed }
  match command {
    :identify => return "Teaching Lab,SM-30 Scanning Multimeter,0,1.0"
    :version => return "1999.0"
    :clear_status => meter.status.clear()
    :next_error => return error_text(meter.status.next_error())
    :error_count => return "{meter.status.errors.size}"
  }

  none
}

fn error_text(entry: Fault?) -> Text {
  fault = entry else return `0,"No error"`
  "{fault.code},\"{fault.message}\""
}
