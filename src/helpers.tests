// Drives a meter by its commands, with no network.
import ./bench_file
import ./commands
import ./meter { Meter }
import ./our_bench
import ./setup { Mains }

// What an overload reads as.
pub const overload = 9.9e37

pub type Script { pub meter: Meter, pub pauses: Int = 0 }

// A fresh meter, on the bench that a file's text describes, or else on our own.
pub fn Script.new(bench_text: Str? = none, mains: Mains = 50) -> Script {
  wired = if bench_text is some(contents) { bench_file.parse(contents) } else { our_bench.wired }
  Script { meter: Meter(mains, seed: 1, wired) }
}

// Sends a line, and returns its answer without the newline.
pub fn Script.ask(edit self, line: Str) -> Text {
  var answer = "", rest = commands.CommandLine(line)
  while rest.run_next(edit @meter, () => { @pauses += 1 }) is some(output) { answer.add(output) }
  answer.trim_suffix("\n")
}

pub fn Script.sleep(edit self, time: Duration) {
  @meter.advance(@meter.now + time, () => { @pauses += 1 })
}

// Sends a query whose answer is a list of numbers.
pub fn Script.numbers(edit self, line: Str) -> List<F64> { parse_numbers(@ask(line)) }

pub fn parse_numbers(answer: Str) -> List<F64> {
  answer.split(',').map(field => field.to_float() else panic("an answer isn't a number"))
}

// One field of each reading, from an answer that has a value, a time and a channel for each.
pub fn column(fields: [F64], index: Size) -> List<F64> { fields.chunks(3).map(row => row[index]) }

// Empties the error queue, and returns its codes.
pub fn Script.errors(edit self) -> List<Int> {
  var codes = List<Int>()
  loop {
    code = @ask("SYST:ERR?").cut(',').0.to_int() else panic("an error has no code")
    if code == 0 { return codes }
    codes.push(code)
  }
}

pub data Movement { seconds: F64, channel: Text, is_closing: Bool }

// Reads the relay log, and checks that each relay opened 3 ms before the next one closed.
pub fn Script.checked_relay_log(edit self) -> List<Movement> {
  log = @ask("DIAG:REL:LOG?")
  if log.is_empty() { return [] }
  var movements = List<Movement>()
  for at, fields in log.split(',').list().chunks(3).list() {
    seconds = fields[0].to_float() else panic("a movement has no time")
    is_closing = at % 2 == 0
    expect fields[2] == if is_closing { "CLOSE" } else { "OPEN" }
    if is_closing {
      expect seconds > (movements.last()?.seconds else 0.0) + 0.00299
    } else {
      expect fields[1] == movements[at - 1].channel
    }

    movements.push(Movement { seconds, channel: fields[1], is_closing })
  }

  movements
}
