// Drives a meter by its commands, with no network.
import ./bench { Channel, Wiring }
import ./bench_file
import ./commands
import ./meter { Meter }
import ./setup { Mains }

pub type Script { pub meter: Meter, pub pauses: Int = 0 }

pub fn Script.new() -> Script { Script { meter: Meter(50, seed: 1) } }

// A meter on our bench, with one channel wired another way.
pub fn Script.rewired(channel: Channel, wiring: Wiring) -> Script {
  var wired = bench.ours
  wired.wiring(channel) = wiring
  Script { meter: Meter(50, seed: 1, wired) }
}

// A meter on the bench that a file describes.
pub fn Script.wired(contents: Str, mains: Mains = 50) -> Script {
  Script { meter: Meter(mains, seed: 1, bench_file.parse(contents)) }
}

// Sends a line, and returns its answer without the newline.
pub fn Script.ask(edit self, line: Str) -> Text {
  var answer = "", rest = commands.Line(line)
  while rest.run_next(edit @meter, () => { @pauses += 1 }) is some(output) { answer.add(output) }
  answer.trim_suffix("\n")
}

pub fn Script.sleep(edit self, time: Duration) {
  @meter.advance(@meter.now + time, () => { @pauses += 1 })
}

// Sends a query whose answer is a list of numbers.
pub fn Script.numbers(edit self, line: Str) -> List<F64> {
  @ask(line).split(',').map(field => field.to_float() else panic("an answer isn't a number"))
}

// One field of each reading, from an answer that has a value, a time and a channel for each.
pub fn column(fields: [F64], index: Size) -> List<F64> { fields.chunks(3).map(row => row[index]) }

// Empties the error queue, and returns its codes.
pub fn Script.errors(edit self) -> List<Int> {
  var codes = List<Int>()
  loop {
    code = @ask("SYST:ERR?").cut(',').0.to_int() else panic("an error has no code")
    if code == 0 { return codes }
    codes.push(code)
  }
}
