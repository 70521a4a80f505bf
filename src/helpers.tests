// Drives a meter by its commands, with no network.
import ./commands
import ./meter { Meter }

pub type Script { pub meter: Meter }

pub fn Script.new() -> Script { Script { meter: Meter(50, seed: 1) } }

// Sends a line, and returns its answer without the newline.
pub fn Script.ask(edit self, line: Str) -> Text {
  var answer = ""
  commands.run_line(edit @meter, line, output => answer.add(output))
  answer.trim_suffix("\n")
}

// Empties the error queue, and returns its codes.
pub fn Script.errors(edit self) -> List<Int> {
  var codes = List<Int>()
  loop {
    code = @ask("SYST:ERR?").cut(',').0.to_int() else panic("an error has no code")
    if code == 0 { return codes }
    codes.push(code)
  }
}
