// The command tree: which header means what.
import ./syntax

pub type Command = identify | version | clear_status | next_error | error_count

const patterns: List<(Text, Command)> = [
  ("*IDN?", :identify),
  ("*CLS", :clear_status),
  ("SYSTem:VERSion?", :version),
  ("SYSTem:ERRor:[NEXT]?", :next_error),
  ("SYSTem:ERRor:COUNt?", :error_count),
]

const by_spelling: Map<Text, Command> = index_spellings()

fn index_spellings() -> Map<Text, Command> {
  var index = Map<Text, Command>()
  for (pattern, command) in patterns {
    for spelling in syntax.spellings(pattern) {
      if index.has(spelling) { panic("two commands share a spelling") }
      index[spelling] = command
    }
  }

  index
}

pub fn find(header: Str) -> Command? { by_spelling.get(header) }
