// The command tree: which header means what.
import ./status { Group }
import ./syntax

pub type Command = act(Action) | set(Control) | get(Control)

// The commands and queries that take no parameters.
pub type Action =
  | identify
  | self_test
  | version
  | clear_status
  | preset_status
  | status_byte
  | events(Group)
  | condition(Group)
  | next_error
  | error_count
  | reset
  | initiate
  | abort
  | fetch
  | initiate_and_fetch
  | wait
  | flag_completion
  | ask_completion

// The settings, each of which has a command and a query.
pub type Control = enable(Group) | service_enable | scan_list | sample_count

const command_patterns: List<(Text, Command)> = [
  ("*IDN?", :act(:identify)),
  ("*TST?", :act(:self_test)),
  ("*CLS", :act(:clear_status)),
  ("*STB?", :act(:status_byte)),
  ("*ESR?", :act(:events(:standard))),
  ("*RST", :act(:reset)),
  ("*WAI", :act(:wait)),
  ("*OPC", :act(:flag_completion)),
  ("*OPC?", :act(:ask_completion)),
  ("INITiate:[IMMediate]", :act(:initiate)),
  ("ABORt", :act(:abort)),
  ("FETCh?", :act(:fetch)),
  ("READ?", :act(:initiate_and_fetch)),
  ("STATus:PRESet", :act(:preset_status)),
  ("STATus:OPERation:[EVENt]?", :act(:events(:operation))),
  ("STATus:OPERation:CONDition?", :act(:condition(:operation))),
  ("STATus:QUEStionable:[EVENt]?", :act(:events(:questionable))),
  ("STATus:QUEStionable:CONDition?", :act(:condition(:questionable))),
  ("SYSTem:VERSion?", :act(:version)),
  ("SYSTem:ERRor:[NEXT]?", :act(:next_error)),
  ("SYSTem:ERRor:COUNt?", :act(:error_count)),
]

const control_patterns: List<(Text, Control)> = [
  ("*ESE", :enable(:standard)),
  ("*SRE", :service_enable),
  ("STATus:OPERation:ENABle", :enable(:operation)),
  ("STATus:QUEStionable:ENABle", :enable(:questionable)),
  ("ROUTe:SCAN", :scan_list),
  ("SAMPle:COUNt", :sample_count),
]

const by_spelling: Map<Text, Command> = index_spellings()

fn index_spellings() -> Map<Text, Command> {
  var index = Map<Text, Command>()
  for (pattern, command) in command_patterns { add_spellings(edit index, pattern, command) }
  for (pattern, control) in control_patterns {
    add_spellings(edit index, pattern, :set(control))
    add_spellings(edit index, "{pattern}?", :get(control))
  }

  index
}

fn add_spellings(edit index: Map<Text, Command>, pattern: Str, command: Command) {
  for spelling in syntax.spellings(pattern) {
    if index.has(spelling) { panic("two commands share a spelling") }
    index[spelling] = command
  }
}

pub fn find(header: Str) -> Command? { by_spelling.get(header) }
