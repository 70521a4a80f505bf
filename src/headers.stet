// The command tree: which header means what.
import ./setup { Family }
import ./status { Group }
import ./syntax
import ./triggers { Stage }

pub type Command =
  | act(Action)
  | set(Control)
  | get(Control)
  | set_channels(ChannelControl)
  | get_channels(ChannelControl)
  | configure(Family)
  | measure(Family)
  | remove_readings
  | labels
  | close_relay

// The commands and queries that take no parameters.
pub type Action =
  | identify
  | self_test
  | version
  | clear_status
  | preset_status
  | status_byte
  | events(Group)
  | condition(Group)
  | next_error
  | error_count
  | reset
  | initiate
  | bus_trigger
  | abort
  | fetch
  | reading_count
  | open_relays
  | closed_relays
  | relay_log
  | line_frequency
  | initiate_and_fetch
  | wait
  | flag_completion
  | ask_completion

// The settings of the whole meter, each of which has a command and a query.
pub type Control =
  | enable(Group)
  | service_enable
  | scan_list
  | sample_count
  | elements
  | source(Stage)
  | count(Stage)
  | interval(Stage)
  | delay(Stage)

// The settings that each channel has for itself.
pub type ChannelControl =
  | function
  | probe
  | range(Family)
  | auto_range(Family)
  | cycles(Family)
  | aperture(Family)
  | delay
  | auto_delay

// The kind of channel that a setting is for, if it isn't for all of them.
pub fn ChannelControl.family(self) -> Family? {
  match self {
    :range(family) | :auto_range(family) | :cycles(family) | :aperture(family) => family
    :probe => :temperature
    :function | :delay | :auto_delay => none
  }
}

const command_patterns: List<(Text, Command)> = [
  ("*IDN?", :act(:identify)),
  ("*TST?", :act(:self_test)),
  ("*CLS", :act(:clear_status)),
  ("*STB?", :act(:status_byte)),
  ("*ESR?", :act(:events(:standard))),
  ("*RST", :act(:reset)),
  ("*TRG", :act(:bus_trigger)),
  ("*WAI", :act(:wait)),
  ("*OPC", :act(:flag_completion)),
  ("*OPC?", :act(:ask_completion)),
  ("INITiate:[IMMediate]", :act(:initiate)),
  ("ABORt", :act(:abort)),
  ("FETCh?", :act(:fetch)),
  ("READ?", :act(:initiate_and_fetch)),
  ("DATA:POINts?", :act(:reading_count)),
  ("DATA:REMove?", :remove_readings),
  ("ROUTe:CHANnel:LABel?", :labels),
  ("ROUTe:CLOSe", :close_relay),
  ("ROUTe:OPEN:ALL", :act(:open_relays)),
  ("ROUTe:CLOSe:STATe?", :act(:closed_relays)),
  ("DIAGnostic:RELay:LOG?", :act(:relay_log)),
  ("SYSTem:LFRequency?", :act(:line_frequency)),
  ("STATus:PRESet", :act(:preset_status)),
  ("STATus:OPERation:[EVENt]?", :act(:events(:operation))),
  ("STATus:OPERation:CONDition?", :act(:condition(:operation))),
  ("STATus:QUEStionable:[EVENt]?", :act(:events(:questionable))),
  ("STATus:QUEStionable:CONDition?", :act(:condition(:questionable))),
  ("SYSTem:VERSion?", :act(:version)),
  ("SYSTem:ERRor:[NEXT]?", :act(:next_error)),
  ("SYSTem:ERRor:COUNt?", :act(:error_count)),
]

fn control_patterns() -> List<(Text, Control)> {
  var patterns: List<(Text, Control)> = [
    ("*ESE", :enable(:standard)),
    ("*SRE", :service_enable),
    ("STATus:OPERation:ENABle", :enable(:operation)),
    ("STATus:QUEStionable:ENABle", :enable(:questionable)),
    ("ROUTe:SCAN", :scan_list),
    ("SAMPle:COUNt", :sample_count),
    ("FORMat:ELEMents", :elements),
  ]
  for stage in Stage.all {
    patterns.push(("{stage.pattern}:SOURce", :source(stage)))
    patterns.push(("{stage.pattern}:COUNt", :count(stage)))
    patterns.push(("{stage.pattern}:TIMer", :interval(stage)))
    patterns.push(("{stage.pattern}:DELay", :delay(stage)))
  }

  patterns
}

fn channel_control_patterns() -> List<(Text, ChannelControl)> {
  var patterns: List<(Text, ChannelControl)> = [
    ("[SENSe]:FUNCtion", :function),
    ("[SENSe]:TEMPerature:TRANsducer", :probe),
    ("ROUTe:CHANnel:DELay", :delay),
    ("ROUTe:CHANnel:DELay:AUTO", :auto_delay),
  ]
  for family in Family.all {
    branch = "[SENSe]:{family.pattern}"
    patterns.push(("{branch}:NPLCycles", :cycles(family)))
    patterns.push(("{branch}:APERture", :aperture(family)))
    if family is :temperature { continue }  // A probe always finds its own range.
    patterns.push(("{branch}:RANGe:[UPPer]", :range(family)))
    patterns.push(("{branch}:RANGe:AUTO", :auto_range(family)))
  }

  patterns
}

const by_spelling: Map<Text, Command> = index_spellings()

fn index_spellings() -> Map<Text, Command> {
  var index = Map<Text, Command>()
  for (pattern, command) in command_patterns { add_spellings(edit index, pattern, command) }
  for family in Family.all {
    add_spellings(edit index, "CONFigure:{family.pattern}", :configure(family))
    add_spellings(edit index, "MEASure:{family.pattern}?", :measure(family))
  }

  for (pattern, control) in control_patterns() {
    add_spellings(edit index, pattern, :set(control))
    add_spellings(edit index, "{pattern}?", :get(control))
  }

  for (pattern, control) in channel_control_patterns() {
    add_spellings(edit index, pattern, :set_channels(control))
    add_spellings(edit index, "{pattern}?", :get_channels(control))
  }

  index
}

fn add_spellings(edit index: Map<Text, Command>, pattern: Str, command: Command) {
  for spelling in syntax.spellings(pattern) {
    if index.has(spelling) { panic("two commands share a spelling") }
    index[spelling] = command
  }
}

pub fn find(header: Str) -> Command? { by_spelling.get(header) }
