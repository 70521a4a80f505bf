// Carries out a script's commands on a meter.
import ./channel_controls
import ./channel_lists
import ./controls
import ./faults { Fault }
import ./headers { Action }
import ./meter { Meter, carries_on, has_same_settings }
import ./readout
import ./scan
import ./setup { Family }
import ./syntax { Statement, Statements }
import ./values

// A line that's being run. `statements` is none once the rest of it has been dropped.
pub type CommandLine { statements: Statements?, has_answered: Bool = false }

pub fn CommandLine.new(text: Str) -> CommandLine {
  CommandLine { statements: syntax.statements(text) }
}

// Runs the line's next command, and returns the next piece of its answer, since the whole may be
// very large. A piece may be empty, and there's none after the last. A query that's refused gets no
// answer, and a command that isn't understood drops the rest of its line. Long work calls `pause`
// often. It uses no port, so it can reach nobody else's meter.
pub fn CommandLine.run_next(edit self, edit meter: Meter, pause: fn()) -> Text? uses nothing {
  // A refusal is reported.
  claim after run(_, _, _) failed fault { Meter.report(_, fault) called }

  statement = @statements?.next() else {
    return if replace(edit @has_answered, false) { "\n" } else { none }
  }

  answer = run(edit meter, statement, pause) catch fault {
    meter.report(fault)
    if fault.is_command_error() { @statements = none }
    none
  }

  text = answer else return ""
  if replace(edit @has_answered, true) { ";{text}" } else { text }
}

spec fn waits_for_scan(statement: Statement) -> Bool {
  headers.find(statement.header) is some(:act(:fetch | :wait | :ask_completion))
}

spec fn asks_to_drop_readings(statement: Statement) -> Bool {
  headers.find(statement.header)
    is some(:act(:initiate | :initiate_and_fetch | :reset) | :measure(_) | :remove_readings)
}

spec fn asks_to_open_relays(statement: Statement) -> Bool {
  headers.find(statement.header) is some(:act(:open_relays | :reset))
}

fn run(edit meter: Meter, statement: Statement, pause: fn()) -> Text? {
  claim if not asks_to_drop_readings(statement) { carries_on(meter.scan, old meter.scan) }
  claim if not asks_to_open_relays(statement) { meter.keeps_hand_closed_relay(old meter) }

  // A refused command changes nothing, except that a scan goes on while a command waits for it.
  claim if fails and not waits_for_scan(statement) { identical(meter, old meter) }
  claim if fails {
    has_same_settings(meter.config, old meter.config)
      and meter.has_same_options(old meter)
      and carries_on(meter.scan, old meter.scan)
  }

  command = headers.find(statement.header) else fail Fault.undefined_header
  parameters = statement.parameters
  match command {
    :act(action) => {
      values.expect_none(parameters)
      return act(edit meter, action, pause)
    }
    :set(control) => controls.set(edit meter, control, parameters)
    :get(control) => {
      values.expect_none(parameters)
      return controls.get(meter, control)
    }
    :set_channels(control) => channel_controls.set(edit meter, control, parameters)
    :get_channels(control) => return channel_controls.get(meter, control, parameters)
    :configure(family) => {
      meter.configure(config => channel_controls.configure(edit config, family, parameters))
    }
    :measure(family) => return measure(edit meter, family, parameters, pause)
    :labels => return channel_controls.labels(meter, parameters)
    :close_relay => meter.close_by_hand(channel_lists.parse(values.only(parameters)))
    :remove_readings => return remove_readings(edit meter, parameters, pause)
  }

  none
}

fn act(edit meter: Meter, action: Action, pause: fn()) -> Text? {
  claim if fails and action is not :fetch | :wait | :ask_completion { identical(meter, old meter) }

  match action {
    :identify => return "Teaching Lab,SM-30 Scanning Multimeter,0,1.0"
    :self_test => return "0"
    :version => return "1999.0"
    :clear_status => meter.clear_status()
    :preset_status => meter.preset_status()
    :status_byte => return "{meter.status.byte()}"
    :events(group) => return "{meter.take_events(group)}"
    :condition(group) => return "{meter.status.register(group).condition}"
    :next_error => return error_text(meter.next_error())
    :error_count => return "{meter.status.errors.size}"
    :reset => meter.reset()
    :initiate => meter.initiate()
    :bus_trigger => meter.bus_trigger()
    :abort => meter.stop()
    :fetch => return fetch(edit meter, pause)
    :reading_count => return "{meter.scan.buffer.size}"
    :initiate_and_fetch => {
      meter.run_scan(pause)
      return fetch(edit meter, pause)
    }
    :open_relays => meter.open_all()
    :closed_relays => return channel_lists.text(meter.relays.closed_channels(meter.now))
    :relay_log => return relay_log(meter)
    :line_frequency => return "{meter.mains()}"
    :wait => meter.finish(pause)
    :flag_completion => meter.flag_completion()
    :ask_completion => {
      meter.finish(pause)
      return "1"
    }
  }

  none
}

fn measure(edit meter: Meter, family: Family, parameters: [Text], pause: fn()) -> Text {
  claim if fails { identical(meter, old meter) }

  (has_edges, hand_closed) = (meter.bench.has_edges(), meter.hand_closed)
  meter.configure(config => {
    channel_controls.configure(edit config, family, parameters)

    // A scan that would be refused mustn't leave its settings behind.
    config.check_scan(has_edges, hand_closed, is_awaited: true)
  })

  meter.run_scan(pause)
  readout.text(meter.scan.buffer, [:reading], pause)
}

fn fetch(edit meter: Meter, pause: fn()) -> Text {
  meter.finish(pause)
  if meter.scan.buffer.is_empty() { fail Fault.no_readings }
  readout.text(meter.scan.buffer, meter.elements, pause)
}

// Without a count, it takes all that there are, which may be none.
fn remove_readings(edit meter: Meter, parameters: [Text], pause: fn()) -> Text {
  count = if parameters.is_empty() {
    meter.scan.buffer.size
  } else {
    values.integer(values.only(parameters), 1, scan.buffer_size)
  }

  readout.text(meter.remove_readings(count), meter.elements, pause)
}

// The time, channel and direction of each movement that has already happened.
fn relay_log(meter: Meter) -> Text {
  var entries = List<Text>()
  for contact in meter.relays.contacts {
    for (moved_at, word) in [(some(contact.closed_at), "CLOSE"), (contact.opened_at, "OPEN")] {
      if moved_at is some(time) and time <= meter.now {
        entries.push("{readout.time_text(time)},{contact.channel.number},{word}")
      }
    }
  }

  entries.join(",")
}

fn error_text(entry: Fault?) -> Text {
  fault = entry else return `0,"No error"`
  "{fault.code},\"{fault.message}\""
}
