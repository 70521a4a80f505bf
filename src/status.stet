// The error queue and the status registers of IEEE 488.2 and SCPI.
import ./faults { Fault }

const max_errors = 20

pub table Group | summary_bit: u16 | max_enable: Int {
  questionable  | 8                | 32_767
  standard      | 32               | 255
  operation     | 128              | 32_767
}

pub table Flag         | group: Group  | bit: u16 {
  operation_complete   | :standard     | 1
  device_error         | :standard     | 8
  execution_error      | :standard     | 16
  command_error        | :standard     | 32
  power_on             | :standard     | 128
  settling             | :operation    | 2
  ranging              | :operation    | 4
  measuring            | :operation    | 16
  waiting_for_trigger  | :operation    | 32
  waiting_for_arm      | :operation    | 64
  scan_complete        | :operation    | 256
  voltage_overload     | :questionable | 1
  timer_overrun        | :questionable | 4
  temperature_overload | :questionable | 16
  resistance_overload  | :questionable | 512
  buffer_overflow      | :questionable | 4096
}

const error_waiting_bit: u16 = 4
const master_summary_bit: u16 = 64

// `condition` is what's true now, and `events` is what has happened since a script last asked.
pub data Register { condition: u16 = 0, events: u16 = 0, enable: u16 = 0 }

pub type Status {
  pub readonly errors: List<Fault> = [],
  pub readonly service_enable: u16 = 0,
  registers: [Register; 3] = [Register {}; 3],
}
  claim @errors.size <= max_errors

pub fn Status.new() -> Status {
  var status = Status {}
  status.raise(:power_on)
  status
}

pub fn Status.register(self, group: Group) -> Register { @registers[Int(group)] }

pub fn Status.raise(edit self, flag: Flag) {
  edit register = @registers[Int(flag.group)]
  register.condition |= flag.bit
  register.events |= flag.bit
}

pub fn Status.lower(edit self, flag: Flag) { @registers[Int(flag.group)].condition &= ~flag.bit }

pub fn Status.clear_conditions(edit self) {
  for edit register in @registers { register.condition = 0 }
}

pub fn Status.take_events(edit self, group: Group) -> u16 {
  replace(edit @registers[Int(group)].events, 0)
}

pub fn Status.set_enable(edit self, group: Group, mask: u16) {
  @registers[Int(group)].enable = mask
}

// The master summary sums up the other bits, so it can't be enabled itself.
pub fn Status.set_service_enable(edit self, mask: u16) {
  @service_enable = mask & ~master_summary_bit
}

pub fn Status.byte(self) -> u16 {
  var byte: u16 = if @errors.is_empty() { 0 } else { error_waiting_bit }
  for group in Group.all {
    register = @register(group)
    if (register.events & register.enable) != 0 { byte |= group.summary_bit }
  }

  if (byte & @service_enable) != 0 { byte | master_summary_bit } else { byte }
}

// A full queue keeps its oldest errors, which are usually the cause of the rest.
pub fn Status.report(edit self, fault: Fault) {
  claim if old @errors.size < max_errors {
    @errors == old @errors + [fault]
  } else {
    @errors == (old @errors)[..max_errors - 1] + [Fault.queue_overflow]
  }

  @raise(flag_for(fault))
  if @errors.size < max_errors {
    @errors.push(fault)
  } else {
    @errors[max_errors - 1] = :queue_overflow
    @raise(flag_for(:queue_overflow))
  }
}

fn flag_for(fault: Fault) -> Flag {
  if fault.is_command_error() { return :command_error }
  if -299 <= fault.code <= -200 { :execution_error } else { :device_error }
}

pub fn Status.next_error(edit self) -> Fault? {
  if @errors.is_empty() { none } else { @errors.remove(0) }
}

pub fn Status.clear(edit self) {
  @errors.clear()
  for edit register in @registers { register.events = 0 }
}

pub fn Status.preset(edit self) {
  @set_enable(:operation, 0)
  @set_enable(:questionable, 0)
}
