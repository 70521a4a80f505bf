// The entries of the error queue, with SCPI's numbers and words.

pub table Fault         | code: Int | message: Str {
  parameter_not_allowed | -108      | "Parameter not allowed"
  undefined_header      | -113      | "Undefined header"
  queue_overflow        | -350      | "Queue overflow"
  input_overrun         | -363      | "Input buffer overrun"
}

// Whether the command couldn't be understood, as opposed to being understood and refused.
pub fn Fault.is_command_error(self) -> Bool { -199 <= @code <= -100 }
