// The entries of the error queue, with SCPI's numbers and words.

pub table Fault         | code: Int | message: Str {
  wrong_data_type       | -104      | "Data type error"
  parameter_not_allowed | -108      | "Parameter not allowed"
  missing_parameter     | -109      | "Missing parameter"
  undefined_header      | -113      | "Undefined header"
  invalid_suffix        | -131      | "Invalid suffix"
  trigger_ignored       | -211      | "Trigger ignored"
  init_ignored          | -213      | "Init ignored"
  trigger_deadlock      | -214      | "Trigger deadlock"
  arm_deadlock          | -215      | "Arm deadlock"
  settings_conflict     | -221      | "Settings conflict"
  out_of_range          | -222      | "Data out of range"
  illegal_value         | -224      | "Illegal parameter value"
  no_readings           | -230      | "Data corrupt or stale"
  queue_overflow        | -350      | "Queue overflow"
  input_overrun         | -363      | "Input buffer overrun"
  buffer_overflow       | 301       | "Reading buffer full, scan stopped"
}

// Whether the command couldn't be understood, as opposed to being understood and refused.
pub fn Fault.is_command_error(self) -> Bool { -199 <= @code <= -100 }
