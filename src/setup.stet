// What a script has asked the meter to measure on one channel, and how carefully.
import ./probes { Probe }
import ./ranging { Ladder, Ranger }
import ./status { Flag }

pub type Function = voltage | resistance | four_wire | temperature(Probe)

pub table Function.ladder(self) -> Ladder {
  :voltage                    => :volts
  :temperature(:thermocouple) => :thermocouple
  :resistance or :four_wire or :temperature(:rtd) or :temperature(:thermistor) => :ohms
}

pub table Function.overload_flag(self) -> Flag {
  :voltage                  => :voltage_overload
  :resistance or :four_wire => :resistance_overload
  :temperature(_)           => :temperature_overload
}

// The functions as the command tree groups them.
pub table Family | pattern: Str   | unit: Str | usual: Function {
  voltage        | "VOLTage:[DC]" | "VDC"     | :voltage
  resistance     | "RESistance"   | "OHM"     | :resistance
  four_wire      | "FRESistance"  | "OHM"     | :four_wire
  temperature    | "TEMPerature"  | "C"       | :temperature(:thermocouple)
}

pub table Function.family(self) -> Family {
  :voltage        => :voltage
  :resistance     => :resistance
  :four_wire      => :four_wire
  :temperature(_) => :temperature
}

pub const usual_cycles = 1.0

pub type Delay = Duration where it >= 0s

pub data Setup {
  function: Function,
  ranger: Ranger,
  cycles: F64 = usual_cycles,  // How many power line cycles a reading averages over.
  delay: Delay? = none,        // How long to wait for settling, or none to let the meter choose.
}

pub fn Setup.new(function: Function) -> Setup {
  Setup { function, ranger: Ranger(function.ladder()) }
}

// Starts afresh, but from the present range if the function has it, so that measuring the same
// signal again and again doesn't send the range to the top and back each time.
pub fn Setup.restarted(self, function: Function) -> Setup {
  claim result.function == function and result.ranger.is_auto
  claim if function.ladder() == @ranger.ladder { result.ranger.range == @ranger.range }

  var fresh = Setup(function)
  if fresh.ranger.ladder == @ranger.ladder { fresh.ranger.range = @ranger.range }
  fresh
}

// An automatic range stays where it is, unless the new function has other ranges.
pub spec fn keeps_automatic_range(now: Setup, before: Setup) -> Bool {
  if now.ranger.is_auto and now.ranger.ladder == before.ranger.ladder {
    now.ranger.range == before.ranger.range
  }
}

// The power line's nominal frequency, in hertz.
pub type Mains = Int where it == 50 or it == 60, "has to be 50 or 60"

// How long a reading averages for.
pub fn Setup.aperture(self, mains: Mains) -> Duration {
  Duration.from_float_seconds(@cycles / F64(mains)) else panic("the cycles are out of range")
}
