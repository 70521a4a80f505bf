// The error queue.
import ./faults { Fault }

const max_errors = 20

pub type Status { pub readonly errors: List<Fault> = [] }
  claim @errors.size <= max_errors

pub fn Status.new() -> Status { Status {} }

// A full queue keeps its oldest errors, which are usually the cause of the rest.
pub fn Status.report(edit self, fault: Fault) {
  claim if old @errors.size < max_errors {
    @errors == old @errors + [fault]
  } else {
    @errors == (old @errors)[..max_errors - 1] + [Fault.queue_overflow]
  }

  if @errors.size < max_errors {
    @errors.push(fault)
  } else {
    @errors[max_errors - 1] = :queue_overflow
  }
}

pub fn Status.next_error(edit self) -> Fault? {
  if @errors.is_empty() { none } else { @errors.remove(0) }
}

pub fn Status.clear(edit self) { @errors.clear() }
