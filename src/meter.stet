// One whole instrument.
import ./status { Status }

pub type Meter { pub status: Status }

pub fn Meter.new() -> Meter { Meter { status: Status.new() } }
