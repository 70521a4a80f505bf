// One whole instrument. It has no clock, and does the work that's due when it's told the time.
part sequence

import ./bench { Channel }
import ./config { Config }
import ./converter { Converter }
import ./faults { Fault }
import ./readout { Element }
import ./relays { Relays }
import ./scan { Measurement, Place, Reading, Scan }
import ./setup { Mains }
import ./status { Flag, Status }
import ./triggers { Stage }
import ./waveforms { Window }

pub type Meter {
  pub status: Status = Status(),
  pub elements: List<Element> = readout.usual_elements,
  pub readonly now: Duration = 0s,  // The time since power-on.
  pub readonly config: Config = Config {},
  pub readonly scan: Scan = Scan(Config {}.plan()),  // The running scan, or else the latest.
  pub readonly relays: Relays = Relays(),
  converter: Converter,
  run: Run? = none,
  flags_completion: Bool = false,  // Whether an *OPC is waiting for the scan to end.
}

pub fn Meter.new(mains: Mains, seed: Int) -> Meter { Meter { converter: Converter(mains, seed) } }

pub fn Meter.mains(self) -> Mains { @converter.mains }

pub fn Meter.is_scanning(self) -> Bool { @run is not none }

// Time never goes back, so an earlier one does nothing.
pub fn Meter.advance(edit self, time: Duration) {
  while @run?.due is some(due) and due <= time {
    @now = due
    @step()
  }

  @now = max(@now, time)
}

// Runs ahead to the end of the scan. The caller has to let real time catch up with `now`.
pub fn Meter.finish(edit self) {
  while @run?.due is some(due) { @advance(due) }

  // The script can't send *TRG while it waits.
  if @run?.phase is some(:waiting(stage)) { fail stage.deadlock }
}

// The only way for a script to change the settings, apart from a reset.
pub fn Meter.configure(edit self, change: pure fn(edit Config) fails Fault) {
  // A change that's refused partway, or during a scan, leaves the meter as it was.
  claim if fails { identical(self, old self) }
  claim if old @run is not none { fails }

  var config = @config
  change(edit config)
  if @is_scanning() { fail Fault.settings_conflict }
  @config = config
}

// Starts a scan, with an empty buffer.
pub fn Meter.initiate(edit self) {
  if @is_scanning() { fail Fault.init_ignored }
  @scan = Scan(@config.plan())
  @converter.discharge()
  @status.clear_conditions()
  @run = Run { started_at: @now }
  @await_event(:arm)
  @advance(@now)
}

// Runs a whole scan, or doesn't start one if it would need *TRG.
pub fn Meter.run_scan(edit self) {
  for stage in Stage.all {
    if @config.layer(stage).source is :bus { fail stage.deadlock }
  }

  @initiate()
  @finish()
}

pub fn Meter.bus_trigger(edit self) {
  run = @run else fail Fault.trigger_ignored
  if run.due is not none { fail Fault.trigger_ignored }
  @step()
  @advance(@now)
}

// Ends the scan, complete or not, and keeps the readings that it had finished.
pub fn Meter.stop(edit self) {
  if @run.take() is some(run) { @status.lower(run.phase.flag()) }
  @relays.release(@now)
  if replace(edit @flags_completion, false) { @status.raise(:operation_complete) }
}

pub fn Meter.remove_readings(edit self, count: Size) -> List<Reading> {
  if count > @scan.buffer.size { fail Fault.out_of_range }
  @scan.remove(count)
}

// Sets the operation complete bit once no scan is running.
pub fn Meter.flag_completion(edit self) {
  if @is_scanning() { @flags_completion = true } else { @status.raise(:operation_complete) }
}

pub fn Meter.clear_status(edit self) {
  @flags_completion = false
  @status.clear()
}

// As IEEE 488.2 asks, this leaves the errors, the events and their masks alone.
pub fn Meter.reset(edit self) {
  @flags_completion = false
  @stop()
  @status.clear_conditions()
  @config = Config {}
  @elements = readout.usual_elements
  @scan = Scan(@config.plan())
}
