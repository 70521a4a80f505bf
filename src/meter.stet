// One whole instrument. It has no clock, and does the work that's due when it's told the time.
part sequence, rules, range_rules

import ./bench { Bench, Wiring }
import ./channels { Channel }
import ./charge { Charge }
import ./config { Config }
import ./converter { Converter }
import ./faults { Fault }
import ./ranging { Range, highest_range, lowest_range }
import ./readout { Element }
import ./relays { Contact, Relays, keeps_closings }
import ./scan { Measurement, Place, Plan, Reading, Scan }
import ./setup { Function, Mains, Setup }
import ./status { Flag, Group, Status }
import ./triggers { Stage }
import ./waveforms { Window }

pub type Meter {
  pub readonly bench: Bench,
  pub readonly elements: List<Element> = readout.usual_elements,
  pub readonly status: Status = Status(),
  pub readonly now: Duration = 0s,  // The time since power-on.
  pub readonly config: Config = Config {},
  pub readonly scan: Scan = Scan(Config {}.plan()),  // The running scan, or else the latest.
  pub readonly relays: Relays = Relays(),
  pub readonly hand_closed: Channel? = none,  // The channel whose relay is closed by hand.
  converter: Converter,
  run: Run? = none,
  flags_completion: Bool = false,  // Whether an *OPC is waiting for the scan to end.
}
  // Nothing rewires the bench, not even a reset.
  claim every method except [running] { identical(@bench, old @bench) }

  // "Scan complete" shows exactly when the latest scan has taken all of its readings.
  claim shows_complete(@status.register(:operation).condition) == (@scan.next is none)
  claim every method except [running] {
    shows_complete(old @status.register(:operation).events)
      or not shows_complete(@status.register(:operation).events)
      or @scan.next is none
  }

  // A scan follows the settings that it was started with.
  claim if @run is not none { is_plan_for(@scan.plan, @config) }
  claim every method except [configure, reset, running] { has_same_settings(@config, old @config) }

  // No scan waits for an edge that will never come, or needs a relay beside one closed by hand.
  claim if @run is not none { not @is_blocked() }

  // Only a new scan, a reset or a removal takes anything from the buffer.
  claim every method except [initiate, run_scan, start_scan, reset, remove_readings, running] {
    carries_on(@scan, old @scan)
  }

  // A scan only ends early if the script stops it or the buffer is full.
  claim every method except [stop, reset, running] {
    if old @run is not none and @run is none { is_done_or_full(@scan) }
  }

  // A scan only moves a range if that channel's own signal calls for it.
  claim every method except [configure, reset, running] {
    ranges_follow_signals(@bench, @config, old @config)
  }

  // Each phase has the relay and the range that it needs.
  claim if @run is some(run) {
    @is_ready_for(run.phase, run.due) and @has_range_for(run.phase)
  }

  // The only movement still to come is one closing, for the running scan and within 3 ms.
  claim every contact in @relays.contacts {
    if contact.opened_at is some(opened_at) {
      opened_at <= @now
    } else {
      (@run is not none or @hand_closed is not none) and contact.closed_at <= @now + 3ms
    }
  }

  // A relay that's closed by hand really is, and none moves until ROUT:OPEN:ALL or a reset.
  claim if @hand_closed is some(channel) { @is_connected_to(channel, @now) }
  claim every method except [open_all, reset, running] { @keeps_hand_closed_relay(old self) }
  claim every method except [close_by_hand, running] {
    old @hand_closed is not none or @hand_closed is none
  }

pub fn Meter.new(mains: Mains, seed: Int, take wired: Bench) -> Meter {
  Meter { bench: wired, converter: Converter(mains, seed) }
}

pub fn Meter.mains(self) -> Mains { @converter.mains }

pub fn Meter.is_scanning(self) -> Bool { @run is not none }

// Time never goes back, so an earlier one does nothing. There may be thousands of readings to catch
// up on, so it calls `pause` after each step, for the caller to attend to other things.
pub fn Meter.advance(edit self, time: Duration, pause: fn()) {
  claim @has_same_options(old self)

  // All that's due by then gets done.
  claim @now == max(old @now, time) and if @run?.due is some(due) { due > time }
  claim @steps_left() <= (old self).steps_left()
  claim if (old @run)?.due is some(due) and due <= time { @steps_left() < (old self).steps_left() }

  while @run?.due is some(due) and due <= time {
    invariant identical(self, old self) or @steps_left() < (old self).steps_left()
    decreases @steps_left()

    @now = due
    @step()
    pause()
  }

  @now = max(@now, time)
}

// Runs ahead to the end of the scan. The caller has to let real time catch up with `now`.
pub fn Meter.finish(edit self, pause: fn()) {
  claim succeeds == (@run is none)
  claim if fails { needs_bus(@config) }
  claim @has_same_options(old self)

  while @run?.due is some(due) {
    decreases @steps_left()

    @advance(due, pause)
  }

  // The script can't send *TRG while it waits.
  if @run?.phase is some(:waiting(stage)) { fail stage.deadlock }
}

// The only way for a script to change the settings, apart from a reset.
pub fn Meter.configure(edit self, change: pure fn(edit Config) fails Fault) {
  // A change that's refused partway, or during a scan, leaves the meter as it was.
  claim if fails { identical(self, old self) }
  claim if old @run is not none { fails }

  var config = @config
  change(edit config)
  if @is_scanning() { fail Fault.settings_conflict }
  @config = config
}

pub fn Meter.set_elements(edit self, take elements: List<Element>) { @elements = elements }

// Starts a scan, and leaves it to run as time passes.
pub fn Meter.initiate(edit self) {
  claim fails == (old @run is not none or (old self).is_blocked())
  claim if fails { identical(self, old self) }
  claim if succeeds { is_plan_for(@scan.plan, old @config) }
  claim if succeeds {
    @scan.buffer.size > 0 or (@run is not none and @scan.next is not none)
  }

  @start_scan(is_awaited: false)
}

// Runs a whole scan, or doesn't start one if it has a conflict or would need *TRG.
pub fn Meter.run_scan(edit self, pause: fn()) {
  claim fails == (old @run is not none or needs_bus(old @config) or (old self).is_blocked())
  claim if (old self).is_blocked() { fails Fault.settings_conflict }
  claim if fails { identical(self, old self) }
  claim if succeeds {
    is_plan_for(@scan.plan, old @config) and is_done_or_full(@scan)
  }

  claim if succeeds { @run is none and @scan.buffer.size > 0 }

  @start_scan(is_awaited: true)
  @finish(pause)
}

// Starts a scan, with an empty buffer.
fn Meter.start_scan(edit self, is_awaited: Bool) {
  // The settings come first, so READ? during a scan on BUS is a deadlock, and not "Init ignored".
  @config.check_scan(@bench.has_edges(), @hand_closed, is_awaited)
  if @is_scanning() { fail Fault.init_ignored }

  @scan = Scan(@config.plan())
  if @hand_closed is none { @converter.charge = Charge() }
  @status.clear_conditions()
  @run = Run { started_at: @now, due: @now }
  @await_event(:arm)
  @take_steps_due_now()
}

pub fn Meter.bus_trigger(edit self) {
  run = @run else fail Fault.trigger_ignored
  if run.due is not none { fail Fault.trigger_ignored }
  @step()
  @take_steps_due_now()
}

// This needs no pause. A conversion takes time, so only the few steps up to the next one can be
// due.
fn Meter.take_steps_due_now(edit self) {
  @advance(@now, () => {})
}

// Ends the scan, complete or not, and keeps the readings that it had finished.
pub fn Meter.stop(edit self) {
  claim @run is none and keeps_closings(@relays, old @relays, @now)

  if @run.take() is some(run) { @status.lower(run.phase.flag()) }
  if @hand_closed is none { @relays.release(@now) }
  if replace(edit @flags_completion, false) { @status.raise(:operation_complete) }
}

// Runs ahead to when the relay has closed. The caller has to let real time catch up with `now`.
pub fn Meter.close_by_hand(edit self, channels: [Channel]) {
  claim succeeds
    == (old @run is none
      and channels.size == 1
      and (old @hand_closed is none or old @hand_closed == channels[0]))
  claim if fails or old @hand_closed is not none { identical(self, old self) }
  claim if succeeds {
    @hand_closed == channels[0] and @differs_only_in_relays(old self)
  }

  claim if succeeds and old @hand_closed is none {
    @now == old @now + 3ms
      and @relays.contacts.last() == Contact { channel: channels[0], closed_at: @now }
  }

  if @is_scanning() { fail Fault.settings_conflict }

  // Two relays are never closed together, and one that's closed by hand has to stay closed.
  [channel] = channels else fail Fault.settings_conflict
  if @hand_closed == channel { return }
  if @hand_closed is not none { fail Fault.settings_conflict }

  @now = @relays.connect(channel, @now)
  @hand_closed = channel
  @converter.charge = Charge.empty_on(@config.setup(channel), @now)
}

pub fn Meter.open_all(edit self) {
  claim fails == (old @run is not none)
  claim if fails { identical(self, old self) }
  claim if succeeds {
    @hand_closed is none and @now == old @now and @differs_only_in_relays(old self)
  }

  claim keeps_closings(@relays, old @relays, @now)
  claim if succeeds and old @hand_closed is not none { @relays.contacts.last()?.opened_at == @now }

  if @is_scanning() { fail Fault.settings_conflict }
  @hand_closed = none
  @relays.release(@now)
}

pub fn Meter.remove_readings(edit self, count: Size) -> List<Reading> {
  claim fails == (count > old @scan.buffer.size)
  claim if fails { identical(self, old self) }
  claim if succeeds {
    result.size == count and identical(result + @scan.buffer, old @scan.buffer)
  }

  claim @scan.plan == old @scan.plan and @scan.next == old @scan.next

  if count > @scan.buffer.size { fail Fault.out_of_range }
  @scan.remove(count)
}

// Sets the operation complete bit once no scan is running.
pub fn Meter.flag_completion(edit self) {
  if @is_scanning() { @flags_completion = true } else { @status.raise(:operation_complete) }
}

pub fn Meter.clear_status(edit self) {
  @flags_completion = false
  @status.clear()
}

// Scripts change the status only through these, so none can fake or hide a condition.
pub fn Meter.report(edit self, fault: Fault) {
  claim @status.errors.last()
    == if old @status.errors.size < 20 { fault } else { Fault.queue_overflow }

  @status.report(fault)
}

pub fn Meter.next_error(edit self) -> Fault? { @status.next_error() }

pub fn Meter.take_events(edit self, group: Group) -> u16 { @status.take_events(group) }

pub fn Meter.set_enable(edit self, group: Group, mask: u16) { @status.set_enable(group, mask) }

pub fn Meter.set_service_enable(edit self, mask: u16) { @status.set_service_enable(mask) }

pub fn Meter.preset_status(edit self) { @status.preset() }

// As IEEE 488.2 asks, this leaves the errors, the events and their masks alone.
pub fn Meter.reset(edit self) {
  claim @run is none and @hand_closed is none and keeps_closings(@relays, old @relays, @now)

  @flags_completion = false
  @stop()
  @open_all()
  @status.clear_conditions()
  @config = Config {}
  @elements = readout.usual_elements
  @scan = Scan(@config.plan())
}
