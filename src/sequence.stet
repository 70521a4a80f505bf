// The steps of a running scan: wait for the arm and the trigger, and then for each channel switch,
// hunt for its range, settle, and convert.
part of meter

const range_change_time = 5ms

// What the meter is busy with.
type Phase =
  | waiting(Stage)
  | delaying(Stage)
  | switching
  | ranging(has_risen: Bool)
  | settling(Window)
  | converting(Window)
  | storing  // It takes no time, so a script never sees it.

fn Phase.flag(self) -> Flag {
  match self {
    :waiting(stage) => stage.waiting
    :delaying(_) | :switching | :settling(_) => :settling
    :ranging(_) => :ranging
    :converting(_) | :storing => :measuring
  }
}

type Run {
  started_at: Duration,
  phase: Phase = :waiting(:arm),
  due: Duration? = none,  // When the phase ends, or none if it's waiting for *TRG.
  last_events: [Duration?; 2] = [none, none],  // For each stage.
}

fn Meter.running(self) -> edit Run { @run else panic("no scan is running") }

fn Meter.place(self) -> Place { @scan.next else panic("the running scan is complete") }

fn Meter.channel(self) -> Channel { @scan.plan.channels[@place().slot] }

fn Meter.enter(edit self, phase: Phase, due: Duration?) {
  proved require @is_ready_for(phase, due) and @has_range_for(phase)

  @status.lower(@running().phase.flag())
  @status.raise(phase.flag())
  edit run = @running()
  run.phase = phase
  run.due = due
}

// Begins the next phase, now that the current one has ended.
fn Meter.step(edit self) {
  proved require @run is some(run) and (run.due is none or run.due == @now)

  // With the `decreases` of the loops that take steps, this is why a scan can't go on forever.
  claim terminates
  claim @steps_left() < (old self).steps_left()

  // Once a range has gone up, it only goes further up until the reading is taken.
  claim if has_higher_range(@config, old @config) { @is_rising() }
  claim if (old self).is_rising() {
    not has_higher_range(old @config, @config)
      and (@is_rising() or @run?.phase is some(:settling(_)))
  }

  match @running().phase {
    :waiting(stage) => @accept_event(stage)
    :delaying(:arm) => @await_event(:trigger)
    :delaying(:trigger) => @switch_channel()
    :switching => @hunt(must_settle: true, has_risen: false)
    :ranging(has_risen) => @hunt(must_settle: true, has_risen)
    :settling(window) => @enter(:converting(window), window.end())
    :converting(window) => @store_reading(window)
    :storing => @begin_next_reading()
  }
}

fn Meter.await_event(edit self, stage: Stage) {
  proved require @scan.next is not none

  layer = @config.layer(stage)
  if layer.source is :immediate { return @accept_event(stage) }
  previous = @running().last_events[Int(stage)]
  if layer.is_overrun(@now, previous) { @status.raise(:timer_overrun) }
  @enter(:waiting(stage), layer.next_event(@now, previous, @bench))
}

fn Meter.accept_event(edit self, stage: Stage) {
  proved require @scan.next is not none

  now = @now

  // Each arm starts the trigger layer's timer afresh.
  edit run = @running()
  if stage is :arm { run.last_events = [none, none] }
  run.last_events[Int(stage)] = now
  @enter(:delaying(stage), now + @config.layer(stage).delay)
}

fn Meter.switch_channel(edit self) {
  proved require @run?.phase is some(:delaying(_) | :storing)

  // The next channel starts from what the input holds as the last relay opens.
  if @relays.contacts.last() is some(last)
      and last.opened_at is none
      and last.channel != @channel() {
    setup = @config.setup(last.channel)
    @converter.charge.follow(@bench.wiring(last.channel).source, setup, last.closed_at, @now)
  }

  closed_at = @relays.connect(@channel(), @now)
  @enter(:switching, max(@now, closed_at))
}

// Either changes the range by one step, or goes on to a conversion. The level is that of the very
// window that would be converted, so a signal can't outgrow its range in between.
fn Meter.hunt(edit self, must_settle: Bool, has_risen: Bool) {
  proved require @is_connected_by(@now)
  proved require @run?.phase is some(:switching | :ranging(_) | :storing)
  proved require has_risen == @is_rising()

  channel = @channel()
  setup = @config.setup(channel)
  delay = if must_settle { converter.settling_delay(setup) } else { 0s }
  window = Window { start: @now + delay, length: setup.aperture(@mains()) }
  level = converter.level(@bench.wiring(channel), setup.function, window)
  range = setup.ranger.next_range(level, has_risen)
  proof converter.constant_source_has_one_level(@bench.wiring(channel), setup.function)
  if range == setup.ranger.range { return @enter(:settling(window), window.start) }

  phase = Phase.ranging(has_risen: range > setup.ranger.range)
  @config.setup(channel).ranger.range = range
  @enter(phase, @now + range_change_time)
}

fn Meter.store_reading(edit self, window: Window) {
  proved require @run?.phase == :converting(window) and @now == window.end()

  // A reading is what the converter made of its own channel, whose relay was closed throughout.
  claim if @scan.buffer.get(old @scan.buffer.size) is some(reading) {
    was_closed_during(old @relays, reading.channel, window)
      and any Converter.convert(_, wiring, _, _, averaged) returned value {
        identical(wiring, @bench.wiring(reading.channel))
          and averaged == window
          and identical(value, reading.measurement.value)
      }
  }

  // It's on the range that the hunt found, and is an overload if the signal is out of that range.
  claim if @scan.buffer.get(old @scan.buffer.size) is some(reading) {
    wiring = @bench.wiring(reading.channel)
    setup = @config.setup(reading.channel)
    Measurement { value, function, range, .. } = reading.measurement
    is_out_of_range = ranging.is_overload(range, converter.level(wiring, function, window))
    function == setup.function
      and range == setup.ranger.range
      and has_found_range(wiring, setup, window)
      and if is_out_of_range {
        value is :overload and (not setup.ranger.is_auto or range == setup.ranger.ladder.highest)
      } else {
        value is :number(_) or function is :temperature(_)
      }
  }

  contact = @relays.contacts.last() else panic("no relay has closed")
  setup = @config.setup(contact.channel)
  value = @converter.convert(@bench.wiring(contact.channel), setup, contact.closed_at, window)
  if value is :overload { @status.raise(setup.function.overload_flag()) }

  time = window.start - @running().started_at
  measurement = Measurement { value, function: setup.function, range: setup.ranger.range, time }
  @running().phase = :storing
  if not @scan.record(measurement) {
    @status.raise(:buffer_overflow)
    @status.report(:buffer_overflow)
    return @stop()
  }

  if @scan.next is none { @status.raise(:scan_complete) }
}

fn Meter.begin_next_reading(edit self) {
  proved require @run is some(run) and run.phase is :storing and run.due == @now

  match @scan.next {
    none => @stop()
    some(next) if next.sample > 0 => @hunt(must_settle: false, has_risen: false)
    some(next) if next.slot > 0 => @switch_channel()
    some(next) => @await_event(if next.trigger > 0 { :trigger } else { :arm })
  }
}
