// The steps of a running scan: switch to a channel, hunt for its range, settle, and convert.
part of meter

const range_change_time = 5ms

// What the meter is busy with.
type Phase = switching | ranging(has_risen: Bool) | settling(Window) | converting(Window)

table Phase.flag(self) -> Flag {
  :switching or :settling(_) => :settling
  :ranging(_)                => :ranging
  :converting(_)             => :measuring
}

// `due` is when the phase ends.
type Run { started_at: Duration, phase: Phase, due: Duration }

fn Meter.running(self) -> edit Run { @run else panic("no scan is running") }

fn Meter.place(self) -> Place { @scan.next else panic("the running scan is complete") }

fn Meter.channel(self) -> Channel { @scan.plan.channels[@place().slot] }

fn Meter.begin_run(edit self) {
  @run = Run { started_at: @now, phase: :switching, due: @now }
  @switch_channel()
}

fn Meter.enter(edit self, phase: Phase, due: Duration) {
  @status.lower(@running().phase.flag())
  @status.raise(phase.flag())
  edit run = @running()
  run.phase = phase
  run.due = due
}

// Moves time on to the end of the current phase, and begins the next.
fn Meter.step(edit self) {
  Run { phase, due, .. } = @running()
  @now = due
  match phase {
    :switching => @hunt(must_settle: true, has_risen: false)
    :ranging(has_risen) => @hunt(must_settle: true, has_risen)
    :settling(window) => @enter(:converting(window), window.end())
    :converting(window) => @store_reading(window)
  }
}

fn Meter.switch_channel(edit self) {
  closed_at = @relays.connect(@channel(), @now)
  @enter(:switching, max(@now, closed_at))
}

// Either changes the range by one step, or goes on to a conversion. The level is that of the very
// window that would be converted, so a signal can't outgrow its range in between.
fn Meter.hunt(edit self, must_settle: Bool, has_risen: Bool) {
  channel = @channel()
  setup = @config.setup(channel)
  delay = if must_settle { converter.settling_delay(setup) } else { 0s }
  window = Window { start: @now + delay, length: setup.aperture(@mains()) }
  range = setup.ranger.next_range(converter.level(channel, setup.function, window), has_risen)
  if range == setup.ranger.range { return @enter(:settling(window), window.start) }

  @enter(:ranging(has_risen: range > setup.ranger.range), @now + range_change_time)
  @config.setup(channel).ranger.range = range
}

fn Meter.store_reading(edit self, window: Window) {
  contact = @relays.contacts.last() else panic("no relay has closed")
  setup = @config.setup(contact.channel)
  value = @converter.convert(contact.channel, setup, contact.closed_at, window)
  if value is :overload { @status.raise(setup.function.overload_flag()) }

  time = window.start - @running().started_at
  measurement = Measurement { value, function: setup.function, range: setup.ranger.range, time }
  if not @scan.record(measurement) {
    @status.raise(:buffer_overflow)
    @status.report(:buffer_overflow)
    return @abort()
  }

  match @scan.next {
    none => {
      @status.raise(:scan_complete)
      @abort()
    }
    some(next) if next.sample > 0 => @hunt(must_settle: false, has_risen: false)
    some(_) => @switch_channel()
  }
}
