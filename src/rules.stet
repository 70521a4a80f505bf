// The terms that the meter's claims use, and what follows from those claims.
part of meter

spec fn shows_complete(operation_bits: u16) -> Bool { (operation_bits & 256) != 0 }

spec fn is_plan_for(plan: Plan, config: Config) -> Bool {
  plan.arms == config.arm.count
    and plan.triggers == config.trigger.count
    and plan.channels == config.scan_list
    and plan.samples == config.samples
}

spec fn needs_bus(config: Config) -> Bool {
  config.arm.source is :bus or config.trigger.source is :bus
}

spec fn needs_missing_edge(config: Config, wired: Bench) -> Bool {
  (config.arm.source is :external or config.trigger.source is :external)
    and not every channel: Channel {
      if channel.number == 110 {
        wired.wiring(channel).source is :voltage(:square(_, _, _), _)
      }
    }
}

spec fn needs_second_relay(config: Config, hand_closed: Channel?) -> Bool {
  hand_closed is some(channel) and any listed in config.scan_list { listed != channel }
}

// Whether its settings ask for a scan that can't be run.
spec fn Meter.is_blocked(self) -> Bool {
  needs_missing_edge(@config, @bench) or needs_second_relay(@config, @hand_closed)
}

// If a relay was closed by hand, it still is, and no relay has moved.
pub spec fn Meter.keeps_hand_closed_relay(self, before: Meter) -> Bool {
  before.hand_closed is none
    or (@hand_closed == before.hand_closed and @relays.contacts == before.relays.contacts)
}

// The settings, the readings and the status are as they were.
spec fn Meter.differs_only_in_relays(self, before: Meter) -> Bool {
  identical(@config, before.config)
    and identical(@elements, before.elements)
    and identical(@scan, before.scan)
    and identical(@status, before.status)
}

// An automatic range is the meter's choice, so it isn't a setting.
pub spec fn has_same_settings(now: Config, before: Config) -> Bool {
  identical(now, Config { ..before, setups: now.setups })
    and now.setups.size == before.setups.size
    and every at, setup in now.setups { is_same_setup(setup, before.setups[at]) }
}

spec fn is_same_setup(now: Setup, before: Setup) -> Bool {
  identical(now, Setup { ..before, ranger: now.ranger })
    and now.ranger.ladder == before.ranger.ladder
    and now.ranger.is_auto == before.ranger.is_auto
    and (now.ranger.is_auto or now.ranger.range == before.ranger.range)
}

// The settings that may change during a scan.
pub spec fn Meter.has_same_options(self, before: Meter) -> Bool {
  @elements == before.elements
    and @status.service_enable == before.status.service_enable
    and every group: Group {
      @status.register(group).enable == before.status.register(group).enable
    }
}

// It's the same scan, with the readings that it had, and it has only moved on by adding more.
pub spec fn carries_on(now: Scan, before: Scan) -> Bool {
  now.plan == before.plan
    and now.buffer.size >= before.buffer.size
    and identical(now.buffer[..before.buffer.size], before.buffer)
    and (now.next == before.next
      or (before.next is not none and now.buffer.size > before.buffer.size))
}

spec fn is_done_or_full(latest: Scan) -> Bool {
  latest.next is none or latest.buffer.size == 10_000
}

// A script that sees "scan complete" has had, or can fetch, each reading of the plan and no other.
pub proof fn complete_means_each_reading_once(meter: Meter, place: Place) {
  require shows_complete(meter.status.register(:operation).condition)
  claim meter.scan.readings_at(place)
    == if scan.is_requested(meter.scan.plan, place) { 1 } else { 0 }
}

// Whether a channel's relay closes by `time`, and hasn't been told to open.
spec fn Meter.is_connected_to(self, channel: Channel, time: Duration) -> Bool {
  @relays.contacts.last() is some(contact)
    and contact.channel == channel
    and contact.closed_at <= time
    and contact.opened_at is none
}

// The same, for the next reading's channel.
spec fn Meter.is_connected_by(self, time: Duration) -> Bool {
  @scan.next is some(place)
    and @scan.plan.channels.get(place.slot) is some(channel)
    and @is_connected_to(channel, time)
}

// Whether the meter may be in a phase that ends at `due`.
spec fn Meter.is_ready_for(self, phase: Phase, due: Duration?) -> Bool {
  end = due
    else return @scan.next is not none
      and phase is :waiting(stage)
      and @config.layer(stage).source is :bus

  @now <= end and match phase {
    :waiting(_) | :delaying(_) => @scan.next is not none
    :switching | :ranging(_) => @is_connected_by(end)
    :settling(window) => @is_connected_by(window.start) and end == window.start
    :converting(window) => @is_connected_by(window.start) and end == window.end()
    :storing => if @scan.next is some(next) and next.sample > 0 {
      @is_connected_by(end)
    } else {
      true
    }
  }
}

// `Relays` has the claim that no other was closed then.
spec fn was_closed_during(relays: Relays, channel: Channel, window: Window) -> Bool {
  relays.contacts.last() is some(contact) and contact.channel == channel and every time: Duration {
    if window.start <= time <= window.end() { contact.is_closed(time) }
  }
}

// Once a scan has ended, however it did, no relay is closed but one that was closed by hand, and
// none is on its way.
pub proof fn idle_meter_has_only_hand_closed_relay(meter: Meter, time: Duration) {
  require not meter.is_scanning() and time >= meter.now
  claim every at, contact in meter.relays.contacts {
    is_hand_closed = meter.hand_closed == contact.channel and at == meter.relays.contacts.size - 1
    contact.is_closed(time) == is_hand_closed and contact.closed_at <= meter.now
  }
}

// The most steps that a scan can still take, if no reading is removed meanwhile.
spec fn Meter.steps_left(self) -> Int {
  claim result >= 0

  run = @run else return 0
  range = if @scan.next is some(place)
      and @scan.plan.channels.get(place.slot) is some(channel)
      and @config.setups.get(Int(channel)) is some(setup) {
    setup.ranger.range
  } else {
    0
  }

  steps_per_reading = steps_until_stored(:storing, range)
  steps_per_reading * (scan.buffer_size - @scan.buffer.size) + steps_until_stored(run.phase, range)
}

// The most steps from a phase until the next reading is stored. Each phase takes one more than the
// slowest that can follow it. The longest hunt falls from the highest range to the lowest, and then
// rises all the way back, after which it can't fall again.
spec fn steps_until_stored(phase: Phase, range: Range) -> Int {
  converting = 1
  settling = converting + 1
  rising_at_top = settling + 1
  falling_at_bottom = rising_at_top + (highest_range - lowest_range) + 1
  switching = falling_at_bottom + (highest_range - lowest_range) + 1
  match phase {
    :converting(_) => converting
    :settling(_) => settling
    :ranging(has_risen: true) => rising_at_top + (highest_range - range)
    :ranging(has_risen: false) => falling_at_bottom + (range - lowest_range)
    :switching => switching
    :delaying(:trigger) => switching + 1
    :waiting(:trigger) => switching + 2
    :delaying(:arm) => switching + 3
    :waiting(:arm) => switching + 4
    :storing => switching + 5
  }
}
