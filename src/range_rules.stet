// The terms of the meter's claims about ranges, and why a steady signal's range never flips.
part of meter

spec fn always_fits(wiring: Wiring, function: Function, range: Range) -> Bool {
  every window: Window {
    if converter.level(wiring, function, window) returns peak {
      100 * peak <= 120 * ranging.full_scale(range)
    }
  }
}

spec fn always_fills_a_tenth(wiring: Wiring, function: Function, range: Range) -> Bool {
  every window: Window {
    if converter.level(wiring, function, window) returns peak {
      10 * peak >= ranging.full_scale(range)
    }
  }
}

spec fn follows_signal(wiring: Wiring, function: Function, from: Range, to: Range) -> Bool {
  (to <= from or not always_fits(wiring, function, to - 1))
    and (to >= from or not always_fills_a_tenth(wiring, function, to + 1))
}

spec fn ranges_follow_signals(wired: Bench, now: Config, before: Config) -> Bool {
  every channel: Channel {
    if now.setups.get(Int(channel)) is some(setup)
        and before.setups.get(Int(channel)) is some(was) {
      follows_signal(wired.wiring(channel), setup.function, was.ranger.range, setup.ranger.range)
    }
  }
}

// Its peaks, hum included, stay within 20% of each other.
spec fn is_steady(wiring: Wiring, function: Function) -> Bool {
  every one: Window {
    every other: Window {
      if converter.level(wiring, function, one) returns high
          and converter.level(wiring, function, other) returns low {
        100 * high <= 120 * low
      }
    }
  }
}

// Take a steady channel's range at any three times, with no new setting in between.
pub proof fn steady_channel_never_turns_back(
  wiring: Wiring,
  function: Function,
  first: Range,
  second: Range,
  third: Range,
) {
  require is_steady(wiring, function)
  require follows_signal(wiring, function, first, second)
  require follows_signal(wiring, function, second, third)
  claim first <= second <= third or first >= second >= third
}

pub proof fn constant_source_is_steady(wiring: Wiring, function: Function) {
  require wiring.source.is_constant()
  claim is_steady(wiring, function)

  // Its peaks are all the same, and so within 20% of each other.
  converter.constant_source_has_one_level(wiring, function)
}

// The hunt would leave this range alone, whenever it looked.
spec fn is_at_rest(wiring: Wiring, setup: Setup) -> Bool {
  every window: Window {
    if converter.level(wiring, setup.function, window) returns peak {
      setup.ranger.next_range(peak, has_risen: false) == setup.ranger.range
    }
  }
}

// The hunt is over for this window, and a constant source's is over for good.
spec fn has_found_range(wiring: Wiring, setup: Setup, window: Window) -> Bool {
  (not wiring.source.is_constant() or is_at_rest(wiring, setup))
    and if converter.level(wiring, setup.function, window) returns peak {
      setup.ranger.next_range(peak, has_risen: true) == setup.ranger.range
    }
}

spec fn Meter.is_rising(self) -> Bool { @run?.phase is some(:ranging(has_risen: true)) }

spec fn has_higher_range(one: Config, other: Config) -> Bool {
  any at, setup in one.setups {
    other.setups.get(at) is some(was) and setup.ranger.range > was.ranger.range
  }
}

// Whether the range of the next reading's channel suits a phase.
spec fn Meter.has_range_for(self, phase: Phase) -> Bool {
  place = @scan.next else return true
  channel = @scan.plan.channels.get(place.slot) else return false
  setup = @config.setups.get(Int(channel)) else return true
  wiring = @bench.wiring(channel)
  range = setup.ranger.range
  match phase {
    :ranging(has_risen: true) =>
      range > setup.ranger.ladder.lowest and not always_fits(wiring, setup.function, range - 1)
    :settling(window) | :converting(window) => has_found_range(wiring, setup, window)
    else => true
  }
}

// A reading leaves a constant source's range at rest, so every later one has the same range.
pub proof fn range_at_rest_stays(wiring: Wiring, setup: Setup, later: Range) {
  require is_at_rest(wiring, setup) and setup.ranger.is_auto
  require setup.ranger.ladder.lowest <= later <= setup.ranger.ladder.highest
  require follows_signal(wiring, setup.function, setup.ranger.range, later)
  claim later == setup.ranger.range
}
