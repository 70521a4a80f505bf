// The terms of the meter's claims about ranges, and why a steady signal's range never flips.
part of meter

spec fn always_fits(channel: Channel, function: Function, range: Range) -> Bool {
  every window: Window {
    if converter.level(channel, function, window) returns peak {
      100 * peak <= 120 * ranging.full_scale(range)
    }
  }
}

spec fn always_fills_a_tenth(channel: Channel, function: Function, range: Range) -> Bool {
  every window: Window {
    if converter.level(channel, function, window) returns peak {
      10 * peak >= ranging.full_scale(range)
    }
  }
}

spec fn follows_signal(channel: Channel, function: Function, from: Range, to: Range) -> Bool {
  (to <= from or not always_fits(channel, function, to - 1))
    and (to >= from or not always_fills_a_tenth(channel, function, to + 1))
}

spec fn ranges_follow_signals(now: Config, before: Config) -> Bool {
  every channel: Channel {
    if now.setups.get(Int(channel)) is some(setup)
        and before.setups.get(Int(channel)) is some(was) {
      follows_signal(channel, setup.function, was.ranger.range, setup.ranger.range)
    }
  }
}

// Its peaks, hum included, stay within 20% of each other.
spec fn is_steady(channel: Channel, function: Function) -> Bool {
  every one: Window {
    every other: Window {
      if converter.level(channel, function, one) returns high
          and converter.level(channel, function, other) returns low {
        100 * high <= 120 * low
      }
    }
  }
}

// Take a steady channel's range at any three times, with no new setting in between.
pub proof fn steady_channel_never_turns_back(
  channel: Channel,
  function: Function,
  first: Range,
  second: Range,
  third: Range,
) {
  require is_steady(channel, function)
  require follows_signal(channel, function, first, second)
  require follows_signal(channel, function, second, third)
  claim first <= second <= third or first >= second >= third
}

pub proof fn constant_source_is_steady(channel: Channel, function: Function) {
  require channel.source.is_constant()
  claim is_steady(channel, function)
}
