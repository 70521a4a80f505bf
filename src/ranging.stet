// Ranges, overloads and the hunt for a range.

// A range's power of ten, from 100 mV to 100 megohms.
pub type Range = Int where lowest_range <= it <= highest_range

pub const lowest_range = -1
pub const highest_range = 8

// The size of a signal at its peak, in millionths of a volt or of an ohm.
pub type Level = Int where 0 <= it <= max_level

const max_level = 100_000_000_000_000_000

pub table full_scale(range: Range) -> Level {
  -1   => 100_000
  0    => 1_000_000
  1    => 10_000_000
  2    => 100_000_000
  3    => 1_000_000_000
  4    => 10_000_000_000
  5    => 100_000_000_000
  6    => 1_000_000_000_000
  7    => 10_000_000_000_000
  else => 100_000_000_000_000
}

claim full_scale(0) == 1_000_000

claim every range: Range {
  if range < 8 { full_scale(range + 1) == 10 * full_scale(range) }
}

// The highest level that a range can read.
pub fn limit(range: Range) -> Level { full_scale(range) / 5 * 6 }

pub fn is_overload(range: Range, level: Level) -> Bool {
  // A range reads up to 120% of its full scale.
  claim result == (100 * level > 120 * full_scale(range))

  level > limit(range)
}

claim every range: Range { is_overload(range, max_level) }

// A cold thermistor has up to 5e21 Ω. Beyond `max_level`, every range treats all peaks alike.
pub fn level_of(peak: F64) -> Level {
  if peak > amount_of(max_level) { return max_level }
  Level((peak * 1e6).round().to_int() else panic("a peak isn't a number"))
}

// In volts or ohms.
pub fn amount_of(level: Level) -> F64 { F64(level) / 1e6 }

// A range's full scale, in volts or ohms.
pub fn span(range: Range) -> F64 { amount_of(full_scale(range)) }

// The ranges that one kind of measurement has.
pub table Ladder | lowest: Range | highest: Range {
  volts          | -1            | 3
  ohms           | 2             | 8
  thermocouple   | -1            | -1
}

// One channel's range, which it keeps from one reading to the next.
pub data Ranger { ladder: Ladder, range: Range, is_auto: Bool }
  where ladder.lowest <= range <= ladder.highest

// It starts on the highest range, which is the safest for an unknown signal.
pub fn Ranger.new(ladder: Ladder) -> Ranger {
  Ranger { ladder, range: ladder.highest, is_auto: true }
}

// Stays on the lowest range whose full scale is at least `level`.
pub fn Ranger.fixed(ladder: Ladder, level: Level) -> Ranger {
  require level <= full_scale(ladder.highest)
  claim result.ladder == ladder and not result.is_auto and level <= full_scale(result.range)
  claim result.range == ladder.lowest or level > full_scale(result.range - 1)

  var range = ladder.lowest
  while level > full_scale(range) { range += 1 }

  Ranger { ladder, range, is_auto: false }
}

// One step of the hunt: up above 120% of the range, and down below 10%. The hunt is over when the
// range stays put. Once it `has_risen` it won't come down until the next reading, so that it ends
// even for a signal that keeps changing.
pub fn Ranger.next_range(self, level: Level, has_risen: Bool) -> Range {
  claim @ladder.lowest <= result <= @ladder.highest and (result - @range).abs() <= 1
  claim if not @is_auto { result == @range }
  claim if has_risen { result >= @range }

  // The hunt never ends on an overload while there's a higher range, and never steps down into one.
  claim if @is_auto and result == @range and is_overload(@range, level) {
    @range == @ladder.highest
  }

  claim if result < @range { not is_overload(result, level) }

  // Nor does it end on a range that wastes a digit.
  claim if @is_auto and result == @range and not has_risen and @range > @ladder.lowest {
    10 * level >= full_scale(@range)
  }

  if not @is_auto { return @range }
  if is_overload(@range, level) and @range < @ladder.highest { return @range + 1 }
  is_too_small = level < full_scale(@range) / 10
  if is_too_small and not has_risen and @range > @ladder.lowest { @range - 1 } else { @range }
}

// The range moves one step at a time, so to flip back and forth it would have to cross some border
// both ways. That can't happen between two levels that are within 20% of each other.
//
// `steady_channel_never_turns_back` needs a signal that's steady for all time. This only needs two
// levels, so it also covers one that's steady for a while, such as a decay that has died away.
pub proof fn steady_signal_never_flips(
  below: Ranger,
  above: Ranger,
  one: Level,
  other: Level,
  has_risen: (Bool, Bool),
) {
  require above.range == below.range + 1
  require 100 * one <= 120 * other and 100 * other <= 120 * one
  claim not (below.next_range(one, has_risen.0) == above.range
    and above.next_range(other, has_risen.1) == below.range)
}
