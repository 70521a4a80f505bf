// The bookkeeping of one scan: which reading comes next, and the buffer of those already taken.
import ./channels { Channel }
import ./converter { Value }
import ./ranging { Range }
import ./setup { Function }

pub const buffer_size = 10_000
pub const max_count = 1_000_000

pub type Count = Int where 1 <= it <= max_count
pub type ScanList = List<Channel> where it.size > 0

// Each arm allows some triggers, each trigger sweeps the channels, and each channel gets samples.
pub data Plan { arms: Count, triggers: Count, channels: ScanList, samples: Count }

// Where a reading belongs in a plan, counting from 0. `slot` is a position in the scan list.
pub data Place { arm: Size = 0, trigger: Size = 0, slot: Size = 0, sample: Size = 0 }

// `time` is from the start of the scan to the start of the conversion.
pub data Measurement { value: Value, function: Function, range: Range, time: Duration }
pub data Reading { place: Place, channel: Channel, measurement: Measurement }

pub spec fn is_requested(plan: Plan, place: Place) -> Bool {
  place.arm < plan.arms
    and place.trigger < plan.triggers
    and place.slot < plan.channels.size
    and place.sample < plan.samples
}

spec fn comes_before(one: Place, other: Place) -> Bool {
  if one.arm != other.arm { return one.arm < other.arm }
  if one.trigger != other.trigger { return one.trigger < other.trigger }
  if one.slot != other.slot { one.slot < other.slot } else { one.sample < other.sample }
}

spec fn is_behind(place: Place, next: Place?) -> Bool {
  if next is some(upcoming) { comes_before(place, upcoming) } else { true }
}

pub type Scan {
  pub readonly plan: Plan,
  pub readonly next: Place? = Place {},  // It's none once the scan is complete.
  pub readonly buffer: List<Reading> = [],
  removed: ProofOnly<List<Reading>> = proof_only([]),
}
  claim @buffer.size <= buffer_size
  claim if @next is some(place) { is_requested(@plan, place) }
  claim every reading in @buffer { @plan.channels.get(reading.place.slot) == reading.channel }
  claim every place: Place {
    @readings_at(place)
      == if is_requested(@plan, place) and is_behind(place, @next) { 1 } else { 0 }
  }

// How many readings the script has had for a place, or can still fetch.
pub spec fn Scan.readings_at(self, place: Place) -> Int {
  @removed.count(reading => reading.place == place)
    + @buffer.count(reading => reading.place == place)
}

pub fn Scan.new(take plan: Plan) -> Scan { Scan { plan } }

// Stores the next reading. Returns false, and overwrites nothing, if the buffer is full.
pub fn Scan.record(edit self, measurement: Measurement) -> Bool {
  require @next is not none
  claim result == (old @buffer.size < buffer_size)
  claim if not result { identical(self, old self) }
  claim if result {
    @buffer.last() is some(last)
      and identical(last.measurement, measurement)
      and identical(@buffer, old @buffer + [last])
  }

  place = @next else panic("the scan is complete")
  if @buffer.size == buffer_size { return false }
  @buffer.push(Reading { place, channel: @plan.channels[place.slot], measurement })
  @next = @plan.after(place)
  true
}

fn Plan.after(self, place: Place) -> Place? {
  Place { arm, trigger, slot, sample } = place
  if sample + 1 < @samples { return Place { arm, trigger, slot, sample: sample + 1 } }
  if slot + 1 < @channels.size { return Place { arm, trigger, slot: slot + 1 } }
  if trigger + 1 < @triggers { return Place { arm, trigger: trigger + 1 } }
  if arm + 1 < @arms { Place { arm: arm + 1 } } else { none }
}

// Hands over the oldest readings, which makes room for more.
pub fn Scan.remove(edit self, count: Size) -> List<Reading> {
  require count <= @buffer.size
  claim result.size == count and identical(result + @buffer, old @buffer)
  claim identical(@removed, old @removed + result)

  oldest = copy @buffer[..count]
  @buffer.remove_range(0, count)
  @removed = proof_only(@removed + oldest)
  oldest
}
