import ./our_bench { Device }

fn started(config: Config) -> Meter {
  var meter = Meter(50, seed: 1, our_bench.wired)
  meter.configure(current => current = config)
  meter.initiate()
  meter
}

fn Meter.times_ms(self) -> List<Int> { @scan.buffer.map(reading => reading.measurement.time.ms()) }

fn Meter.ranges(self) -> List<Int> { @scan.buffer.map(reading => reading.measurement.range) }

test "a scan switches, hunts, settles and converts, and the next one remembers the ranges" {
  var meter =
    started(Config { scan_list: [Device.cell.channel, Device.bridge.channel], samples: 2 })
  meter.finish(() => {})
  expect meter.times_ms() == [3 + 10 + 4, 37, 57 + 3 + 20 + 4, 104]
  expect meter.ranges() == [1, 1, -1, -1] and meter.now == 124ms

  meter.initiate()
  meter.finish(() => {})
  expect meter.times_ms() == [7, 27, 54, 74]
}

test "the status shows each phase as time passes" {
  var meter = started(Config {})
  for (time, condition) in [(0ms, 2), (3ms, 4), (13ms, 2), (17ms, 16), (36ms, 16), (37ms, 256)] {
    meter.advance(time, () => {})
    expect meter.status.register(:operation).condition == condition
    expect meter.scan.buffer.size == if time < 37ms { 0 } else { 1 }
  }

  expect meter.relays.closed_channels(meter.now) == []
}

test "an abort keeps the finished readings, and the scan doesn't count as complete" {
  var meter = started(Config { samples: 5 })
  meter.advance(60ms, () => {})
  meter.stop()
  meter.advance(1s, () => {})
  expect meter.times_ms() == [17, 37] and meter.status.register(:operation).condition == 0
  expect meter.relays.closed_channels(59ms) == [:ch101] and meter.relays.closed_channels(60ms) == []
}

test "a full buffer stops the scan with an error" {
  var meter = started(Config { samples: 10_001 })
  meter.finish(() => {})
  expect meter.scan.buffer.size == 10_000 and meter.status.errors == [:buffer_overflow]
  expect meter.status.register(:operation).condition == 0
  expect meter.status.register(:questionable).condition == 4096
}

test "a running scan can't be changed or restarted" {
  var meter = started(Config {})
  expect meter.configure(config => config.samples = 2) fails :settings_conflict
  expect meter.initiate() fails :init_ignored
}

test "the range follows a changing signal, with no overload" {
  var config = Config { scan_list: [each(Device.sine_wave, :pulses).channel], samples: 200 }
  config.setup(config.scan_list[0]) = Setup { ..Setup(:voltage), cycles: each(2.0, 45.0, 200.0) }
  var meter = started(config)
  meter.finish(() => {})
  expect meter.scan.buffer.all(reading => reading.measurement.value is :number(_))
}
