import ./helpers { Script }

// Compares the formulas with the wave's value at every millisecond.
test "the mean and the extremes agree with sampling the wave" (
  start_ms: u16,
  extra_ms: u8,
  is_square: Bool,
) {
  length_ms = 10 * Int(extra_ms) + 1
  samples = List.filled_by(length_ms, i => {
    phase = (F64((Int(start_ms) + i) % 1000) + 0.5) / 1000.0
    if not is_square { 3.0 + (tau * phase).sin() } else if phase < 0.5 { 4.0 } else { 2.0 }
  })

  wave: Waveform = if is_square { :square(2.0, 4.0, 1s) } else { :sine(3.0, 1.0, 1s) }
  window = Window { start: 1ms * Int(start_ms), length: 1ms * length_ms }
  expect wave.mean(window).is_near(samples.sum() / F64(length_ms), 1e-5)
  expect wave.extremes(window).low.is_near(samples.min() else panic("no samples"), 0.004)
  expect wave.extremes(window).high.is_near(samples.max() else panic("no samples"), 0.004)
}

fn Waveform.stays_at(self, value: F64, window: Window) -> Bool {
  @mean(window) == value and @extremes(window) == Extremes { low: value, high: value }
}

test "a window that ends on a square wave's edge doesn't cross it" {
  wave = Waveform.square(0.0, 8.0, 2s)
  for ms in 1..1000 {
    length = 1ms * ms
    expect wave.stays_at(8.0, Window { start: 1s - length, length })
    expect wave.stays_at(0.0, Window { start: 2s - length, length })
  }
}

test "a square wave's edges are exact, whatever its period" {
  for half_ms in 1..40 {
    half = 1ms * half_ms
    wave = Waveform.square(0.0, 8.0, half * 2)
    for micros in 1..1000 {
      length = 1us * micros
      expect wave.stays_at(8.0, Window { start: half - length, length })
      expect wave.stays_at(0.0, Window { start: half * 2 - length, length })
    }
  }

  // An odd period's falling edge is halfway through a microsecond.
  (odd, window) = (Waveform.square(0.0, 8.0, 1001us), Window { start: 500us, length: 1us })
  expect odd.mean(window) == 4.0 and odd.extremes(window) == Extremes { low: 0.0, high: 8.0 }
}

// Such a curve is as steep as a thermistor's at the top of the highest range.
test "the mean of a curve agrees with sampling, however much of the wave the window holds" {
  length = each(333us, 1ms, 3700us, 20ms, 4s)
  (start, is_sine) = (each(0us, 600us), each(true, false))
  samples = List.filled_by(400_000, i => {
    // Both waves repeat or have ended by 40 ms, so a hundredth of the longest window is enough.
    ms = F64(start.micros()) / 1000.0 + (F64(i) + 0.5) / 400.0 * min(length, 40ms).float_seconds()
    (if is_sine { -100.0 + 100.0 * (tau * ms).sin() } else { 100.0 * (-ms).exp() - 100.0 }).exp()
  })

  share = if length == 4s and not is_sine { 0.01 } else { 1.0 }
  expected = share * samples.sum() / F64(samples.size)
  wave: Waveform = if is_sine { :sine(-100.0, 100.0, 1ms) } else { :decay(0.0, -100.0, 1ms) }
  found = wave.mean_through(Window { start, length }, value => value.exp())
  expect found.is_near(expected, 1e-6)
}

test "a decay's mean and extremes agree with sampling it, as it rises or falls" (
  start_ms: u8,
  extra_ms: u8,
) {
  (start, end) = each((9.0, -1.0), (2.0, 4.0))
  samples = List.filled_by(10 * (Int(extra_ms) + 1), i => {
    ms = F64(start_ms) + (F64(i) + 0.5) / 10.0
    end + (start - end) * (-ms / 100.0).exp()
  })

  window = Window { start: 1ms * Int(start_ms), length: 1ms * (Int(extra_ms) + 1) }
  wave = Waveform.decay(start, end, 100ms)
  expect wave.mean(window).is_near(samples.sum() / F64(samples.size), 1e-5)
  expect wave.extremes(window).low.is_near(samples.min() else panic("no samples"), 0.005)
  expect wave.extremes(window).high.is_near(samples.max() else panic("no samples"), 0.005)
}

test "a decay counts from power-on, and a reset doesn't restart it" {
  var script = Script("101 volts decay 10 0 2")
  script.sleep(2s)
  expect script.numbers("*RST;MEAS:VOLT?")[0].is_near(10.0 * (-2.027 / 2.0).exp(), 1e-3)
}
