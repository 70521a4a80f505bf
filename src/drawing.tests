// Draws benches and settings at random, for the tests that compare readings with the model.
import random
import ./model { Input }

pub type Percent = Int where 0 <= it <= 100
pub type Shape = steady | sine | square | decay

pub table Kind | low: F64 | high: F64 {
  volts        | -1e4     | 1e4
  ohms         | 0.0      | 1e10
  tc           | -200.0   | 1500.0
  rtd          | -200.0   | 1500.0
  thermistor   | -200.0   | 1500.0
}

// From the kind's lowest value to its highest, crowded toward 0 so that every range comes up.
fn Kind.value(self, percent: Percent) -> F64 {
  if percent < 30 { return @low * (F64(30 - percent) / 30.0).powi(4) }
  @high * (F64(percent - 30) / 70.0).powi(if self is :ohms | :volts { 8 } else { 2 })
}

// One line of a bench file, for a test to take as a generated parameter.
pub data Sketch {
  kind: Kind,
  shape: Shape,
  one: Percent,
  other: Percent,
  time: Percent,
  hum: Percent,
}

pub fn Sketch.line(self, channel: Int = 101) -> Text {
  (one, other) = (@kind.value(@one), @kind.value(@other))
  (low, high) = (min(one, other), max(one, other))
  seconds = F64(2 + 2 * @time * @time) / 1000.0
  signal = match @shape {
    :sine if low < high => "sine {(low + high) / 2.0} {(high - low) / 2.001} {seconds}"
    :square if low < high => "square {low} {high} {seconds}"
    :decay => "decay {one} {other} {seconds}"
    :steady | :sine | :square => "steady {one}"
  }

  "{channel} {@kind.name} {signal} hum={10.0 * (F64(@hum) / 100.0).powi(6)}"
}

pub fn pick<T: Copy>(edit rng: random.Rng, choices: [T]) -> T { choices[rng.below(choices.size)] }

// A channel with no hum, and how a script measures it.
pub data DrawnChannel { number: Int, line: Text, input: Input, aperture: Duration, delay: Duration }

// It draws evenly, since generated values lean toward 0, which makes most signals steady.
pub fn DrawnChannel.new(edit rng: random.Rng, number: Int) -> DrawnChannel {
  sketch = Sketch {
    kind: pick(edit rng, Kind.all[..] + [Kind.volts, :volts]),
    shape: pick(edit rng, Shape.all),
    one: rng.below(101),
    other: rng.below(101),
    time: pick(edit rng, [0, 1, 2, 4, 7, 15, 40, 100]),
    hum: 0,
  }

  source = if sketch.kind is :volts { "source={pick(edit rng, [0.0, 1e6, 3e7, 1e9])}" } else { "" }
  DrawnChannel {
    number,
    line: "{sketch.line(number)} {source}",
    input: if sketch.kind is :volts | :tc { :volts } else { :two_wire },
    aperture: pick(edit rng, [400us, 2ms, 7ms, 20ms]),
    delay: pick(edit rng, [0s, 300us, 4ms, 30ms]),
  }
}

// Sets the channel up, on any range.
pub fn DrawnChannel.settings(self, edit rng: random.Rng) -> Text {
  (function, ranges) = if @input.is_ohms {
    ("RES", ["AUTO", "AUTO", "1e4", "1e7"])
  } else {
    ("VOLT", ["AUTO", "AUTO", "1", "100"])
  }

  "CONF:{function} {pick(edit rng, ranges)},(@{@number});:ROUT:CHAN:DEL {@delay.float_seconds()};"
    + ":{function}:APER {@aperture.float_seconds()};:SAMP:COUN {1 + rng.below(3)}"
}
