// Writes readings for a script.
import ./converter { Value }
import ./scan { Reading }
import ./values

const overload_marker = 9.9e37  // SCPI's infinity.

pub fn text(readings: [Reading]) -> Text { readings.map(reading_text).join(",") }

pub fn values_text(readings: [Reading]) -> Text {
  readings.map(reading => value_text(reading.measurement.value)).join(",")
}

fn reading_text(reading: Reading) -> Text {
  measurement = reading.measurement
  "{value_text(measurement.value)},{time_text(measurement.time)},{reading.channel.number}"
}

fn value_text(value: Value) -> Text {
  values.number_text(match value {
    :number(amount) => amount
    :overload => overload_marker
  })
}

// In seconds, to the microsecond.
pub fn time_text(time: Duration) -> Text { time.float_seconds().to_fixed(6) }
