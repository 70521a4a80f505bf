// Writes readings for a script, with the fields that it has chosen.
import ./converter { Value }
import ./faults { Fault }
import ./ranging
import ./scan { Reading }
import ./syntax
import ./values

const overload_marker = 9.9e37  // SCPI's infinity.

pub table Element | keyword: Str {
  reading         | "READing"
  unit            | "UNITs"
  time            | "TIME"
  channel         | "CHANnel"
  range           | "RANGe"
  arm             | "ARM"
  trigger         | "TRIGger"
  sample          | "SAMPle"
}

pub const usual_elements: List<Element> = [:reading, :time, :channel]

pub fn parse_elements(parameters: [Text]) -> List<Element> {
  if parameters.is_empty() { fail Fault.missing_parameter }
  var elements = List<Element>()
  for parameter in parameters {
    element = Element.all.first_where(each => values.is_keyword(parameter, each.keyword))
      else fail Fault.illegal_value
    if elements.has(element) { fail Fault.illegal_value }
    elements.push(element)
  }

  elements
}

pub fn elements_text(elements: [Element]) -> Text {
  elements.map(element => syntax.short_form(element.keyword)).join(",")
}

// It calls `pause` after each reading, since there may be thousands.
pub fn text(readings: [Reading], elements: [Element], pause: fn()) -> Text {
  var fields = ""
  for reading in readings {
    for element in elements {
      if not fields.is_empty() { fields.push(',') }
      fields.add(field(reading, element))
    }

    pause()
  }

  fields
}

fn field(reading: Reading, element: Element) -> Text {
  measurement = reading.measurement
  match element {
    :reading => value_text(measurement.value)
    :unit => measurement.function.family().unit
    :time => time_text(measurement.time)
    :channel => "{reading.channel.number}"
    :range => values.number_text(ranging.span(measurement.range))
    :arm => "{reading.place.arm + 1}"
    :trigger => "{reading.place.trigger + 1}"
    :sample => "{reading.place.sample + 1}"
  }
}

fn value_text(value: Value) -> Text {
  values.number_text(match value {
    :number(amount) => amount
    :overload => overload_marker
  })
}

// In seconds, to the microsecond.
pub fn time_text(time: Duration) -> Text { time.float_seconds().to_fixed(6) }
