// Changes and reports the settings that belong to the whole meter.
import ./channel_lists
import ./faults { Fault }
import ./headers { Control }
import ./meter { Meter }
import ./readout
import ./scan { Count }
import ./syntax
import ./triggers { EventSource }
import ./values

const max_wait = 1h

pub fn set(edit meter: Meter, control: Control, parameters: [Text]) {
  claim if fails { identical(meter, old meter) }

  match control {
    :enable(group) => meter.set_enable(group, mask(parameters, group.max_enable))
    :service_enable => meter.set_service_enable(mask(parameters, 255))
    :elements => meter.set_elements(readout.parse_elements(parameters))
    :scan_list => {
      channels = channel_lists.parse(values.only(parameters))
      meter.configure(config => config.scan_list = channels)
    }
    :sample_count => meter.configure(config => config.samples = count(parameters))
    :source(stage) => meter.configure(config => config.layer(stage).source = source(parameters))
    :count(stage) => meter.configure(config => config.layer(stage).count = count(parameters))
    :interval(stage) => {
      interval = values.duration(values.only(parameters), 1ms, max_wait, triggers.usual_interval)
      meter.configure(config => config.layer(stage).interval = interval)
    }
    :delay(stage) => {
      delay = values.duration(values.only(parameters), 0s, max_wait, preset: 0s)
      meter.configure(config => config.layer(stage).delay = delay)
    }
  }
}

fn mask(parameters: [Text], high: Int) -> u16 {
  u16(values.integer(values.only(parameters), 0, high))
}

fn source(parameters: [Text]) -> EventSource {
  text = values.only(parameters)
  EventSource.all.first_where(each => values.is_keyword(text, each.keyword))
    else fail Fault.illegal_value
}

fn count(parameters: [Text]) -> Count {
  Count(values.integer(values.only(parameters), 1, scan.max_count))
}

pub fn get(meter: Meter, control: Control) -> Text {
  match control {
    :enable(group) => "{meter.status.register(group).enable}"
    :service_enable => "{meter.status.service_enable}"
    :elements => readout.elements_text(meter.elements)
    :scan_list => channel_lists.text(meter.config.scan_list)
    :sample_count => "{meter.config.samples}"
    :source(stage) => syntax.short_form(meter.config.layer(stage).source.keyword)
    :count(stage) => "{meter.config.layer(stage).count}"
    :interval(stage) => values.duration_text(meter.config.layer(stage).interval)
    :delay(stage) => values.duration_text(meter.config.layer(stage).delay)
  }
}
