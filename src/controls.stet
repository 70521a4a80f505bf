// Changes and reports the settings that belong to the whole meter.
import ./channel_lists
import ./faults { Fault }
import ./headers { Control }
import ./meter { Meter }
import ./scan { Count }
import ./syntax
import ./triggers { Source }
import ./values

const max_wait = 1h

pub fn set(edit meter: Meter, control: Control, parameters: [Text]) {
  text = values.only(parameters)
  match control {
    :enable(group) => meter.status.set_enable(group, u16(values.integer(text, 0, group.max_enable)))
    :service_enable => meter.status.set_service_enable(u16(values.integer(text, 0, 255)))
    :scan_list => meter.configure(config => config.scan_list = channel_lists.parse(text))
    :sample_count => meter.configure(config => config.samples = count(text))
    :source(stage) => meter.configure(config => config.layer(stage).source = source(text))
    :count(stage) => meter.configure(config => config.layer(stage).count = count(text))
    :interval(stage) => {
      interval = values.duration(text, 1ms, max_wait, preset: triggers.usual_interval)
      meter.configure(config => config.layer(stage).interval = interval)
    }
    :delay(stage) => {
      delay = values.duration(text, 0s, max_wait, preset: 0s)
      meter.configure(config => config.layer(stage).delay = delay)
    }
  }
}

fn source(text: Str) -> Source {
  Source.all.first_where(each => values.is_keyword(text, each.keyword))
    else fail Fault.illegal_value
}

fn count(text: Str) -> Count { Count(values.integer(text, 1, scan.max_count)) }

pub fn get(meter: Meter, control: Control) -> Text {
  match control {
    :enable(group) => "{meter.status.register(group).enable}"
    :service_enable => "{meter.status.service_enable}"
    :scan_list => channel_lists.text(meter.config.scan_list)
    :sample_count => "{meter.config.samples}"
    :source(stage) => syntax.short_form(meter.config.layer(stage).source.keyword)
    :count(stage) => "{meter.config.layer(stage).count}"
    :interval(stage) => values.duration_text(meter.config.layer(stage).interval)
    :delay(stage) => values.duration_text(meter.config.layer(stage).delay)
  }
}
