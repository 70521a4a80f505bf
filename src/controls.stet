// Changes and reports the settings that belong to the whole meter.
import ./channel_lists
import ./headers { Control }
import ./meter { Meter }
import ./scan { Count }
import ./values

pub fn set(edit meter: Meter, control: Control, parameters: [Text]) {
  text = values.only(parameters)
  match control {
    :enable(group) => meter.status.set_enable(group, u16(values.integer(text, 0, group.max_enable)))
    :service_enable => meter.status.set_service_enable(u16(values.integer(text, 0, 255)))
    :scan_list => meter.configure(config => config.scan_list = channel_lists.parse(text))
    :sample_count => meter.configure(config => config.samples = count(text))
  }
}

fn count(text: Str) -> Count { Count(values.integer(text, 1, scan.max_count)) }

pub fn get(meter: Meter, control: Control) -> Text {
  match control {
    :enable(group) => "{meter.status.register(group).enable}"
    :service_enable => "{meter.status.service_enable}"
    :scan_list => channel_lists.text(meter.config.scan_list)
    :sample_count => "{meter.config.samples}"
  }
}
