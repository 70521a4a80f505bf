// Changes and reports the settings that belong to the whole meter.
import ./headers { Control }
import ./meter { Meter }
import ./values

pub fn set(edit meter: Meter, control: Control, parameters: [Text]) {
  text = values.only(parameters)
  match control {
    :enable(group) => meter.status.set_enable(group, u16(values.integer(text, 0, group.max_enable)))
    :service_enable => meter.status.set_service_enable(u16(values.integer(text, 0, 255)))
  }
}

pub fn get(meter: Meter, control: Control) -> Text {
  match control {
    :enable(group) => "{meter.status.register(group).enable}"
    :service_enable => "{meter.status.service_enable}"
  }
}
