// Changes and reports the settings that each channel has for itself. A channel list may come last,
// and without one a command applies to the scan list.
import ./channel_lists
import ./channels { Channel }
import ./config { Config }
import ./converter
import ./faults { Fault }
import ./headers { ChannelControl }
import ./meter { Meter }
import ./probes { Probe }
import ./ranging { Ranger }
import ./scan { ScanList }
import ./setup { Family, Function, Mains, Setup, keeps_automatic_range, usual_cycles }
import ./syntax
import ./values { Limits }

pub fn set(edit meter: Meter, control: ChannelControl, parameters: [Text]) {
  (leading, listed) = channel_lists.split_last(parameters)
  text = values.only(leading)
  mains = meter.mains()
  meter.configure(config => {
    for channel in targets(config, control, listed) {
      set_one(edit config.setup(channel), control, text, mains)
    }
  })
}

pub fn get(meter: Meter, control: ChannelControl, parameters: [Text]) -> Text {
  (leading, listed) = channel_lists.split_last(parameters)
  values.expect_none(leading)
  channels = targets(meter.config, control, listed)
  channels.map(channel => get_one(meter.config.setup(channel), control, meter.mains())).join(",")
}

pub fn labels(meter: Meter, parameters: [Text]) -> Text {
  (leading, listed) = channel_lists.split_last(parameters)
  values.expect_none(leading)
  channels = listed else meter.config.scan_list
  channels.map(channel => "\"{meter.bench.wiring(channel).label}\"").join(",")
}

// Prepares one sweep of the channels, with the usual settings. Before them may come a range, or for
// temperature a kind of probe.
pub fn configure(edit config: Config, family: Family, parameters: [Text]) {
  (leading, listed) = channel_lists.split_last(parameters)
  choice: Text? = if leading.is_empty() { none } else { values.only(leading) }
  config = Config { scan_list: listed else config.scan_list, setups: config.setups }
  for channel in copy config.scan_list {
    edit setup = config.setup(channel)
    setup = chosen_setup(setup, family, choice)
  }
}

fn chosen_setup(present: Setup, family: Family, choice: Text?) -> Setup {
  claim if succeeds { keeps_automatic_range(result, present) }

  text = choice else return present.restarted(family.usual)
  if family is :temperature { return present.restarted(:temperature(parse_probe(text))) }
  var setup = present.restarted(family.usual)
  set_range(edit setup.ranger, text)
  setup
}

// A command such as VOLT:NPLC is only for channels that measure voltage. It refuses any other
// that's listed, and passes over any other in the scan list.
fn targets(config: Config, control: ChannelControl, listed: ScanList?) -> List<Channel> {
  asked = listed else config.scan_list
  family = control.family() else return asked
  matching = asked.filter(channel => config.setup(channel).function.family() == family)
  if matching.is_empty() or (listed is not none and matching != asked) {
    fail Fault.settings_conflict
  }

  matching
}

fn set_one(edit setup: Setup, control: ChannelControl, text: Str, mains: Mains) {
  claim keeps_automatic_range(setup, old setup)

  match control {
    :function => {
      family = parse_family(text)
      if family != setup.function.family() { setup = setup.restarted(family.usual) }
    }
    :probe => {
      function = Function.temperature(parse_probe(text))
      setup = Setup { ..setup, function, ranger: setup.restarted(function).ranger }
    }
    :range(_) => set_range(edit setup.ranger, text)
    :auto_range(_) => setup.ranger.is_auto = values.boolean(text)
    :cycles(_) => setup.cycles = values.number(text, cycle_limits)
    :aperture(_) => setup.cycles = cycles_of_aperture(text, mains)
    :delay if values.is_keyword(text, "DEFault") => setup.delay = none
    :delay => setup.delay = values.duration(text, 0s, max_delay, preset: 0s)
    :auto_delay => setup.delay = if values.boolean(text) {
      none
    } else {
      converter.settling_delay(setup)
    }
  }
}

fn get_one(setup: Setup, control: ChannelControl, mains: Mains) -> Text {
  match control {
    :function => "\"{syntax.short_form(setup.function.family().pattern)}\""
    :probe => {
      :temperature(probe) = setup.function else panic("the channel has no probe")
      syntax.short_form(probe.keyword)
    }
    :range(_) => values.number_text(ranging.span(setup.ranger.range))
    :auto_range(_) => values.boolean_text(setup.ranger.is_auto)
    :cycles(_) => values.number_text(setup.cycles)
    :aperture(_) => values.duration_text(setup.aperture(mains))
    :delay => values.duration_text(converter.settling_delay(setup))
    :auto_delay => values.boolean_text(setup.delay is none)
  }
}

fn parse_family(text: Str) -> Family {
  name = values.quoted(text).upper_ascii()
  Family.all.first_where(family => syntax.spellings(family.pattern).has(name))
    else fail Fault.illegal_value
}

fn parse_probe(text: Str) -> Probe {
  Probe.all.first_where(probe => values.is_keyword(text, probe.keyword))
    else fail Fault.illegal_value
}

const max_delay = 60s
const cycle_limits = Limits { low: 0.02, high: 200.0, preset: usual_cycles }

// The meter times an aperture in whole microseconds, so at 60 Hz it reports the shortest as a bit
// under its limit. That's accepted too, and means the shortest.
fn cycles_of_aperture(text: Str, mains: Mains) -> F64 {
  Limits { low, high, preset, .. } = cycle_limits
  hertz = F64(mains)
  shortest = (low * 1e6 / hertz).floor() / 1e6
  limits = Limits { low: shortest, high: high / hertz, preset: preset / hertz, unit: "S" }
  max(values.number(text, limits) * hertz, low)
}

// `text` is AUTO, or the largest value that the script expects.
fn set_range(edit ranger: Ranger, text: Str) {
  if values.is_keyword(text, "AUTO") or values.is_keyword(text, "DEFault") {
    ranger.is_auto = true
    return
  }

  ladder = ranger.ladder
  high = ranging.span(ladder.highest)
  limits = Limits { low: 0.0, high, preset: high, unit: if ladder is :ohms { "OHM" } else { "V" } }
  ranger = Ranger.fixed(ladder, ranging.level_of(values.number(text, limits)))
}
