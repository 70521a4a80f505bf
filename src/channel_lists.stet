// Channel lists, such as `(@101,105:103)`.
import ./channels { Channel }
import ./faults { Fault }
import ./scan { ScanList }

// The channels keep their order, and none may come twice. A span skips numbers that aren't wired.
pub fn parse(text: Str) -> ScanList {
  inside = text.strip_prefix("(@")?.strip_suffix(")") else fail Fault.wrong_data_type
  var channels = List<Channel>()
  for item in inside.split(',') {
    (first, last) = item.cut(':')
    for channel in span(parse_channel(first), parse_channel(last else first)) {
      if channels.has(channel) { fail Fault.illegal_value }
      channels.push(channel)
    }
  }

  channels
}

// Separates a command's channel list, if its last parameter is one, from those before it.
pub fn split_last(parameters: [Text]) -> ([Text], ScanList?) {
  if parameters.last() is some(last) and last.starts_with("(") {
    return (parameters[..parameters.size - 1], parse(last))
  }

  (parameters, none)
}

fn parse_channel(text: Str) -> Channel {
  number = text.trim().parse_int() catch reason {
    fail if reason is :too_large { Fault.out_of_range } else { Fault.wrong_data_type }
  }

  Channel.from_number(number) else fail Fault.out_of_range
}

fn span(first: Channel, last: Channel) -> List<Channel> {
  from = Int(first)
  to = Int(last)
  if from <= to { copy Channel.all[from..to + 1] } else { Channel.all[to..from + 1].reversed() }
}

pub fn text(channels: [Channel]) -> Text {
  "(@{channels.map(channel => "{channel.number}").join(",")})"
}
