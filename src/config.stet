// The settings that a scan runs under, as they are after a reset.
import ./bench { Bench }
import ./channels { Channel }
import ./scan { Count, Plan, ScanList }
import ./setup { Setup }
import ./triggers { Layer, Stage }

pub data Config {
  arm: Layer = Layer {},
  trigger: Layer = Layer {},
  scan_list: ScanList = [Channel.ch101],
  samples: Count = 1,
  setups: List<Setup> = Channel.all.map(_ => Setup(:voltage)),
}

pub fn Config.setup(self, channel: Channel) -> edit Setup { @setups[Int(channel)] }

pub fn Config.layer(self, stage: Stage) -> edit Layer {
  match stage {
    :arm => @arm
    :trigger => @trigger
  }
}

pub fn Config.lacks_edges(self, wired: Bench) -> Bool {
  @arm.lacks_edges(wired) or @trigger.lacks_edges(wired)
}

// Whether a scan would need a second relay, beside one that's closed by hand.
pub fn Config.scans_other_than(self, hand_closed: Channel?) -> Bool {
  hand_closed is some(channel) and @scan_list.any(listed => listed != channel)
}

pub fn Config.plan(self) -> Plan {
  Plan { arms: @arm.count, triggers: @trigger.count, channels: @scan_list, samples: @samples }
}
