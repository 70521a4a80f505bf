// The settings that a scan runs under, as they are after a reset.
import ./channels { Channel }
import ./faults { Fault }
import ./scan { Count, Plan, ScanList }
import ./setup { Setup }
import ./triggers { Layer, Stage }

pub data Config {
  arm: Layer = Layer {},
  trigger: Layer = Layer {},
  scan_list: ScanList = [Channel.ch101],
  samples: Count = 1,
  setups: List<Setup> = Channel.all.map(_ => Setup(:voltage)),
}

pub fn Config.setup(self, channel: Channel) -> edit Setup { @setups[Int(channel)] }

pub fn Config.layer(self, stage: Stage) -> edit Layer {
  match stage {
    :arm => @arm
    :trigger => @trigger
  }
}

// Refuses settings whose scan can't be run. `is_awaited` says that the script will wait for it, as
// with READ?, and so can't send *TRG. The order of these checks decides which error comes first.
pub fn Config.check_scan(self, has_edges: Bool, hand_closed: Channel?, is_awaited: Bool) {
  lacks_edges = not has_edges and (@arm.source is :external or @trigger.source is :external)
  needs_second_relay = hand_closed is some(channel) and @scan_list.any(listed => listed != channel)
  if lacks_edges or needs_second_relay { fail Fault.settings_conflict }

  for stage in Stage.all {
    if is_awaited and @layer(stage).source is :bus { fail stage.deadlock }
  }
}

pub fn Config.plan(self) -> Plan {
  Plan { arms: @arm.count, triggers: @trigger.count, channels: @scan_list, samples: @samples }
}
