// The settings that a scan runs under, as they are after a reset.
import ./bench { Channel }
import ./scan { Count, Plan, ScanList }
import ./setup { Setup }

pub data Config {
  scan_list: ScanList = [Channel.cell],
  samples: Count = 1,
  setups: List<Setup> = Channel.all.map(_ => Setup(:voltage)),
}

pub fn Config.setup(self, channel: Channel) -> edit Setup { @setups[Int(channel)] }

pub fn Config.plan(self) -> Plan {
  Plan { arms: 1, triggers: 1, channels: @scan_list, samples: @samples }
}
