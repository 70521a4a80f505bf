// A teacher's description of the bench, which has a line for each channel that's wired.
import ./bench { Bench, unwired }
import ./bench_lines { BenchLine }
import ./channels { Channel }

// `number` counts from 1.
pub data BadLine { number: Int, reason: Text }
pub data BadLines { lines: List<BadLine> }

pub fn parse(contents: Str) -> Bench {
  assemble(contents.lines().map(line => bench_lines.parse(line)))
}

pub fn text(wired: Bench) -> Text {
  Channel.all.map(channel => "{bench_lines.text(channel, wired.wiring(channel))}\n").join("")
}

spec fn wires(line: BenchLine, channel: Channel) -> Bool {
  line is :wires(own, _) and own == channel
}

spec fn is_bad(lines: [BenchLine], at: Int) -> Bool {
  match lines.get(at) {
    some(:bad(_)) => true
    some(:wires(channel, _)) => any earlier in 0..at { wires(lines[earlier], channel) }
    some(:blank) | none => false
  }
}

fn assemble(lines: [BenchLine]) -> Bench {
  claim fails == any at in 0..lines.size { is_bad(lines, at) }

  // No line is skipped or overruled, and no channel is wired without one.
  claim if succeeds {
    every line in lines {
      if line is :wires(channel, wiring) { identical(result.wiring(channel), wiring) }
    }
  }

  claim if succeeds {
    every channel: Channel {
      identical(result.wiring(channel), unwired) or any line in lines { wires(line, channel) }
    }
  }

  var wired = Bench { wirings: List.filled(Channel.all.size, unwired) }
  var line_numbers = Map<Channel, Int>(), bad_lines = List<BadLine>()
  for at, line in lines {
    invariant bad_lines.is_empty() == every earlier in 0..at { not is_bad(lines, earlier) }
    invariant every channel: Channel {
      line_numbers.has(channel) == any earlier in 0..at { wires(lines[earlier], channel) }
    }

    number = at + 1
    match line {
      :blank => {}
      :bad(reason) => bad_lines.push(BadLine { number, reason })
      :wires(channel, wiring) => if line_numbers.get(channel) is some(earlier) {
        bad_lines.push(BadLine { number, reason: "line {earlier} already wired {channel.number}" })
      } else {
        line_numbers[channel] = number
        wired.wiring(channel) = wiring
      }
    }
  }

  if not bad_lines.is_empty() { fail BadLines { lines: bad_lines } }
  wired
}
