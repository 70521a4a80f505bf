type Few = Int where 1 <= it <= 3

const anything = Measurement { value: :overload, function: :voltage, range: 0, time: 0s }

test "readings come in the order of four nested loops" (
  arms: Few,
  triggers: Few,
  width: Few,
  samples: Few,
) {
  channels = copy [Channel.ch308, :ch101, :ch201][..width]
  var scan = Scan(Plan { arms, triggers, channels, samples })
  for arm in 0..arms {
    for trigger in 0..triggers {
      for slot, channel in channels {
        for sample in 0..samples {
          expect scan.record(anything)
          place = Place { arm, trigger, slot, sample }
          expect scan.remove(1) == [Reading { place, channel, measurement: anything }]
        }
      }
    }
  }

  expect scan.next is none
}

test "a full buffer takes no more until some are removed" {
  var scan = Scan(Plan { arms: 1, triggers: 1, channels: [:ch101], samples: 10_001 })
  for _ in 0..10_000 { expect scan.record(anything) }
  expect not scan.record(anything)
  expect scan.remove(2).map(reading => reading.place.sample) == [0, 1]
  expect scan.record(anything) and scan.next is none
}
