# Notes

## Open questions about the spec

None.

## Rules that must always hold

1. One channel's relay always opens before the next closes.
2. A completed scan yields exactly one reading for each channel, sample and trigger that I asked for.
3. An out-of-range signal is reported as an overload, and never as a plausible number.
4. A steady signal never makes the range flip back and forth.
5. The buffer never loses a reading behind my back, or hands me one twice when I remove them.
6. A command that's refused changes no setting, and leaves an error for me to find.
7. Nobody else's script can change my meter.
8. The meter plays exactly the bench that my file describes, or doesn't start. No line is skipped or
   guessed at.
9. On every bench that's accepted, rules 1 to 7 hold, and no measurement ends my connection.
10. `ROUT:CLOS:STAT?` and the relay log tell me what the relays really did, whoever moved them.
11. Nobody else's script makes my meter miss a trigger that I sent in good time.
12. While a relay is closed, the input follows its signal, whenever I choose to read it.

## Other rules that a user would notice

- Each connection gets a meter of its own, fresh from power-on, with the one bench wired to it.
  Settings and readings are gone when the connection closes.
- A full buffer stops the scan with an error, and the scan doesn't count as completed.
- The commands are a subset of SCPI, and copy no one model.
- A steady signal is one whose peaks, hum included, stay within 20% of each other. Charge left over
  from the previous channel spoils a hurried reading, but never moves the range.
- A channel remembers one range, and a function with other ranges starts it from the top. That
  includes repeating `CONF:TEMP`, which chooses a thermocouple, and then `TEMP:TRAN RTD`.
- A new `FUNCtion` restores a channel's delay and averaging time, as `CONFigure` does.
  `TEMPerature:TRANsducer` keeps them.
- A running scan doesn't keep a silent connection open beyond an hour. A script that waits with
  `FETCh?` or `*OPC?` keeps its meter.
- The range limits the charge at every moment. From a relay's closing, that's the range of its first
  reading, and until it opens, that of its last. Between two readings on a relay that stays closed,
  it's the higher of their ranges, and closing by hand counts as a reading on the channel's range then.
- The input keeps its charge for the 3 ms that no relay is closed. Hum is added to a reading, and
  leaves no charge.
- A command that isn't understood (errors -100 to -199) drops the rest of its line. One that's
  understood and refused doesn't. A line that's too long is dropped whole, with error -363.
- The commands on one line happen at the same instant, apart from those that wait for the scan or for
  a relay to close. Nothing later on the connection runs during a wait, not even `ABORt`.
- A wait that's refused as a deadlock first lets the scan run until it needs `*TRG`.
- When the error queue is full, its last entry becomes -350.
- `*TRG` while no layer is waiting for it is error -211, and isn't saved up.
- A timer that runs out while the meter is busy fires as soon as it's free, and counts on from then.
- After an abort or a full buffer, `FETCh?` and `READ?` return the readings that were taken. With an
  empty buffer `FETCh?` is error -230, and `DATA:REMove?` with no count answers an empty line.
- A command such as `VOLT:NPLC` refuses a listed channel that has another function. With no list, it
  applies to the scan list's channels that have its function, and is refused if there are none.
- `CONFigure` and `MEASure?` start from the channel's present range, if the new function has the
  same ranges.
- A number is checked against its limits before it's rounded, and a range can't be negative. At
  60 Hz the shortest aperture is 333 µs, which counts as 0.02 cycles.
- Within one reading, a range that has gone up doesn't come down again.
- A hurried temperature reading is an overload if leftover charge takes it beyond the probe's span.
- Measuring the resistance of a live voltage source is an overload.
- The thermocouple's curve is a straight line of 41 µV a degree, against terminals at 23 °C.
- The last relay stays closed between triggers, and opens when the scan ends, unless it was closed by
  hand. One that hasn't closed by then never does.
- A relay that's closed by hand stays closed until `ROUT:OPEN:ALL` or `*RST`, even if a full buffer
  stops a scan. Closing it again takes no time, and leaves its charge alone.
- A command that needs a second relay while one is closed by hand is refused with -221, and moves
  nothing. That's `ROUT:CLOS` of another channel or of several, and `INIT`, `READ?` or `MEAS?` of a list
  with any other channel.
- The input starts from zero as a relay is closed by hand, and starting a scan doesn't discharge it.
  But an overload drains it to 120% of that range, and changing between volts and ohms drains it to
  zero. It then settles from the end of the overload, or of the last conversion before the change.
- `ROUT:CLOS` and `ROUT:OPEN:ALL` change no setting, reading or status bit. During a scan they're
  refused with -221, but an error in their parameters comes first.
- While a relay is closed by hand, `CONF` and `ROUT:SCAN` may still list other channels. The -221 for
  scanning them comes ahead of any deadlock error, and the last scan's readings stay.
- A script that closes its sending side is hung up on as soon as it waits for something that's due
  more than ten minutes after the close.
- On a bench with no edges, the -221 for `EXT` on either layer comes ahead of any deadlock error, and
  the last scan's readings stay.
- A reading averages a probe's volts or ohms, and not its temperature. So a thermistor that swings
  within one conversion reads colder than its mean temperature.
- A probe that's exactly at the end of its span may read as an overload, since its leads or the noise
  can take the signal past the end. One beyond the end always does.
- A peak is compared with its range to the nearest millionth of a volt or an ohm.
- In a bench file, a channel is just its three digits, so `+101` and `101.0` are bad. A number may be
  written as `.5`, `5.` or `5E-1`, and is read to about 16 digits. A period or a time constant is
  checked against its limits before it's rounded.
- A bad line gives one reason, however many faults it has, and doesn't wire its channel.
- A comment with more text after a lone carriage return makes its line bad. So a file with carriage
  returns for line endings is refused, and isn't played as an empty bench.
