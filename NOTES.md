# Notes

## Open questions about the spec

None.

## Rules that must always hold

1. One channel's relay always opens before the next closes.
2. A completed scan yields exactly one reading for each channel, sample and trigger that I asked for.
3. An out-of-range signal is reported as an overload, and never as a plausible number.
4. A steady signal never makes the range flip back and forth.
5. The buffer never loses a reading behind my back, or hands me one twice when I remove them.
6. A command that's refused changes no setting, and leaves an error for me to find.
7. Nobody else's script can change my meter.
8. The meter plays exactly the bench that my file describes, or doesn't start. No line is skipped or
   guessed at.
9. On every bench that's accepted, rules 1 to 7 hold, and no measurement ends my connection.
10. `ROUT:CLOS:STAT?` and the relay log tell me what the relays really did, whoever moved them.
11. Nobody else's script makes my meter miss a trigger that I sent in good time.
12. While a relay is closed, the input follows its signal, whenever I choose to read it.

## Other rules that a user would notice

Lines and waits:

- A command that isn't understood (errors -100 to -199) drops the rest of its line. One that's
  understood and refused doesn't. A line that's too long is dropped whole, with error -363.
- The commands on one line happen at the same instant, apart from those that wait for the scan or for
  a relay to close. Nothing later on the connection runs during a wait, not even `ABORt`.
- A running scan doesn't keep a silent connection open beyond its hour, but a wait such as `FETCh?` or
  `*OPC?` does. A script that has closed its sending side is hung up on as soon as it waits for
  something that's due after its ten minutes.

Errors:

- An error in a command's parameters comes ahead of the -221 for a running scan or a second relay. The
  -221 for a second relay or a missing edge comes ahead of a deadlock, and a deadlock ahead of -213.
- A wait that's refused as a deadlock first lets the scan run until it needs `*TRG`.
- When the error queue is full, its last entry becomes -350.

Settings:

- A number is checked against its limits before it's rounded, in a command or in a bench file. A range
  can't be negative. At 60 Hz the shortest aperture is 333 µs, which counts as 0.02 cycles.
- A command such as `VOLT:NPLC` refuses a listed channel that has another function. With no list, it
  applies to the scan list's channels that have its function, and is refused if there are none.
- A new `FUNCtion` restores a channel's delay and averaging time, as `CONFigure` does.
  `TEMPerature:TRANsducer` keeps them.
- A channel remembers one range. A new function, `CONFigure` or `MEASure?` starts from it if the
  function has the same ranges, and otherwise from the top. So repeating `CONF:TEMP`, which chooses a
  thermocouple, and then `TEMP:TRAN RTD` starts from the top each time.
- While a relay is closed by hand, `CONF` and `ROUT:SCAN` may still list other channels.

Scans:

- A `*TRG` that's ignored isn't saved up. A timer that runs out while the meter is busy fires as soon
  as it's free, and counts on from then.
- The last relay stays closed between triggers. One that hasn't closed when the scan ends never does.
- After an abort or a full buffer, `FETCh?` and `READ?` return the readings that were taken. With an
  empty buffer `FETCh?` is error -230, and `DATA:REMove?` with no count answers an empty line.

The input's charge:

- The range that limits the charge is, from a relay's closing, that of its first reading, and until it
  opens, that of its last. Between two readings on a relay that stays closed, it's the higher of their
  ranges, and closing by hand counts as a reading on the channel's range then.
- The input keeps its charge for the 3 ms that no relay is closed, and when a closed relay is closed
  again. One that's drained settles from the end of the overload, or of the last conversion before
  the change between volts and ohms.
- Hum is added to a reading, and leaves no charge. A changing resistance's hum is a share of its mean
  over the conversion.

Readings:

- A peak is compared with its range to the nearest millionth of a volt or an ohm.
- Measuring the resistance of a live voltage source is an overload.
- A good probe may read as an overload, if its leads, the noise or leftover charge take the signal
  beyond its span.
- A reading averages a probe's volts or ohms, and not its temperature. So a thermistor that swings
  within one conversion reads colder than its mean temperature.
- The thermocouple's curve is a straight line of 41 µV a degree, against terminals at 23 °C.

Bench files:

- A channel is just its three digits, so `+101` and `101.0` are bad. A number may be written as `.5`,
  `5.` or `5E-1`, and is read to about 16 digits.
- A bad line gives one reason, however many faults it has, and doesn't wire its channel.
- A comment with more text after a lone carriage return makes its line bad. So a file with carriage
  returns for line endings is refused, and isn't played as an empty bench.
