# Notes

## Open questions about the spec

- **Is there one meter, or one for each student?** Each connection gets a meter of its own, fresh
  from power-on, so that nobody waits for a turn or has a scan spoiled by a classmate. Settings and
  readings are gone when the connection closes.
- **What does a full buffer do?** It stops the scan with an error, and the scan doesn't count as
  completed. Overwriting old readings would let a completed scan come up short.
- **Which command set?** The spec only says "abbreviated text commands". This is a subset of SCPI,
  which bench meters speak, and it copies no one model.
- **What is a steady signal?** One whose peaks, hum included, stay within 20% of each other. Charge
  left over from the previous channel spoils a hurried reading, but never moves the range.
- **Should a channel remember a range for each function?** It has one. A function with other ranges
  starts it from the top, so a script that switches to and fro sees a steady signal's range rise and
  fall. That includes repeating `CONF:TEMP`, which chooses a thermocouple, and then `TEMP:TRAN RTD`.
- **Should `FUNCtion` keep a channel's delay and averaging time?** A new function restores both, as
  `CONFigure` does, though `TEMPerature:TRANsducer` keeps them.
- **Should a running scan keep a silent connection open?** It doesn't, so a script that sleeps for
  over an hour between polls loses its meter. One that waits with `FETCh?` or `*OPC?` keeps it.
- **Should leftover charge follow a channel between triggers?** It stays as the last conversion left
  it, though the relay is still closed. So a pulse that has since ended can spoil the next sweep.

## Rules that must always hold

1. One channel's relay always opens before the next closes.
2. A completed scan yields exactly one reading for each channel, sample and trigger that I asked for.
3. An out-of-range signal is reported as an overload, and never as a plausible number.
4. A steady signal never makes the range flip back and forth.
5. The buffer never loses a reading behind my back, or hands me one twice when I remove them.
6. A command that's refused changes no setting, and leaves an error for me to find.
7. Nobody else's script can change my meter.

## Other rules that a user would notice

- A command that isn't understood (errors -100 to -199) drops the rest of its line. One that's
  understood and refused doesn't. A line that's too long is dropped whole, with error -363.
- The commands on one line happen at the same instant, apart from those that wait for the scan.
  Nothing later on the connection runs during a wait, not even `ABORt`.
- A wait that's refused as a deadlock first lets the scan run until it needs `*TRG`.
- When the error queue is full, its last entry becomes -350.
- `*TRG` while no layer is waiting for it is error -211, and isn't saved up.
- A timer that runs out while the meter is busy fires as soon as it's free, and counts on from then.
- After an abort or a full buffer, `FETCh?` and `READ?` return the readings that were taken. With an
  empty buffer `FETCh?` is error -230, and `DATA:REMove?` with no count answers an empty line.
- A command such as `VOLT:NPLC` refuses a listed channel that has another function. With no list, it
  applies to the scan list's channels that have its function, and is refused if there are none.
- `CONFigure` and `MEASure?` start from the channel's present range, if the new function has the
  same ranges.
- A number is checked against its limits before it's rounded, and a range can't be negative. At
  60 Hz the shortest aperture is 333 µs, which counts as 0.02 cycles.
- Within one reading, a range that has gone up doesn't come down again.
- A hurried temperature reading is an overload if leftover charge takes it beyond the probe's span.
- Measuring the resistance of a live voltage source is an overload.
- The thermocouple's curve is a straight line of 41 µV a degree, against terminals at 23 °C.
- The last relay stays closed between triggers, and opens when the scan ends. One that hasn't closed
  by then never does.
- A script that closes its sending side still gets answers that are due within ten minutes.
