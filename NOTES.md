# Notes

## Open questions about the spec

- **Is there one meter, or one for each student?** Each connection gets a meter of its own, fresh
  from power-on, so that nobody waits for a turn or has a scan spoiled by a classmate. Settings and
  readings are gone when the connection closes.
- **What does a full buffer do?** It stops the scan with an error, and the scan doesn't count as
  completed. Overwriting old readings would let a completed scan come up short.
- **Which command set?** The spec only says "abbreviated text commands". This is a subset of SCPI,
  which bench meters speak, and it copies no one model.
- **What is a steady signal?** One whose peaks, hum included, stay within 20% of each other. Charge
  left over from the previous channel spoils a hurried reading, but never moves the range.

## Rules that must always hold

1. One channel's relay always opens before the next closes.
2. A completed scan yields exactly one reading for each channel, sample and trigger that I asked for.
3. An out-of-range signal is reported as an overload, and never as a plausible number.
4. A steady signal never makes the range flip back and forth.
5. The buffer never loses a reading behind my back, or hands me one twice when I remove them.
6. A command that's refused changes no setting, and leaves an error for me to find.
7. Nobody else's script can change my meter.
