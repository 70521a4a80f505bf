# Reviews

## 2027-01-09, of 4fe92ae

Two bugs, both in how the input settles after a signal changes. Nothing broke rules 1 to 10.

### Bugs

**1. A slow source's change is read as fully settled, if its relay was already closed.** On a bench
with the one line `110 volts square 0 5 2 source=1e8`, send:

    ROUT:CLOS (@110);:CONF:VOLT 10,(@110);:TRIG:SOUR EXT;:SAMP:COUN 3;:READ?

- **Right:** about 0.645, 1.43 and 2.08 V. README.md gives this source a time constant of 100.2 ms.
  It has been at 0 V for a second, and the first conversion starts 4 ms after it rises. The same line
  without `ROUT:CLOS` gives those three values.
- **Seen:** 5.000, 5.000 and 5.000 V, with no error. The hurried reading doesn't suffer at all.
- It also happens with no relay closed by hand. `CONF:VOLT 10,(@110);:TRIG:SOUR EXT;COUN 3;:READ?`
  gives 0.645, 5.000 and 5.000 V, where all three should be 0.645.

**2. An edge within one conversion spoils the next, long after the input should have settled.** On
our own bench, send:

    CONF:VOLT 10,(@110);:TRIG:SOUR EXT;DEL 0.943;:SAMP:COUN 6;:FORM:ELEM READ;:READ?

- **Right:** 0.0500 V for the fourth reading. The pulse falls halfway through the third, so the fourth
  starts 10 ms later, which is 50 of README.md's time constants.
- **Seen:** 8.0000, 8.0000, 4.0647, **0.0898**, 0.0500 and 0.0500 V. The noise is 0.00003 V.
- It also reaches the next channel. In the line below, 110 has been at 0.05 V for 100 ms when its relay
  opens, so 104 should read about 0.003 V, as it does with `DEL 1.093`. It reads 0.043 V.

      CONF:VOLT 10,(@110,104);:VOLT:NPLC 10,(@110);:ROUT:CHAN:DEL 0,(@104);:TRIG:SOUR EXT;DEL 0.893;:READ?

### For the owner to decide

These look deliberate, but could catch a user out. Only the first leaves an error.

- **A second relay is refused while one is closed by hand,** so `ROUT:CLOS (@108);:READ?` at power-on
  gets no answer. This is the open question in NOTES.md.
- **Measuring ohms discharges a hand-closed input.** Half a second after `ROUT:CLOS (@108)`,
  `MEAS:VOLT? 10,(@108);:MEAS:RES?;:MEAS:VOLT? 10` gives 0.177 V, an overload and then 0.125 V. NOTES.md
  says so, but the ticket says that a scan doesn't discharge it, and README.md gives no exception.
- **A pulse that has ended spoils the next sweep.** `CONF:VOLT 10,(@108,110);:TRIG:SOUR TIM;TIM 1.5;COUN 2;:READ?`,
  sent on connecting, reads the electrode as 2.49 V, when 110 has been at 0.05 V for half a second.
  NOTES.md says that charge stays between triggers, but that's only so for a list of several channels.
  `CONF:VOLT 10,(@108);:TRIG:SOUR TIM;COUN 2;:READ?` gives 0.125 V and then a settled 0.177 V.
- **`100mOHM` means 100 MΩ,** as SCPI has it. So `MEAS:RES? 100mOHM,(@201)` reads the 0.1 Ω shunt as
  hundreds of ohms of noise. README.md shows `100mV` and `1kOHM`, and doesn't warn of this.
- **An empty file is a bench of open channels.** So `--bench lab.txt --print-bench > lab.txt`, where the
  shell empties the file first, exits with 0 and leaves a valid file with nothing wired.

### What else was tried

All of this was on the built server, and found nothing.

- Odd numbers, units, lists, headers and line endings, the shortest and longest apertures at 50 and
  60 Hz, lines of 4095 to 4097 bytes, and 3 MB of random bytes.
- Closing by hand together with aborts, resets, `*TRG`, deadlocks, a full buffer and a full relay log.
- 14 random benches with values at their limits, with every function on every channel, about half of
  them closed by hand. In 30,240 readings no connection ended, no voltage or resistance was beyond its
  range, and none was an overload below the highest range. Each bench printed as a file that loads the same.
- A scan of 30,000 readings that was drained as it ran, which gave each once and in order.
- 60 scripts filling their buffers at once, one of which then fetched 393 MB on one line. Another
  script's slowest answer took 0.2 s.
- Scripts that close their sending side, or queue 30,000 commands during a wait.
- Bench files that are empty, cut short, linked or piped, or have a byte order mark, lone carriage
  returns, a channel twice or odd labels.

The hour's silence and the ten minutes after a half-close weren't waited out.
