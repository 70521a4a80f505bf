# Reviews

## 2027-01-09, of 4fe92ae

Two bugs, both in how the input settles after a signal changes. Nothing broke rules 1 to 10.

### Bugs

**1. A slow source's change is read as fully settled, if its relay was already closed.** On a bench
with the one line `110 volts square 0 5 2 source=1e8`, send:

    ROUT:CLOS (@110);:CONF:VOLT 10,(@110);:TRIG:SOUR EXT;:SAMP:COUN 3;:READ?

- **Right:** about 0.645, 1.43 and 2.08 V. README.md gives this source a time constant of 100.2 ms.
  It has been at 0 V for a second, and the first conversion starts 4 ms after it rises. The same line
  without `ROUT:CLOS` gives those three values.
- **Seen:** 5.000, 5.000 and 5.000 V, with no error. The hurried reading doesn't suffer at all.
- It also happens with no relay closed by hand. `CONF:VOLT 10,(@110);:TRIG:SOUR EXT;COUN 3;:READ?`
  gives 0.645, 5.000 and 5.000 V, where all three should be 0.645.

**2. An edge within one conversion spoils the next, long after the input should have settled.** On
our own bench, send:

    CONF:VOLT 10,(@110);:TRIG:SOUR EXT;DEL 0.943;:SAMP:COUN 6;:FORM:ELEM READ;:READ?

- **Right:** 0.0500 V for the fourth reading. The pulse falls halfway through the third, so the fourth
  starts 10 ms later, which is 50 of README.md's time constants.
- **Seen:** 8.0000, 8.0000, 4.0647, **0.0898**, 0.0500 and 0.0500 V. The noise is 0.00003 V.
- It also reaches the next channel. In the line below, 110 has been at 0.05 V for 100 ms when its relay
  opens, so 104 should read about 0.003 V, as it does with `DEL 1.093`. It reads 0.043 V.

      CONF:VOLT 10,(@110,104);:VOLT:NPLC 10,(@110);:ROUT:CHAN:DEL 0,(@104);:TRIG:SOUR EXT;DEL 0.893;:READ?

### For the owner to decide

These look deliberate, but could catch a user out. Only the first leaves an error.

- **A second relay is refused while one is closed by hand,** so `ROUT:CLOS (@108);:READ?` at power-on
  gets no answer. This is the open question in NOTES.md.
- **Measuring ohms discharges a hand-closed input.** Half a second after `ROUT:CLOS (@108)`,
  `MEAS:VOLT? 10,(@108);:MEAS:RES?;:MEAS:VOLT? 10` gives 0.177 V, an overload and then 0.125 V. NOTES.md
  says so, but the ticket says that a scan doesn't discharge it, and README.md gives no exception.
- **A pulse that has ended spoils the next sweep.** `CONF:VOLT 10,(@108,110);:TRIG:SOUR TIM;TIM 1.5;COUN 2;:READ?`,
  sent on connecting, reads the electrode as 2.49 V, when 110 has been at 0.05 V for half a second.
  NOTES.md says that charge stays between triggers, but that's only so for a list of several channels.
  `CONF:VOLT 10,(@108);:TRIG:SOUR TIM;COUN 2;:READ?` gives 0.125 V and then a settled 0.177 V.
- **`100mOHM` means 100 MΩ,** as SCPI has it. So `MEAS:RES? 100mOHM,(@201)` reads the 0.1 Ω shunt as
  hundreds of ohms of noise. README.md shows `100mV` and `1kOHM`, and doesn't warn of this.
- **An empty file is a bench of open channels.** So `--bench lab.txt --print-bench > lab.txt`, where the
  shell empties the file first, exits with 0 and leaves a valid file with nothing wired.

### What else was tried

All of this was on the built server, and found nothing.

- Odd numbers, units, lists, headers and line endings, the shortest and longest apertures at 50 and
  60 Hz, lines of 4095 to 4097 bytes, and 3 MB of random bytes.
- Closing by hand together with aborts, resets, `*TRG`, deadlocks, a full buffer and a full relay log.
- 14 random benches with values at their limits, with every function on every channel, about half of
  them closed by hand. In 30,240 readings no connection ended, no voltage or resistance was beyond its
  range, and none was an overload below the highest range. Each bench printed as a file that loads the same.
- A scan of 30,000 readings that was drained as it ran, which gave each once and in order.
- 60 scripts filling their buffers at once, one of which then fetched 393 MB on one line. Another
  script's slowest answer took 0.2 s.
- Scripts that close their sending side, or queue 30,000 commands during a wait.
- Bench files that are empty, cut short, linked or piped, or have a byte order mark, lone carriage
  returns, a channel twice or odd labels.

The hour's silence and the ten minutes after a half-close weren't waited out.

## 2027-01-09, of 61eee6e

A second look at the same code, so the two bugs above still stand. It found one new bug, and a case that
makes the first one above wider than it was reported.

### Bugs

**1. Other students' scans make my meter ignore `*TRG`, so my scan never completes.** On our own bench,
send the line below, and then ten `*TRG`, 100 ms apart. A reading takes at most 27 ms.

    CONF:VOLT 10,(@101);:TRIG:SOUR BUS;COUN 10;:INIT

After about the third trigger, have 30 other connections each send this once, as a class might:

    CONF:TEMP RTD,(@307);:SAMP:COUN 10000;:READ?

- **Right:** ten readings and no error. Rule 7 says that nobody else's script can change my meter, and
  each trigger was sent over 70 ms after the last reading was due to end.
- **Seen:** 8 or 9 readings and `-211,"Trigger ignored"`, in 10 tries of 10. `FETC?` then gets no answer.
  With the 30 scripts on a second server on the same machine, all 10 tries gave ten readings.
- One other script can be enough. Take a bench of `101 volts steady 1` and `201 thermistor sine 30 5 0.0101`,
  and 20 triggers, 30 ms apart. One `CONF:TEMP THER,(@201);:SAMP:COUN 10000;:READ?` on another connection
  cost three of them, in 10 tries of 10. These counts will vary with the machine's speed.

**2. A slow source doesn't smooth a fast signal, and reads as a large, nearly steady voltage that isn't
there.** This is akin to bug 1 above, but needs no edge on the channel and no relay that was closed
before. On a bench of `102 volts sine 0 5 0.1 source=1e9` and `110 volts square 0 5 0.1`, send:

    CONF:VOLT 10,(@102);:ROUT:CHAN:DEL 5.012;:TRIG:SOUR EXT;:SAMP:COUN 6;:FORM:ELEM READ;:READ?

- **Right:** all within 0.08 V of zero. README.md gives this source a time constant of 1 s, and the input
  has had 50 periods of a wave whose mean is zero.
- **Seen:** 4.65, 4.62, 4.50, 4.34, 4.23 and 4.20 V, over more than a whole period, with no error. With
  `DEL 5.062` they're -4.65 to -4.21 V.

### For the owner to decide

These look deliberate, but could catch a user out.

- **An overload drains a hand-closed input.** Half a second after `ROUT:CLOS (@108)`,
  `MEAS:VOLT? 10,(@108);:MEAS:VOLT? 0.1;:MEAS:VOLT? 10` gives 0.177 V, an overload and then 0.160 V. A
  settled `volts steady 5 source=1e9` reads 1.25 V after one overload on the 1 V range. The ticket and
  NOTES.md say that a scan doesn't discharge it, and neither gives this exception.
- **A thermocouple has only the 100 mV range, so hum overloads it.** On `201 tc steady 100 hum=0.2`,
  `MEAS:TEMP? (@201)` is an overload, even at 10 cycles, though `MEAS:VOLT?` reads its 3.14 mV. README.md
  allows hum up to 10 V, and says that ranging goes up. Neither it nor NOTES.md gives this limit.
- **A long scan through a pipe gets no answer and no error.** A script that sends `TRIG:DEL 660;:READ?`
  and closes its sending side is hung up on at once. The ten minutes are in NOTES.md, but not README.md,
  and they're for all of its scans together: of two six-minute `READ?`, only the first is answered.
- **`FETC?` gives the old readings after a new `CONF`.** `MEAS:VOLT? (@101);:CONF:RES (@203);:FETC?` gives
  the cell's 1.56 V again with no error, and "scan complete" still shows. So a script that forgets `INIT`
  isn't told.

### What else was tried

All of this was on the built server, and found nothing.

- The long waits, in real time. A meter outlasts 59 minutes of silence, 20 in the middle of a line and 55
  with a long answer unread, and is closed after an hour's silence. `FETC?`, `READ?`, `*OPC?` and `*WAI`
  each keep it through a scan of 61 minutes. A half-closed script gets an answer that's due in 590 s.
- 4,000 random scans of steady signals, on 8 benches at 50 and 60 Hz, against a separate model. They mixed
  functions, ranges, delays, closing by hand, and `IMM`, `TIM` and `EXT` on both layers. All 81,149
  readings had the right time, range and place, and the settled ones the right value. The relay logs
  agreed too, as did the bits for a fast timer and for voltage and resistance overloads.
- The size of the noise from 0.02 to 4 cycles, and of the hum over parts of a cycle and whole ones.
- `*OPC` with `*CLS`, `*RST` and `ABOR`, the status byte's masks, `BUS` on both layers, and scans of
  10,000 and 10,001 readings.
- 300,000 random commands with odd parameters, none of which ended a connection.
- README.md's two scripts as they're written, bad options, a port in use, and printing to a full disk.
