// These tests run the real main on a simulated network and clock.
import tasks
import server/scenarios {
  CommandResult, checkpoint, run_command, send_sigterm, wait, write_bytes, write_file,
}
import ./helpers { overload, parse_numbers }

fn with_server(scenario: fn()) {
  scenarios.run(main, settings: ["--listen", "127.0.0.1:8090"], scenario)
}

// Sends text on the named connection, which stays open, and returns what arrives within a second.
fn send(connection: Str, text: Str) -> Text {
  write_bytes(connection, text, 1s).bytes().utf8_lossy()
}

test "the meter answers lines, however they're split or ended" with scenarios {
  with_server(() => {
    expect send("a", "*id") == ""
    expect send("a", "n?\r\n\nSYST:VERS?\n")
      == "Teaching Lab,SM-30 Scanning Multimeter,0,1.0\n1999.0\n"
  })
}

test "the line frequency sets the length of a cycle" with scenarios {
  scenarios.run(main, settings: ["--listen", "127.0.0.1:8090", "--mains", "60"], () => {
    expect send("a", "SYST:LFR?;:VOLT:APER?\n") == "60;+1.66670000E-02\n"
  })
}

test "a line that's too long is dropped whole, with an error" with scenarios {
  with_server(() => {
    expect send("a", "{"*IDN?;".repeat(700)}\nSYST:ERR?\n") == "-363,\"Input buffer overrun\"\n"
  })
}

test "scripts that run at once each have their own error queue" with scenarios {
  with_server(() => {
    replies = simulate(only: [], () => {
      tasks.map_index(3, i => send("student-{i}", "{"OOPS\n".repeat(i)}SYST:ERR:COUN?\n"))
    })

    expect replies == ["0\n", "1\n", "2\n"]
  })
}

test "a scan takes real time, and holds up only the script that waits for it" with scenarios {
  with_server(() => {
    expect send("a", "SYST:VERS?\nSAMP:COUN 250;:INIT;*OPC?\n") == "1999.0\n"
    expect send("b", "SAMP:COUN?;:INIT;*OPC?\n") == "1;1\n"
    wait(3s)
    expect send("a", "") == ""
    expect send("a", "") == "1\n"
  })
}

test "a scan goes on while its script sleeps" with scenarios {
  with_server(() => {
    expect send("a", "SAMP:COUN 5000;:INIT;:STAT:OPER:COND?\n") == "2\n"
    wait(90s)
    expect send("a", "STAT:OPER:COND?\n") == "16\n"
    wait(11s)
    expect send("a", "STAT:OPER:COND?\n") == "256\n"
  })
}

test "a shutdown doesn't wait for an idle script, or for a scan" with scenarios {
  with_server(() => {
    expect send("a", "SYST:VERS?\n") == "1999.0\n"
    expect send("b", "SAMP:COUN 5000;:READ?\n") == ""
    since = checkpoint()
    send_sigterm()
    expect since.exit_codes() == [0]
    expect checkpoint().at - since.at < 1000
  })
}

test "scripts that scan at once get their own readings, whatever the others send" with scenarios {
  with_server(() => {
    replies = simulate(only: [], () => {
      tasks.map_index(4, i => {
        name = "student-{i}"
        if i == 0 {
          return List.filled_by(3, _ => send(name, "*TRG;ABOR;*RST;DATA:REM?;POIN?\n")).join("")
        }

        _ = send(name, "ROUT:SCAN (@10{i});:TRIG:SOUR BUS;COUN 2;:FORM:ELEM CHAN,TRIG;:INIT;*TRG\n")
        send(name, "ROUT:CLOS:STAT?;*TRG;:FETC?;:SYST:ERR:COUN?\n")
      })
    })

    expect replies[0] == ";0\n".repeat(3)
    for i in 1..4 { expect replies[i] == "(@10{i});10{i},1,10{i},2;0\n" }
  })
}

test "a new connection gets a fresh meter" with scenarios {
  with_server(() => {
    expect send("a", "SAMP:COUN 2;:INIT;*OPC?;OOPS\n") == "1\n"
    scenarios.close("a")
    expect send("a", "SAMP:COUN?;:DATA:POIN?;:SYST:ERR:COUN?;:DIAG:REL:LOG?\n") == "1;0;0;\n"
  })
}

test "a wait ends when the scan does, and not even an abort runs before then" with scenarios {
  with_server(() => {
    // The scan takes 17 ms to get ready, and 20 ms for each sample.
    expect write_bytes("a", "SAMP:COUN 15;:INIT;*WAI\nABOR;DATA:POIN?\n", 310ms).bytes() == []
    expect write_bytes("a", "", 20ms).bytes() == "15\n".bytes
  })
}

test "closing a relay by hand takes real time, and the next command waits for it" with scenarios {
  with_server(() => {
    // A hundred closings take 300 ms.
    line = "{"ROUT:OPEN:ALL;:ROUT:CLOS (@108);:".repeat(100)}ROUT:CLOS:STAT?\n"
    expect write_bytes("a", line, 290ms).bytes() == []
    expect write_bytes("a", "", 20ms).bytes() == "(@108)\n".bytes
  })
}

test "scripts that close relays at once each move only their own" with scenarios {
  with_server(() => {
    replies = simulate(only: [], () => tasks.map_index(4, i => {
      name = "student-{i}"
      _ = send(name, if i == 0 { "ROUT:OPEN:ALL;*RST\n" } else { "ROUT:CLOS (@10{i})\n" })
      send(name, "ROUT:CLOS:STAT?;:SYST:ERR:COUN?\n")
    }))

    expect replies == ["(@);0\n", "(@101);0\n", "(@102);0\n", "(@103);0\n"]
  })
}

test "a full buffer's error comes before that of a later line that's too long" with scenarios {
  with_server(() => {
    expect send("a", "VOLT:NPLC MIN;:SAMP:COUN 10001;:INIT\n") == ""
    wait(5s)
    expect send("a", "{"x".repeat(5000)}\nSYST:ERR?;ERR?\n")
      == "301,\"Reading buffer full, scan stopped\";-363,\"Input buffer overrun\"\n"
  })
}

test "a garbled line costs a script an error, and not its meter" with scenarios {
  with_server(() => {
    fields = "READ,UNIT,TIME,CHAN,RANG,ARM,TRIG,SAMP"
    expect send("a", "VOLT:NPLC MIN;:SAMP:COUN 10000;:FORM:ELEM {fields};:INIT\n") == ""
    wait(5s)
    line = concat(["FETC?;", List.filled(2030, u8(0xff)), ":", ";A".repeat(1015), "\n"])
    expect write_bytes("a", line, 1s).bytes().ends_with(",10000\n")
    expect send("a", "SYST:ERR?;:DATA:POIN?\n") == "-113,\"Undefined header\";10000\n"
  })
}

test "a script keeps its meter through a pause in the middle of a line" with scenarios {
  with_server(() => {
    expect send("a", "SAMP:COUN 7\nSAMP:") == ""
    wait(2m)
    expect send("a", "COUN?\n") == "7\n"
  })
}

test "a script keeps its meter if it sleeps before it reads a large answer" with scenarios {
  with_server(() => {
    expect send("a", "VOLT:NPLC MIN;:SAMP:COUN 10000;:READ?\n") == ""
    wait(3m)
    expect send("a", "").count(",") == 29_999
    expect send("a", "DATA:POIN?\n") == "10000\n"
  })
}

test "a meter lasts through an hour's silence and no more, wherever it falls" with scenarios {
  (before, after) = each(
    ("", ""),                               // Between lines.
    ("*CL", "S\n"),                         // Within a line.
    ("x".repeat(5000), "\n"),               // Within a line that's being dropped.
    ("READ?\n", ""),                        // With a long answer unread.
    ("INIT;*WAI;FETC?;FETC?\n*CL", "S\n"),  // With both.
  )
  (silence, count) = each((59m, "10000\n"), (65m, "1\n"))
  with_server(() => {
    expect send("a", "VOLT:NPLC MIN;:SAMP:COUN 10000\n{before}") == ""
    wait(silence)
    _ = send("a", after)

    // If the server has closed the connection, this opens a new one.
    expect send("a", "SAMP:COUN?\n") == count
  })
}

const lab = """
  # Cooling lab
  101 volts steady 3.3 hum=0.01 label="logic #1, 3.3 V"
  102 volts decay 10 0 2    # a capacitor
  103 volts steady 1.19 hum=0.02
  301 ohms steady 470
  110 volts square 0 5 0.5 source=50
  201 tc decay 90 22 300
  202 thermistor steady -150
  """

fn with_bench(contents: Str, scenario: fn()) {
  scenarios.run(
    main,
    settings: ["--listen", "127.0.0.1:8090", "--bench", "lab.txt"],
    files: [("lab.txt", contents.bytes)],
    scenario,
  )
}

// Sends a query on the named connection, and allows ten seconds for its scan.
fn ask_numbers(connection: Str, query: Str) -> List<F64> {
  parse_numbers(write_bytes(connection, "{query}\n", 10s).bytes().utf8_lossy().trim())
}

test "the meter plays the signals and labels in a teacher's file" with scenarios {
  with_bench(lab, () => {
    expect ask_numbers("a", "MEAS:VOLT? (@101)")[0].is_near(3.3, 1e-3)
    expect send("a", "ROUT:CHAN:LAB? (@101,102,104)\n") == "\"logic #1, 3.3 V\",\"\",\"nothing\"\n"
    expect ask_numbers("a", "MEAS:RES? (@301)")[0].is_near(470.8, 0.05)
    expect ask_numbers("a", "MEAS:FRES? (@301,302)") is [ohms, open]
      and ohms.is_near(470.0, 0.05)
      and open == overload
  })
}

test "each script's capacitor discharges from when it connects" with scenarios {
  with_bench(lab, () => {
    _ = simulate(only: [], () => tasks.map_index(3, i => {
      _ = tasks.sleep(1500ms * i)
      rows = ask_numbers(
        "student-{i}",
        "CONF:VOLT (@102);:TRIG:SOUR TIM;TIM 2;COUN 4;:FORM:ELEM READ,RANG;:READ?",
      )
      expect rows.chunks(2).map(row => row[1]) == [10.0, 10.0, 10.0, 1.0]
      expect 9.3 < rows[0] < 9.9
      for at in [2, 4, 6] { expect 0.36 < rows[at] / rows[at - 2] < 0.38 }
    }))
  })
}

test "a wired signal's hum counts toward its peak" with scenarios {
  with_bench(lab, () => {
    expect send("a", "MEAS:VOLT? 1,(@103)\n") == "+9.90000000E+37\n"
    rows = ask_numbers("a", "CONF:VOLT (@103);:SAMP:COUN 20;:FORM:ELEM READ,RANG;:READ?")
    expect rows.size == 40
      and rows.chunks(2).all(row => row[0].is_near(1.19, 1e-3) and row[1] == 10.0)
  })
}

test "a wired probe gives its temperature, or an overload beyond its span" with scenarios {
  with_bench(lab, () => {
    expect 89.8 < ask_numbers("a", "MEAS:TEMP? TC,(@201)")[0] < 90.1
    expect ask_numbers("a", "MEAS:TEMP? THER,(@202)") == [overload]
    expect send("a", "STAT:QUES:COND?;:SYST:ERR?\n") == "16;0,\"No error\"\n"
  })
}

test "the external trigger follows a wired square wave" with scenarios {
  with_bench(lab, () => {
    rows = ask_numbers("a", "CONF:VOLT 10,(@110);:TRIG:SOUR EXT;COUN 3;:READ?")
    expect rows.size == 9 and rows.chunks(3).all(row => row[0].is_near(5.0, 1e-3))
    expect (rows[7] - rows[4]).round_to(6) == 0.5
  })
}

test "an empty file is a bench, which has no edges" with scenarios {
  with_bench("", () => {
    expect ask_numbers("a", "MEAS:VOLT? (@101)").size == 1
    expect send("a", "TRIG:SOUR EXT;:INIT\nSYST:ERR?;ERR:COUN?\n")
      == "-221,\"Settings conflict\";0\n"
    expect send("a", "DATA:POIN?;:STAT:OPER:COND?\n") == "1;256\n"
  })
}

test "a file with bad lines has each one reported, and the server doesn't start" with scenarios {
  scenarios.run(main, autostart: false, () => {
    write_file(
      "bad.txt",
      """
        101 volts steady 1
        101 volts steady 2
        111 open
        201 ohms sine 100 150 1
        202 ohms steady 5 source=1
        """,
    )
    stderr = """
      bad.txt:2: line 1 already wired 101
      bad.txt:3: expected a channel of 101 to 110, 201 to 210 or 301 to 310, but found "111"
      bad.txt:4: the whole wave has to stay within 0 to 10000000000
      bad.txt:5: source is only for volts

      """
    expect run_command("{each("--listen 127.0.0.1:8090", "--print-bench")} --bench bad.txt")
      == CommandResult { exit_code: 1, stderr }
  })
}

test "a file that can't be read as text gives one reason" with scenarios {
  (name, reason) = each(
    ("no such.txt", "no such file or folder"),
    ("latin.txt", "it isn't UTF-8"),
    ("large.txt", "it's over 65536 bytes"),
  )
  scenarios.run(main, autostart: false, () => {
    write_file("latin.txt", concat(["oops\n# 20 ", [u8(0xb0)], "C\n"]))
    write_file("large.txt", "\n".repeat(65_537))
    expect run_command("--listen 127.0.0.1:8090 --bench '{name}'")
      == CommandResult { exit_code: 1, stderr: "{name}: {reason}\n" }
  })
}

test "the largest file is read to its last line" with scenarios {
  last = `310 open label="last"`
  with_bench("\u{feff}{"\n".repeat(65_536 - 3 - last.size)}{last}", () => {
    expect send("a", "ROUT:CHAN:LAB? (@310)\n") == "\"last\"\n"
  })
}

test "a teacher can start from our bench, as it's printed" with scenarios {
  scenarios.run(main, autostart: false, () => {
    printed = run_command("--print-bench")
    expect printed.exit_code == 0 and printed.stderr == "" and printed.stdout.count("\n") == 30
    write_file("ours.txt", printed.stdout)
    expect run_command("--bench ours.txt --print-bench") == printed

    scenarios.start(["--listen", "127.0.0.1:8090", "--bench", "ours.txt"])
    expect send("a", "ROUT:CHAN:LAB? (@305)\n") == "\"broken thermocouple\"\n"
    expect 3.0 < ask_numbers("a", "CONF:VOLT 10,(@102,108);:READ?")[3] < 3.2
  })
}

test "printing a file's bench doesn't listen, even if there's an address" with scenarios {
  with_bench(lab, () => {
    printed = run_command("--listen 127.0.0.1:8090 --bench lab.txt --print-bench")
    expect printed.exit_code == 0 and printed.stderr == ""
    expect printed.stdout.lines()[..4] == [
      `101 volts steady 3.3 hum=0.01 label="logic #1, 3.3 V"`,
      "102 volts decay 10 0 2",
      "103 volts steady 1.19 hum=0.02",
      `104 open hum=0.05 label="nothing"`,
    ]
  })
}

test "an address is needed for anything but printing" with scenarios {
  scenarios.run(main, autostart: false, () => {
    expect run_command(each("", "--bench missing.txt"))
      == CommandResult { exit_code: 2, stderr: "error: --listen is needed\n" }
  })
}
