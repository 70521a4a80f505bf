// These tests run the real main on a simulated network and clock.
import tasks
import server/scenarios { checkpoint, send_sigterm, wait, write_bytes }

fn with_server(scenario: fn()) {
  scenarios.run(main, settings: ["--listen", "127.0.0.1:8090"], scenario)
}

// Sends text on the named connection, which stays open, and returns what arrives within a second.
fn send(connection: Str, text: Str) -> Text {
  write_bytes(connection, text, 1s).bytes().utf8_lossy()
}

test "the meter answers lines, however they're split or ended" with scenarios {
  with_server(() => {
    expect send("a", "*id") == ""
    expect send("a", "n?\r\n\nSYST:VERS?\n")
      == "Teaching Lab,SM-30 Scanning Multimeter,0,1.0\n1999.0\n"
  })
}

test "the line frequency sets the length of a cycle" with scenarios {
  scenarios.run(main, settings: ["--listen", "127.0.0.1:8090", "--mains", "60"], () => {
    expect send("a", "SYST:LFR?;:VOLT:APER?\n") == "60;+1.66670000E-02\n"
  })
}

test "a line that's too long is dropped whole, with an error" with scenarios {
  with_server(() => {
    expect send("a", "{"*IDN?;".repeat(700)}\nSYST:ERR?\n") == "-363,\"Input buffer overrun\"\n"
  })
}

test "scripts that run at once each have their own error queue" with scenarios {
  with_server(() => {
    replies = simulate(only: [], () => {
      tasks.map_index(3, i => send("student-{i}", "{"OOPS\n".repeat(i)}SYST:ERR:COUN?\n"))
    })

    expect replies == ["0\n", "1\n", "2\n"]
  })
}

test "a scan takes real time, and holds up only the script that waits for it" with scenarios {
  with_server(() => {
    expect send("a", "SYST:VERS?\nSAMP:COUN 250;:INIT;*OPC?\n") == "1999.0\n"
    expect send("b", "SAMP:COUN?;:INIT;*OPC?\n") == "1;1\n"
    wait(3s)
    expect send("a", "") == ""
    expect send("a", "") == "1\n"
  })
}

test "a scan goes on while its script sleeps" with scenarios {
  with_server(() => {
    expect send("a", "SAMP:COUN 5000;:INIT;:STAT:OPER:COND?\n") == "2\n"
    wait(90s)
    expect send("a", "STAT:OPER:COND?\n") == "16\n"
    wait(11s)
    expect send("a", "STAT:OPER:COND?\n") == "256\n"
  })
}

test "a shutdown doesn't wait for an idle script, or for a scan" with scenarios {
  with_server(() => {
    expect send("a", "SYST:VERS?\n") == "1999.0\n"
    expect send("b", "SAMP:COUN 5000;:READ?\n") == ""
    since = checkpoint()
    send_sigterm()
    expect since.exit_codes() == [0]
    expect checkpoint().at - since.at < 1000
  })
}

test "scripts that scan at once get their own readings, whatever the others send" with scenarios {
  with_server(() => {
    replies = simulate(only: [], () => {
      tasks.map_index(4, i => {
        name = "student-{i}"
        if i == 0 {
          return List.filled_by(3, _ => send(name, "*TRG;ABOR;*RST;DATA:REM?;POIN?\n")).join("")
        }

        _ = send(name, "ROUT:SCAN (@10{i});:TRIG:SOUR BUS;COUN 2;:FORM:ELEM CHAN,TRIG;:INIT;*TRG\n")
        send(name, "ROUT:CLOS:STAT?;*TRG;:FETC?;:SYST:ERR:COUN?\n")
      })
    })

    expect replies[0] == ";0\n".repeat(3)
    for i in 1..4 { expect replies[i] == "(@10{i});10{i},1,10{i},2;0\n" }
  })
}

test "a new connection gets a fresh meter" with scenarios {
  with_server(() => {
    expect send("a", "SAMP:COUN 2;:INIT;*OPC?;OOPS\n") == "1\n"
    scenarios.close("a")
    expect send("a", "SAMP:COUN?;:DATA:POIN?;:SYST:ERR:COUN?;:DIAG:REL:LOG?\n") == "1;0;0;\n"
  })
}

test "a wait ends when the scan does, and not even an abort runs before then" with scenarios {
  with_server(() => {
    // The scan takes 17 ms to get ready, and 20 ms for each sample.
    expect write_bytes("a", "SAMP:COUN 15;:INIT;*WAI\nABOR;DATA:POIN?\n", 310ms).bytes() == []
    expect write_bytes("a", "", 20ms).bytes() == "15\n".bytes
  })
}

test "a full buffer's error comes before that of a later line that's too long" with scenarios {
  with_server(() => {
    expect send("a", "VOLT:NPLC MIN;:SAMP:COUN 10001;:INIT\n") == ""
    wait(5s)
    expect send("a", "{"x".repeat(5000)}\nSYST:ERR?;ERR?\n")
      == "301,\"Reading buffer full, scan stopped\";-363,\"Input buffer overrun\"\n"
  })
}

test "a garbled line costs a script an error, and not its meter" with scenarios {
  with_server(() => {
    fields = "READ,UNIT,TIME,CHAN,RANG,ARM,TRIG,SAMP"
    expect send("a", "VOLT:NPLC MIN;:SAMP:COUN 10000;:FORM:ELEM {fields};:INIT\n") == ""
    wait(5s)
    line = concat(["FETC?;", List.filled(2030, u8(0xff)), ":", ";A".repeat(1015), "\n"])
    expect write_bytes("a", line, 1s).bytes().ends_with(",10000\n")
    expect send("a", "SYST:ERR?;:DATA:POIN?\n") == "-113,\"Undefined header\";10000\n"
  })
}

test "a script keeps its meter through a pause in the middle of a line" with scenarios {
  with_server(() => {
    expect send("a", "SAMP:COUN 7\nSAMP:") == ""
    wait(2m)
    expect send("a", "COUN?\n") == "7\n"
  })
}

test "a script keeps its meter if it sleeps before it reads a large answer" with scenarios {
  with_server(() => {
    expect send("a", "VOLT:NPLC MIN;:SAMP:COUN 10000;:READ?\n") == ""
    wait(3m)
    expect send("a", "").count(",") == 29_999
    expect send("a", "DATA:POIN?\n") == "10000\n"
  })
}

test "a meter lasts through an hour's silence and no more, wherever it falls" with scenarios {
  (before, after) = each(
    ("", ""),                               // Between lines.
    ("*CL", "S\n"),                         // Within a line.
    ("x".repeat(5000), "\n"),               // Within a line that's being dropped.
    ("READ?\n", ""),                        // With a long answer unread.
    ("INIT;*WAI;FETC?;FETC?\n*CL", "S\n"),  // With both.
  )
  (silence, count) = each((59m, "10000\n"), (65m, "1\n"))
  with_server(() => {
    expect send("a", "VOLT:NPLC MIN;:SAMP:COUN 10000\n{before}") == ""
    wait(silence)
    _ = send("a", after)

    // If the server has closed the connection, this opens a new one.
    expect send("a", "SAMP:COUN?\n") == count
  })
}
