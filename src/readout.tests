import ./helpers { Script }

test "a script chooses the fields and their order, until a reset" {
  var script = Script()
  _ = script.ask("CONF:RES (@204);:TRIG:COUN 2;:FORM:ELEM chan,units,RANG,ARM,TRIG,SAMP")
  expect script.ask("READ?") == "204,OHM,+1.00000000E+04,1,1,1,204,OHM,+1.00000000E+04,1,2,1"
  expect script.ask("FORM:ELEM TIME,TIME;ELEM COLOR;ELEM?") == "CHAN,UNIT,RANG,ARM,TRIG,SAMP"
  expect script.errors() == [-224, -224]
  expect script.ask("*RST;FORM:ELEM?") == "READ,TIME,CHAN"
}

test "removing gives the oldest readings, once" {
  var script = Script()
  expect script.ask("FORM:ELEM SAMP;:SAMP:COUN 5;:INIT;DATA:POIN?;REM?") == "0;"
  script.sleep(80ms)
  expect script.ask("DATA:POIN?;REM? 4;REM? 2;POIN?") == "3;1,2;1"
  expect script.errors() == [-222]
  expect script.ask("FETC?;DATA:REM?;POIN?") == "3,4,5;3,4,5;0"
}

test "a script that keeps removing can complete a scan that's longer than the buffer" {
  var script = Script(), samples = List<F64>()
  _ = script.ask("FORM:ELEM SAMP;:VOLT:NPLC MIN;:SAMP:COUN 12000;:INIT")
  for _ in 0..2 {
    script.sleep(3s)
    samples.append(script.numbers("DATA:REM?"))
  }

  expect samples == List.filled_by(12_000, i => F64(i + 1))
  expect script.ask("STAT:OPER:COND?;:SYST:ERR:COUN?") == "256;0"
}
