fn headers(line: Str) -> List<Text> { statements(line).map(statement => statement.header) }

test "a header carries on from the branch of the one before" {
  expect headers("trig:sour bus;coun 3;*cls;del 1;:init")
    == ["TRIG:SOUR", "TRIG:COUN", "*CLS", "TRIG:DEL", "INIT"]
  expect headers(" ; ;") == []
}

test "separators inside quotes and parentheses don't split" {
  expect statements("func\t'a;b' , (@101,102),é").list()
    == [Statement { header: "FUNC", parameters: ["'a;b'", "(@101,102)", "é"] }]
}

test "a keyword is short or long, and one in brackets is optional" {
  expect spellings("[SENSe]:DC?") == ["DC?", "SENS:DC?", "SENSE:DC?"]
  expect spellings("*IDN?") == ["*IDN?"]
}
