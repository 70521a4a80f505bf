test "a list keeps its order, and a span may run backward or across cards" {
  expect text(parse("(@305, 103:101,109:202)")) == "(@305,103,102,101,109,110,201,202)"
}

test "a bad list is refused" {
  expect parse(
    each("101", "(101)", "(@101", "(@)", "(@101,)", "(@101:)", "(@101:102:103)")
  ) fails :wrong_data_type
  expect parse(each("(@111)", "(@101:999)", "(@-101)")) fails :out_of_range
  expect parse("(@101:105,103)") fails :illegal_value
}
