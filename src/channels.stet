// The scanner's channels, which are the same whatever is wired to them.

pub table Channel | number: Int {
  ch101           | 101
  ch102           | 102
  ch103           | 103
  ch104           | 104
  ch105           | 105
  ch106           | 106
  ch107           | 107
  ch108           | 108
  ch109           | 109
  ch110           | 110
  ch201           | 201
  ch202           | 202
  ch203           | 203
  ch204           | 204
  ch205           | 205
  ch206           | 206
  ch207           | 207
  ch208           | 208
  ch209           | 209
  ch210           | 210
  ch301           | 301
  ch302           | 302
  ch303           | 303
  ch304           | 304
  ch305           | 305
  ch306           | 306
  ch307           | 307
  ch308           | 308
  ch309           | 309
  ch310           | 310
}

pub fn Channel.from_number(number: Int) -> Channel? {
  Channel.all.first_where(channel => channel.number == number)
}
