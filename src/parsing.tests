type Code = F64 where -1.0 <= it <= 1024.0

// The claims cover the lines that are accepted, so this checks that fair ones are.
test "any reading in range is accepted, to its last digit" (level: Level, reading: Code) {
  expect parse_line("{level}{each(" ", ",", "\t, ")}{reading}", :codes) == (level, reading)
}

test "any brightness in range is accepted, to its last digit" (level: Level, reading: Reading) {
  expect parse_line("{level} {reading}", :brightness) == (level, reading)
}
