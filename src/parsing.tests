import ./brightness { Brightness }
import ./codes { Codes }
import ./curve { Target }
import ./samples { brightness_of, codes_of, curve_from }

test "a level and its reading are separated by spaces, tabs or a comma" {
  line = each("5 2.5", "5,2.5", "  5 ,\t2.5 ", "5\t25e-1 # again", "5 2.5#")
  curve = curve_from("# panel 7;;1023 1023;{line};0 0")
  expect curve.targets[5] == Target { low: 2.5, high: 2.5 }
}

test "a line needs exactly two fields" {
  expect parse_line(each("5", "5,", "5 1 2", "5 1,5", "5,,1", "5;1"), :codes) fails BadLine.fields
}

test "a level is a whole number in range" {
  expect codes_of(each("-1 0", "1024 0", "1.5 0", "level,code", ",5")) fails BadLine.level
}

test "a reading is finite, and within a code of the output range" {
  expect codes_of("5 {each("nan", "inf", "1e999", "-1.01", "1024.01", "x")}") fails BadLine.reading
  expect curve_from("0 -1;1023 1024").targets[0].low == -1.0
}

test "a brightness is from -1 to 100000" {
  expect brightness_of("5 {each("nan", "inf", "-1.01", "100000.01", "x")}") fails BadLine.brightness
  expect brightness_of("5 -1;5 100000").ranges.at[5] == Target { low: -1.0, high: 100000.0 }
}

test "no line can crash the reader" (line: List<u8>) {
  var codes = Codes.new(), brightness = Brightness.new()
  codes.add_line(line) catch _ {}
  brightness.add_line(line) catch _ {}
}

type Code = F64 where -1.0 <= it <= 1024.0

// The claims cover the lines that are accepted, so this checks that fair ones are.
test "any reading in range is accepted, to its last digit" (level: Level, reading: Code) {
  expect parse_line("{level}{each(" ", ",", "\t, ")}{reading}", :codes) == (level, reading)
}

test "any brightness in range is accepted, to its last digit" (level: Level, reading: Reading) {
  expect parse_line("{level} {reading}", :brightness) == (level, reading)
}
