import ./controller { Level }
import ./parsing { BadLine }
import ./samples { brightness_of }

fn parse(text: Str) -> Curve {
  var readings = Readings.new(:codes)
  for line in text.lines() { readings.add_line(line) }
  readings.check_ends()
  readings.curve()
}

test "a level and its reading are separated by spaces, tabs or a comma" {
  line = each("5 2.5", "5,2.5", "  5 ,\t2.5 ", "5\t25e-1 # again", "5 2.5#")
  expect parse("# panel 7\n\n1023 1023\n{line}\n0 0").targets[5] == Target { low: 2.5, high: 2.5 }
}

test "a line needs exactly two fields" {
  expect parse(each("5", "5,", "5 1 2", "5 1,5", "5,,1", "5;1")) fails BadLine.fields
}

test "a level is a whole number in range" {
  expect parse(each("-1 0", "1024 0", "1.5 0", "level,code", ",5")) fails BadLine.level
}

test "a reading is finite, and within a code of the output range" {
  expect parse("5 {each("nan", "inf", "1e999", "-1.01", "1024.01", "x")}") fails BadLine.reading
  expect parse("0 -1\n1023 1024").targets[0].low == -1.0
}

test "both ends have to be measured" {
  expect parse("") fails MissingEnd { level: 0 }
  expect parse("1 0\n1023 1023") fails MissingEnd { level: 0 }
  expect parse("0 0\n1022 1023") fails MissingEnd { level: 1023 }
}

test "levels that weren't measured lie on straight lines between those that were" {
  targets = parse("0 0\n4 1\n4 3\n1023 1020").targets
  expect targets[1] == Target { low: 0.25, high: 0.75 }
  expect targets[4] == Target { low: 1.0, high: 3.0 }
  expect targets[1022].low == 1019.0
  expect targets[1023] == Target { low: 1020.0, high: 1020.0 }
}

test "the error is the distance to the furthest reading, and one code is still accepted" {
  target = Target { low: 10.0, high: 10.5 }
  expect target.error(10.0) == 0.5 and target.error(12.0) == 2.0 and target.error(9.0) == 1.5
  expect target.accepts(9.5) and target.accepts(11.0)
  expect not target.accepts(9.4921875) and not target.accepts(11.0078125)
}

type Sample = Int where 0 <= it <= 1023

test "every reading counts, in whatever order" (samples: List<(Level, Sample)>) {
  lines = ["0 0", "1023 1023"] + samples.map(((level, code)) => "{level} {code}")
  curve = parse(lines.join("\n"))
  expect curve == parse(lines.reversed().join("\n"))
  for (level, code) in samples {
    expect curve.targets[level].low <= F64(code) <= curve.targets[level].high
  }
}

test "no line can crash the reader" (line: List<u8>, unit: Unit) {
  var readings = Readings.new(unit)
  readings.add_line(line) catch _ {}
}

test "a brightness is from -1 to 100000" {
  expect brightness_of("5 {each("nan", "inf", "-1.01", "100000.01", "x")}") fails BadLine.brightness
  expect brightness_of("5 -1;5 100000").measured[5] == Target { low: -1.0, high: 100000.0 }
}

test "each level's brightness is added up exactly" {
  totals = brightness_of("5 0.1;7 9;5 0.2;# 5 1;5 0.2;5 -0.2").totals
  expect totals[5] == Total { count: 4, sum: exact_digits(0.3) }
  expect totals[6].count == 0 and totals[7] == Total { count: 1, sum: exact_digits(9.0) }
}
