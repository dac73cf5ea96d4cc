import ./samples { curve_from }

test "levels that weren't measured lie on straight lines between those that were" {
  targets = curve_from("0 0;4 1;4 3;1023 1020").targets
  expect targets[1] == Target { low: 0.25, high: 0.75 }
  expect targets[4] == Target { low: 1.0, high: 3.0 }
  expect targets[1022].low == 1019.0
  expect targets[1023] == Target { low: 1020.0, high: 1020.0 }
}

type Sample = Int where 0 <= it <= 1023

test "every reading counts, in whatever order" (samples: List<(Level, Sample)>) {
  lines = ["0 0", "1023 1023"] + samples.map(((level, code)) => "{level} {code}")
  curve = curve_from(lines.join(";"))
  expect curve == curve_from(lines.reversed().join(";"))
  for (level, code) in samples {
    expect curve.targets[level].low <= F64(code) <= curve.targets[level].high
  }
}
