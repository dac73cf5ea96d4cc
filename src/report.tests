import ./curve { Target }
import ./samples { diagonal_curve, diagonal_registers }
import ./spans { span_around }

fn report_with(moved: [(Int, F64)], has_styles: Bool = false) -> Text {
  text(diagonal_registers(), diagonal_curve(moved), has_styles)
}

test "there's a row for each level and for each span" {
  report = report_with([(70, 0.5)])
  lines = report.lines()
  expect lines[0] == "level  span  measured    output  error"
  expect lines[64] == "   63     0    63.000    63.000  0.000"
  expect lines[71] == "   70     1    70.500    70.000  0.500  *"
  expect lines[1024] == " 1023    14  1023.000  1023.000  0.000"
  expect lines[1026] == "span    levels  largest error  at level"
  expect lines[1028] == "   1    64-127          0.500        70  *"
  expect lines[1041] == "  14  896-1023          0.000       896"
}

test "when all is well, the three worst spans are highlighted" {
  report = report_with([(10, 0.25), (70, -0.5), (200, 1.0), (201, 0.9), (700, 0.75)])
  expect report.ends_with("""
    Every level is within one code. The worst spans are:
      span 3 (levels 192-255) is off by 1.000 at level 200
      span 10 (levels 640-703) is off by 0.750 at level 700
      span 1 (levels 64-127) is off by 0.500 at level 70

    """)

  expect report.count("*") == 3 * (64 + 1) and not report.contains("MISS")
  expect report_with([]).ends_with("\nEvery level matches the curve exactly.\n")
}

test "when some spans miss, those are highlighted, and no others" {
  report = report_with([(10, 2.0), (70, 0.9), (200, 1.0001), (300, -7.0), (700, 3.0)])
  expect report.ends_with("""
    Not every level is within one code. Measure these spans again:
      span 4 (levels 256-319) is off by 7.000 at level 300
      span 10 (levels 640-703) is off by 3.000 at level 700
      span 0 (levels 0-63) is off by 2.000 at level 10
      span 3 (levels 192-255) is off by 1.001 at level 200

    """)

  expect report.count("*") == 4 * (64 + 1) and report.count("MISS") == 4 + 4
}

test "styles go on just the marked rows" {
  styled = report_with([(70, 0.5)], has_styles: true)
  expect styled.lines().all(line => line.starts_with("\u{1b}[7m") == line.contains("*"))
  expect styled.replace("\u{1b}[7m", "").replace("\u{1b}[0m", "") == report_with([(70, 0.5)])
}

test "repeated readings show as a range" {
  expect target_text(Target { low: 4.0, high: 4.25 }) == "4.000..4.250"
}

test "a refusal gives its span's levels" {
  curve = diagonal_curve([(1023, -1.5)])
  expect describe(span_around(diagonal_registers(), curve, 1023), curve)
    == "span 14 (levels 896-1023) is off by 1.500 at level 1023"
}

test "a correction is headed wanted, and each span ends with the readings to take again" {
  var measured = [false; level_count]
  for level in [0, 63, 64, 65, 126, 127, 128, 1023] { measured[level] = true }
  moved = [(0, 0.125), (63, 0.001), (70, 0.5), (128, -0.25)]
  curve = Curve { ..diagonal_curve(moved), corrected_from: measured }

  report = text(diagonal_registers(), curve, has_styles: false)
  expect report.starts_with("level  span    wanted    output  error\n")
  expect report.ends_with("""
    Every level is within one code. The worst spans are:
      span 1 (levels 64-127) is off by 0.500 at level 70; readings 64-127
      span 2 (levels 128-191) is off by 0.250 at level 128; readings 127-1023
      span 0 (levels 0-63) is off by 0.125 at level 0; readings 0-64

    """)
}
