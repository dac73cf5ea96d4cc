import ./samples { brightness_of }

test "each level's brightness is added up exactly" {
  totals = brightness_of("5 0.1;7 9;5 0.2;# 5 1;5 0.2;5 -0.2").totals
  expect totals[5] == Total { count: 4, sum: exact_digits(0.3) }
  expect totals[6].count == 0 and totals[7] == Total { count: 1, sum: exact_digits(9.0) }
}
