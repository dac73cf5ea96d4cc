import ./samples { codes_of }

test "both ends have to be measured" {
  expect codes_of("").ranges.check_ends() fails MissingEnd { level: 0 }
  expect codes_of("1 0;1023 1023").ranges.check_ends() fails MissingEnd { level: 0 }
  expect codes_of("0 0;1022 1023").ranges.check_ends() fails MissingEnd { level: 1023 }
}
