test "a reading keeps all its digits, however small it is" {
  (reading, digits, zeros) = each(
    (100000.0, "1", 405),
    (16.1, "161", 399),
    (-0.25, "-25", 398),
    (0.30000000000000004, "30000000000000004", 383),
    (5e-324, "5", 76),
  )

  expect exact_digits(reading).decimal() == digits + "0".repeat(zeros)
  expect exact_digits(-0.0).is_zero()
}
