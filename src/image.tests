import ./samples { diagonal_curve, diagonal_registers }
import ./verdict { approve }

test "the diagonal's image, worked by hand" {
  image = encode(approve(diagonal_registers(), diagonal_curve([])))
  expect image.starts_with("0000 0000\n5400 5400\n5800 5800\n5A00 5A00\n")
  expect image.ends_with("6300 6300\n63FE 63FE\n")
}
