import ./samples { diagonal_curve, diagonal_registers }
import ./verdict { approve }

test "the diagonal's image, worked by hand" {
  image = encode(approve(diagonal_registers(), diagonal_curve([])))
  expect image.starts_with("0000 0000\n5400 5400\n5800 5800\n5A00 5A00\n")
  expect image.ends_with("6300 6300\n63FE 63FE\n")
}

test "an image is told from a file that differs in its size or in any byte" {
  image = encode(approve(diagonal_registers(), diagonal_curve([])))
  expect is_image(image)
  expect not is_image(image[10..]) and not is_image(image + image)
  for at in 0..image.size {
    var changed = copy image
    changed[at] = '.'
    expect not is_image(changed)
  }
}

test "sixteen measurements of four digits each aren't an image" {
  lines = List.filled_by(15, i => "{(64 * i).zero_pad(4)} {(64 * i).zero_pad(4)}\n")
  expect not is_image(lines.join("") + "1023 1023\n")
}
