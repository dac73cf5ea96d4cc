// The register file. It has a line for each knot, such as "5C00 5210", with the bits of its input
// and then of its output.
import ./controller { Knot, Registers, knot_count }
import ./verdict { Approved }

const line_size = 10
pub const size = knot_count * line_size

pub fn encode(approved: Approved) -> List<u8> {
  claim holds(result, approved.registers)

  var image = List<u8>()
  for done, knot in approved.registers.knots {
    invariant image.size == 10 * done
    invariant every i in 0..done { has_line(image, 10 * i, approved.registers.knots[i]) }

    image.extend(hex_word(knot.input.bits()))
    image.push(' ')
    image.extend(hex_word(knot.output.bits()))
    image.push('\n')
  }

  image
}

fn hex_word(word: u16) -> [u8; 4] {
  claim has_word(result, 0, word)

  [
    hex_digit(word / 4096),
    hex_digit(word / 256 % 16),
    hex_digit(word / 16 % 16),
    hex_digit(word % 16),
  ]
}

fn hex_digit(nibble: u16) -> u8 {
  require nibble < 16

  if nibble < 10 { '0' + u8(nibble) } else { 'A' + u8(nibble - 10) }
}

// Whether a file is laid out as `encode` would write it. Measurements can look much the same, as
// "0512 0223" does, but the last knot's input is 63FE, and that's no level.
pub fn is_image(contents: [u8]) -> Bool {
  if contents.size != size { return false }
  for at, byte in contents {
    is_expected = match at % line_size {
      4 => byte == ' '
      9 => byte == '\n'
      else => byte is '0'..='9' | 'A'..='F'
    }

    if not is_expected { return false }
  }

  contents[size - line_size..].starts_with("63FE")
}

// Whether a flashing tool that reads the image gets these registers, and nothing else.
pub spec fn holds(image: [u8], registers: Registers) -> Bool {
  image.size == 160 and every i in 0..16 { has_line(image, 10 * i, registers.knots[i]) }
}

spec fn has_line(image: [u8], at: Int, knot: Knot) -> Bool {
  0 <= at <= image.size - 10
    and has_word(image, at, knot.input.bits())
    and image[at + 4] == ' '
    and has_word(image, at + 5, knot.output.bits())
    and image[at + 9] == '\n'
}

spec fn has_word(image: [u8], at: Int, word: u16) -> Bool {
  0 <= at <= image.size - 4
    and digit_value(image[at]) is some(a)
    and digit_value(image[at + 1]) is some(b)
    and digit_value(image[at + 2]) is some(c)
    and digit_value(image[at + 3]) is some(d)
    and word == ((a * 16 + b) * 16 + c) * 16 + d
}

spec fn digit_value(digit: u8) -> Int? {
  match digit {
    '0'..='9' => Int(digit) - 48
    'A'..='F' => Int(digit) - 55
    else => none
  }
}
