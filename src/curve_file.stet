// Reads the file of measurements.
import io
import system
import ./brightness { Brightness }
import ./codes { Codes }
import ./correction { correction, is_correction, is_rising }
import ./curve { Curve }
import ./meaning {
  agrees_below, disagrees_at, has_contrast, has_ends, holds_up, is_bright, is_curve_of,
  is_far_below_white, is_largest_fall, is_plausible, lines_of,
}
import ./parsing { BadLine }
import ./plausibility {
  DimWhite, Disagreement, Fall, HighWhite, NoContrast, check_brightness, check_codes,
}
import ./readings { Readings }
import ./shades { Gamma, shades_of }

pub data BadFile { line_number: Int, problem: BadLine }

const byte_order_mark: [u8; 3] = [0xEF, 0xBB, 0xBF]

// The lines that were read. A claim that uses this also has to prove that some were.
spec fn lines_read() -> [List<u8>] {
  if last read_lines<Codes> returned codes {
    codes.lines()
  } else if last read_lines<Brightness> returned brightness {
    brightness.lines()
  } else {
    never
  }
}

// Returns the measured curve, or with a gamma, the correction that brings the panel to it. Reads
// standard input if there's no path.
pub fn read(path: Path?, gamma: Gamma?) -> Curve {
  claim never uses files except [files.read]

  // The lines that were read are the file's own, so the other claims are about the file.
  claim read_lines never returned _ or any io.reader_or_stdin(opened) returned input {
    opened == path and every contents: List<u8> {
      if io.holds(input.name, contents) { lines_read() == lines_of(contents) }
    }
  }

  claim if succeeds { (result.corrected_from is none) == (gamma is none) }
  claim if succeeds and gamma is none {
    is_curve_of(result, lines_read()) and holds_up(lines_read(), :codes) and is_bright(lines_read())
  }

  claim if succeeds and gamma is some(wanted_gamma) {
    is_plausible(lines_read()) and is_rising(result) and any shades_of(from, used) returned shades {
      from.lines() == lines_read()
        and identical(used, wanted_gamma)
        and is_correction(result, shades)
    }
  }

  claim if fails Fall(fall) {
    is_largest_fall(fall, lines_read(), if gamma is none { :codes } else { :brightness })
  }

  claim if fails DimWhite(_) {
    lines = lines_read()
    gamma is none and has_ends(lines) and holds_up(lines, :codes) and not is_bright(lines)
  }

  claim if fails NoContrast(_) {
    gamma is not none and has_ends(lines_read()) and not has_contrast(lines_read())
  }

  claim if fails Disagreement { level } {
    gamma is not none and disagrees_at(lines_read(), level) and agrees_below(lines_read(), level)
  }

  claim if fails HighWhite { level } {
    gamma is not none and is_far_below_white(lines_read(), level)
  }

  var input = io.reader_or_stdin(path)
  if gamma is some(wanted_gamma) {
    brightness = read_lines(edit input, Brightness.new())
    check_brightness(brightness)
    return correction(shades_of(brightness, wanted_gamma))
  }

  codes = read_lines(edit input, Codes.new())
  check_codes(codes)
  codes.curve()
}

// This splits the lines itself, since a proof can't see what `each_line` reads.
fn read_lines<T: Readings>(edit input: io.Reader, take empty: T) -> T {
  proved require empty.lines().size == 0
  proved require input.position() == 0 and input.end == system.no_limit
  claim never uses files except [files.read]
  claim every contents: List<u8> {
    if succeeds and io.holds(old input.name, contents) { result.lines() == lines_of(contents) }
  }

  _ = input.fill(byte_order_mark.size)
  if input.buffered().starts_with(byte_order_mark) { input.skip(byte_order_mark.size) }

  var readings = take empty, line_number = 1
  loop {
    invariant input.name == old input.name and input.end == system.no_limit
    invariant every contents: List<u8> {
      if io.holds(input.name, contents) {
        input.position() <= contents.size
          and readings.lines() + contents[input.position()..].parts('\n') == lines_of(contents)
      }
    }

    size = buffer_line(edit input)
    readings.add_line(input.buffered()[..size]) catch problem {
      fail BadFile { line_number, problem }
    }

    if size == input.buffered().size { return readings }
    input.skip(size + 1)
    line_number += 1
  }
}

// Reads until the buffer has the next line feed or the input ends, and returns the line's size.
inline fn buffer_line(edit input: io.Reader) -> Size fails io.Error {
  proved require input.end == system.no_limit
  claim never uses files except [files.read]
  claim input.name == old input.name and input.end == old input.end
  claim input.position() == (old input).position()
  claim if succeeds { result == input.buffered().find_or_end('\n') }
  claim every contents: List<u8> {
    if succeeds and io.holds(input.name, contents) and input.position() <= contents.size {
      rest = contents[input.position()..]
      input.buffered().is_prefix_of(rest)
        and (result < input.buffered().size or result == rest.size)
    }
  }

  var searched: Size = 0
  loop {
    if input.fill(searched + 1) == searched { return searched }
    searched += input.buffered()[searched..].find_or_end('\n')
    if searched < input.buffered().size { return searched }
  }
}
