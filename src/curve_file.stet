// Reads the file of measurements.
import io
import system
import ./brightness { Brightness }
import ./codes { Codes }
import ./correction { correction, is_correction, is_rising }
import ./curve { Curve }
import ./meaning {
  agrees_below, disagrees_at, has_contrast, has_ends, holds_up, is_bright, is_curve_of,
  is_far_below_white, is_largest_fall, is_plausible, lines_of, range_at,
}
import ./parsing { BadLine, Unit }
import ./plausibility {
  DimWhite, Disagreement, Fall, HighWhite, NoContrast, check_brightness, check_codes,
}
import ./readings { Readings }
import ./shades { Gamma, shades_of }

pub data BadFile { line_number: Int, problem: BadLine }

const byte_order_mark: [u8; 3] = [0xEF, 0xBB, 0xBF]

// Returns the measured curve, or with a gamma, the correction that brings the panel to it. Reads
// standard input if there's no path.
pub fn read(path: Path?, gamma: Gamma?) -> Curve {
  claim never uses files except [files.read]
  claim if succeeds { (result.corrected_from is none) == (gamma is none) }
  claim if succeeds and gamma is none {
    any io.reader_or_stdin(opened) returned input {
      opened == path and every contents: List<u8> {
        lines = lines_of(contents)
        if io.holds(input.name, contents) {
          is_curve_of(result, lines) and holds_up(lines, :codes) and is_bright(lines)
        }
      }
    }
  }

  claim if succeeds and gamma is some(target) {
    is_rising(result) and any shades_of(readings, used) returned shades {
      identical(used, target)
        and is_correction(result, shades)
        and any io.reader_or_stdin(opened) returned input {
          opened == path and every contents: List<u8> {
            lines = lines_of(contents)
            if io.holds(input.name, contents) { readings.lines() == lines and is_plausible(lines) }
          }
        }
    }
  }

  claim if fails NoContrast(_) {
    gamma is not none and any io.reader_or_stdin(opened) returned input {
      opened == path and every contents: List<u8> {
        lines = lines_of(contents)
        if io.holds(input.name, contents) { has_ends(lines) and not has_contrast(lines) }
      }
    }
  }

  claim if fails Disagreement { level } {
    gamma is not none and any io.reader_or_stdin(opened) returned input {
      opened == path and every contents: List<u8> {
        lines = lines_of(contents)
        if io.holds(input.name, contents) {
          disagrees_at(lines, level) and agrees_below(lines, level)
        }
      }
    }
  }

  claim if fails Fall(fall) {
    unit: Unit = if gamma is none { :codes } else { :brightness }
    any io.reader_or_stdin(opened) returned input {
      opened == path and every contents: List<u8> {
        if io.holds(input.name, contents) { is_largest_fall(fall, lines_of(contents), unit) }
      }
    }
  }

  claim if fails HighWhite { level } {
    gamma is not none and any io.reader_or_stdin(opened) returned input {
      opened == path and every contents: List<u8> {
        if io.holds(input.name, contents) { is_far_below_white(lines_of(contents), level) }
      }
    }
  }

  claim if fails DimWhite(_) {
    gamma is none and any io.reader_or_stdin(opened) returned input {
      opened == path and every contents: List<u8> {
        lines = lines_of(contents)
        if io.holds(input.name, contents) {
          range_at(lines, 1023) is not none and not is_bright(lines) and holds_up(lines, :codes)
        }
      }
    }
  }

  var input = io.reader_or_stdin(path)
  if gamma is some(target) {
    brightness = read_lines(edit input, Brightness.new())
    check_brightness(brightness)
    return correction(shades_of(brightness, target))
  }

  codes = read_lines(edit input, Codes.new())
  check_codes(codes)
  codes.curve()
}

// This splits the lines itself, since a proof can't see what `each_line` reads.
fn read_lines<T: Readings>(edit input: io.Reader, take empty: T) -> T {
  proved require empty.lines().size == 0
  proved require input.position() == 0 and input.end == system.no_limit
  claim never uses files except [files.read]
  claim every contents: List<u8> {
    if succeeds and io.holds(old input.name, contents) { result.lines() == lines_of(contents) }
  }

  _ = input.fill(byte_order_mark.size)
  if input.buffered().starts_with(byte_order_mark) { input.skip(byte_order_mark.size) }

  var readings = take empty, line_number = 1
  loop {
    invariant input.name == old input.name and input.end == system.no_limit
    invariant every contents: List<u8> {
      if io.holds(input.name, contents) {
        input.position() <= contents.size
          and readings.lines() + contents[input.position()..].parts('\n') == lines_of(contents)
      }
    }

    size = buffer_line(edit input)
    readings.add_line(input.buffered()[..size]) catch problem {
      fail BadFile { line_number, problem }
    }

    if size == input.buffered().size { return readings }
    input.skip(size + 1)
    line_number += 1
  }
}

// Reads until the buffer has the next line feed or the input ends, and returns the line's size.
fn buffer_line(edit input: io.Reader) -> Size fails io.Error {
  proved require input.end == system.no_limit
  claim never uses files except [files.read]
  claim input.name == old input.name and input.end == old input.end
  claim input.position() == (old input).position()
  claim if succeeds { result == input.buffered().find_or_end('\n') }
  claim every contents: List<u8> {
    if succeeds and io.holds(input.name, contents) and input.position() <= contents.size {
      rest = contents[input.position()..]
      input.buffered().is_prefix_of(rest)
        and (result < input.buffered().size or result == rest.size)
    }
  }

  var searched: Size = 0
  loop {
    if input.fill(searched + 1) == searched { return searched }
    searched += input.buffered()[searched..].find_or_end('\n')
    if searched < input.buffered().size { return searched }
  }
}
