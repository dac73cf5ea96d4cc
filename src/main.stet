// gamma-knots [--gamma G] [--backup FILE] CURVE REGISTERS
//
// Reads a measured curve, fits the knots, prints their errors, and writes the register file if
// they're approved. With --gamma, they're fitted to the correction for a panel's brightness.
// With --backup, the registers that they replace are copied first.
must only panic explicitly

import cli
import io
import system
import terminal
import ./controller { Registers }
import ./curve { Curve }
import ./curve_file { BadFile }
import ./failure { Failure }
import ./image
import ./options { Options, reworded }
import ./plausibility { DimWhite, Disagreement, Fall, HighWhite, NoContrast, min_white }
import ./readings { MissingEnd }
import ./register_file { RegisterFile }
import ./report
import ./search
import ./shades { Gamma }
import ./verdict

// The options that were given. A claim that uses this also has to prove that they've been read.
spec fn given() -> Options {
  if last cli.read<Options> returned options { options } else { never }
}

// Whether this is what was read from the file that was named, for the gamma that was named.
spec fn is_named_curve(curve: Curve) -> Bool {
  any curve_file.read(source, gamma) returned found {
    source == given().curve.path() and identical(gamma, given().gamma) and identical(curve, found)
  }
}

// No other call can change a file. The two writes are claimed below, and the check has its own.
claim never uses files except [
  files.read,
  io.save,
  register_file.write_backup,
  register_file.check_writable,
]

// ---- Claims that protect the panel: what's flashed is what was checked and reported ----

// Apart from a backup, all that's ever saved is the hex of registers that were approved for the
// curve that was named.
claim before io.save(_, contents, _) {
  any verdict.approve(registers, curve) returned _ {
    is_named_curve(curve) and image.holds(contents, registers)
  }
}

// A refusal is about that curve too.
claim before verdict.approve(_, curve) { is_named_curve(curve) }

// The knots that are judged are the search's, for that curve.
claim before verdict.approve(registers, curve) {
  any search.propose(fitted) returned proposed {
    identical(fitted, curve) and identical(proposed, registers)
  }
}

// The report that was sent to be printed is of those same knots and that curve.
claim before verdict.approve(registers, curve) {
  any report.text(shown, against, _) returned text {
    identical(shown, registers) and identical(against, curve) and io.write_stdout(text.bytes) called
  }
}

// ---- Claims that protect measurements: nothing but registers is ever written over ----

// A save only goes to the register file that was named, once that's been told from the curve's.
claim before io.save(path, _, _) {
  path == given().registers.path() and any register_file.origin(source) returned origin {
    source == given().curve.path() and register_file.would_overwrite(origin, path) returned false
  }
}

// However the curve was given, all that a save can destroy is earlier registers.
claim before io.save(path, _, _) {
  any io.stat(seen) returned found {
    seen == path
      and if found is some(existing) and existing.kind is :file and existing.size > 0 {
        any io.read(from, _) returned contents { from == path and image.is_image(contents) }
      }
  }
}

// That's seen again once the search and the report are done, since they can take a long time.
claim before io.save(path, _, _) {
  register_file.is_stream(path)
    or after verdict.approve(_, _) returned _ { register_file.may_replace(path) returned true }
}

// The backup takes time too, so the register file is seen again after it.
claim before io.save(path, _, _) {
  register_file.is_stream(path) or after register_file.write_backup(_, _) returned _ {
    register_file.may_replace(path) returned true
  }
}

// All that a backup can destroy is earlier registers, and never those that it's copying.
claim before register_file.write_backup(path, _) {
  register_file.may_replace(path) returned true
    and io.is_same_file(given().registers.path(), path) returned false
}

// ---- Claims that protect the way back: the old registers, and the earlier backup ----

// With --backup, registers are only written over once the named backup has them, since a save can
// be cut off whatever it's writing.
claim before io.save(path, _, _) {
  path == given().registers.path()
    and if given().backup is some(file) {
      any register_file.registers_in(from) returned found {
        from == path
          and if found is some(held) { register_file.write_backup(file.path(), held) returned _ }
      }
    }
}

// A backup only goes where it was asked for. It's of the register file's own registers, and
// different ones have been approved.
claim before register_file.write_backup(path, held) {
  given().backup is some(file)
    and path == file.path()
    and any register_file.registers_in(from) returned some(found) {
      from == given().registers.path() and found == held
    }
    and any verdict.approve(_, _) returned approved {
      any image.encode(encoded) returned hex { identical(encoded, approved) and hex != held }
    }
}

// The earlier backup isn't given up for a save that's known to be hopeless.
claim before register_file.write_backup(_, _) {
  register_file.check_writable(given().registers.path()) returned _
}

// Returns the file that the curve is in, if that's known, and the curve.
fn read_curve(file: cli.FileOrDash, gamma: Gamma?) -> (io.Stat?, Curve) fails Failure {
  (register_file.origin(file.path()), curve_file.read(file.path(), gamma)) catch e {
    message = match e {
      BadFile(bad) => "line {bad.line_number}: {bad.problem.message}"
      MissingEnd(end) => "the curve has no reading for level {end.level}"
      NoContrast(_) => "white isn't above black"
      Disagreement(found) => "the readings at level {found.level} disagree"
      Fall(fall) => {
        levels = "from level {fall.first} to level {fall.second}"
        (from, to) = (fall.from.without_exponent(), fall.to.without_exponent())
        "the curve falls {levels}: it reads {from} and then {to}"
      }
      HighWhite(found) => "white is too far above level {found.level}"
      DimWhite(_) => "white is below {min_white}: scale the readings so that white is 1023"
      io.Error(error) => "{error}"
    }

    fail Failure { exit: :bad_input, message }
  }
}

// A reader that stops early, as `head` does, doesn't change the verdict.
fn print_report(registers: Registers, curve: Curve) fails Failure {
  has_styles = terminal.palette(:output) != :plain
  io.write_stdout(report.text(registers, curve, has_styles)) catch e {
    if e.reason is not :closed {
      fail Failure { exit: :not_written, message: "can't print the report: {e}" }
    }
  }
}

fn run(options: Options) fails Failure {
  // The message has the fall's own levels and readings.
  claim every curve_file.read(_, _) failed problem {
    if problem is Fall(fall) {
      levels = "from level {fall.first} to level {fall.second}"
      (from, to) = (fall.from.without_exponent(), fall.to.without_exponent())
      fails Failure { exit: :bad_input, message }
        and message == "the curve falls {levels}: it reads {from} and then {to}"
    }
  }

  // What the technician reads is the refusal's own span, levels and error.
  claim every verdict.approve(_, judged) failed refusal {
    span = refusal.span
    name = "span {span.index} (levels {span.first}-{span.last})"
    miss = "is off by {report.error_text(span.error)} at level {span.worst_level}"
    fails Failure { exit: :refused, message }
      and message == "no registers were written: {name} {miss}{report.readings_text(span, judged)}"
  }

  // Whatever goes wrong once the backup has been replaced, the message says that it has.
  claim if fails Failure { message, .. } and register_file.write_backup returned _ {
    options.backup is some(file)
      and message.ends_with("{file.text()} now holds the registers from before this run")
  }

  (curve_origin, curve) = read_curve(options.curve, options.gamma)
  output = RegisterFile { file: options.registers, backup: options.backup, curve_origin }
  output.check()

  registers = search.propose(curve)
  print_report(registers, curve)
  approved = verdict.approve(registers, curve) catch refusal {
    message = "no registers were written: {report.describe(refusal.span, curve)}"
    fail Failure { exit: :refused, message }
  }

  output.replace(image.encode(approved))
}

fn main() -> u8 {
  claim cli.read called
  claim after io.write_stdout(_) returned _ { verdict.approve called }
  claim after verdict.approve(_, _) returned _ {
    io.save called
      or register_file.back_up returned :same_registers
      or register_file.back_up failed _
      or RegisterFile.check_replaceable failed _
  }

  claim if verdict.approve failed _ { result == 1 and io.save never called }
  claim if register_file.back_up failed _ { result == 3 and io.save never called }
  claim if cli.read returned _ { (result == 1) == (verdict.approve failed _) }
  claim if cli.read returned _ {
    (result == 0) == (io.save returned _ or register_file.back_up returned :same_registers)
  }

  // Then nothing is written, and the register file was seen to have the approved registers.
  claim register_file.back_up never returned :same_registers
    or (io.save never called
      and register_file.write_backup never called
      and given().backup is not none
      and any register_file.registers_in(from) returned some(held) {
        from == given().registers.path()
          and any verdict.approve(registers, _) returned _ { image.holds(held, registers) }
      })

  options = cli.read<Options>("gamma-knots") catch e { return cli.report(reworded(e)) }
  run(options) catch failure {
    return io.report(failure.exit.code, "gamma-knots: {system.unquoted_line(failure.message)}")
  }

  0
}
