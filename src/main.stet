// gamma-knots [--gamma G] [--backup FILE] CURVE REGISTERS
//
// Reads a measured curve, fits the knots, prints their errors, and writes the register file if
// they're approved. With --gamma, they're fitted to the correction for a panel's brightness.
// With --backup, the registers that they replace are copied first.
must only panic explicitly

import cli
import io
import system
import terminal
import ./backup { CopyLeft, Obstacle, Unreplaceable }
import ./controller { Registers }
import ./curve { Curve, MissingEnd }
import ./curve_file { BadFile }
import ./image
import ./options { Options, reworded }
import ./plausibility { DimWhite, Disagreement, Fall, HighWhite, NoContrast, min_white }
import ./register_file
import ./report
import ./search
import ./shades { Gamma }
import ./verdict

// Apart from a backup, all that's ever saved is the hex of registers that were approved for the
// curve and the gamma that were named.
claim before io.save(_, contents, _) {
  any cli.read<Options>(_, _, _, _, _) returned options {
    any curve_file.read(source, gamma) returned measured {
      source == options.curve.path()
        and identical(gamma, options.gamma)
        and any verdict.approve(registers, checked) returned _ {
          identical(checked, measured) and image.holds(contents, registers)
        }
    }
  }
}

// It only goes to the register file that was named, once that's been told from the curve's file.
claim before io.save(path, _, _) {
  any cli.read<Options>(_, _, _, _, _) returned options {
    path == options.registers.path() and any curve_file.origin(source) returned origin {
      source == options.curve.path() and curve_file.would_overwrite(origin, path) returned false
    }
  }
}

// However the curve was given, all that a save can destroy is earlier registers.
claim before io.save(path, _, _) {
  any io.stat(seen) returned found {
    seen == path
      and if found is some(existing) and existing.kind is :file and existing.size > 0 {
        any io.read(from, _) returned contents { from == path and image.is_image(contents) }
      }
  }
}

// That's seen again once the search and the report are done, since they can take a long time.
claim before io.save(path, _, _) {
  register_file.is_stream(path)
    or after verdict.approve(_, _) returned _ { register_file.may_replace(path) returned true }
}

// With --backup, registers are only written over once the named backup has them, since a save can
// be cut off whatever it's writing.
claim before io.save(path, _, _) {
  any cli.read<Options>(_, _, _, _, _) returned options {
    path == options.registers.path()
      and if options.backup is some(file) {
        any register_file.registers_in(from) returned found {
          from == path and if found is some(held) { backup.write(file.path(), held) returned _ }
        }
      }
  }
}

// The backup takes time too, so the register file is seen again after it.
claim before io.save(path, _, _) {
  register_file.is_stream(path)
    or after backup.write(_, _) returned _ { register_file.may_replace(path) returned true }
}

// A backup only goes where it was asked for. It's of the register file's own registers, and
// different ones have been approved.
claim before backup.write(path, held) {
  any cli.read<Options>(_, _, _, _, _) returned options {
    options.backup is some(file)
      and path == file.path()
      and any register_file.registers_in(from) returned some(found) {
        from == options.registers.path() and found == held
      }
      and any verdict.approve(_, _) returned approved {
        any image.encode(encoded) returned hex { identical(encoded, approved) and hex != held }
      }
  }
}

// All that a backup can destroy is earlier registers, and never those that it's copying.
claim before backup.write(path, _) {
  register_file.may_replace(path) returned true
    and any cli.read<Options>(_, _, _, _, _) returned options {
      io.is_same_file(options.registers.path(), path) returned false
    }
}

// Earlier registers aren't given up for a save that's known to be hopeless.
claim before backup.write(_, _) {
  any cli.read<Options>(_, _, _, _, _) returned options {
    register_file.check_writable(options.registers.path()) returned _
  }
}

// A refusal is about the curve that was named, just as an approval is.
claim before verdict.approve(_, curve) {
  any cli.read<Options>(_, _, _, _, _) returned options {
    any curve_file.read(source, gamma) returned measured {
      source == options.curve.path()
        and identical(gamma, options.gamma)
        and identical(curve, measured)
    }
  }
}

// The knots that are judged are the search's, for that curve.
claim before verdict.approve(registers, curve) {
  any search.propose(fitted) returned proposed {
    identical(fitted, curve) and identical(proposed, registers)
  }
}

// The report that was sent to be printed is of those same knots and that curve.
claim before verdict.approve(registers, curve) {
  any report.text(shown, against, _) returned text {
    identical(shown, registers) and identical(against, curve) and io.write_stdout(text.bytes) called
  }
}

claim never uses files except [files.read, io.save, backup.write, register_file.check_writable]

table Exit    | code: u8 {
  refused     | 1
  bad_input   | 2
  not_written | 3
}

data Failure { exit: Exit, message: Text }

// Returns the file that the curve is in, if that's known, and the curve.
fn read_curve(file: cli.FileOrDash, gamma: Gamma?) -> (io.Stat?, Curve) fails Failure {
  (curve_file.origin(file.path()), curve_file.read(file.path(), gamma)) catch e {
    message = match e {
      BadFile(bad) => "line {bad.line_number}: {bad.problem.message}"
      MissingEnd(end) => "the curve has no reading for level {end.level}"
      NoContrast(_) => "white isn't above black"
      Disagreement(found) => "the readings at level {found.level} disagree"
      Fall(fall) => {
        levels = "from level {fall.first} to level {fall.second}"
        (from, to) = (fall.from.without_exponent(), fall.to.without_exponent())
        "the curve falls {levels}: it reads {from} and then {to}"
      }
      HighWhite(found) => "white is too far above level {found.level}"
      DimWhite(_) => "white is below {min_white}: scale the readings so that white is 1023"
      io.Error(error) => "{error}"
    }

    fail Failure { exit: :bad_input, message }
  }
}

fn check_register_file(origin: io.Stat?, output: cli.File) fails Failure {
  (is_curve, may_replace) = (
    curve_file.would_overwrite(origin, output.path()),
    register_file.may_replace(output.path()),
  ) catch e {
    fail Failure { exit: :not_written, message: "{e}" }
  }

  if is_curve {
    fail Failure { exit: :bad_input, message: "the registers would overwrite the curve" }
  }

  if not may_replace {
    message = "{output.text()} isn't a register file, so it won't be replaced"
    fail Failure { exit: :bad_input, message }
  }
}

// A backup that can't be looked at is only a problem once there's something to copy to it.
fn check_backup(output: cli.File, file: cli.File) fails Failure {
  is_register_file = io.is_same_file(output.path(), file.path()) catch _ { return }
  if is_register_file {
    fail Failure { exit: :bad_input, message: "the backup would be the register file" }
  }
}

// A reader that stops early, as `head` does, doesn't change the verdict.
fn print_report(registers: Registers, curve: Curve) fails Failure {
  has_styles = terminal.palette(:output) != :plain
  io.write_stdout(report.text(registers, curve, has_styles)) catch e {
    if e.reason is not :closed {
      fail Failure { exit: :not_written, message: "can't print the report: {e}" }
    }
  }
}

fn unsaved(cause: io.Error) -> Failure {
  Failure { exit: :not_written, message: "can't write the registers: {cause}" }
}

fn describe_copy(file: cli.File) -> Text {
  "{file.text()} now holds the registers from before this run"
}

fn keep_backup(output: cli.File, hex: [u8], file: cli.File) -> backup.Outcome fails Failure {
  backup.keep(output.path(), hex, file.path()) catch e {
    reason = match e {
      Obstacle(obstacle) => "{file.text()} {obstacle.message}"
      Unreplaceable { cause } => fail unsaved(cause)
      CopyLeft { cause, is_certain: true } => "{cause}; {describe_copy(file)}"
      CopyLeft { cause, is_certain: false } => "{cause}; can't tell whether {describe_copy(file)}"
      io.Error(error) => "{error}"
    }

    fail Failure { exit: :not_written, message: "can't write the backup: {reason}" }
  }
}

fn save_registers(origin: io.Stat?, output: cli.File, hex: [u8]) fails Failure {
  // The file may have been written to since it was first checked, even by the report.
  if not register_file.is_stream(output.path()) { check_register_file(origin, output) }

  io.save(output.path(), hex) catch e { fail unsaved(e) }
}

fn run(options: Options) fails Failure {
  // The message has the fall's own levels and readings.
  claim every curve_file.read(_, _) failed problem {
    if problem is Fall(fall) {
      levels = "from level {fall.first} to level {fall.second}"
      (from, to) = (fall.from.without_exponent(), fall.to.without_exponent())
      fails Failure { exit: :bad_input, message }
        and message == "the curve falls {levels}: it reads {from} and then {to}"
    }
  }

  // What the technician reads is the refusal's own span, levels and error.
  claim every verdict.approve(_, judged) failed refusal {
    span = refusal.span
    name = "span {span.index} (levels {span.first}-{span.last})"
    miss = "is off by {report.error_text(span.error)} at level {span.worst_level}"
    fails Failure { exit: :refused, message }
      and message == "no registers were written: {name} {miss}{report.readings_text(span, judged)}"
  }

  // Whatever goes wrong once the backup has been replaced, the message says that it has.
  claim if fails Failure { message, .. } and backup.write returned _ {
    options.backup is some(file)
      and message.ends_with("{file.text()} now holds the registers from before this run")
  }

  (origin, curve) = read_curve(options.curve, options.gamma)
  check_register_file(origin, options.registers)
  if options.backup is some(file) { check_backup(options.registers, file) }

  registers = search.propose(curve)
  print_report(registers, curve)
  approved = verdict.approve(registers, curve) catch refusal {
    message = "no registers were written: {report.describe(refusal.span, curve)}"
    fail Failure { exit: :refused, message }
  }

  hex = image.encode(approved)
  var ending = ""
  if options.backup is some(file) {
    match keep_backup(options.registers, hex, file) {
      :no_registers => {}
      :same_registers => return  // They have no copy, so a save that's cut off could lose them.
      :copied => ending = "; {describe_copy(file)}"
    }
  }

  save_registers(origin, options.registers, hex) catch failure {
    fail Failure { ..failure, message: failure.message + ending }
  }
}

fn main() -> u8 {
  claim cli.read called
  claim after io.write_stdout(_) returned _ { verdict.approve called }
  claim after verdict.approve(_, _) returned _ {
    io.save called
      or backup.keep returned :same_registers
      or backup.keep failed _
      or check_register_file failed _
  }

  claim if verdict.approve failed _ { result == 1 and io.save never called }
  claim if backup.keep failed _ { result == 3 and io.save never called }
  claim if cli.read returned _ { (result == 1) == (verdict.approve failed _) }
  claim if cli.read returned _ {
    (result == 0) == (io.save returned _ or backup.keep returned :same_registers)
  }

  // Then nothing is written, and the register file was seen to have the approved registers.
  claim backup.keep never returned :same_registers
    or (io.save never called
      and backup.write never called
      and any cli.read<Options>(_, _, _, _, _) returned given {
        given.backup is not none and any register_file.registers_in(from) returned some(held) {
          from == given.registers.path()
            and any verdict.approve(registers, _) returned _ { image.holds(held, registers) }
        }
      })

  options = cli.read<Options>("gamma-knots") catch e { return cli.report(reworded(e)) }
  run(options) catch failure {
    return io.report(failure.exit.code, "gamma-knots: {system.unquoted_line(failure.message)}")
  }

  0
}
