// The file of measurements: reading it, and telling it from the file that's about to be written.
import io
import system { Stdin }
import ./curve { BadLine, Curve, MissingEnd, Readings }

pub data BadFile { line_number: Int, problem: BadLine }

// Reads standard input if there's no path.
pub fn read(path: Path?) -> Curve {
  var readings = Readings.new(), line_number = 0
  io.reader_or_stdin(path).each_line(line => {
    line_number += 1
    readings.add_line(line)
  }) catch BadLine(problem) {
    fail BadFile { line_number, problem }
  }

  readings.curve()
}

// Returns the file that `read` would read, or none if standard input is a stream. Ask before you
// read, since standard input counts as a stream from then on.
pub fn origin(path: Path?) -> io.Stat? fails io.Error {
  claim if succeeds and path is some(named) { io.stat(named) returned result }
  claim if succeeds and path is none {
    any Stdin.stat_file returned answer {
      if answer is :ok(redirected) { result == redirected }
    }
  }

  if path is some(named) { return io.stat(named) }
  if Stdin.stat_file() is :ok(redirected) { redirected } else { none }
}

// Whether a save to `output` could destroy the curve that came from `source`.
pub fn would_overwrite(source: io.Stat?, output: Path) -> Bool fails io.Error {
  claim if succeeds and not result {
    any io.stat(path) returned found {
      path == output
        and if found is some(existing) and source is some(file) {
          existing.device != file.device or existing.inode != file.inode
        }
    }
  }

  existing = io.stat(output) else return false
  if source is some(file) {
    if file.is_same_file(existing) { return true }
    if file.kind is :file { return false }
  }

  // A pipe doesn't say which file feeds it, so any file that holds a curve might be the one.
  existing.kind is :file and is_curve(output)
}

fn is_curve(path: Path) -> Bool fails io.Error {
  _ = read(path) catch e {
    match e {
      BadFile(_) | MissingEnd(_) => return false
      io.Error(error) => fail error
    }
  }

  true
}
