// The command line.
import cli
import ./shades { Gamma }

// Fits sixteen half-precision gamma knots to a measured curve, and writes them as hex.
pub data Options {
  // lines of a level (0 to 1023) and its reading in codes; - is standard input
  curve: cli.FileOrDash,
  registers: cli.File,  // where to write the hex, if every level is within one code
  // calibrate to this gamma (1 to 3), from readings of the panel's brightness
  gamma: Gamma?,
  backup: cli.File?,  // copy the old registers here before they're replaced
}

pub Options is cli.Cli {
  curve as "CURVE", registers as "REGISTERS", gamma as "--gamma G", backup as "--backup FILE"
}

// Gives one message for a G that's out of range and for one that isn't a number. The library's
// advice for the second has examples that are out of range.
pub fn reworded(error: cli.Error) -> cli.Error {
  is_bad_gamma = error.name == "--gamma" and error.reason is :bad_float | :invalid
  if not is_bad_gamma { return error }
  cli.invalid("gamma-knots", "--gamma: has to be a number from 1 to 3")
}
