// The command line.
import cli
import ./shades { Gamma }

// Fits sixteen half-precision gamma knots to a measured curve, and writes them as hex.
pub data Options {
  // lines of a level (0 to 1023) and its reading in codes; - is standard input
  curve: cli.FileOrDash,
  registers: cli.File,  // where to write the hex, if every level is within one code
  // calibrate to this gamma (1 to 3), from readings of the panel's brightness
  gamma: Gamma?,
  backup: cli.File?,  // copy the old registers here before they're replaced
}

pub Options is cli.Cli {
  curve as "CURVE", registers as "REGISTERS", gamma as "--gamma G", backup as "--backup FILE"
}

data GammaAlone is cli.Cli { gamma: Gamma }

// For a G that isn't a number, the library's advice has examples that are out of range. So this
// swaps it for the error that a G of 0 gets, which has Gamma's own message.
pub fn reworded(error: cli.Error) -> cli.Error {
  if error.name == "--gamma" and error.reason is :bad_float {
    _ = cli.parse<GammaAlone>("gamma-knots", ["--gamma=0"]) catch advice { return advice }
  }

  error
}
