// The command line.
import server/scenarios { CommandResult, read_file, run_command }
import ../main { failure, with_tool }

fn bad_gamma() -> CommandResult {
  failure(2, "--gamma: has to be a number from 1 to 3 (see --help)")
}

const gamma_pieces = ["0", "1", "2", "3", ".", ",", "-", "+", "e", "x", "_", "nan", "inf", "½"]
type GammaPiece = Int where 0 <= it < gamma_pieces.size

test "--help describes each argument" with scenarios {
  stdout = """
    usage: gamma-knots [options] CURVE REGISTERS
    Fits sixteen half-precision gamma knots to a measured curve, and writes them as hex.
      CURVE          lines of a level (0 to 1023) and its reading in codes; - is standard input
      REGISTERS      where to write the hex, if every level is within one code
      --gamma G      calibrate to this gamma (1 to 3), from readings of the panel's brightness
      --backup FILE  copy the old registers here before they're replaced
      -h, --help

    """

  with_tool(() => {
    expect run_command("--help") == CommandResult { exit_code: 0, stdout }
  })
}

test "a gamma is a number from 1 to 3" with scenarios {
  gamma = each("22", "0.999", "3.001", "-2", "nan", "inf", "2,2", "x")
  with_tool(() => {
    result = run_command("--gamma {gamma} - new.hex", input: "0 0\n512 223\n1023 1023\n")
    expect result == bad_gamma()
    expect read_file("new.hex") is none
  })
}

test "any gamma is either taken, or told the range" (pieces: List<GammaPiece>) with scenarios {
  gamma = pieces.map(piece => gamma_pieces[piece]).join("")
  is_valid = gamma.to_float() is some(number) and 1.0 <= number <= 3.0
  expected = if is_valid { failure(2, "the curve has no reading for level 0") } else { bad_gamma() }
  with_tool(() => { expect run_command("--gamma={gamma} - new.hex") == expected })
}
