// Saving the registers, which never costs measurements or leaves half a file.
import sim
import server/scenarios { check_all_or_nothing, power_loss, read_file, run_command, write_file }
import ../main { failure, with_tool, without_report }
import ./fixtures { brightness, stairs, stray_gamma, tight_stairs }

test "the measurements are never overwritten" with scenarios {
  with_tool(() => {
    expect run_command("good ./good") == failure(2, "the registers would overwrite the curve")

    refused = failure(2, "good isn't a register file, so it won't be replaced")
    expect run_command("- good", input: stairs()) == refused
    expect run_command("- good", input: stairs() + "1 520\n") == refused
    expect read_file("good") == stairs()
  })
}

test "measurements aren't overwritten if they're changed on their way to standard input"
    with scenarios {
  (contents, input) = each(
    ("level,code\n" + stairs(), stairs()),  // The header was stripped.
    ("1 520\n", stairs() + "1 520\n"),      // One level was measured again, in a file of its own.
  )

  with_tool(() => {
    write_file("source", contents)
    expect run_command("- source", input).exit_code == 2
    expect read_file("source") == contents
  })
}

test "another panel's measurements aren't replaced" with scenarios {
  with_tool(() => {
    write_file("a.txt", "0 0\n1023 1023\n")
    write_file("b.txt", stray_gamma)
    expect run_command("a.txt b.txt")
      == failure(2, "b.txt isn't a register file, so it won't be replaced")
    expect read_file("b.txt") == stray_gamma
  })
}

test "a calibration only replaces registers" with scenarios {
  other = "0 0.1\n512 26.3\n1023 118.9\n"
  with_tool(() => {
    write_file("panel.txt", brightness)
    write_file("other.txt", other)
    expect run_command("--gamma 2.2 panel.txt other.txt")
      == failure(2, "other.txt isn't a register file, so it won't be replaced")
    expect run_command("--gamma 2.2 other.txt other.txt")
      == failure(2, "the registers would overwrite the curve")
    expect read_file("other.txt") == other
  })
}

test "registers that can't be written exit with 3" with scenarios {
  with_tool(() => {
    expect without_report(run_command("good nowhere/new.hex"))
      == failure(3, "can't write the registers: \"nowhere/new.hex\": no such file or folder")
  })
}

test "whatever fails, the register file is the old one or the new one" with scenarios {
  set_time_limit(120s)  // Each fault runs a whole search.

  // One simulation's budget doesn't reach every fault. The first two of these share them out, and
  // the third can follow a failing disk with a power cut.
  left_out: sim.FaultKind = each(:error, :power_loss, :torn_power_loss)
  with_tool(() => check_all_or_nothing("tight old.hex", except: [left_out]))
}

test "a disk that fails never gets the measurements overwritten" with scenarios {
  command = each("tight ./tight", "- tight")
  with_tool(() => {
    result = simulate(only: [:error], () => run_command(command, input: tight_stairs()))
    expect result.exit_code is 2 | 3
    expect read_file("tight") == tight_stairs()
  })
}
