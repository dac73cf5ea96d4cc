// When --backup makes a copy, and when it can't.
import file_details
import server/scenarios { read_file, run_command, write_file }
import ../main { expect_written, failure, sum_of, with_tool, without_report }
import ./fixtures {
  earlier_backup, five_readings, old_registers, squared, squared_sum, stairs, steep, tight_stairs,
}

test "the backup has the last registers that were replaced by different ones" with scenarios {
  set_time_limit(300s)  // It has four whole searches.

  with_tool(() => {
    write_file("panel.txt", squared)
    write_file("steep.txt", steep)

    expect_written("--gamma 2.2 --backup last.hex panel.txt old.hex", squared_sum)
    first = read_file("old.hex")
    expect first != old_registers and read_file("last.hex") == old_registers

    expect_written("--gamma 2.2 --backup last.hex panel.txt old.hex", squared_sum)
    expect read_file("old.hex") == first and read_file("last.hex") == old_registers

    refused = run_command("--backup last.hex steep.txt old.hex")
    expect refused.exit_code == 1 and refused.stderr.contains("no registers were written")
    expect sum_of(refused.stdout)
      == "25f1aaf2d29f44f6c984a0d047a2e2cb784f6d5fb77e0cb78256bb7e9c8c65cf"
    expect read_file("old.hex") == first and read_file("last.hex") == old_registers

    expect_written(
      "--gamma 2.4 --backup last.hex panel.txt old.hex",
      "b1cb610ae5f1ff4c679ef809aea70ff6e0d8342feec6ee7351f54669015983b1",
    )

    expect read_file("old.hex") != first and read_file("last.hex") == first
  })
}

test "a backup changes neither the report nor the new registers" with scenarios {
  with_tool(() => {
    expect run_command("--backup last.hex tight old.hex") == run_command("tight new.hex")
    expect read_file("old.hex") == read_file("new.hex") and read_file("last.hex") == old_registers
  })
}

test "a new register file needs no backup" with scenarios {
  set_time_limit(120s)

  with_tool(() => {
    expect_written(
      "--backup missing/last.hex - new.hex",
      "687776364577596f84e635175d606d694b8ee8762e7f2c027dba0f53d3abcde2",
      input: "0 0\n1023 1023\n",
    )

    expect read_file("new.hex") is not none and read_file("missing/last.hex") is none
  })
}

test "an empty register file, a device or bad input leaves the backup alone" with scenarios {
  (operands, exit_code) =
    each(("tight empty", 0), ("tight /dev/null", 0), ("tight good", 2), ("empty old.hex", 2))

  with_tool(() => {
    write_file("empty", "")
    write_file("earlier.hex", earlier_backup)
    file = each("unmade.hex", "earlier.hex")
    before = read_file("./{file}")
    expect run_command("--backup {file} {operands}").exit_code == exit_code
    expect read_file("./{file}") == before
  })
}

test "with a backup, the same registers needn't be writable" with scenarios {
  with_tool(() => {
    first = run_command("--backup last.hex tight old.hex")
    written = read_file("old.hex")
    file_details.chmod("old.hex", 0o444)
    file_details.chmod("last.hex", 0o444)

    expect first.exit_code == 0 and run_command("--backup last.hex tight old.hex") == first
    expect read_file("old.hex") == written and read_file("last.hex") == old_registers
    expect run_command("tight old.hex").exit_code == 3  // Without one, they're still saved.
  })
}

test "a backup that can't be written exits with 3, after the report" with scenarios {
  set_time_limit(120s)

  with_tool(() => {
    write_file("panel.txt", squared)
    result = run_command("--gamma 2.2 --backup missing/last.hex panel.txt old.hex")
    expect sum_of(result.stdout) == squared_sum
    expect without_report(result)
      == failure(3, "can't write the backup: \"missing/last.hex\": no such file or folder")
    expect read_file("old.hex") == old_registers
  })
}

test "a backup that would destroy measurements, or wouldn't be kept, exits with 3" with scenarios {
  (file, reason) = each(
    ("tight", "isn't a register file, so it won't be replaced"),
    ("good", "isn't a register file, so it won't be replaced"),
    ("/dev/null", "isn't a regular file"),
  )

  with_tool(() => {
    result = run_command("--backup {file} {each("tight", "-")} old.hex", input: tight_stairs())
    expect result.stdout.contains("\nEvery level is within one code.")
    expect without_report(result) == failure(3, "can't write the backup: {file} {reason}")
    expect read_file("old.hex") == old_registers
    expect read_file("tight") == tight_stairs() and read_file("good") == stairs()
  })
}

test "a calibration's readings are kept, even if they're named as the backup" with scenarios {
  set_time_limit(120s)

  with_tool(() => {
    write_file("c.txt", five_readings)
    expect run_command("--gamma 2.2 --backup c.txt c.txt ./c.txt")
      == failure(2, "the registers would overwrite the curve")

    result = run_command("--gamma 2.2 --backup c.txt c.txt old.hex")
    expect without_report(result)
      == failure(3, "can't write the backup: c.txt isn't a register file, so it won't be replaced")
    expect sum_of(result.stdout)
      == "765d1ae05314cc5d6e751d48a02bf7ad7265bb564959dc3befa83d6c2375ad4d"
    expect read_file("c.txt") == five_readings and read_file("old.hex") == old_registers
  })
}

test "a backup that would be the register file is bad input" with scenarios {
  arguments = each(
    "--gamma 2.2 --backup ./old.hex panel.txt old.hex",
    "--backup old.hex bad old.hex",
    "--backup empty tight empty",
    "--backup /dev/null tight /dev/null",
  )

  with_tool(() => {
    write_file("panel.txt", squared)
    write_file("empty", "")
    expect run_command(arguments) == failure(2, "the backup would be the register file")
    expect read_file("old.hex") == old_registers and read_file("empty") == ""
  })
}

test "a backup that's the register file is reported last, and only if that exists" with scenarios {
  with_tool(() => {
    expect run_command("--backup old.hex - old.hex", input: "0 0\n")
      == failure(2, "the curve has no reading for level 1023")
    expect run_command("--backup good good good")
      == failure(2, "the registers would overwrite the curve")
    expect run_command("--backup good tight good")
      == failure(2, "good isn't a register file, so it won't be replaced")
    expect run_command("--backup new.hex tight new.hex").exit_code == 0
  })
}
