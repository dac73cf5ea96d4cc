// These tests run the real main on a simulated machine.
import codec
import file_details
import sha256
import sim
import server/scenarios {
  CommandResult, check_all_or_nothing, main_host, power_loss, read_file, run_command,
  set_disk_fault, start_command, write_file,
}
import ./end_to_end/fixtures {
  bad_white, brightness, contradictory, earlier_backup, five_readings, mistyped, old_registers,
  panel, squared, squared_sum, stairs, steep, stray_gamma, tight_stairs, zigzag,
}

// Runs the scene on a machine that has the tool and these files.
fn with_tool(scene: fn()) {
  scenarios.run(
    main,
    autostart: false,
    files: [
      ("good", stairs()),
      ("tight", tight_stairs()),
      ("bad", contradictory()),
      ("old.hex", old_registers),
    ],
    scene,
  )
}

fn failure(exit_code: u8, message: Str) -> CommandResult {
  CommandResult { exit_code, stderr: "gamma-knots: {message}\n" }
}

fn without_report(result: CommandResult) -> CommandResult { CommandResult { ..result, stdout: "" } }

// The sum stands for a whole report or register file.
fn sum_of(text: Str) -> Text { codec.hex(sha256.sha256(text)) }

// Runs a command that has to succeed, and returns its report.
fn report_of(command: Str, input: Str = "") -> Text {
  result = run_command(command, input)
  expect result.exit_code == 0 and result.stderr == ""
  result.stdout
}

fn expect_written(command: Str, report_sum: Str, input: Str = "") {
  expect sum_of(report_of(command, input)) == report_sum
}

// Runs a command that has to be refused for this miss, and returns its report.
fn refusal_of(command: Str, miss: Str, input: Str = "") -> Text {
  result = run_command(command, input)
  expect without_report(result) == failure(1, "no registers were written: {miss}")
  result.stdout
}

// Whatever the register file is, it's the curve that's reported, and no file is made or changed.
fn expect_bad_curve(curve: Str, message: Str, options: Str = "") {
  (source, output) = (each("c.txt", "-"), each("out.hex", "old.hex", "good", "c.txt"))
  with_tool(() => {
    write_file("c.txt", curve)
    before = read_file("./{output}")
    expect run_command("{options}{source} {output}", input: curve) == failure(2, message)
    expect read_file("./{output}") == before
  })
}

test "a curve that fits is written, from a file or from standard input" with scenarios {
  with_tool(() => {
    expect report_of("good new.hex").contains("\nEvery level is within one code.")
    hex = read_file("new.hex") else ""
    expect hex.lines().size == 16
    expect hex.starts_with("0000 6000\n5400 607E\n5800 607E\n") and hex.ends_with("63FE 63F0\n")

    expect run_command("good old.hex").exit_code == 0
    expect read_file("old.hex") == hex

    write_file("earlier.hex", each("", hex.replace("6000", "5FFF")))
    expect run_command("{each("good", "-")} earlier.hex", input: stairs()).exit_code == 0
    expect read_file("earlier.hex") == hex
  })
}

test "the example in README.md gives what it shows" with scenarios {
  with_tool(() => {
    write_file("panel.txt", panel)
    report = report_of("panel.txt panel.hex")
    expect (read_file("panel.hex") else "").lines()[1] == "54C0 40C0"
    expect report.ends_with("""
      Every level is within one code. The worst spans are:
        span 1 (levels 76-157) is off by 0.993 at level 76
        span 5 (levels 382-453) is off by 0.938 at level 382
        span 0 (levels 0-75) is off by 0.936 at level 75

      """)
  })
}

test "a refusal names the span, and writes nothing" with scenarios {
  with_tool(() => {
    miss = "span 1 (levels 65-126) is off by 6.000 at level 100"
    expect refusal_of("bad old.hex", miss).ends_with("Measure these spans again:\n  {miss}\n")
    expect read_file("old.hex") == old_registers
    expect run_command("bad new.hex").exit_code == 1 and read_file("new.hex") is none
  })
}

test "if only white misses, only the last two levels have to be measured again" with scenarios {
  set_time_limit(120s)

  with_tool(() => {
    miss = "span 14 (levels 1022-1023) is off by 1.200 at level 1023"
    report = refusal_of("- new.hex", miss, input: bad_white)
    expect read_file("new.hex") is none
    expect sum_of(report) == "05f191069d6d15c906eaadd8f0aa8f6a83e43b04715f6f187ce6e908b119b4c4"
  })
}

test "bad input exits with 2" with scenarios {
  with_tool(() => {
    expect run_command("x old.hex") == failure(2, "\"x\": no such file or folder")
    expect run_command("- old.hex", input: "0 0\n\n1024 5\n")
      == failure(2, "line 3: the level has to be a whole number from 0 to 1023")
    expect run_command("- old.hex", input: "0 0\n")
      == failure(2, "the curve has no reading for level 1023")
    expect run_command("good").exit_code == 2
    expect read_file("old.hex") == old_registers
  })
}

test "the measurements are never overwritten" with scenarios {
  with_tool(() => {
    expect run_command("good ./good") == failure(2, "the registers would overwrite the curve")

    refused = failure(2, "good isn't a register file, so it won't be replaced")
    expect run_command("- good", input: stairs()) == refused
    expect run_command("- good", input: stairs() + "1 520\n") == refused
    expect read_file("good") == stairs()
  })
}

test "nor are they when they only become a curve on their way to standard input" with scenarios {
  (contents, input) = each(
    ("level,code\n" + stairs(), stairs()),  // The header was stripped.
    ("1 520\n", stairs() + "1 520\n"),      // One level was measured again, in a file of its own.
  )

  with_tool(() => {
    write_file("source", contents)
    expect run_command("- source", input).exit_code == 2
    expect read_file("source") == contents
  })
}

test "another panel's measurements aren't replaced" with scenarios {
  with_tool(() => {
    write_file("a.txt", "0 0\n1023 1023\n")
    write_file("b.txt", stray_gamma)
    expect run_command("a.txt b.txt")
      == failure(2, "b.txt isn't a register file, so it won't be replaced")
    expect read_file("b.txt") == stray_gamma
  })
}

test "a curve that falls is bad input" with scenarios {
  (curve, levels, readings) = each(
    (stray_gamma, "192 to level 256", "68.45 and then 36.81"),
    ("0 0\n256 256\n512 512\n768 768\n1023 10", "768 to level 1023", "768 and then 10"),
    (
      "700 590\n1023 1023\n500 600.125\n600 595\n0 0\n400 600.125\n650 590.5\n650 590\n500 599.5\n",
      "500 to level 650",
      "600.125 and then 590",
    ),
  )

  expect_bad_curve(curve, "the curve falls from level {levels}: it reads {readings}")
}

test "a dim white is bad input" with scenarios {
  curve = each(
    "0 0.1\n256 5.8\n512 26.3\n768 64.1\n1023 120.4\n",
    "0 0\n1023 1\n",
    "0 0\n1023 512.5\n1023 511.875\n",
  )

  expect_bad_curve(curve, "white is below 512: scale the readings so that white is 1023")
}

test "a bad line is reported first, then a missing end, then a fall, and then a dim white"
    with scenarios {
  (curve, message) = each(
    ("0 500\n1023 5\n1024 5\n", "line 3: the level has to be a whole number from 0 to 1023"),
    ("0 500\n1022 5\n", "the curve has no reading for level 1023"),
    ("1 500\n1023 5\n", "the curve has no reading for level 0"),
    ("0 500\n1023 5\n", "the curve falls from level 0 to level 1023: it reads 500 and then 5"),
  )

  expect_bad_curve(curve, message)
}

test "registers that can't be written exit with 3" with scenarios {
  with_tool(() => {
    expect without_report(run_command("good nowhere/new.hex"))
      == failure(3, "can't write the registers: \"nowhere/new.hex\": no such file or folder")
  })
}

test "whatever fails, the register file is the old one or the new one" with scenarios {
  set_time_limit(120s)  // Each fault runs a whole search.

  // One simulation's budget doesn't reach every fault. The first two of these share them out, and
  // the third can follow a failing disk with a power cut.
  left_out: sim.FaultKind = each(:error, :power_loss, :torn_power_loss)
  with_tool(() => check_all_or_nothing("tight old.hex", except: [left_out]))
}

test "a disk that fails never gets the measurements overwritten" with scenarios {
  command = each("tight ./tight", "- tight")
  with_tool(() => {
    result = simulate(only: [:error], () => run_command(command, input: tight_stairs()))
    expect result.exit_code is 2 | 3
    expect read_file("tight") == tight_stairs()
  })
}

test "a reader that goes away doesn't change the verdict" with scenarios {
  (curve, exit_code) = each(("good", 0), ("bad", 1))
  with_tool(() => {
    process = start_command("{curve} new.hex")
    process.close_output()
    expect process.wait_for_exit(1m) == exit_code
    expect (read_file("new.hex") is not none) == (exit_code == 0)
  })
}

test "the calibration in README.md gives what it shows" with scenarios {
  set_time_limit(120s)

  with_tool(() => {
    write_file("panel.txt", brightness)
    report = report_of("--gamma 2.2 panel.txt panel.hex")
    expect report.ends_with("""
      Every level is within one code. The worst spans are:
        span 10 (levels 740-799) is off by 0.319 at level 751; readings 704-768
        span 9 (levels 676-739) is off by 0.314 at level 722; readings 640-704
        span 14 (levels 969-1023) is off by 0.297 at level 1002; readings 896-1023

      """)

    expect sum_of(report) == "029db1a5acbd1b6271bbae9f93e6767384b27e06061e39906faea33130b7aece"
    expect (read_file("panel.hex") else "").ends_with("63FE 63FE\n")
  })
}

test "straight registers are made as README.md says" with scenarios {
  set_time_limit(120s)

  with_tool(() => {
    report = report_of("- straight.hex", input: "0 0\n1023 1023\n")
    expect report.ends_with("Every level matches the curve exactly.\n")
  })
}

test "a panel with a crushed black, a dip and a clipped white is calibrated" with scenarios {
  set_time_limit(120s)

  input = "0,2\n32,1.5\n64,2\n300,182\n320,162\n700,972\n700,992\n960,2002\n1023,2002\n"
  with_tool(() => {
    expect_written(
      "--gamma 2 - old.hex",
      "b7d8949385c0cd117f108a37ccf5cabbd9d6d12becd896949cc44b5999db9d7d",
      input,
    )

    expect (read_file("old.hex") else "").ends_with("63FE 6380\n")
  })
}

test "neither white nor the correction has to reach 512" with scenarios {
  set_time_limit(120s)

  with_tool(() => {
    expect run_command("--gamma 1 - new.hex", input: "0 0\n500 0.5\n1023 0.5\n").exit_code == 0
    expect (read_file("new.hex") else "").ends_with("63FE 5FD0\n")
  })
}

test "a refused calibration names the readings to take again, and writes nothing" with scenarios {
  set_time_limit(120s)

  with_tool(() => {
    write_file("c.txt", zigzag)
    miss = "span 14 (levels 972-1023) is off by 5.641 at level 997; readings 936-1023"
    expect sum_of(refusal_of("--gamma 2.4 c.txt old.hex", miss))
      == "cb4e9b7fb1723db97a6a69f1d81debae4cf3dd69cfb7dd5f1530bc36f54a659e"
    expect read_file("old.hex") == old_registers
  })
}

test "a calibration only replaces registers" with scenarios {
  other = "0 0.1\n512 26.3\n1023 118.9\n"
  with_tool(() => {
    write_file("panel.txt", brightness)
    write_file("other.txt", other)
    expect run_command("--gamma 2.2 panel.txt other.txt")
      == failure(2, "other.txt isn't a register file, so it won't be replaced")
    expect run_command("--gamma 2.2 other.txt other.txt")
      == failure(2, "the registers would overwrite the curve")
    expect read_file("other.txt") == other
  })
}

test "only the first thing that's wrong with the brightness is reported" with scenarios {
  (curve, message) = each(
    ("0 5\n0 9\n7 100001\n", "line 3: the reading has to be a number from -1 to 100000"),
    ("0 5\n0 9\n7 1\n", "the curve has no reading for level 1023"),
    ("0 0.5\n512 30\n512 20\n1023 0.75\n1023 0.25\n", "white isn't above black"),
    (
      "0 0.5\n768 64\n768 66\n256 30\n512 22\n512 23.125\n1023 100.5\n",
      "the readings at level 512 disagree",
    ),
    (
      "0 20\n128 22.5\n192 22\n256 21.375\n1023 120\n",
      "the curve falls from level 128 to level 256: it reads 22.5 and then 21.375",
    ),
  )

  expect_bad_curve(curve, message, options: "--gamma {each("2.2", "3")} ")
}

test "a white that's too far above the highest other level is bad input, after a fall"
    with scenarios {
  (gamma, curve, message) = each(
    ("2.2", mistyped, "white is too far above level 960"),
    ("2.4", "768 30.2\n0 0.1\n512 9\n1023 120.1\n768 29.998", "white is too far above level 768"),
    (
      "2.2",
      "0 0.1\n512 29.2\n768 7.05\n1023 1204",
      "the curve falls from level 512 to level 768: it reads 29.2 and then 7.05",
    ),
  )

  expect_bad_curve(curve, message, options: "--gamma {gamma} ")
}

test "it's let through at exactly a quarter, or if that level is below 768" with scenarios {
  set_time_limit(120s)

  (gamma, curve, report_sum, registers_sum) = each(
    (
      "2.4",
      "768 30.2\n0 0.1\n512 9\n1023 120.1\n768 30\n",
      "9883a978ac3459001e4f50998b1d1185c8edbc2c359455e41e7a49e4bf07c3b6",
      "ca3a4e1ef72aa1ef2af4ed74b2b82a796b8b5565f0613ea4f0291316d12724be",
    ),
    (
      "2.2",
      "0 0.1\n767 20\n1023 120.1\n",
      "3d0a56bbd241fd8843c58cfce4d1d25331f11e1b5456590259f54edf781fe443",
      "2ef2c26200924bf4c635130bae219d758e8e6f06bb3c7a95e2bdcf0e942364f0",
    ),
  )

  with_tool(() => {
    expect_written("--gamma {gamma} - new.hex", report_sum, input: curve)
    expect sum_of(read_file("new.hex") else "") == registers_sum
  })
}

test "a gamma is a number from 1 to 3" with scenarios {
  gamma = each("22", "0.999", "3.001", "-2", "nan", "inf", "2,2", "x")
  with_tool(() => {
    result = run_command("--gamma {gamma} - new.hex", input: "0 0\n512 223\n1023 1023\n")
    expect result == bad_gamma()
    expect read_file("new.hex") is none
  })
}

fn bad_gamma() -> CommandResult {
  failure(2, "--gamma: has to be a number from 1 to 3 (see --help)")
}

const gamma_pieces = ["0", "1", "2", "3", ".", ",", "-", "+", "e", "x", "_", "nan", "inf", "½"]
type GammaPiece = Int where 0 <= it < gamma_pieces.size

test "any gamma is either taken, or told the range" (pieces: List<GammaPiece>) with scenarios {
  gamma = pieces.map(piece => gamma_pieces[piece]).join("")
  is_valid = gamma.to_float() is some(number) and 1.0 <= number <= 3.0
  expected = if is_valid { failure(2, "the curve has no reading for level 0") } else { bad_gamma() }
  with_tool(() => { expect run_command("--gamma={gamma} - new.hex") == expected })
}

test "the backup has the last registers that were replaced by different ones" with scenarios {
  set_time_limit(300s)  // It has four whole searches.

  with_tool(() => {
    write_file("panel.txt", squared)
    write_file("steep.txt", steep)

    expect_written("--gamma 2.2 --backup last.hex panel.txt old.hex", squared_sum)
    first = read_file("old.hex")
    expect first != old_registers and read_file("last.hex") == old_registers

    expect_written("--gamma 2.2 --backup last.hex panel.txt old.hex", squared_sum)
    expect read_file("old.hex") == first and read_file("last.hex") == old_registers

    refused = run_command("--backup last.hex steep.txt old.hex")
    expect refused.exit_code == 1 and refused.stderr.contains("no registers were written")
    expect sum_of(refused.stdout)
      == "25f1aaf2d29f44f6c984a0d047a2e2cb784f6d5fb77e0cb78256bb7e9c8c65cf"
    expect read_file("old.hex") == first and read_file("last.hex") == old_registers

    expect_written(
      "--gamma 2.4 --backup last.hex panel.txt old.hex",
      "b1cb610ae5f1ff4c679ef809aea70ff6e0d8342feec6ee7351f54669015983b1",
    )

    expect read_file("old.hex") != first and read_file("last.hex") == first
  })
}

test "a backup changes neither the report nor the new registers" with scenarios {
  with_tool(() => {
    expect run_command("--backup last.hex tight old.hex") == run_command("tight new.hex")
    expect read_file("old.hex") == read_file("new.hex") and read_file("last.hex") == old_registers
  })
}

test "a new register file needs no backup" with scenarios {
  set_time_limit(120s)

  with_tool(() => {
    expect_written(
      "--backup missing/last.hex - new.hex",
      "687776364577596f84e635175d606d694b8ee8762e7f2c027dba0f53d3abcde2",
      input: "0 0\n1023 1023\n",
    )

    expect read_file("new.hex") is not none and read_file("missing/last.hex") is none
  })
}

test "nor does an empty one, a device or bad input" with scenarios {
  (operands, exit_code) =
    each(("tight empty", 0), ("tight /dev/null", 0), ("tight good", 2), ("empty old.hex", 2))

  with_tool(() => {
    write_file("empty", "")
    write_file("earlier.hex", earlier_backup)
    file = each("unmade.hex", "earlier.hex")
    before = read_file("./{file}")
    expect run_command("--backup {file} {operands}").exit_code == exit_code
    expect read_file("./{file}") == before
  })
}

test "a backup that can't be written exits with 3, after the report" with scenarios {
  set_time_limit(120s)

  with_tool(() => {
    write_file("panel.txt", squared)
    result = run_command("--gamma 2.2 --backup missing/last.hex panel.txt old.hex")
    expect sum_of(result.stdout) == squared_sum
    expect without_report(result)
      == failure(3, "can't write the backup: \"missing/last.hex\": no such file or folder")
    expect read_file("old.hex") == old_registers
  })
}

test "so does one that would destroy measurements, or wouldn't be kept" with scenarios {
  (file, reason) = each(
    ("tight", "isn't a register file, so it won't be replaced"),
    ("good", "isn't a register file, so it won't be replaced"),
    ("/dev/null", "isn't a regular file"),
  )

  with_tool(() => {
    result = run_command("--backup {file} {each("tight", "-")} old.hex", input: tight_stairs())
    expect result.stdout.contains("\nEvery level is within one code.")
    expect without_report(result) == failure(3, "can't write the backup: {file} {reason}")
    expect read_file("old.hex") == old_registers
    expect read_file("tight") == tight_stairs() and read_file("good") == stairs()
  })
}

test "a backup that would be the register file is bad input" with scenarios {
  arguments = each(
    "--gamma 2.2 --backup ./old.hex panel.txt old.hex",
    "--backup old.hex bad old.hex",
    "--backup empty tight empty",
    "--backup /dev/null tight /dev/null",
  )

  with_tool(() => {
    write_file("panel.txt", squared)
    write_file("empty", "")
    expect run_command(arguments) == failure(2, "the backup would be the register file")
    expect read_file("old.hex") == old_registers and read_file("empty") == ""
  })
}

test "that's reported last, and only if the register file exists" with scenarios {
  with_tool(() => {
    expect run_command("--backup old.hex - old.hex", input: "0 0\n")
      == failure(2, "the curve has no reading for level 1023")
    expect run_command("--backup good good good")
      == failure(2, "the registers would overwrite the curve")
    expect run_command("--backup good tight good")
      == failure(2, "good isn't a register file, so it won't be replaced")
    expect run_command("--backup new.hex tight new.hex").exit_code == 0
  })
}

const copy_note = "last.hex now holds the registers from before this run\n"

test "a read-only register file doesn't cost the backup" with scenarios {
  earlier: Text? = each(none, earlier_backup)
  with_tool(() => {
    if earlier is some(contents) { write_file("last.hex", contents) }
    file_details.chmod("old.hex", 0o444)

    result = run_command("--backup last.hex tight old.hex")
    expect read_file("old.hex") == old_registers and read_file("last.hex") == earlier
    expect result.stdout.contains("\nEvery level is within one code.")
    expect without_report(result)
      == failure(3, "can't write the registers: \"old.hex\": access is denied")
  })
}

test "with a backup, the same registers needn't be writable" with scenarios {
  with_tool(() => {
    first = run_command("--backup last.hex tight old.hex")
    written = read_file("old.hex")
    file_details.chmod("old.hex", 0o444)
    file_details.chmod("last.hex", 0o444)

    expect first.exit_code == 0 and run_command("--backup last.hex tight old.hex") == first
    expect read_file("old.hex") == written and read_file("last.hex") == old_registers
    expect run_command("tight old.hex").exit_code == 3  // Without one, they're still saved.
  })
}

test "a save that fails after the backup says what the backup holds" with scenarios {
  with_tool(() => {
    set_disk_fault(:error_after(2))  // The backup syncs its file and then its folder.
    result = run_command("--backup last.hex tight old.hex")
    set_disk_fault(:ok)

    expect read_file("old.hex") == old_registers and read_file("last.hex") == old_registers
    expect result.exit_code == 3
    expect result.stderr.starts_with("gamma-knots: can't write the registers: ")
    expect result.stderr.ends_with("; {copy_note}")
  })
}

test "no permissions can cost the backup, unless the registers are replaced" with scenarios {
  set_time_limit(120s)

  (file_mode, folder_mode) = (each(0o644, 0o600, 0o444, 0o400, 0o466), each(0o755, 0o555))
  with_tool(() => {
    write_file("last.hex", earlier_backup)
    write_file("panel/old.hex", old_registers)
    file_details.make_symlink("panel/old.hex", "link")
    file_details.chmod("panel/old.hex", file_mode)
    file_details.chmod("panel", folder_mode)

    name = each("panel/old.hex", "link")
    result = run_command("--backup last.hex tight {name}")
    if (file_mode & folder_mode & 0o200) != 0 {
      expect result.exit_code == 0 and read_file("last.hex") == old_registers
    } else {
      expect result.exit_code == 3 and read_file("last.hex") == earlier_backup
      expect read_file("panel/old.hex") == old_registers
      expect result.stderr.ends_with("can't write the registers: \"{name}\": access is denied\n")
    }
  })
}

test "whichever call fails, the message ends with the copy just when it's there" with scenarios {
  set_time_limit(300s)

  calls_before = each(0..=90)
  with_tool(() => {
    write_file("last.hex", earlier_backup)
    main_host().edit_disk(disk => { disk.failing_calls = [calls_before] })
    result = run_command("--backup last.hex tight old.hex")
    unmet = main_host().edit_disk(disk => replace(edit disk.failing_calls, []))
    if calls_before == 90 { expect not unmet.is_empty() }  // So no call was left out.

    has_copy = read_file("last.hex") == old_registers
    expect has_copy
      or (read_file("last.hex") == earlier_backup and read_file("old.hex") == old_registers)
    expect result.stderr.ends_with("; {copy_note}") == (has_copy and result.exit_code != 0)
  })
}

test "whatever fails, the old registers are whole in one of the two files" with scenarios {
  set_time_limit(300s)  // Each fault runs a whole search.

  // These share the faults out, as they do without a backup.
  left_out: sim.FaultKind = each(:error, :power_loss, :torn_power_loss)
  with_tool(() => {
    write_file("last.hex", earlier_backup)
    result = simulate(except: [left_out], () => run_command("--backup last.hex tight old.hex"))
    power_loss()

    (now, last) = (read_file("old.hex") else "", read_file("last.hex"))
    if now == old_registers {
      expect result.exit_code != 0 and (last == earlier_backup or last == old_registers)
    } else {
      expect image.is_image(now) and last == old_registers
    }
  })
}

// Pauses a run before one of its file operations, and does something else meanwhile.
fn interrupt_backup(meanwhile: concurrent fn()) -> CommandResult {
  operation = each(1..=60)
  (result, interruption) = sim.pause_at_file_operation(
    operation,
    1m,
    () => run_command("--backup last.hex tight old.hex"),
    _ => meanwhile(),
  )

  if operation == 60 { expect interruption is none }  // So no operation was left out.
  result
}

test "running a command twice at once doesn't cost the backup" with scenarios {
  set_time_limit(300s)

  with_tool(() => {
    first = interrupt_backup(() => {
      expect run_command("--backup last.hex tight old.hex").exit_code == 0
    })

    expect first.exit_code == 0 and read_file("last.hex") == old_registers
    expect (read_file("old.hex") else "").ends_with("63FE 62C0\n")
  })
}

test "measurements that are put in the register file during the backup are kept" with scenarios {
  set_time_limit(300s)

  with_tool(() => {
    result = interrupt_backup(() => {
      if read_file("last.hex") is none {
        write_file("old.hex", stairs())
        write_file("was-changed", "")
      }
    })

    if read_file("was-changed") is none {
      expect result.exit_code == 0 and read_file("last.hex") == old_registers
    } else {
      expect result.exit_code == 2 and read_file("old.hex") == stairs()
      expect (read_file("last.hex") else old_registers) == old_registers
      expect result.stderr.ends_with(copy_note) == (read_file("last.hex") is not none)
    }
  })
}

test "a spreadsheet's export is fitted, with its mark, its CR LF and its comments" with scenarios {
  set_time_limit(120s)

  with_tool(() => {
    write_file(
      "c.csv",
      "\u{feff}# panel 7\r\n1023,1023\r\n\r\n256 , 200.5 # again\r\n0\t0\r\n256,2e2\r\n"
        + "600,512.2\r\n700,502.2",
    )

    expect_written(
      "c.csv out.hex",
      "6be45c57376804f657e97d3fbf6c5cfa5c47d9265fe699fa516b7c50144ec931",
    )

    expect sum_of(read_file("out.hex") else "")
      == "b91b5e3b53d9d9bce8f1920f3eab893a01dd39fd6fc7b7db686e9da4e56b8195"
  })
}

test "the first bad line is reported, with its number and what's wrong with it" with scenarios {
  (curve, message) = each(
    (
      "# panel 7\n\n0 500\n512 1024.5\n1024 5\n",
      "line 4: the reading has to be a number of codes, from -1 to 1024",
    ),
    (
      "0 0\n1023 1023\n# measured again\r512 900\n",
      "line 3: lines have to end in LF or CR LF, and not in a bare CR",
    ),
  )

  expect_bad_curve(curve, message)
}

test "brightness that has no white is told so, though it also falls" with scenarios {
  message = "the curve has no reading for level 1023"
  expect_bad_curve("0 50\n512 2\n1022 1\n", message, options: "--gamma 2.2 ")
}

test "a calibration's readings are kept, even if they're named as the backup" with scenarios {
  set_time_limit(120s)

  with_tool(() => {
    write_file("c.txt", five_readings)
    expect run_command("--gamma 2.2 --backup c.txt c.txt ./c.txt")
      == failure(2, "the registers would overwrite the curve")

    result = run_command("--gamma 2.2 --backup c.txt c.txt old.hex")
    expect without_report(result)
      == failure(3, "can't write the backup: c.txt isn't a register file, so it won't be replaced")
    expect sum_of(result.stdout)
      == "765d1ae05314cc5d6e751d48a02bf7ad7265bb564959dc3befa83d6c2375ad4d"
    expect read_file("c.txt") == five_readings and read_file("old.hex") == old_registers
  })
}

test "--help describes each argument" with scenarios {
  stdout = """
    usage: gamma-knots [options] CURVE REGISTERS
    Fits sixteen half-precision gamma knots to a measured curve, and writes them as hex.
      CURVE          lines of a level (0 to 1023) and its reading in codes; - is standard input
      REGISTERS      where to write the hex, if every level is within one code
      --gamma G      calibrate to this gamma (1 to 3), from readings of the panel's brightness
      --backup FILE  copy the old registers here before they're replaced
      -h, --help

    """

  with_tool(() => {
    expect run_command("--help") == CommandResult { exit_code: 0, stdout }
  })
}
