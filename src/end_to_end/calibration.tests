// Calibrating a panel with --gamma.
import server/scenarios { read_file, run_command, write_file }
import ../main { expect_written, refusal_of, report_of, sum_of, with_tool }
import ./fixtures { brightness, old_registers, zigzag }

test "the calibration in README.md gives what it shows" with scenarios {
  set_time_limit(120s)

  with_tool(() => {
    write_file("panel.txt", brightness)
    report = report_of("--gamma 2.2 panel.txt panel.hex")
    expect report.ends_with("""
      Every level is within one code. The worst spans are:
        span 10 (levels 740-799) is off by 0.319 at level 751; readings 704-768
        span 9 (levels 676-739) is off by 0.314 at level 722; readings 640-704
        span 14 (levels 969-1023) is off by 0.297 at level 1002; readings 896-1023

      """)

    expect sum_of(report) == "029db1a5acbd1b6271bbae9f93e6767384b27e06061e39906faea33130b7aece"
    expect (read_file("panel.hex") else "").ends_with("63FE 63FE\n")
  })
}

test "straight registers are made as README.md says" with scenarios {
  set_time_limit(120s)

  with_tool(() => {
    report = report_of("- straight.hex", input: "0 0\n1023 1023\n")
    expect report.ends_with("Every level matches the curve exactly.\n")
  })
}

test "a panel with a crushed black, a dip and a clipped white is calibrated" with scenarios {
  set_time_limit(120s)

  input = "0,2\n32,1.5\n64,2\n300,182\n320,162\n700,972\n700,992\n960,2002\n1023,2002\n"
  with_tool(() => {
    expect_written(
      "--gamma 2 - old.hex",
      "b7d8949385c0cd117f108a37ccf5cabbd9d6d12becd896949cc44b5999db9d7d",
      input,
    )

    expect (read_file("old.hex") else "").ends_with("63FE 6380\n")
  })
}

test "neither white nor the correction has to reach 512" with scenarios {
  set_time_limit(120s)

  with_tool(() => {
    expect run_command("--gamma 1 - new.hex", input: "0 0\n500 0.5\n1023 0.5\n").exit_code == 0
    expect (read_file("new.hex") else "").ends_with("63FE 5FD0\n")
  })
}

test "a high white is let through at exactly a quarter, or if the next level is below 768"
    with scenarios {
  set_time_limit(120s)

  (gamma, curve, report_sum, registers_sum) = each(
    (
      "2.4",
      "768 30.2\n0 0.1\n512 9\n1023 120.1\n768 30\n",
      "9883a978ac3459001e4f50998b1d1185c8edbc2c359455e41e7a49e4bf07c3b6",
      "ca3a4e1ef72aa1ef2af4ed74b2b82a796b8b5565f0613ea4f0291316d12724be",
    ),
    (
      "2.2",
      "0 0.1\n767 20\n1023 120.1\n",
      "3d0a56bbd241fd8843c58cfce4d1d25331f11e1b5456590259f54edf781fe443",
      "2ef2c26200924bf4c635130bae219d758e8e6f06bb3c7a95e2bdcf0e942364f0",
    ),
  )

  with_tool(() => {
    expect_written("--gamma {gamma} - new.hex", report_sum, input: curve)
    expect sum_of(read_file("new.hex") else "") == registers_sum
  })
}

test "a refused calibration names the readings to take again, and writes nothing" with scenarios {
  set_time_limit(120s)

  with_tool(() => {
    write_file("c.txt", zigzag)
    miss = "span 14 (levels 972-1023) is off by 5.641 at level 997; readings 936-1023"
    expect sum_of(refusal_of("--gamma 2.4 c.txt old.hex", miss))
      == "cb4e9b7fb1723db97a6a69f1d81debae4cf3dd69cfb7dd5f1530bc36f54a659e"
    expect read_file("old.hex") == old_registers
  })
}
