// Fitting a curve that's measured in codes, and refusing one that doesn't fit.
import server/scenarios { read_file, run_command, start_command, write_file }
import ../main { expect_written, refusal_of, report_of, sum_of, with_tool }
import ./fixtures { bad_white, old_registers, panel, stairs }

test "a curve that fits is written, from a file or from standard input" with scenarios {
  with_tool(() => {
    expect report_of("good new.hex").contains("\nEvery level is within one code.")
    hex = read_file("new.hex") else ""
    expect hex.lines().size == 16
    expect hex.starts_with("0000 6000\n5400 607E\n5800 607E\n") and hex.ends_with("63FE 63F0\n")

    expect run_command("good old.hex").exit_code == 0
    expect read_file("old.hex") == hex

    write_file("earlier.hex", each("", hex.replace("6000", "5FFF")))
    expect run_command("{each("good", "-")} earlier.hex", input: stairs()).exit_code == 0
    expect read_file("earlier.hex") == hex
  })
}

test "the example in README.md gives what it shows" with scenarios {
  with_tool(() => {
    write_file("panel.txt", panel)
    report = report_of("panel.txt panel.hex")
    expect (read_file("panel.hex") else "").lines()[1] == "54C0 40C0"
    expect report.ends_with("""
      Every level is within one code. The worst spans are:
        span 1 (levels 76-157) is off by 0.993 at level 76
        span 5 (levels 382-453) is off by 0.938 at level 382
        span 0 (levels 0-75) is off by 0.936 at level 75

      """)
  })
}

test "a spreadsheet's export is fitted, with its mark, its CR LF and its comments" with scenarios {
  set_time_limit(120s)

  with_tool(() => {
    write_file(
      "c.csv",
      "\u{feff}# panel 7\r\n1023,1023\r\n\r\n256 , 200.5 # again\r\n0\t0\r\n256,2e2\r\n"
        + "600,512.2\r\n700,502.2",
    )

    expect_written(
      "c.csv out.hex",
      "6be45c57376804f657e97d3fbf6c5cfa5c47d9265fe699fa516b7c50144ec931",
    )

    expect sum_of(read_file("out.hex") else "")
      == "b91b5e3b53d9d9bce8f1920f3eab893a01dd39fd6fc7b7db686e9da4e56b8195"
  })
}

test "a refusal names the span, and writes nothing" with scenarios {
  with_tool(() => {
    miss = "span 1 (levels 65-126) is off by 6.000 at level 100"
    expect refusal_of("bad old.hex", miss).ends_with("Measure these spans again:\n  {miss}\n")
    expect read_file("old.hex") == old_registers
    expect run_command("bad new.hex").exit_code == 1 and read_file("new.hex") is none
  })
}

test "if only white misses, only the last two levels have to be measured again" with scenarios {
  set_time_limit(120s)

  with_tool(() => {
    miss = "span 14 (levels 1022-1023) is off by 1.200 at level 1023"
    report = refusal_of("- new.hex", miss, input: bad_white)
    expect read_file("new.hex") is none
    expect sum_of(report) == "05f191069d6d15c906eaadd8f0aa8f6a83e43b04715f6f187ce6e908b119b4c4"
  })
}

test "a reader that goes away doesn't change the verdict" with scenarios {
  (curve, exit_code) = each(("good", 0), ("bad", 1))
  with_tool(() => {
    process = start_command("{curve} new.hex")
    process.close_output()
    expect process.wait_for_exit(1m) == exit_code
    expect (read_file("new.hex") is not none) == (exit_code == 0)
  })
}
