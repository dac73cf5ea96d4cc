// Helpers that run the real main on a simulated machine. The tests are in end_to_end/, by subject.
import codec
import sha256
import server/scenarios { CommandResult, read_file, run_command, write_file }
import ./end_to_end/fixtures { contradictory, old_registers, stairs, tight_stairs }

// Runs the scene on a machine that has the tool and these files.
pub fn with_tool(scene: fn()) {
  scenarios.run(
    main,
    autostart: false,
    files: [
      ("good", stairs()),
      ("tight", tight_stairs()),
      ("bad", contradictory()),
      ("old.hex", old_registers),
    ],
    scene,
  )
}

pub fn failure(exit_code: u8, message: Str) -> CommandResult {
  CommandResult { exit_code, stderr: "gamma-knots: {message}\n" }
}

pub fn without_report(result: CommandResult) -> CommandResult {
  CommandResult { ..result, stdout: "" }
}

// The sum stands for a whole report or register file.
pub fn sum_of(text: Str) -> Text { codec.hex(sha256.sha256(text)) }

// Runs a command that has to succeed, and returns its report.
pub fn report_of(command: Str, input: Str = "") -> Text {
  result = run_command(command, input)
  expect result.exit_code == 0 and result.stderr == ""
  result.stdout
}

pub fn expect_written(command: Str, report_sum: Str, input: Str = "") {
  expect sum_of(report_of(command, input)) == report_sum
}

// Runs a command that has to be refused for this miss, and returns its report.
pub fn refusal_of(command: Str, miss: Str, input: Str = "") -> Text {
  result = run_command(command, input)
  expect without_report(result) == failure(1, "no registers were written: {miss}")
  result.stdout
}

// Whatever the register file is, it's the curve that's reported, and no file is made or changed.
pub fn expect_bad_curve(curve: Str, message: Str, options: Str = "") {
  (source, output) = (each("c.txt", "-"), each("out.hex", "old.hex", "good", "c.txt"))
  with_tool(() => {
    write_file("c.txt", curve)
    before = read_file("./{output}")
    expect run_command("{options}{source} {output}", input: curve) == failure(2, message)
    expect read_file("./{output}") == before
  })
}
