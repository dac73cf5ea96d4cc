// Readings that are turned away before the search: first codes, and then brightness.
import server/scenarios { read_file, run_command }
import ../main { expect_bad_curve, failure, with_tool }
import ./fixtures { mistyped, old_registers, stray_gamma }

test "bad input exits with 2" with scenarios {
  with_tool(() => {
    expect run_command("x old.hex") == failure(2, "\"x\": no such file or folder")
    expect run_command("- old.hex", input: "0 0\n\n1024 5\n")
      == failure(2, "line 3: the level has to be a whole number from 0 to 1023")
    expect run_command("- old.hex", input: "0 0\n")
      == failure(2, "the curve has no reading for level 1023")
    expect run_command("good").exit_code == 2
    expect read_file("old.hex") == old_registers
  })
}

test "the first bad line is reported, with its number and what's wrong with it" with scenarios {
  (curve, message) = each(
    (
      "# panel 7\n\n0 500\n512 1024.5\n1024 5\n",
      "line 4: the reading has to be a number of codes, from -1 to 1024",
    ),
    (
      "0 0\n1023 1023\n# measured again\r512 900\n",
      "line 3: lines have to end in LF or CR LF, and not in a bare CR",
    ),
  )

  expect_bad_curve(curve, message)
}

test "a curve that falls is bad input" with scenarios {
  (curve, levels, readings) = each(
    (stray_gamma, "192 to level 256", "68.45 and then 36.81"),
    ("0 0\n256 256\n512 512\n768 768\n1023 10", "768 to level 1023", "768 and then 10"),
    (
      "700 590\n1023 1023\n500 600.125\n600 595\n0 0\n400 600.125\n650 590.5\n650 590\n500 599.5\n",
      "500 to level 650",
      "600.125 and then 590",
    ),
  )

  expect_bad_curve(curve, "the curve falls from level {levels}: it reads {readings}")
}

test "a dim white is bad input" with scenarios {
  curve = each(
    "0 0.1\n256 5.8\n512 26.3\n768 64.1\n1023 120.4\n",
    "0 0\n1023 1\n",
    "0 0\n1023 512.5\n1023 511.875\n",
  )

  expect_bad_curve(curve, "white is below 512: scale the readings so that white is 1023")
}

test "a bad line is reported first, then a missing end, then a fall, and then a dim white"
    with scenarios {
  (curve, message) = each(
    ("0 500\n1023 5\n1024 5\n", "line 3: the level has to be a whole number from 0 to 1023"),
    ("0 500\n1022 5\n", "the curve has no reading for level 1023"),
    ("1 500\n1023 5\n", "the curve has no reading for level 0"),
    ("0 500\n1023 5\n", "the curve falls from level 0 to level 1023: it reads 500 and then 5"),
  )

  expect_bad_curve(curve, message)
}

test "only the first thing that's wrong with the brightness is reported" with scenarios {
  (curve, message) = each(
    ("0 5\n0 9\n7 100001\n", "line 3: the reading has to be a number from -1 to 100000"),
    ("0 5\n0 9\n7 1\n", "the curve has no reading for level 1023"),
    ("0 0.5\n512 30\n512 20\n1023 0.75\n1023 0.25\n", "white isn't above black"),
    (
      "0 0.5\n768 64\n768 66\n256 30\n512 22\n512 23.125\n1023 100.5\n",
      "the readings at level 512 disagree",
    ),
    (
      "0 20\n128 22.5\n192 22\n256 21.375\n1023 120\n",
      "the curve falls from level 128 to level 256: it reads 22.5 and then 21.375",
    ),
  )

  expect_bad_curve(curve, message, options: "--gamma {each("2.2", "3")} ")
}

test "brightness that has no white is told so, though it also falls" with scenarios {
  message = "the curve has no reading for level 1023"
  expect_bad_curve("0 50\n512 2\n1022 1\n", message, options: "--gamma 2.2 ")
}

test "a white that's too far above the highest other level is bad input, after a fall"
    with scenarios {
  (gamma, curve, message) = each(
    ("2.2", mistyped, "white is too far above level 960"),
    ("2.4", "768 30.2\n0 0.1\n512 9\n1023 120.1\n768 29.998", "white is too far above level 768"),
    (
      "2.2",
      "0 0.1\n512 29.2\n768 7.05\n1023 1204",
      "the curve falls from level 512 to level 768: it reads 29.2 and then 7.05",
    ),
  )

  expect_bad_curve(curve, message, options: "--gamma {gamma} ")
}
