# Reviews

## 2027-01-07, at 3cc9564
One bug, in a corner that few will reach. None was found in the fit, the calibration, or a backup between ordinary files.

### What was tried
- **The fit.** 182 noisy curves, most of them near the point where they stop fitting. The 97 that passed were checked at every level against a separate half-precision model. For the 85 refusals, a separate exhaustive search of the same candidates found no fit.
- **Calibration.** 150 made-up panels, some crushed, clipped or noisy, against the formula. Readings that were doubled and shuffled, as small as 5e-324, or just on a limit.
- **Input.** Odd numbers, separators and line ends, a file cut short, and the tool piped into itself. Five million readings took 1.2 s, and a line of 200 MB 0.7 s. The slowest search took 13 s on four cores.
- **Files.** Links, odd names, pipes, descriptors and closed outputs. A file changed during the search, and three runs at once. An error and a kill were injected at about a hundred file operations, and the old registers were always whole in one file. No real power cut, FAT disk or user other than root was tried.

### Bug: a save that's cut off can lose the registers despite `--backup`, and running it again doesn't bring them back

    printf '0 0\n1023 1023\n' > line.txt
    gamma-knots line.txt panel.hex > /dev/null
    prlimit --fsize=100 gamma-knots --backup last.hex line.txt /dev/fd/3 3<> panel.hex > /dev/null
    gamma-knots --backup last.hex line.txt /dev/fd/3 3<> panel.hex

The size limit stands for a write that fails part way.

**Right answer.** After the third command, the registers are whole in panel.hex or last.hex, as rule 13 and the ticket require "however a run ends". README.md and NOTES.md make an exception for this case, but promise that the fourth command gets them back.

**What it did.** The third command exits with 3, leaves 100 of the 160 bytes in panel.hex, and makes no last.hex. The fourth exits with 2, saying `/dev/fd/3 isn't a register file, so it won't be replaced`, and so does every later try until panel.hex is deleted or emptied. Running it again does work if the file was left empty.

### For the owner to decide
Each of these was seen. The documents name all but the last.
1. **A failed save costs the earlier backup.** If the disk fills after the backup is written, the run exits with 3, and both files have the current registers. The ones to go back to are gone, though nothing new was calibrated, and the message doesn't say so.
2. **Two calibrations in a row lose the first registers.** After one that looks worse and a second try, FILE has the worse one.
3. **FILE isn't always replaced, though the ticket says that it is.** A backup that was cut short, or given CR LF by an editor, makes each new calibration exit with 3 until it's removed. The same rule saves measurements from a slip in the name. This is the first question in NOTES.md.
4. **Wrong readings can be flashed with no warning.** You've settled these before, but forgetting `--gamma` is a newer way to meet the first.
   - Without `--gamma`, readings in cd/m² from a 600 cd/m² panel exit with 0, and make white code 600.
   - A stray reading that's 8 codes off, on a gamma of 2.2 read at every 16th level, is followed.
   - A panel that's measured through its calibration gets a straight correction, which undoes it.
5. **Sending the report to the register file gets past the backup.** `--backup last.hex CURVE /dev/stdout 1<> panel.hex` exits with 0, with the report written over the old registers and no copy made. With `>> panel.hex` they survive at the top of the file, which is then no longer a register file. Rule 13 has no exception for this, but it's the user's own redirection.

## 2027-01-07, at 8e326a3
A second look at the same code, where the review above didn't go. One small bug, in a refusal's advice. No run wrote registers that break a rule. The bug and the gaps above are still open.

### What was tried
- **Where a refusal sends you.** One stray reading at each level of examples/panel.txt (312 curves) and of three panels with `--gamma` (454, none of them refused), and readings that disagree at either end or in the middle.
- **Fits with no room to spare.** 300 curves were built from known knots, often crowded at one end, with a reading exactly one code off at every level. All were fitted. Their hex, span tables, marks and worst spans agreed with a separate model.
- **Real mistakes and noise with `--gamma`.** A slipped decimal point in each reading of examples/brightness.txt, and 144 panels with a meter's noise.
- **Time.** 34 curves meant to be slow, including corrections for a white that clips early. The slowest took 11 s. Two curves gave the same output on one, three and four cores.
- **The terminal and the arguments.** Typed input, signals during the search, non-blocking pipes, a byte at a time, and odd options.
- **Files.** Read-only and unreadable files and folders, as root without its privileges. Names with `..` after a link, a last `/`, 255 bytes or invalid UTF-8. No real power cut or FAT disk was tried.

### Bug: when only white misses, the refusal asks for a whole span to be measured again

    printf '0 0\n1022 1022\n1023 1021.8\n1023 1024\n' | gamma-knots - out.hex

**Right answer.** `span 14 (levels 1022-1023)`. NOTES.md says that if no knots fit, the report is for those whose missing spans are narrowest. Levels 0 to 1022 are a straight line that fourteen spans fit, so only the last two levels need be in the one that misses. The tool does say that if white's readings are 1020 and 1023 instead.

**What it did.** It exits with 1, as it should, but says to measure `span 14 (levels 954-1023)` again, which is 70 levels. Gammas of 1.4, 1.8 and 2.2 gave 50 to 73 levels, where the same disagreement at level 0, 500 or 1022 gave one or two. The message does end `at level 1023`, so the harm is wasted measuring.

### For the owner to decide
Each of these was seen, and none breaks a written rule.
1. **With `--gamma`, a mistyped white is flashed with no warning.** No limit can catch a white that's too high, if it's read once. In examples/brightness.txt, make the only white 1204 in place of 120.4. The run exits with 0, and level 512 puts out code 976 in place of about 490. Dark readings slip through too, since a hundredth of white is more than they are: `192 0.3303` for `192 3.303` exits with 0, and moves outputs by up to 87 codes. README.md warns of stray readings, but not of errors this large.
2. **A refusal can name only good readings.** In examples/panel.txt, change level 544 to 262.82, which is 8 too high. You're sent to measure levels 518-541. With level 800 at 590.73 it's levels 802-815, none of which was measured. That happened in 7 of 77 refusals for one stray reading. README.md warns of it, but the refusal doesn't, and it's what you complained of for larger strays.
3. **With `--gamma`, measuring more levels can turn a pass into a refusal.** With noise of 0.3% in each reading, all 12 panels passed when read at every 32nd level, 3 at every 16th, and none at every 8th. With 0.1%, nearly all passed. Nothing tells the user to measure fewer levels, or to average several readings.
4. **A read-only register file costs the earlier backup.** This is the first gap above, with no full disk needed. Protect a good panel.hex with `chmod 444`, and calibrate with `--backup` by mistake. The run exits with 3, and both files have the current registers.
5. **The registers can't go to a pipe, except as standard output or error.** A named pipe or `>(flasher)` is only turned away after the search and the report, with exit 3. The reader gets nothing. No document says so.
