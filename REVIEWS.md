# Reviews

## 2027-01-07, at 3cc9564
One bug, in a corner that few will reach. None was found in the fit, the calibration, or a backup between ordinary files.

### What was tried
- **The fit.** 182 noisy curves, most of them near the point where they stop fitting. The 97 that passed were checked at every level against a separate half-precision model. For the 85 refusals, a separate exhaustive search of the same candidates found no fit.
- **Calibration.** 150 made-up panels, some crushed, clipped or noisy, against the formula. Readings that were doubled and shuffled, as small as 5e-324, or just on a limit.
- **Input.** Odd numbers, separators and line ends, a file cut short, and the tool piped into itself. Five million readings took 1.2 s, and a line of 200 MB 0.7 s. The slowest search took 13 s on four cores.
- **Files.** Links, odd names, pipes, descriptors and closed outputs. A file changed during the search, and three runs at once. An error and a kill were injected at about a hundred file operations, and the old registers were always whole in one file. No real power cut, FAT disk or user other than root was tried.

### Bug: a save that's cut off can lose the registers despite `--backup`, and running it again doesn't bring them back

    printf '0 0\n1023 1023\n' > line.txt
    gamma-knots line.txt panel.hex > /dev/null
    prlimit --fsize=100 gamma-knots --backup last.hex line.txt /dev/fd/3 3<> panel.hex > /dev/null
    gamma-knots --backup last.hex line.txt /dev/fd/3 3<> panel.hex

The size limit stands for a write that fails part way.

**Right answer.** After the third command, the registers are whole in panel.hex or last.hex, as rule 13 and the ticket require "however a run ends". README.md and NOTES.md make an exception for this case, but promise that the fourth command gets them back.

**What it did.** The third command exits with 3, leaves 100 of the 160 bytes in panel.hex, and makes no last.hex. The fourth exits with 2, saying `/dev/fd/3 isn't a register file, so it won't be replaced`, and so does every later try until panel.hex is deleted or emptied. Running it again does work if the file was left empty.

### For the owner to decide
Each of these was seen. The documents name all but the last.
1. **A failed save costs the earlier backup.** If the disk fills after the backup is written, the run exits with 3, and both files have the current registers. The ones to go back to are gone, though nothing new was calibrated, and the message doesn't say so.
2. **Two calibrations in a row lose the first registers.** After one that looks worse and a second try, FILE has the worse one.
3. **FILE isn't always replaced, though the ticket says that it is.** A backup that was cut short, or given CR LF by an editor, makes each new calibration exit with 3 until it's removed. The same rule saves measurements from a slip in the name. This is the first question in NOTES.md.
4. **Wrong readings can be flashed with no warning.** You've settled these before, but forgetting `--gamma` is a newer way to meet the first.
   - Without `--gamma`, readings in cd/m² from a 600 cd/m² panel exit with 0, and make white code 600.
   - A stray reading that's 8 codes off, on a gamma of 2.2 read at every 16th level, is followed.
   - A panel that's measured through its calibration gets a straight correction, which undoes it.
5. **Sending the report to the register file gets past the backup.** `--backup last.hex CURVE /dev/stdout 1<> panel.hex` exits with 0, with the report written over the old registers and no copy made. With `>> panel.hex` they survive at the top of the file, which is then no longer a register file. Rule 13 has no exception for this, but it's the user's own redirection.
