# Notes

## Open questions
None.

## Rules that must always hold
1. The knots' inputs, as the registers hold them, are strictly increasing, so no span is empty or reversed.
2. The first knot's input is zero, and the last one's is the top level.
3. Every register that's written holds a finite, non-negative value.
4. Registers are only written if all 1024 levels, computed as the controller does, are within one code of the measured curve. With `--gamma`, that's of the correction for my readings and my G.
5. A refusal names a span that really misses, and leaves the register file as it was.
6. The hex that I flash is exactly the registers that were checked.
7. If my curve is accepted, I'm not sent back to measure again when the knots that the tool can choose from would fit.
8. The registers never overwrite the measurements that they were fitted to.
9. A run never replaces a file that holds anything but registers.
10. No registers are written for a curve that falls by more than 10 codes, or whose white is below 512. With `--gamma`, none are written if white isn't above black, if the readings disagree at a level or fall by more than a hundredth of white minus black, or if the highest measured level below 1023 is 768 or more and averages less than a quarter of the way from black to white. No other curve is turned away for those reasons.
11. When I'm told that the curve falls, both levels were measured, and their readings really fall by that much.
12. The correction starts at 0, never falls from one level to the next, and never passes 1023, however noisy the readings are.
13. With `--backup FILE`, however a run ends, even in a power cut, the registers that I had are whole in the register file or in FILE. That doesn't cover my own redirecting of the report onto the register file.
14. A read-only register file never costs me my backup, and a run that fails after it has put the copy in FILE tells me so.

## Other rules
- The controller computes `y0 + ((x - x0) / (x1 - x0)) * (y1 - y0)`, with each of the six operations rounded to half precision, ties to even, and nothing fused. A level that equals a knot's input gives that knot's output.
- The controller doesn't round its result to a whole code, so the half-precision value is what has to be within one code.
- The registers hold codes, so the top level is 1023 (`63FE`) and not 1.0. The flashing tool reads sixteen lines, each with a knot's input and output as four hex digits.
- Without `--gamma`, a level may be measured several times, and its error is the distance to the furthest of its readings.
- The tool chooses inputs that are whole levels. It chooses outputs from 0 to 1023 that are multiples of an eighth of a code, or the half that's nearest the curve. A refusal means that no such knots fit, though finer ones might.
- Of the knots that fit, it takes those with the least estimated squared error, which may not be those with the smallest worst error.
- If none fit, the report is for the knots whose missing spans are narrowest, by the sum of their squared widths. A width is the distance between two knots' inputs, and the last span misses if level 1023 does. The refusal names the span with the largest error.
- When every level passes, the three spans with the largest errors are highlighted, but never one that's exact. Otherwise it's every span that misses. On a terminal they're in reverse video too.
- Without `--gamma`, a curve that's accepted is taken as it's measured. It needn't rise, and a stray reading is followed if there are knots to spare. Stray readings aren't listed.
- Of equal falls, the one that's named has the lowest second level, and then the highest first level. Its readings are the highest at the first level and the lowest at the second.
- Falls are worked out in decimal, so 16.1 to 6.1 is exactly 10. A reading with more than 15 significant digits counts as the nearest 64-bit float, and falls in codes are compared with each other to 15 places. With `--gamma`, falls, averages and the limits are exact, however small the unit.
- Spans are numbered from 0. A level on a knot belongs to the span that starts there, and level 1023 to the last span.
- Lines end in LF or CR LF. A bare CR in the middle of a line is bad input, even in a comment, since readings may follow it.
- If several things are wrong, only the first of these is reported: a bad line, a missing end, a fall, a dim white, the register file. With `--gamma` it's a bad line, a missing end, a white that isn't above black, the lowest level whose readings disagree, a fall, a white that's too high, the register file. A backup that would be the register file comes after all of those.
- Without `--gamma`, a reading below -1 or above 1024 is bad input, since no output code is within one of it.
- The correction for a level is the lowest code, whole or not, whose shade is at least that level. It's rounded to three places, and a tie goes up.
- Shades are worked out in 64-bit floats and rounded to 12 places, so one that's exactly a whole level counts as reaching it. Only an average that's at least white has a shade of 1023 or more.
- An argument after `--gamma` that looks like an option, such as `-x`, is reported as a missing value. Any other G that isn't a number gets the message for one that's out of range.
- If `--gamma` or `--backup` is given twice, the last one is used.
- The readings to take again run from the highest measured level at or below the rounded correction for the span's first level, to the lowest at or above that for its last.
- Errors are printed to three places, and a miss is never shown as less than 1.001.
- A file holds registers if it's laid out just as the tool writes them: sixteen lines of upper-case hex that end in LF, the last of which starts with `63FE`. If it can't be read to find out, the run exits with 3.
- The register file is checked before the search, and again just before the save. If it has been given anything but registers in between, as by `gamma-knots curve out > out`, it's kept and the run exits with 2, though the report has been printed. `/dev/stdout`, `/dev/stderr`, `/dev/fd/1` and `/dev/fd/2` are only checked the first time, since the registers are added to those.
- The curve's own file is only known if the curve is named. Then the message is that the registers would overwrite the curve, even for a pipe or a device that's named twice.
- If the report can't be printed, no registers are written. A reader that only stops early, as `head` does, changes nothing.
- A backup is only made when passing registers are about to replace different ones. In any other run it doesn't matter what FILE holds or whether it can be written, so long as it isn't the register file.
- FILE has to be new, empty or a file of registers. A device, a pipe or a name such as `/dev/stdout` wouldn't keep the copy, so it's a backup that can't be written. So is a FILE that only becomes the register file during the run.
- A register file that's named as `/dev/fd/3` or the like is backed up if that leads to a file of registers.
- Whether the register file can be written is asked just before the copy, and after FILE's own checks. Anything that stops a save from starting leaves FILE alone, such as an owner that can't be kept. For a name such as `/dev/fd/3`, it's the file's permissions that count.
- The register file's second check comes after the backup. If that check or the save then fails, even for a `chmod` that has come in between, the earlier backup is gone, and the message says what FILE holds.
- It says so too if the copy reached FILE but couldn't be synced. If a failing disk hides whether it did, the message ends `can't tell whether FILE now holds the registers from before this run`.
