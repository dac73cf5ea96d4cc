# Notes

## Open questions
None.

## Rules that must always hold
1. The knots' inputs, as the registers hold them, rise strictly from zero to the top level, so no span is empty or reversed.
2. Every register that's written holds a finite, non-negative value.
3. The hex that I flash is exactly a set of registers that was checked: all 1024 levels, computed as the controller does, are within one code of the measured curve. With `--gamma`, that's of the correction for my readings and my G.
4. A refusal names a span that really misses, and leaves the register file as it was.
5. If my curve is accepted, I'm not sent back to measure again when the knots that the tool can choose from would fit.
6. A run never replaces the curve's own file, or any file that holds something other than registers.
7. No registers are written for readings that break one of the limits in README.md, of which there are two for codes and four for brightness. No other readings are turned away for those reasons.
8. When I'm told that the curve falls, both levels were measured, and their readings really fall by that much.
9. The correction starts at 0, never falls from one level to the next, and never passes 1023, however noisy the readings are.
10. With `--backup FILE`, however a run ends, even in a power cut, the registers that I had are whole in the register file or in FILE, unless I redirect the report onto the register file myself. A read-only register file never costs me the earlier backup, and a run that fails after it has put the copy in FILE tells me so.

## Other rules

### The controller
- It computes `y0 + ((x - x0) / (x1 - x0)) * (y1 - y0)`, with each of the six operations rounded to half precision, ties to even, and nothing fused. A level that equals a knot's input gives that knot's output.
- It doesn't round its result to a whole code, so the half-precision value is what has to be within one code.

### The arguments and the readings
- If `--gamma` or `--backup` is given twice, the last one is used.
- An argument after `--gamma` that looks like an option, such as `-x`, is reported as a missing value. Any other G that isn't a number gets the message for one that's out of range.
- Lines end in LF or CR LF. A bare CR in the middle of a line is bad input, even in a comment, since readings may follow it.
- Without `--gamma`, a reading below -1 or above 1024 is bad input, since no output code is within one of it.
- Falls are worked out in decimal, so 16.1 to 6.1 is exactly 10. A reading with more than 15 significant digits counts as the nearest 64-bit float, and falls in codes are compared with each other to 15 places. With `--gamma`, falls, averages and the limits are exact, however small the unit.
- Of equal falls, the one that's named has the lowest second level, and then the highest first level. Its readings are the highest at the first level and the lowest at the second.
- If several things are wrong, only the first of these is reported: a bad line, a missing end, a broken limit, the register file, and a backup that would be the register file. The limits are tried in the order that README.md lists them, and disagreement is reported at the lowest level that has any.

### The correction
- Shades are worked out in 64-bit floats and rounded to 12 places, so one that's exactly a whole level counts as reaching it. Only an average that's at least white has a shade of 1023 or more.
- When a correction is rounded to three places, a tie goes up.

### The choice of knots
- The tool chooses inputs that are whole levels. It chooses outputs from 0 to 1023 that are multiples of an eighth of a code, or the half that's nearest the curve. A refusal means that no such knots fit, though finer ones might.
- Of the knots that fit, it takes those with the least estimated squared error, which may not be those with the smallest worst error.
- If none fit, the report is for the knots whose missing spans are narrowest, by the sum of their squared widths. A width is the distance between two knots' inputs.

### The report
- Spans are numbered from 0. A level on a knot belongs to the span that starts there, and level 1023 to the last span, which misses if that level does.
- A level's error is the distance to the furthest of its readings, or with `--gamma`, to the correction. Errors are printed to three places, and a miss is never shown as less than 1.001.
- When every level passes, the three spans with the largest errors are highlighted, but never one that's exact. Otherwise it's every span that misses. On a terminal they're in reverse video too.
- The readings to take again run from the highest measured level at or below the rounded correction for the span's first level, to the lowest at or above that for its last.
- If the report can't be printed, no registers are written. A reader that only stops early, as `head` does, changes nothing.

### The register file
- A file holds registers if it has just sixteen lines of upper-case hex, laid out as the tool writes them, that end in LF, and the last starts with `63FE`. If it can't be read to find out, the run exits with 3.
- The register file is checked before the search, and again just before the save, which is after any backup. If it has been given anything but registers in between, as by `gamma-knots curve out > out`, it's kept and the run exits with 2, though the report has been printed. `/dev/stdout`, `/dev/stderr`, `/dev/fd/1` and `/dev/fd/2` are only checked the first time, since the registers are added to those.
- The curve's own file is only known if the curve is named. Then the message is that the registers would overwrite the curve, even for a pipe or a device that's named twice.

### The backup
- In a run that has nothing to copy, it doesn't matter what FILE holds or whether it can be written, so long as it isn't the register file.
- A pipe, a name such as `/dev/stdout`, or a FILE that only becomes the register file during the run wouldn't keep the copy, so it's a backup that can't be written.
- A register file that's named as `/dev/fd/3` or the like is backed up if that leads to a file of registers. It can be written if that file's permissions allow it.
- Whether the register file can be written is asked after FILE's own checks, just before the copy. Anything that would stop a save from starting leaves FILE alone, such as an owner that can't be kept. A failure after that, even for a `chmod` that has come in between, costs the earlier backup.
- A copy that reached FILE but couldn't be synced counts as left there. If a failing disk hides whether it did, the message ends `can't tell whether FILE now holds the registers from before this run`.
