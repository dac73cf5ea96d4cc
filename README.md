# gamma-knots

This tool is for technicians who calibrate display panels. You measure a panel's brightness with a colorimeter, and it works out the register values that bring the panel to the gamma that you want. It writes them as hex, ready to flash. If the display's controller can't follow the wanted curve closely enough, it writes nothing, and tells you what to measure again.

The controller turns each input *level*, from 0 for black to 1023 for white, into an output *code* from 0 to 1023, which drives the panel. It does that with sixteen points called *knots*, and draws straight lines between them. Each knot is a pair of half-precision registers, which hold a level and its code. The levels from one knot to the next are a *span*. The tool chooses the knots, and only writes them if all 1024 levels come out within one code of the curve.

To build it, run this from the project's folder, where the examples below run too:

    stet build -o tmp/gamma-knots

## Calibrating a panel
1. Make straight registers, which put out each level as it is, and flash them:

       printf '0 0\n1023 1023\n' | tmp/gamma-knots - tmp/straight.hex

2. Measure the panel, and write a level and its brightness on each line of a file. Levels 0 and 1023 have to be there. Any one unit will do. examples/brightness.txt is in cd/m², and its readings begin like this:

       0 0.12
       64 0.438
       128 1.463
       192 3.303

3. Run the tool with the gamma that you want, which can be from 1 to 3. Then flash tmp/panel.hex.

       tmp/gamma-knots --gamma 2.2 examples/brightness.txt tmp/panel.hex

The tool works out a *correction*, which is the code that each level should put out, and fits the knots to it. Its report gives each level's wanted code, output and error, and then each span's largest error. Rows in the worst spans are marked `*`, and those that are over one code `* MISS`. It ends like this:

    Every level is within one code. The worst spans are:
      span 10 (levels 740-799) is off by 0.319 at level 751; readings 704-768
      span 9 (levels 676-739) is off by 0.314 at level 722; readings 640-704
      span 14 (levels 969-1023) is off by 0.297 at level 1002; readings 896-1023

If any level is more than one code off, the tool *refuses*: it writes no registers, and names the span with the largest error. A span's levels aren't the ones that you measured, so each of those lines ends with the readings to take again. Flash the straight registers before you repeat a reading, and delete the bad one from the file.

## Going back
With `--backup FILE`, the old registers are copied to FILE just before different ones replace them. You can use the same name each time:

    tmp/gamma-knots --gamma 2.4 --backup tmp/last.hex examples/brightness.txt tmp/panel.hex

If the new calibration looks worse, copy the backup over the register file, and flash that:

    cp tmp/last.hex tmp/panel.hex

FILE has just one set of registers, so go back before you try another calibration. However a run ends, even in a power cut, the registers that you had are whole in one of the two files. That doesn't cover redirecting the report onto the register file yourself.

## Copying a curve
If you already know which code each level should put out, leave out `--gamma`. The readings are then codes, so scale them to make white 1023, and the tool fits the knots to them as they are:

    tmp/gamma-knots examples/panel.txt tmp/copied.hex

Levels that you skip are taken to lie on straight lines between their neighbors. If a level has several readings, the output has to be within one code of each. `--backup` works here too. The report ends like this:

    Every level is within one code. The worst spans are:
      span 1 (levels 76-157) is off by 0.993 at level 76
      span 5 (levels 382-453) is off by 0.938 at level 382
      span 0 (levels 0-75) is off by 0.936 at level 75

Errors near one code are normal here, since a gamma of 2.2 needs most of that room.

## What to watch for
These mistakes can give wrong registers with no warning:
- **Measuring through other registers.** The tool can't tell if the panel didn't have the straight ones.
- **Forgetting `--gamma`.** If the panel's white reads from 512 to 1024, its readings look like codes. The run can then exit with 0, and write wrong registers.
- **A white that's mistyped too high.** 1204 for 120.4 is caught, but only if some level from 768 to 1022 is measured. A smaller slip, such as 220.4, isn't caught.
- **A stray reading.** The tool can't tell one from a real bump, and follows it if it has knots to spare. That includes a dark reading that's wrong by less than a hundredth of the range from black to white, and without `--gamma`, a fall of up to 10 codes.

These can lead to a refusal that measuring the span again won't cure:
- **A noisy meter.** With `--gamma`, measuring more levels with one can turn a pass into a refusal. With 0.3% of noise, eight panels of eight passed when read at every 32nd level, and none at every 8th.
- **A stray reading somewhere else.** Following it can leave too few knots for good readings. So if a span measures the same again, look outside it.
- **A curve that bends too much.** Sixteen knots can't fit some curves however well they're measured, such as a gamma of 1/2.2 near black.

**The registers can't go to a named pipe or `>(flasher)`.** That exits with 3 after the report. Write them to a file, and flash that.

## The details
    gamma-knots [--gamma G] [--backup FILE] CURVE REGISTERS

The tool exits with 0 if the registers were written (or with `--backup`, were already there), 1 if it refused, 2 for bad input or arguments, and 3 if it couldn't write. A run usually takes about 0.2 s on four cores. The slowest that we've found is a dim, straight curve with a jump near its top level, which takes about 15 s on four cores and 50 s on one.

### The readings
CURVE is the file of readings, or `-` for standard input. A line can be written as `512 223.1` or `512,223.1`, and `#` starts a comment. A brightness can be from -1 to 100000.

Limits catch readings that are damaged or in the wrong units. If one is broken, that's bad input, and nothing is printed but the reason. For a fall, that gives the levels and readings of the largest.

With `--gamma`, a level's readings are averaged. Black is the average at level 0, and white at 1023. There are four limits:
- White has to be above black.
- No two readings at one level may be more than a hundredth of white minus black apart.
- No reading may be more than that below one at any lower level.
- If the highest measured level below 1023 is 768 or more, its average has to be at least a quarter of the way from black to white.

Without `--gamma`, there are two:
- No reading may be more than 10 codes below one at any lower level.
- No reading at level 1023 may be below 512.

### The correction
A measured level's *shade* is the level at which a perfect panel would be that bright, or 0 if it's below black:

    1023 × ((average - black) / (white - black)) ^ (1 / G)

Between measured levels, shades lie on straight lines. The correction for a level is the lowest code, whole or not, whose shade is at least that level, rounded to three places. So it steps over a crushed black or a dip, and stops where a clipped white begins.

### The register file
REGISTERS gets a line for each knot, with its level and then its code as four hex digits each. `54C0 40C0` is level 76 and code 2.375, and the last line's level is `63FE`, which is 1023. NOTES.md has the controller's arithmetic. An existing file is only replaced if it's empty, or is laid out just as the tool writes registers.

### The backup
- FILE is left alone if the register file is new, empty or a device, or after a refusal or bad input.
- If the register file already holds exactly the new registers, neither file is written, even if they're read-only, and the run exits with 0. So running a command twice doesn't cost you the backup.
- If the copy can't be written, the register file stays as it was, and the run exits with 3 after its report. That includes a FILE that's a device, or that holds anything but registers, so a slip in the name can't destroy measurements.
- If the register file or its folder is read-only, FILE stays as it was, and the run exits with 3 after its report.
- If a run fails for another reason, such as a full disk, and has left the copy in FILE, its message ends like this: `tmp/last.hex now holds the registers from before this run`.
- If FILE is the register file, by any name, that's bad input.

## What's proved
The compiler has proved these rules for every input. The proofs assume that the curve's file doesn't change while it's read. They rely on the standard library to turn digits into numbers, and numbers into digits.

**Reading the file.** Every line is blank, a comment or a reading, or else the file is rejected.
- Without `--gamma`, each measured level keeps just its lowest and highest readings. Skipped levels lie on straight lines between their neighbors, to a billionth of a code.
- With `--gamma`, each level has the exact count and sum of its readings.

**The limits.**
- The check of the readings passes just when both ends are there and they're within all their limits, which are four with `--gamma` and two without.
- If readings are turned away for a limit, they really break it. Disagreement is found at the lowest level that has any.
- A fall's message has the largest fall, with two measured levels and their own readings. Ties are broken as NOTES.md says.

**The correction** starts at 0, never falls and never passes 1023. For each level, it's the lowest code at which the lines between the shades reach that level, rounded to three places. The shades are worked out from your file and your G, but that they follow the formula is only tested. Below, "the curve" means this correction if you gave `--gamma`.

**The controller.** The tool's model of it gives a knot's output at that knot's level, and the formula in NOTES.md at every other level. Each step is done in 32 bits and then rounded to a half. That this is the same as working in half precision is only tested.

**The knots.** Their levels are strictly increasing, from zero to 1023, and every register is finite and non-negative. The search for them never panics.

**The verdict.** The search isn't trusted to be accurate, so all 1024 outputs are checked on every run.
- The check passes just when each is within one code of the curve, as worked out in 64-bit floats. Without `--gamma`, a pass means that every reading in the file is met to within one code.
- The report is made from the same knots and curve as the verdict. Once it's printed, there's always a verdict.

**A refusal** saves nothing, and exits with 1. No other run with valid arguments exits with 1.
- It names the span with the largest error, which is over one code. Its message has that span's true first and last levels, its worst level and that level's error.
- The spans that are picked to measure again are all those that miss, and no others.

**The save.**
- All that's saved, apart from a backup, is the exact hex of registers that passed for your curve. It only goes to the register file that you named.
- If you named the curve's file, the register file was first seen to be a different one.
- A file is only replaced once it's been seen to be empty or to hold registers. That's checked after the verdict and any backup, unless the registers go to standard output or standard error, when it's only checked at the start. Another program could still change the file just after the check.
- Registers that pass are always sent to be saved, unless the backup or that last check fails, or `--backup` finds them in the register file already. A run with valid arguments exits with 0 just when the save worked or they were found there.

**The backup.** The proofs cover when the copy is asked for, with what bytes and for which file. That the step which writes it really puts those bytes in that file is only tested.
- With `--backup`, registers that are found in the register file are only written over after a copy of them to FILE has reported success. If they're the same as the new ones, neither file is written.
- If the backup fails, the run exits with 3 and the new registers aren't saved.
- A copy is only asked for with `--backup`, once different registers have passed. FILE has first been seen not to be the register file, and not to be a file that holds anything but registers. The check that the register file can be written has passed too.
- If a run fails after the copy has reported success, its message ends by saying what FILE now holds.

**Panics.** The program's own code can only panic if the table formatter returns more lines than it was given rows, if the standard library's decimal for a reading is missing, if a shade doesn't come out as a number from 0 to 1034, or if a count of lines or readings overflows.

## What's only tested
Tests try each of these on many cases, but there's no proof of them.
- The half-precision arithmetic is compared with a model in whole numbers and one in Python. Rounding is tried at every half and every tie, and each operation on every two halves from 0 to 1023. Nothing can show that real hardware agrees.
- A valid file is accepted, and a bad line's number is right.
- The right problem is reported if there are several. The messages are right for a dim white, a white that isn't above black or is too high, readings that disagree and a file that won't be replaced.
- The shades follow their formula. Whole calibrations of made-up panels are compared with a model in exact fractions.
- Gammas from 1 to 3 are accepted, and any other is told the range.
- The search finds a fit if the knots that it may choose from have one. It's compared with a plain search, which lists its own knots, on short curves both dark and bright, and on three whole gamma curves on each side of the point where they stop fitting. It's also tried on whole curves with a fit hidden in them, and on dim and falling ones that the command wouldn't accept. That it takes the least squared error, or else the narrowest missing spans, is only compared on the short ones.
- A file that holds registers is told from one that doesn't, and no register file is refused by mistake.
- The report and the refusal are printed correctly, with their tables, marks, three worst spans and readings to take again, and with errors rounded to three places. Nothing is saved if the report can't be printed.
- A crash, a power cut or a failing disk leaves the old register file or the new one. Each such fault is tried at each file operation. This doesn't hold on a disk with no journal, such as FAT, or for a name such as `/dev/fd/3`.
- With `--backup`, each of those faults leaves the old registers in the register file or in FILE. Running a command twice at once keeps the backup.
- FILE gets the old registers, byte for byte.
- A register file or folder that's read-only is noticed, and that doesn't matter if the registers are already there.
- The message names a copy that reached FILE though its write failed. Each file call is failed in turn.
- A backup that would be the register file is bad input, a device is refused as one, and none is refused by mistake.

To run the proofs and the tests, use `stet prove --thorough` and `stet test --thorough --scripts`.
