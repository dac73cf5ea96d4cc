# gamma-knots

Fits a measured gamma curve to a display controller's sixteen half-precision knots, and writes the registers as hex. If any of the 1024 levels would be more than one code off, it writes nothing and names the span.

    stet build -o tmp/gamma-knots
    tmp/gamma-knots examples/panel.txt tmp/panel.hex

**The curve** (or `-` for standard input) has a level from 0 to 1023 and its reading on each line, as `512 223.1` or `512,223.1`. Readings are in output codes, so scale them to make white 1023. `#` starts a comment. Levels 0 and 1023 have to be there, and levels that you skip are taken to lie on straight lines between their neighbors. If a level has several readings, the output has to be within one code of each, so delete a bad reading when you measure again.

**Two limits** catch a curve that's damaged or in the wrong units. If it breaks either, it's bad input, and nothing is printed but the reason.
- No reading may be more than 10 codes below one at any lower level. The message gives the levels and readings of the largest fall.
- No reading at level 1023 may be below 512.

A smaller fall isn't noticed, and nor are wrong units with a white from 512 to 1024.

**The register file** has a line for each knot, with its input and then its output: `54C0 40C0` is level 76 and code 2.375. NOTES.md has the controller's arithmetic. An existing file is only replaced if it's empty, or is laid out just as the tool writes registers.

**The report** has each level's error, and then each span's largest. Rows in the worst spans are marked `*`, and those that are over one code `* MISS`. It ends like this:

    Every level is within one code. The worst spans are:
      span 1 (levels 76-157) is off by 0.993 at level 76
      span 5 (levels 382-453) is off by 0.938 at level 382
      span 0 (levels 0-75) is off by 0.936 at level 75

Errors near one code are normal, since a gamma of 2.2 needs most of that room. Some curves bend too much for sixteen knots however well they're measured, as a gamma of 1/2.2 does near black. The tool can't tell a stray reading from a real bump, and follows it if it has knots to spare. Following one can also leave too few knots for good readings elsewhere, so if a span measures the same again, look for a stray reading outside it.

It exits with 0 if the registers were written, 1 if it refused, 2 for bad input or arguments, and 3 if it couldn't write. A run usually takes about 0.2 s on four cores. The slowest that we've found is a dim, straight curve with a jump near its top level, which takes about 4 s on four cores and 15 s on one.

## What's proved
**The curve.** Every line of the file is blank, a comment or a reading, or else the file is rejected. Each measured level holds just the lowest and highest of its readings, and skipped levels lie on straight lines between them, to a billionth of a code. That assumes that the file doesn't change while it's read, and relies on the standard library to turn digits into numbers.

**The two limits.** A curve is only accepted if no level's lowest reading is more than 10 codes below the highest at any lower level, and its lowest at level 1023 is at least 512. If it's turned away for a dim white, it has a reading below 512 there, and doesn't fall. If it's turned away for a fall, the message has two measured levels and their own readings, which are over 10 codes apart, and that's the largest fall, with ties broken as NOTES.md says. This relies on the standard library to give a reading's decimal digits.

**The controller.** Its model gives a knot's output at that knot's level, and the formula in NOTES.md at every other level. Each step there is a 32-bit operation that's then rounded to a half. That this is the same as working in half precision is only tested.

**The knots.** The search never panics, and its knots always meet these rules:
- Their inputs are strictly increasing, from zero to 1023.
- Every register is finite and non-negative.

**The verdict.** The search isn't trusted to be accurate, so all 1024 outputs are checked on every run. It's proved that the check passes just when each is within one code of the curve, and so of every reading in the file. The distances are worked out in 64-bit floats. The report is made from the same knots and curve as the verdict, and once it's printed there's always a verdict.

**A refusal** names the span with the largest error, which is over one code. Its message has that span's true first and last levels, its worst level and that level's error. It saves nothing, and exits with 1, which no other run that gets past its arguments does. The report's spans come from the same proved code, and the list of those to measure again has every span that misses, and no other.

**The save.** All that's ever saved is the exact hex of registers that passed for the curve that you named, and it only goes to the register file that you named. If the curve is a named file, the register file was first seen to be a different one. However the curve is given, any file that's replaced was first seen to be empty or to hold registers. That's seen again after the verdict, unless the registers go to standard output or standard error. Another program could still change it in the instant after that. Registers that get a passing verdict are always sent to be saved unless that second check fails, and a run that gets past its arguments exits with 0 just when the save worked.

**Panics.** The program's own code can only panic if the table formatter returns more lines than it was given rows, if the standard library's decimal for a reading is missing or outside -1 to 1024, or if the count of lines overflows.

## What's only tested
- The half-precision arithmetic, against a model in whole numbers and one in Python. Rounding is tried at every half and every tie, and each operation on every two halves from 0 to 1023. Nothing can show that real hardware agrees.
- That a valid file is accepted, and that a bad line's number is right.
- Which problem is reported if there are several, and the messages for a dim white and for a file that won't be replaced.
- That the search finds a fit if its candidates have one. It's compared with a plain search, which lists its own candidates, on short curves both dark and bright, and on three whole gamma curves on each side of the point where they stop fitting. It's also tried on whole curves with a fit hidden in them, and on dim and falling ones that the command wouldn't accept. That it takes the least squared error is only tested on the short ones.
- Telling a file that holds registers from one that doesn't, and that no register file is refused by mistake.
- Printing the report and the refusal: the tables, the marks, the three worst spans, and rounding errors to three places. So is that nothing is saved if the report can't be printed.
- That a crash, a power cut or a failing disk leaves the old register file or the new one. Each such fault is tried at each file operation.
