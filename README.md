# gamma-knots

Fits a measured gamma curve to a display controller's sixteen half-precision knots, and writes the registers as hex. If any of the 1024 levels would be more than one code off, it writes nothing and names the span.

    stet build -o tmp/gamma-knots
    tmp/gamma-knots examples/panel.txt tmp/panel.hex

**The curve** (or `-` for standard input) has a level from 0 to 1023 and its reading on each line, as `512 223.1` or `512,223.1`. Readings are in output codes, so scale them to make white 1023. `#` starts a comment. Levels 0 and 1023 have to be there, and levels that you skip are taken to lie on straight lines between their neighbors. If a level has several readings, the output has to be within one code of each, so delete a bad reading when you measure again.

**The register file** has a line for each knot, with its input and then its output: `54C0 40C0` is level 76 and code 2.375. NOTES.md has the arithmetic that we assume of the controller. Confirm it before you flash.

**The report** has each level's error, and then each span's largest. Rows in the worst spans are marked `*`, and those that are over one code `* MISS`. It ends like this:

    Every level is within one code. The worst spans are:
      span 1 (levels 76-157) is off by 0.993 at level 76
      span 5 (levels 382-453) is off by 0.938 at level 382
      span 0 (levels 0-75) is off by 0.936 at level 75

Errors near one code are normal, since a gamma of 2.2 needs most of that room. Some curves bend too much for sixteen knots however well they're measured, as a gamma of 1/2.2 does near black. The tool can't tell a stray reading from a real bump, and follows it if it has knots to spare.

It exits with 0 if the registers were written, 1 if it refused, 2 for bad input or arguments, and 3 if it couldn't write. A run takes about 0.2 s on four cores, and up to about 2 s for a very dim curve on one.

## What's proved
The search isn't trusted. These rules are checked on every run, and it's proved that the checks enforce them, and that nothing is saved unless it has passed:
- The knots' inputs are strictly increasing, from zero to 1023.
- Every register is finite and non-negative.
- All 1024 outputs, by the program's model of the controller, are within one code of the curve that it read. The distances are worked out in 64-bit floats.

It's also proved that the hex spells exactly the registers that were checked, that the checks never reject registers which meet the rules, and that a refusal picks a level that misses, and that level's span.

## What's only tested
- The model of the controller's arithmetic, against one in whole numbers and one in Python.
- Reading the curve and filling in skipped levels.
- That the search finds a fit if its candidates have one, against a plain search on short curves, and on full curves with a fit hidden in them.
- The report and the refusal's wording.
- That a crash or a failing disk leaves the old register file or the new one.
