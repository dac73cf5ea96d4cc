# Notes

## Open questions
SPEC.md leaves these open. Each has the answer that the program uses today.

1. **What is the controller's exact arithmetic?** We take `y0 + ((x - x0) / (x1 - x0)) * (y1 - y0)`, with each of the six operations rounded to half precision, ties to even, and nothing fused. A level that equals a knot's input gives that knot's output. Another order of operations can change a level by half a code or more, so confirm this before flashing real hardware.
2. **Is the result rounded again, to a whole code?** We assume not: the half-precision value is what has to be within one code.
3. **What units do the registers hold?** Codes, so the top level is 1023 (`63FE`) and not 1.0.
4. **What does the colorimeter write?** We take lines of a level and a reading, with the reading already scaled to codes, and not in cd/m².
5. **What is "each code's largest error"?** A level may be measured several times, and its error is the distance to the furthest of its readings. Each span's largest error is printed too.
6. **What does the flashing tool read?** We write sixteen lines, each with a knot's input and output as four hex digits.

## Rules that must always hold
1. The knots' inputs, as the registers hold them, are strictly increasing, so no span is empty or reversed.
2. The first knot's input is zero, and the last one's is the top level.
3. Every register that's written holds a finite, non-negative value.
4. Registers are only written if all 1024 levels, computed as the controller does, are within one code of the measured curve.
5. A refusal names a span that really misses, and leaves the register file as it was.
6. The hex that I flash is exactly the registers that were checked.
7. I'm not sent back to measure again when the knots that the tool can choose from would fit.
