#!/usr/bin/env python3
"""Runs the built program with --gamma on made-up panels, and compares it with a plain model.

The model follows the rules in exact fractions, with powers to 60 digits.
"""
import os
import random
import re
import subprocess
from collections import defaultdict
from decimal import Decimal, getcontext
from fractions import Fraction

getcontext().prec = 60
LEVELS = range(1024)


def problem_with(readings):
    black, white = average(readings[0]), average(readings[1023])
    if white <= black:
        return "white isn't above black"
    limit = (white - black) / 100
    for level in sorted(readings):
        if max(readings[level]) - min(readings[level]) > limit:
            return f"the readings at level {level} disagree"
    depth, second, first = max(
        (max(readings[first]) - min(readings[second]), -second, first)
        for first in readings
        for second in readings
        if first < second
    )
    if depth > limit:
        return f"the curve falls from level {first} to level {-second}:"
    highest = max(level for level in readings if level < 1023)
    if highest >= 768 and (average(readings[highest]) - black) / (white - black) < Fraction(1, 4):
        return f"white is too far above level {highest}\n"
    return None


def average(values):
    return sum(values) / len(values)


def correction(readings, gamma):
    """Returns each level's code, before it's rounded."""
    black, white = average(readings[0]), average(readings[1023])
    shades = []
    for level in sorted(readings):
        share = max((average(readings[level]) - black) / (white - black), Fraction(0))
        root = (Decimal(share.numerator) / share.denominator) ** (1 / Decimal(gamma))
        shades.append((level, round(1023 * Fraction(root), 40)))

    def lowest_code(x):
        for (first, start), (last, end) in zip(shades, shades[1:]):
            if end >= x:
                return first + (last - first) * (x - start) / (end - start)

    return [0] + [lowest_code(x) for x in LEVELS[1:]]


def run(options, lines):
    """Returns the result, and the registers if any were written."""
    if os.path.exists("out.hex"):
        os.remove("out.hex")
    command = [os.environ["PROGRAM"], *options, "-", "out.hex"]
    text = "".join(f"{level} {reading}\n" for level, reading in lines)
    result = subprocess.run(command, input=text, capture_output=True, text=True, timeout=50)
    return result, open("out.hex").read() if os.path.exists("out.hex") else None


def check(gamma, lines, copies=1):
    """Returns the exit code, or the start of the message for bad input."""
    readings = defaultdict(list)
    for level, reading in lines:
        readings[level].append(Fraction(reading))
    result, registers = run(["--gamma", gamma], lines * copies)
    context = (gamma, lines, result.stderr)

    if problem := problem_with(readings):
        assert result.returncode == 2 and problem in result.stderr, (problem, context)
        assert result.stdout == "" and registers is None, context
        return problem[:9]

    assert result.returncode in (0, 1), context
    wanted = [row.split()[2] for row in result.stdout.splitlines()[1:1025]]
    for level, code in enumerate(correction(readings, gamma)):
        # Shades have twelve places, so a code that's all but on a tie may round either way.
        assert abs(Fraction(wanted[level]) - code) <= Fraction("0.00050001"), (level, context)

    def with_readings(span):
        low, high = Fraction(wanted[int(span[1])]), Fraction(wanted[int(span[2])])
        below = max(level for level in readings if level <= low)
        above = min(level for level in readings if level >= high)
        return f"{span[0]}; readings {below}-{above}"

    # All the rest is what the correction gives as a measured curve, which flashed.py checks.
    plain, plain_registers = run([], enumerate(wanted))
    spans = r"\(levels (\d+)-(\d+)\).*"
    assert (result.returncode, registers) == (plain.returncode, plain_registers), context
    assert result.stderr == re.sub(spans, with_readings, plain.stderr), context
    rows = re.sub(spans, with_readings, plain.stdout).splitlines(keepends=True)
    column = ["wanted"] + wanted  # This takes the place of "measured", and may be narrower.
    width = max(map(len, column))
    for i, cell in enumerate(column):
        rows[i] = rows[i][:13] + cell.rjust(width) + rows[i][21:]
    assert result.stdout == "".join(rows), context
    return result.returncode


def made_up_panel(rng):
    """Readings are whole steps, some 1000 from black to white, so they often meet the limit."""
    native, black = rng.uniform(1.6, 2.8), rng.randint(0, 20)
    crushed, clipped = rng.choice([0, 0, 70]), rng.choice([1023, 1023, 900])
    noise, unit = rng.choice([0, 1, 5, 6, 6, 8]), rng.choice(["e-1", "e-3", "e-40"])
    white = rng.choice([1000] * 7 + [0])
    levels = {0, 1023, *rng.sample(LEVELS, rng.randint(0, 40))}
    lines = []
    for level in levels:
        share = min(max((level - crushed) / (clipped - crushed), 0), 1) ** native
        for _ in range(rng.choice([1, 1, 2, 3])):
            steps = black + round(white * share) + rng.randint(-noise, noise)
            lines.append((level, f"{steps}{unit}"))
    if rng.random() < 0.2:
        lines.append((rng.randint(950, 1022), f"{black + rng.randint(985, 992)}{unit}"))  # A dip.
    rng.shuffle(lines)
    return lines


def high_white(rng):
    """The highest other level is often near 768, and within a step of a quarter of the way up."""
    black, unit = rng.randint(-9, 20), rng.choice(["e-1", "e-3", "e-40"])
    highest = rng.choice([767, 768, 769, 1022, rng.randint(700, 1022)])
    steps = {0: 0, highest // 2: 60, highest: 250, 1023: rng.choice([1000] * 5 + [900, 10000])}
    return [
        (level, f"{black + step + rng.randint(-1, 1)}{unit}")
        for level, step in steps.items()
        for _ in range(rng.randint(1, 3))
    ]


rng = random.Random(1)
gammas = ["1", "1.8", "2", "2.2", "2.4", "3"]
outcomes = {check(rng.choice(gammas), made_up_panel(rng)) for _ in range(40)}
assert outcomes == {0, 1, "white isn", "the readi", "the curve"}, outcomes
outcomes = {check(rng.choice(gammas), high_white(rng)) for _ in range(24)}
assert outcomes == {0, "white is "}, outcomes

# A million readings, at every level and up to the highest that's allowed.
assert check("2.2", [(x, f"{100000 * (x / 1023) ** 2:.6f}") for x in LEVELS], copies=1000) == 0
