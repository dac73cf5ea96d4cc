#!/usr/bin/env python3
"""Runs the built program on whole curves, and then plays the controller from the hex that it wrote.

The half-precision arithmetic here is Python's, so it shares no code with the program's.
"""
import math
import os
import random
import re
import struct
import subprocess

LEVELS = range(1024)


def half(x):
    return struct.unpack("e", struct.pack("e", x))[0]


def controller_output(knots, level):
    for (x0, y0), (x1, y1) in zip(knots, knots[1:]):
        if x0 <= level < x1:
            fraction = half(half(level - x0) / half(x1 - x0))
            return half(y0 + half(fraction * half(y1 - y0)))
    return knots[-1][1]


def run(name, readings):
    """`readings` has a list of readings for each level."""
    with open(f"{name}.txt", "w") as file:
        file.writelines(f"{level} {code!r}\n" for level in LEVELS for code in readings[level])
    command = [os.environ["PROGRAM"], f"{name}.txt", f"{name}.hex"]
    return subprocess.run(command, capture_output=True, text=True, timeout=50)


def expect_fit(name, readings):
    result = run(name, readings)
    assert result.returncode == 0, (name, result.stderr)
    with open(f"{name}.hex") as file:
        knots = [struct.unpack(">ee", bytes.fromhex(line)) for line in file]

    inputs = [x for x, _ in knots]
    assert len(knots) == 16 and inputs[0] == 0 and inputs[-1] == 1023, (name, knots)
    assert inputs == sorted(set(inputs)), (name, knots)
    for register in sum(knots, ()):
        assert math.isfinite(register) and math.copysign(1, register) == 1, (name, knots)

    rows = result.stdout.splitlines()[1:]
    for level in LEVELS:
        output = controller_output(knots, level)
        error = max(abs(output - code) for code in readings[level])
        assert error <= 1 and 0 <= output <= 1023, (name, level, output, error)
        printed = rows[level].split()
        assert int(printed[0]) == level, (name, printed)
        assert abs(float(printed[3]) - output) < 0.00051, (name, printed, output)
        assert abs(float(printed[4]) - error) < 0.00051, (name, printed, error)


def expect_refusal(name, readings, bad_level):
    result = run(name, readings)
    assert result.returncode == 1 and not os.path.exists(f"{name}.hex"), (name, result.stderr)
    first, last = map(int, re.search(r"span \d+ \(levels (\d+)-(\d+)\)", result.stderr).groups())
    assert first <= bad_level <= last and last - first < 100, (name, result.stderr)


def expect_bad_input(name, readings, message):
    result = run(name, readings)
    assert result.returncode == 2 and message in result.stderr, (name, result.stderr)
    assert result.stdout == "" and not os.path.exists(f"{name}.hex"), name


def measure(shape, noise=0.0, repeats=1):
    rng = random.Random(1)
    return [
        [1023 * shape(level / 1023) + rng.uniform(-noise, noise) for _ in range(repeats)]
        for level in LEVELS
    ]


def srgb(x):
    return x / 12.92 if x <= 0.04045 else ((x + 0.055) / 1.055) ** 2.4


for gamma in (1.0, 1.8, 2.2, 2.4, 2.6):
    expect_fit(f"gamma-{gamma}", measure(lambda x: x**gamma))
expect_fit("srgb", measure(srgb))
expect_fit("sagging", measure(lambda x: 0.6 + 0.009 * (1 - x) ** 2.2))
expect_fit("noisy", measure(lambda x: x**2.2, noise=0.4))
expect_fit("whole-codes", [[round(code)] for [code] in measure(lambda x: x**2.2)])
expect_fit("black-half", measure(lambda x: max(2 * x - 1, 0), noise=0.5))
expect_fit("white", measure(lambda x: 1, noise=0.9))
expect_fit("dim", measure(lambda x: x**2.2 * 0.501))  # Dark, gentle curves are the slowest to search.
expect_fit("million-readings", measure(lambda x: x**2.2, noise=0.1, repeats=1000))

for bad_level in (100, 500, 900):
    glitched = measure(lambda x: x**2.2, noise=0.1)
    glitched[bad_level][0] += 6
    expect_refusal(f"glitch-{bad_level}", glitched, bad_level)

for bad_level, code in ((0, 8), (1023, 1015)):
    disagreeing = measure(lambda x: x**2.2)
    disagreeing[bad_level].append(code)
    expect_refusal(f"disagreeing-{bad_level}", disagreeing, bad_level)

expect_refusal("steep-at-black", measure(lambda x: x ** (1 / 2.2)), 1)

expect_bad_input("falling", measure(lambda x: (1 - x) ** 2.2), "falls from level 0 to level 1023")
expect_bad_input("black", measure(lambda x: 0, noise=0.9), "white is below 512")
