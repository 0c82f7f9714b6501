#!/usr/bin/env python3
"""Runs the built program, $PROGRAM, with --layer: on the README's examples, at 4K and in any folder."""
import os
import re
import runpy
import tempfile
from pathlib import Path

from helpers.files import INPUTS, contents, grainy, read_png, write_any_inputs, write_outline, write_pictures
from helpers.program import run, run_checks

DEMO = Path(__file__).resolve().parent.parent / "demo"
DEMO_INPUTS = ["bay.png", "sunset.png", DEMO / "sun.txt"]


def check_layer(background, arguments):
    """Checks the layer for an opaque background. Returns its opaque pixels' count, columns and rows."""
    summary, _ = run(*arguments, "-o", "flat.png")
    assert run(*arguments, "-o", "thumbnail.png", "--layer") == (summary, b"")
    assert contents("thumbnail.png") == contents("flat.png")

    result, layer = read_png("thumbnail.png"), read_png("thumbnail-cutout.png", channels=4)
    assert (len(layer), len(layer[0]) // 4) == (len(background), len(background[0]) // 3)
    runs = []
    for y, row in enumerate(layer):
        laid_over, cleared = bytearray(background[y]), bytearray(len(row))
        for opaque in re.finditer(b"\xff+", row[3::4]):
            left, end = opaque.span()
            runs.append((y, left, end))
            cleared[4 * left:4 * end] = row[4 * left:4 * end]
            for c in range(3):
                laid_over[3 * left + c:3 * end:3] = row[4 * left + c:4 * end:4]
        assert row == cleared and laid_over == result[y], y

    rows, lefts, ends = zip(*runs)
    return sum(ends) - sum(lefts), (min(lefts), max(ends) - 1), (min(rows), max(rows))


def check_demo():
    bay = runpy.run_path(str(DEMO / "make_pictures.py"))["bay"]
    background = [bytes(round(level) for x in range(1280) for level in bay(x, y)) for y in range(720)]
    for options, expected in [
        ("--at 540,150", (167_451, (524, 1144), (159, 499))),
        ("--at -60,370 --scale 37.5 --flip --overhang 70", (17_496, (0, 163), (373, 499))),
    ]:
        assert check_layer(background, DEMO_INPUTS + options.split() + ["--title", "50,140,525,110"]) == expected


def check_4k():
    background = grainy(3840, 2160, 30)
    write_pictures(background, grainy(3840, 2160, 110))
    write_outline([(0, 0), (2159, 0), (0, 2159)])
    found = check_layer(background, INPUTS + ["--at", "900,0", "--radius", "0"])
    assert found == (2160 * 2161 // 2, (900, 3059), (0, 2159))


def check_name():
    """The layer goes beside the result, even outside the working folder or if that isn't UTF-8."""
    write_any_inputs()
    run(*INPUTS, "-o", "out.png", "--layer")
    with tempfile.TemporaryDirectory() as folder:
        stem = os.path.join(folder, os.fsdecode(b"\xe9p.12"))
        run(*INPUTS, "-o", stem + ".PNG", "--layer")
        assert contents(stem + "-cutout.PNG") == contents("out-cutout.png")


run_checks(check_demo, check_name, check_4k)
