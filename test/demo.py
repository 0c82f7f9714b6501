#!/usr/bin/env python3
"""Runs the built program, $PROGRAM, on the README's examples."""
import runpy
from pathlib import Path

from helpers.layers import check_layer
from helpers.program import run, run_checks

DEMO = Path(__file__).resolve().parent.parent / "demo"


def check_demo():
    bay = runpy.run_path(str(DEMO / "make_pictures.py"))["bay"]
    background = [bytes(round(level) for x in range(1280) for level in bay(x, y)) for y in range(720)]

    # Two of them also have the count, the columns and the rows of their layer's opaque pixels.
    for options, placed, correction, layer in [
        ("--at 540,150", "524,159", "33.5", (167_451, (524, 1144), (159, 499))),
        ("--at 700,280 --scale 62.5", "684,286", "28.7", None),
        ("--at -60,370 --scale 37.5 --flip --overhang 70", "-69,372", "77.9", (17_496, (0, 163), (373, 499))),
        ("--at 900,0 --scale 150 --overhang 600", "884,-11", "48.3", None),
    ]:
        arguments = ["bay.png", "sunset.png", DEMO / "sun.txt", *options.split(), "--title", "50,140,525,110"]
        printed, _ = run(*arguments, "-o", "out.png")
        assert printed.decode() == f"placed at {placed}, with a border correction of {correction} levels\n", options
        if layer:
            assert check_layer(background, arguments) == layer, options


run_checks(check_demo)
