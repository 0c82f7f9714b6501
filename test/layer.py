#!/usr/bin/env python3
"""Runs the built program, $PROGRAM, with --layer: at 4K, and with the result in any folder."""
import os
import tempfile

from helpers.files import INPUTS, contents, grainy, write_any_inputs, write_outline, write_pictures
from helpers.layers import check_layer
from helpers.program import run, run_checks


def check_4k():
    background = grainy(3840, 2160, 30)
    write_pictures(background, grainy(3840, 2160, 110))
    write_outline([(0, 0), (2159, 0), (0, 2159)])
    found = check_layer(background, INPUTS + ["--at", "900,0", "--radius", "0"])
    assert found == (2160 * 2161 // 2, (900, 3059), (0, 2159))


def check_name():
    """The layer goes beside the result, even outside the working folder or if that isn't UTF-8."""
    write_any_inputs()
    run(*INPUTS, "-o", "out.png", "--layer")
    with tempfile.TemporaryDirectory() as folder:
        stem = os.path.join(folder, os.fsdecode(b"\xe9p.12"))
        run(*INPUTS, "-o", stem + ".PNG", "--layer")
        assert contents(stem + "-cutout.PNG") == contents("out-cutout.png")


run_checks(check_name, check_4k)
