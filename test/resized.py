#!/usr/bin/env python3
"""Runs the built program, $PROGRAM, on the README's examples, and on a phone photo that's resized."""
import os
import runpy

from helpers.files import grainy, write_pictures
from helpers.program import run, run_checks
from helpers.sampling import check


def check_phone_photo():
    background, source = grainy(1280, 720, 30), grainy(4032, 3024, 60)
    write_pictures(background, source)

    # It reaches every side of the photo, so some of the squares are cut off.
    subject = [(0, 0), (2500, 0), (4031, 900), (3300, 1700), (4031, 3023), (700, 2811), (0, 1500)]
    title = (1000, 0, 400, 60)
    check("a photo at 21.7%", background, source, subject, (-150, 100), title, crisp=[3],
          percent="21.7", flip=True, overhang=200)
    check("a photo at 400%", background, source, subject, (-1500, -8400), (0, 650, 40, 70),
          percent="400", overhang=20000, tries=45)


def check_demo():
    demo = os.path.join(os.path.dirname(os.path.abspath(__file__)), "..", "demo")
    runpy.run_path(os.path.join(demo, "make_pictures.py"))
    command = ["bay.png", "sunset.png", os.path.join(demo, "sun.txt"), "-o", "out.png"]
    for options, placed, correction in [
        ("--at 540,150", "524,159", "33.5"),
        ("--at 700,280 --scale 62.5", "684,286", "28.7"),
        ("--at -60,370 --scale 37.5 --flip --overhang 70", "-69,372", "77.9"),
        ("--at 900,0 --scale 150 --overhang 600", "884,-11", "48.3"),
    ]:
        printed = run(*command, *options.split(), "--title", "50,140,525,110")[0].decode()
        assert printed == f"placed at {placed}, with a border correction of {correction} levels\n", options


run_checks(check_demo, check_phone_photo)
