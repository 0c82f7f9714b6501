#!/usr/bin/env python3
"""Runs the built program, $PROGRAM, on a phone photo that's resized."""
from helpers.files import grainy, write_pictures
from helpers.program import run_checks
from helpers.sampling import check


def check_phone_photo():
    background, source = grainy(1280, 720, 30), grainy(4032, 3024, 60)
    write_pictures(background, source)

    # It reaches every side of the photo, so some of the squares are cut off.
    subject = [(0, 0), (2500, 0), (4031, 900), (3300, 1700), (4031, 3023), (700, 2811), (0, 1500)]
    title = (1000, 0, 400, 60)
    check("a photo at 21.7%", background, source, subject, (-150, 100), title, crisp=[3],
          percent="21.7", flip=True, overhang=200)
    check("a photo at 400%", background, source, subject, (-1500, -8400), (0, 650, 40, 70),
          percent="400", overhang=20000, tries=45)


run_checks(check_phone_photo)
