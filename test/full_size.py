#!/usr/bin/env python3
"""Runs the built program, $PROGRAM, on full-size thumbnails, up to 4K."""
import math
import os

from helpers.files import grainy, noise, write_pictures
from helpers.program import run_checks
from helpers.sampling import check


def check_noise():
    background, source = noise(1280, 720), noise(1280, 720)
    write_pictures(background, source)

    frame = [(0, 0), (1279, 1), (1278, 719), (400, 718), (401, 600), (1, 601)]
    check("nearly the whole frame", background, source, frame, (0, 0), (0, 610, 390, 110))

    turns = [math.tau * i / 600 for i in range(600)]
    reaches = [260 + 70 * math.sin(9 * turn) for turn in turns]
    lasso = [(round(640 + r * math.cos(t)), round(360 + r * math.sin(t))) for r, t in zip(reaches, turns)]
    check("a lasso", background, source, lasso, (500, 30), (40, 40, 465, 640))


def around_4k_center(reaches):
    turns = (math.tau * i / len(reaches) for i in range(len(reaches)))
    return [(round(1920 + 1.5 * r * math.cos(t)), round(1080 + r * math.sin(t))) for r, t in zip(reaches, turns)]


def check_4k():
    background, source = grainy(3840, 2160, 30), grainy(3840, 2160, 110)
    write_pictures(background, source)

    lasso = around_4k_center([800 + 50 * math.sin(17 * math.tau * i / 1500) for i in range(1500)])
    title = (100, 100, 1000, 400)
    blended = check("a 4K lasso", background, source, lasso, (650, 230), title, 64, range(200, 400))

    # That result is the next background, so a large file with filtered rows is read too.
    os.replace("out.png", "background.png")
    explosion = around_4k_center([990, 500] * 40)
    check("a 4K explosion", blended, source, explosion, (435, 90), (100, 100, 780, 300), 64, range(10, 16))


run_checks(check_noise, check_4k)
