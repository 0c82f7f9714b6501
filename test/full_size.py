#!/usr/bin/env python3
"""Runs the built program, $PROGRAM, on full-size thumbnails, up to 4K."""
import math
import os
import subprocess

from sampling import check, grainy, rng, write_png


def check_noise():
    background, source = ([rng.randbytes(3 * 1280) for _ in range(720)] for _ in range(2))
    write_png("background.png", background)
    write_png("source.png", source)

    frame = [(0, 0), (1279, 1), (1278, 719), (400, 718), (401, 600), (1, 601)]
    check("nearly the whole frame", background, source, frame, (0, 0), (0, 610, 390, 110))

    turns = [math.tau * i / 600 for i in range(600)]
    reaches = [260 + 70 * math.sin(9 * turn) for turn in turns]
    lasso = [(round(640 + r * math.cos(t)), round(360 + r * math.sin(t))) for r, t in zip(reaches, turns)]
    check("a lasso", background, source, lasso, (500, 30), (40, 40, 465, 640))

    # A device can't be written a band at a time, and a pipe can't be read a piece at a time.
    command = [os.environ["PROGRAM"], "/dev/stdin", "source.png", "outline.txt", "-o"]
    with open("background.png", "rb") as file:
        piped = file.read()
    subprocess.run(command + ["out.png"], input=piped, check=True, stdout=subprocess.DEVNULL)
    printed = subprocess.run(command + ["/dev/stdout"], input=piped, check=True, stdout=subprocess.PIPE).stdout
    with open("out.png", "rb") as file:
        assert printed == file.read()


def check_standard_output():
    """Under any name, and whether it's a pipe or a file, standard output gets the PNG alone."""
    command = [os.environ["PROGRAM"], "background.png", "source.png", "outline.txt", "-o"]
    summary = subprocess.run(command + ["out.png"], check=True, capture_output=True).stdout
    assert summary.startswith(b"placed at ")
    with open("out.png", "rb") as file:
        expected = file.read()
    for name in ("/dev/stdout", "/dev/fd/1"):
        piped = subprocess.run(command + [name], check=True, capture_output=True)
        assert piped.stdout == expected and piped.stderr == summary, name
    for name in ("/dev/stdout", "/dev/fd/1", "redirected"):
        with open("redirected", "wb") as file:
            ran = subprocess.run(command + [name], check=True, stdout=file, stderr=subprocess.PIPE)
        with open("redirected", "rb") as file:
            assert file.read() == expected and ran.stderr == summary, name

    # Any other output leaves the summary on standard output, even if that's a file.
    with open("redirected", "wb") as file:
        subprocess.run(command + ["/dev/null"], check=True, stdout=file)
    with open("redirected", "rb") as file:
        assert file.read() == summary


def check_links():
    """An input isn't overwritten under another name either."""
    inputs = ["background.png", "source.png", "outline.txt"]
    for name in inputs:
        with open(name, "rb") as file:
            before = file.read()
        for link in (os.symlink, os.link):
            link(name, "alias")
            for arguments in (inputs + ["-o", "alias"], ["alias" if n == name else n for n in inputs] + ["-o", name]):
                ran = subprocess.run([os.environ["PROGRAM"], *arguments], capture_output=True, text=True)
                assert ran.returncode == 1 and "would overwrite" in ran.stderr, (arguments, ran)
            os.remove("alias")
        with open(name, "rb") as file:
            assert file.read() == before


def around_4k_center(reaches):
    turns = (math.tau * i / len(reaches) for i in range(len(reaches)))
    return [(round(1920 + 1.5 * r * math.cos(t)), round(1080 + r * math.sin(t))) for r, t in zip(reaches, turns)]


def check_4k():
    background, source = grainy(3840, 2160, 30), grainy(3840, 2160, 110)
    write_png("background.png", background)
    write_png("source.png", source)

    lasso = around_4k_center([800 + 50 * math.sin(17 * math.tau * i / 1500) for i in range(1500)])
    title = (100, 100, 1000, 400)
    blended = check("a 4K lasso", background, source, lasso, (650, 230), title, 64, range(200, 400))

    # That result is the next background, so a large file with filtered rows is read too.
    os.replace("out.png", "background.png")
    explosion = around_4k_center([990, 500] * 40)
    check("a 4K explosion", blended, source, explosion, (435, 90), (100, 100, 780, 300), 64, range(10, 16))


check_noise()
check_standard_output()
check_links()
check_4k()
