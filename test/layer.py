#!/usr/bin/env python3
"""Runs the built program, $PROGRAM, with --layer: on the README's examples, at 4K and through links."""
import os
import re
import runpy
import subprocess
import tempfile
from pathlib import Path

from sampling import grainy, read_png, write_png

DEMO = Path(__file__).resolve().parent.parent / "demo"
DEMO_INPUTS = ["bay.png", "sunset.png", DEMO / "sun.txt"]


def run(*arguments, stdout=subprocess.PIPE):
    return subprocess.run([os.environ["PROGRAM"], *arguments], stdout=stdout, stderr=subprocess.PIPE)


def check_layer(background, arguments):
    """Checks the layer for an opaque background. Returns its opaque pixels' count, columns and rows."""
    without, ran = run(*arguments, "-o", "flat.png"), run(*arguments, "-o", "thumbnail.png", "--layer")
    assert (ran.returncode, ran.stdout, ran.stderr) == (0, without.stdout, b""), ran
    assert Path("thumbnail.png").read_bytes() == Path("flat.png").read_bytes()

    result, layer = read_png("thumbnail.png"), read_png("thumbnail-cutout.png", channels=4)
    assert (len(layer), len(layer[0]) // 4) == (len(background), len(background[0]) // 3)
    runs = []
    for y, row in enumerate(layer):
        laid_over, cleared = bytearray(background[y]), bytearray(len(row))
        for opaque in re.finditer(b"\xff+", row[3::4]):
            left, end = opaque.span()
            runs.append((y, left, end))
            cleared[4 * left:4 * end] = row[4 * left:4 * end]
            for c in range(3):
                laid_over[3 * left + c:3 * end:3] = row[4 * left + c:4 * end:4]
        assert row == cleared and laid_over == result[y], y

    rows, lefts, ends = zip(*runs)
    return sum(ends) - sum(lefts), (min(lefts), max(ends) - 1), (min(rows), max(rows))


def check_demo():
    bay = runpy.run_path(str(DEMO / "make_pictures.py"))["bay"]
    background = [bytes(round(level) for x in range(1280) for level in bay(x, y)) for y in range(720)]
    for options, expected in [
        ("--at 540,150", (167_451, (524, 1144), (159, 499))),
        ("--at -60,370 --scale 37.5 --flip --overhang 70", (17_496, (0, 163), (373, 499))),
    ]:
        assert check_layer(background, DEMO_INPUTS + options.split() + ["--title", "50,140,525,110"]) == expected


def check_4k():
    background = grainy(3840, 2160, 30)
    write_png("background.png", background)
    write_png("source.png", grainy(3840, 2160, 110))
    Path("triangle.txt").write_text("0 0\n2159 0\n0 2159\n")
    found = check_layer(background, ["background.png", "source.png", "triangle.txt", "--at", "900,0", "--radius", "0"])
    assert found == (2160 * 2161 // 2, (900, 3059), (0, 2159))


def check_names():
    """The layer goes beside the result, even outside the working folder or if that isn't UTF-8."""
    summary = run(*DEMO_INPUTS, "-o", "out.png", "--layer").stdout
    result, layer = Path("out.png").read_bytes(), Path("out-cutout.png").read_bytes()
    with tempfile.TemporaryDirectory() as folder:
        stem = os.path.join(folder, os.fsdecode(b"\xe9p.12"))
        assert run(*DEMO_INPUTS, "-o", stem + ".PNG", "--layer").returncode == 0
        assert Path(stem + "-cutout.PNG").read_bytes() == layer

    os.symlink("/dev/null", "alone.png")
    assert run(*DEMO_INPUTS, "-o", "alone.png", "--layer").returncode == 0
    assert Path("alone-cutout.png").read_bytes() == layer

    # Neither way round does a link let the layer replace the result, even if it leads to nothing yet.
    for stem, target, link in [("a", "a.png", "a-cutout.png"), ("b", "b-cutout.png", "b.png")]:
        os.symlink(target, link)
        ran = run(*DEMO_INPUTS, "-o", f"{stem}.png", "--layer")
        assert (ran.returncode, ran.stdout) == (3, b"") and f"{stem}-cutout.png".encode() in ran.stderr, ran
        assert Path(f"{stem}.png").read_bytes() == result

    # Saving the result parts it from a hard link.
    Path("hard.png").write_text("an earlier result")
    os.link("hard.png", "hard-cutout.png")
    assert run(*DEMO_INPUTS, "-o", "hard.png", "--layer").returncode == 0
    assert (Path("hard.png").read_bytes(), Path("hard-cutout.png").read_bytes()) == (result, layer)

    before = Path("sunset.png").read_bytes()
    for link in (os.symlink, os.link):
        link("sunset.png", "alias-cutout.png")
        ran = run(*DEMO_INPUTS, "-o", "alias.png", "--layer")
        assert ran.returncode == 1 and b"would overwrite" in ran.stderr, ran
        assert Path("sunset.png").read_bytes() == before and not os.path.exists("alias.png")
        os.remove("alias-cutout.png")

    with open("printed-cutout.png", "wb") as file:
        ran = run(*DEMO_INPUTS, "-o", "printed.png", "--layer", stdout=file)
    assert (ran.returncode, ran.stderr) == (0, summary) and Path("printed-cutout.png").read_bytes() == layer


def check_late_links():
    """Either name is made a link to the source while the background is still arriving."""
    before = Path("sunset.png").read_bytes()
    os.mkfifo("pipe")
    for name in ("late.png", "late-cutout.png"):
        command = [os.environ["PROGRAM"], "pipe", *DEMO_INPUTS[1:], "-o", "late.png", "--layer"]
        with subprocess.Popen(command, stdout=subprocess.PIPE, stderr=subprocess.PIPE, text=True) as running:
            with open("pipe", "wb") as pipe:  # This waits until the program opens it.
                os.symlink("sunset.png", name)
                pipe.write(Path("bay.png").read_bytes())
            printed, message = running.communicate()
        assert Path("sunset.png").read_bytes() == before, name
        assert (running.returncode, printed) == (3, "") and name in message, (name, message)
        os.remove(name)

    # A source that only appears while the outline is arriving is protected too, wherever it's moved.
    os.mkfifo("corners")
    with subprocess.Popen([os.environ["PROGRAM"], "pipe", "new.png", "corners", "-o", "moved.png"]) as running:
        with open("corners", "wb") as pipe:
            Path("new.png").write_bytes(before)
            pipe.write(DEMO_INPUTS[2].read_bytes())
        with open("pipe", "wb") as pipe:
            os.link("new.png", "moved.png")
            Path("newer.png").write_bytes(before)
            os.replace("newer.png", "new.png")
            pipe.write(Path("bay.png").read_bytes())
    assert running.returncode == 3 and Path("moved.png").read_bytes() == before


check_demo()
check_names()
check_late_links()
check_4k()
