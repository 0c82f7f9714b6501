#!/usr/bin/env python3
"""Times the built program, $PROGRAM, on spiky outlines whose borders differ widely.

Each is held to a multiple of the processor time that the same outline takes on matching pictures,
where no pixel needs extra care. That hardly depends on the machine's speed or load.
"""
import math
import resource

from helpers.files import noise, rng, write_outline, write_png
from helpers.program import run, run_checks


def processor_time(background, source, limit=resource.RLIM_INFINITY):
    """A run that takes more than `limit` seconds is ended by a signal."""
    before = sum(resource.getrusage(resource.RUSAGE_CHILDREN)[:2])
    run(background, source, "outline.txt", "-o", "out.png", "--radius", "0",
        preexec_fn=lambda: resource.setrlimit(resource.RLIMIT_CPU, (limit, limit)))
    return sum(resource.getrusage(resource.RUSAGE_CHILDREN)[:2]) - before


def check_speed(name, background, source, corners):
    write_outline(corners)
    matching = processor_time("gray.png", "gray.png")
    print(f"{name}: {matching:.1f} s of processor time on matching pictures", end=", ", flush=True)
    print(f"and {processor_time(background, source, math.ceil(30 * matching)):.1f} s on these")


def write_contrasts(width, height):
    for name, top, bottom in [("day.png", 255, 0), ("night.png", 0, 255), ("gray.png", 128, 128)]:
        write_png(name, [bytes([top if 2 * y < height else bottom]) * 3 * width for y in range(height)])
    write_png("across.png", [bytes(i // 3 * 256 // width for i in range(3 * width))] * height)
    write_png("down.png", [bytes([y * 256 // height]) * 3 * width for y in range(height)])


def starburst(width, height, spikes, outer, inner):
    places = [(inner if i % 2 else outer, math.pi * i / spikes) for i in range(2 * spikes)]
    return [(round(width / 2 + 1.7 * r * math.cos(a)), round(height / 2 + r * math.sin(a))) for r, a in places]


def comb(columns, thickness, lengths, root, bottom):
    corners = []
    for x in columns:
        tip = root - rng.choice(lengths)
        corners += [(x, root), (x, tip), (x + thickness, tip), (x + thickness, root)]
    return corners + [(corners[-1][0], bottom), (columns[0], bottom)]


def check_4k():
    write_contrasts(3840, 2160)
    check_speed("400 spikes", "day.png", "night.png", starburst(3840, 2160, 400, 1050, 500))
    check_speed("900 strands", "across.png", "down.png", comb(range(120, 3720, 4), 2, range(200, 701), 800, 2100))


def random_outlines(width, height):
    """Each has a long border beside a wide room, where its weights nearly cancel."""
    right, bottom = width - 1, height - 1
    depth, pitch = rng.randrange(height // 4, 3 * height // 4), rng.randrange(2, 6)
    columns = range(1, right - pitch, pitch)
    yield "a starburst", starburst(width, height, rng.randrange(150, 250), 350, rng.randrange(150, 250))
    yield "a comb", comb(columns, 1, range(depth // 2, depth), depth, bottom)
    yield "a zigzag", [(0, 0)] + [(x, y) for y in range(1, bottom) for x in (right, right - depth)] + [(0, bottom)]
    slits = [corner for x in columns for corner in [(x, 2), (x + 1, depth), (x, 1)]]
    yield "hairline slits", [(0, 0)] + slits + [(right, 0), (right, bottom), (0, bottom)]


def check_random_outlines():
    write_contrasts(1280, 720)
    for name in ("noise.png", "other.png"):
        write_png(name, noise(1280, 720))
    for background, source in [("day.png", "night.png"), ("across.png", "down.png"), ("noise.png", "other.png")]:
        for name, corners in random_outlines(1280, 720):
            check_speed(f"{name} from {source}", background, source, corners)


run_checks(check_random_outlines, check_4k)
