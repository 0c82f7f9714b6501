#!/usr/bin/env python3
"""Runs the built program, $PROGRAM, on full-size thumbnails, up to 4K.

The PNGs are written and read here with Python's zlib, and a sample of pixels is compared with the
textbook formula, so nothing is shared with the program.
"""
import math
import os
import random
import struct
import subprocess
import sys
import time
import zlib
from fractions import Fraction

SIGNATURE = b"\x89PNG\r\n\x1a\n"
rng = random.Random(1)


def write_png(path, rows):
    def chunk(name, body):
        return struct.pack(">I", len(body)) + name + body + struct.pack(">I", zlib.crc32(name + body))

    header = struct.pack(">IIBBBBB", len(rows[0]) // 3, len(rows), 8, 2, 0, 0, 0)
    pixels = zlib.compress(b"".join(b"\0" + row for row in rows), 1)
    with open(path, "wb") as file:
        file.write(SIGNATURE + chunk(b"IHDR", header) + chunk(b"IDAT", pixels) + chunk(b"IEND", b""))


def read_png(path):
    """Reads an RGB file whose rows use the left, average and Paeth filters, as the program's do."""
    with open(path, "rb") as file:
        data = file.read()
    assert data.startswith(SIGNATURE)
    width, height, depth, kind = struct.unpack(">IIBB", data[16:26])
    assert (depth, kind) == (8, 2)
    at, compressed = 8, b""
    while at < len(data):
        end = at + 8 + int.from_bytes(data[at:at + 4], "big")
        assert zlib.crc32(data[at + 4:end]) == int.from_bytes(data[end:end + 4], "big")
        if data[at + 4:at + 8] == b"IDAT":
            compressed += data[at + 8:end]
        at = end + 4

    stored, size = zlib.decompress(compressed), 1 + 3 * width
    assert len(stored) == size * height
    rows, above = [], bytes(3 + 3 * width)
    for start in range(0, len(stored), size):
        kind = stored[start]
        assert kind in (1, 3, 4)
        row = bytearray(3)
        for byte, b, c in zip(stored[start + 1:start + size], above[3:], above):
            a = row[-3]
            if kind == 4:
                from_a, from_b, from_c = abs(b - c), abs(a - c), abs(a + b - 2 * c)
                guess = a if from_a <= from_b and from_a <= from_c else b if from_b <= from_c else c
            else:
                guess = a if kind == 1 else (a + b) // 2
            row.append((byte + guess) & 255)
        rows.append(bytes(row[3:]))
        above = row
    return rows


def pixel(rows, x, y):
    return rows[y][3 * x:3 * x + 3]


def pairs(points):
    return zip(points, points[1:] + points[:1])


def angles(points, x, y, may_be_on_one=False):
    """The signed angle that each segment takes up, or None if x, y is on one and mayn't be."""
    found = []
    for (ax, ay), (bx, by) in pairs(points):
        cross = (ax - x) * (by - y) - (ay - y) * (bx - x)
        dot = (ax - x) * (bx - x) + (ay - y) * (by - y)
        if cross == 0 and dot <= 0 and not may_be_on_one:
            return None
        found.append(math.atan2(cross, dot))
    return found


def nearest(number):
    return math.floor(number + Fraction(1, 2))


def resized_pixel(rows, anchor, scale, x, y):
    """Pixel x, y of an opaque picture that's resized about `anchor`."""
    def shares(start, distance, count):
        center, reach = start + distance / scale, max(1 / scale, 1) / Fraction(2)
        low, high = center - reach + Fraction(1, 2), center + reach + Fraction(1, 2)
        found = [(i, min(high, i + 1) - max(low, i)) for i in range(max(math.floor(low), 0), min(math.ceil(high), count))]
        return [(i, int(share * 2 * scale.numerator)) for i, share in found]

    if scale == 1:
        return pixel(rows, anchor[0] + x, anchor[1] + y)
    across, down = shares(anchor[0], x, len(rows[0]) // 3), shares(anchor[1], y, len(rows))
    areas = [(a * b, pixel(rows, column, row)) for column, a in across for row, b in down]
    total = sum(area for area, _ in areas)
    return bytes(nearest(Fraction(sum(area * color[c] for area, color in areas), total)) for c in range(3))


def mirrored(row):
    result = bytearray(row[::-1])
    result[0::3], result[2::3] = result[2::3], result[0::3]
    return bytes(result)


def check(name, background, source, corners, at, title, radius=16, crisp=(),
          percent=None, flip=False, overhang=None, tries=200):
    """Blends background.png and source.png, checks out.png and returns its rows.

    `crisp` has the numbers of the edges that are crisp.
    """
    frame_width, frame_height = len(background[0]) // 3, len(background)
    with open("outline.txt", "w") as file:
        for i, (x, y) in enumerate(corners):
            file.write(f"{x} {y} crisp\n" if i in crisp else f"{x} {y}\n")
    command = [os.environ["PROGRAM"], "background.png", "source.png", "outline.txt", "-o", "out.png"]
    command += ["--at", "%d,%d" % at, "--title", "%d,%d,%d,%d" % title, "--radius", str(radius)]
    command += ["--scale", percent] if percent else []
    command += ["--flip"] if flip else []
    command += ["--overhang", str(overhang)] if overhang else []
    start = time.monotonic()
    printed = subprocess.run(command, check=True, stdout=subprocess.PIPE, text=True).stdout
    print(f"{name}: {time.monotonic() - start:.2f} s, {printed}", end="")

    result = read_png("out.png")
    left, top, width, height = title
    for y in range(top, top + height):
        assert result[y][3 * left:3 * (left + width)] == background[y][3 * left:3 * (left + width)]

    # From here on, positions are from the top left of the resized box.
    if flip:
        source, corners = [mirrored(row) for row in source], [(len(source[0]) // 3 - 1 - x, y) for x, y in corners]
    anchor, scale = (min(x for x, _ in corners), min(y for _, y in corners)), Fraction(percent or 100) / 100
    corners = [((x - anchor[0]) * scale, (y - anchor[1]) * scale) for x, y in corners]
    right, down = map(int, printed.split()[2].split(",")[:2])
    border, differences = [], []
    for i, ((ax, ay), (bx, by)) in enumerate(pairs(corners)):
        steps = math.ceil(max(abs(bx - ax), abs(by - ay)))
        for step in range(steps):
            x, y = ax + (bx - ax) * step / steps, ay + (by - ay) * step / steps
            border.append((float(x), float(y)))
            x, y = nearest(x), nearest(y)
            under = pixel(background, min(max(x + right, 0), frame_width - 1), min(max(y + down, 0), frame_height - 1))
            is_crisp = i in crisp or (step == 0 and i - 1 in crisp)
            own = resized_pixel(source, anchor, scale, x, y)
            differences.append([0 if is_crisp else b - s for b, s in zip(under, own)])
    correction = math.sqrt(sum(d * d for each in differences for d in each) / (3 * len(border)))
    assert printed.endswith(f" {correction:.1f} levels\n"), (name, correction)

    # Half of the sample is right beside the border, where the weights are hardest to compute.
    visible = [(x, y) for x, y in border if 0 <= x + right < frame_width and 0 <= y + down < frame_height]
    sample = [(rng.randrange(frame_width) - right, rng.randrange(frame_height) - down) for _ in range(tries)]
    sample += [(round(x) + rng.randint(-1, 1), round(y)) for x, y in rng.sample(visible, tries)]
    whole_corners = [(int(1000 * x), int(1000 * y)) for x, y in corners]
    inside = 0
    for x, y in sample:
        if not (0 <= x + right < frame_width and 0 <= y + down < frame_height):
            continue
        actual, turns = pixel(result, x + right, y + down), angles(whole_corners, 1000 * x, 1000 * y)
        if turns is not None and abs(sum(turns)) < 1:
            assert actual == pixel(background, x + right, y + down), (name, x, y)
            continue

        own = resized_pixel(source, anchor, scale, x, y)
        if turns is None and any(angles([corners[i], corners[i + 1]], x, y) is None for i in crisp):
            assert actual == own, (name, x, y)
            continue
        if (x, y) in border:
            assert actual == pixel(background, x + right, y + down), (name, x, y)
            continue

        inside += 1
        tangents = [math.tan(angle / 2) for angle in angles(border, x, y, may_be_on_one=True)]
        weights = [(tangents[i - 1] + tangents[i]) / math.dist(p, (x, y)) for i, p in enumerate(border)]
        for c in range(3):
            correction = sum(w * d[c] for w, d in zip(weights, differences)) / sum(weights)
            expected = min(max(round(own[c] + correction), 0), 255)
            assert abs(actual[c] - expected) <= 1, (name, x, y, actual[c], expected)
    assert inside >= 50
    return result


def check_noise():
    background, source = ([rng.randbytes(3 * 1280) for _ in range(720)] for _ in range(2))
    write_png("background.png", background)
    write_png("source.png", source)

    frame = [(0, 0), (1279, 1), (1278, 719), (400, 718), (401, 600), (1, 601)]
    check("nearly the whole frame", background, source, frame, (0, 0), (0, 610, 390, 110))

    turns = [math.tau * i / 600 for i in range(600)]
    reaches = [260 + 70 * math.sin(9 * turn) for turn in turns]
    lasso = [(round(640 + r * math.cos(t)), round(360 + r * math.sin(t))) for r, t in zip(reaches, turns)]
    check("a lasso", background, source, lasso, (500, 30), (40, 40, 465, 640))

    # A device can't be written a band at a time, and a pipe can't be read a piece at a time.
    command = [os.environ["PROGRAM"], "/dev/stdin", "source.png", "outline.txt", "-o"]
    with open("background.png", "rb") as file:
        piped = file.read()
    subprocess.run(command + ["out.png"], input=piped, check=True, stdout=subprocess.DEVNULL)
    printed = subprocess.run(command + ["/dev/stdout"], input=piped, check=True, stdout=subprocess.PIPE).stdout
    with open("out.png", "rb") as file:
        assert printed == file.read()


def check_standard_output():
    """Under any name, and whether it's a pipe or a file, standard output gets the PNG alone."""
    command = [os.environ["PROGRAM"], "background.png", "source.png", "outline.txt", "-o"]
    summary = subprocess.run(command + ["out.png"], check=True, capture_output=True).stdout
    assert summary.startswith(b"placed at ")
    with open("out.png", "rb") as file:
        expected = file.read()
    for name in ("/dev/stdout", "/dev/fd/1"):
        piped = subprocess.run(command + [name], check=True, capture_output=True)
        assert piped.stdout == expected and piped.stderr == summary, name
    for name in ("/dev/stdout", "/dev/fd/1", "redirected"):
        with open("redirected", "wb") as file:
            ran = subprocess.run(command + [name], check=True, stdout=file, stderr=subprocess.PIPE)
        with open("redirected", "rb") as file:
            assert file.read() == expected and ran.stderr == summary, name

    # Any other output leaves the summary on standard output, even if that's a file.
    with open("redirected", "wb") as file:
        subprocess.run(command + ["/dev/null"], check=True, stdout=file)
    with open("redirected", "rb") as file:
        assert file.read() == summary


def check_links():
    """An input isn't overwritten under another name either."""
    inputs = ["background.png", "source.png", "outline.txt"]
    for name in inputs:
        with open(name, "rb") as file:
            before = file.read()
        for link in (os.symlink, os.link):
            link(name, "alias")
            for arguments in (inputs + ["-o", "alias"], ["alias" if n == name else n for n in inputs] + ["-o", name]):
                ran = subprocess.run([os.environ["PROGRAM"], *arguments], capture_output=True, text=True)
                assert ran.returncode == 1 and "would overwrite" in ran.stderr, (arguments, ran)
            os.remove("alias")
        with open(name, "rb") as file:
            assert file.read() == before


def grainy(width, height, level):
    """Rows of grain, which get lighter toward the bottom."""
    grain = [round(rng.gauss(0, 4)) for _ in range(256)]
    tables = (bytes(level + y // 20 + offset for offset in grain) for y in range(height))
    return [rng.randbytes(3 * width).translate(table) for table in tables]


def around_4k_center(reaches):
    turns = (math.tau * i / len(reaches) for i in range(len(reaches)))
    return [(round(1920 + 1.5 * r * math.cos(t)), round(1080 + r * math.sin(t))) for r, t in zip(reaches, turns)]


def check_4k():
    background, source = grainy(3840, 2160, 30), grainy(3840, 2160, 110)
    write_png("background.png", background)
    write_png("source.png", source)

    lasso = around_4k_center([800 + 50 * math.sin(17 * math.tau * i / 1500) for i in range(1500)])
    title = (100, 100, 1000, 400)
    blended = check("a 4K lasso", background, source, lasso, (650, 230), title, 64, range(200, 400))

    # That result is the next background, so a large file with filtered rows is read too.
    os.replace("out.png", "background.png")
    explosion = around_4k_center([990, 500] * 40)
    check("a 4K explosion", blended, source, explosion, (435, 90), (100, 100, 780, 300), 64, range(10, 16))


def check_phone_photo():
    background, source = grainy(1280, 720, 30), grainy(4032, 3024, 60)
    write_png("background.png", background)
    write_png("source.png", source)

    # It reaches every side of the photo, so some of the squares are cut off.
    subject = [(0, 0), (2500, 0), (4031, 900), (3300, 1700), (4031, 3023), (700, 2811), (0, 1500)]
    title = (1000, 0, 400, 60)
    check("a photo at 21.7%", background, source, subject, (-150, 100), title, crisp=[3],
          percent="21.7", flip=True, overhang=200)
    check("a photo at 400%", background, source, subject, (-1500, -8400), (0, 650, 40, 70),
          percent="400", overhang=20000, tries=45)


def check_demo():
    demo = os.path.join(os.path.dirname(os.path.abspath(__file__)), "..", "demo")
    subprocess.run([sys.executable, os.path.join(demo, "make_pictures.py")], check=True)
    command = [os.environ["PROGRAM"], "bay.png", "sunset.png", os.path.join(demo, "sun.txt"), "-o", "out.png"]
    for options, placed, correction in [
        ("--at 540,150", "524,159", "33.5"),
        ("--at 700,280 --scale 62.5", "684,286", "28.7"),
        ("--at -60,370 --scale 37.5 --flip --overhang 70", "-69,372", "77.9"),
        ("--at 900,0 --scale 150 --overhang 600", "884,-11", "48.3"),
    ]:
        printed = subprocess.check_output(command + options.split() + ["--title", "50,140,525,110"], text=True)
        assert printed == f"placed at {placed}, with a border correction of {correction} levels\n", options


check_demo()
check_noise()
check_standard_output()
check_links()
check_4k()
check_phone_photo()
