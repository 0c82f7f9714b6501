#!/usr/bin/env python3
"""Runs the built program, $PROGRAM, on full-size thumbnails, up to 4K.

The PNGs are written and read here with Python's zlib, and a sample of pixels is compared with the
textbook formula, so nothing is shared with the program.
"""
import math
import os
import random
import struct
import subprocess
import time
import zlib

SIGNATURE = b"\x89PNG\r\n\x1a\n"
rng = random.Random(1)


def write_png(path, rows):
    def chunk(name, body):
        return struct.pack(">I", len(body)) + name + body + struct.pack(">I", zlib.crc32(name + body))

    header = struct.pack(">IIBBBBB", len(rows[0]) // 3, len(rows), 8, 2, 0, 0, 0)
    pixels = zlib.compress(b"".join(b"\0" + row for row in rows), 1)
    with open(path, "wb") as file:
        file.write(SIGNATURE + chunk(b"IHDR", header) + chunk(b"IDAT", pixels) + chunk(b"IEND", b""))


def read_png(path):
    """Reads an RGB file whose rows use the left, average and Paeth filters, as the program's do."""
    with open(path, "rb") as file:
        data = file.read()
    assert data.startswith(SIGNATURE)
    width, height, depth, kind = struct.unpack(">IIBB", data[16:26])
    assert (depth, kind) == (8, 2)
    at, compressed = 8, b""
    while at < len(data):
        end = at + 8 + int.from_bytes(data[at:at + 4], "big")
        assert zlib.crc32(data[at + 4:end]) == int.from_bytes(data[end:end + 4], "big")
        if data[at + 4:at + 8] == b"IDAT":
            compressed += data[at + 8:end]
        at = end + 4

    stored, size = zlib.decompress(compressed), 1 + 3 * width
    assert len(stored) == size * height
    rows, above = [], bytes(3 + 3 * width)
    for start in range(0, len(stored), size):
        kind = stored[start]
        assert kind in (1, 3, 4)
        row = bytearray(3)
        for byte, b, c in zip(stored[start + 1:start + size], above[3:], above):
            a = row[-3]
            if kind == 4:
                from_a, from_b, from_c = abs(b - c), abs(a - c), abs(a + b - 2 * c)
                guess = a if from_a <= from_b and from_a <= from_c else b if from_b <= from_c else c
            else:
                guess = a if kind == 1 else (a + b) // 2
            row.append((byte + guess) & 255)
        rows.append(bytes(row[3:]))
        above = row
    return rows


def pixel(rows, x, y):
    return rows[y][3 * x:3 * x + 3]


def pairs(points):
    return zip(points, points[1:] + points[:1])


def angles(points, x, y):
    """The signed angle that each segment takes up, or None if x, y is on one."""
    found = []
    for (ax, ay), (bx, by) in pairs(points):
        cross = (ax - x) * (by - y) - (ay - y) * (bx - x)
        dot = (ax - x) * (bx - x) + (ay - y) * (by - y)
        if cross == 0 and dot <= 0:
            return None
        found.append(math.atan2(cross, dot))
    return found


def check(name, background, source, corners, at, title, radius=16, crisp=()):
    """Blends background.png and source.png, checks out.png and returns its rows.

    `crisp` has the numbers of the edges that are crisp.
    """
    frame_width, frame_height = len(background[0]) // 3, len(background)
    with open("outline.txt", "w") as file:
        for i, (x, y) in enumerate(corners):
            file.write(f"{x} {y} crisp\n" if i in crisp else f"{x} {y}\n")
    command = [os.environ["PROGRAM"], "background.png", "source.png", "outline.txt", "-o", "out.png"]
    command += ["--at", "%d,%d" % at, "--title", "%d,%d,%d,%d" % title, "--radius", str(radius)]
    start = time.monotonic()
    printed = subprocess.run(command, check=True, stdout=subprocess.PIPE, text=True).stdout
    print(f"{name}: {time.monotonic() - start:.2f} s, {printed}", end="")

    result = read_png("out.png")
    left, top, width, height = title
    for y in range(top, top + height):
        assert result[y][3 * left:3 * (left + width)] == background[y][3 * left:3 * (left + width)]

    placed_x, placed_y = map(int, printed.split()[2].split(",")[:2])
    right, down = placed_x - min(x for x, _ in corners), placed_y - min(y for _, y in corners)
    border, differences = [], []
    for i, ((ax, ay), (bx, by)) in enumerate(pairs(corners)):
        steps = max(abs(bx - ax), abs(by - ay))
        for step in range(steps):
            border.append((ax + (bx - ax) * step / steps, ay + (by - ay) * step / steps))
            x, y = (math.floor(n + 0.5) for n in border[-1])
            under = pixel(background, x + right, y + down)
            is_crisp = i in crisp or (step == 0 and i - 1 in crisp)
            differences.append([0 if is_crisp else b - s for b, s in zip(under, pixel(source, x, y))])

    # Half of the sample is right beside the border, where the weights are hardest to compute.
    sample = [(rng.randrange(frame_width) - right, rng.randrange(frame_height) - down) for _ in range(200)]
    sample += [(round(x) + rng.randint(-1, 1), round(y)) for x, y in rng.sample(border, 200)]
    inside = 0
    for x, y in sample:
        if not (0 <= x + right < frame_width and 0 <= y + down < frame_height):
            continue
        actual, turns = pixel(result, x + right, y + down), angles(corners, x, y)
        if turns is None and any(angles([corners[i], corners[i + 1]], x, y) is None for i in crisp):
            assert actual == pixel(source, x, y), (name, x, y)
            continue
        if turns is None or abs(sum(turns)) < 1:
            assert actual == pixel(background, x + right, y + down), (name, x, y)
            continue

        inside += 1
        tangents = [math.tan(angle / 2) for angle in angles(border, x, y)]
        weights = [(tangents[i - 1] + tangents[i]) / math.dist(p, (x, y)) for i, p in enumerate(border)]
        for c in range(3):
            correction = sum(w * d[c] for w, d in zip(weights, differences)) / sum(weights)
            expected = min(max(round(pixel(source, x, y)[c] + correction), 0), 255)
            assert abs(actual[c] - expected) <= 1, (name, x, y, actual[c], expected)
    assert inside >= 50
    return result


def check_noise():
    background, source = ([rng.randbytes(3 * 1280) for _ in range(720)] for _ in range(2))
    write_png("background.png", background)
    write_png("source.png", source)

    frame = [(0, 0), (1279, 1), (1278, 719), (400, 718), (401, 600), (1, 601)]
    check("nearly the whole frame", background, source, frame, (0, 0), (0, 610, 390, 110))

    turns = [math.tau * i / 600 for i in range(600)]
    reaches = [260 + 70 * math.sin(9 * turn) for turn in turns]
    lasso = [(round(640 + r * math.cos(t)), round(360 + r * math.sin(t))) for r, t in zip(reaches, turns)]
    check("a lasso", background, source, lasso, (500, 30), (40, 40, 465, 640))

    # A device can't be written a band at a time, and a pipe can't be read a piece at a time.
    command = [os.environ["PROGRAM"], "/dev/stdin", "source.png", "outline.txt", "-o"]
    with open("background.png", "rb") as file:
        piped = file.read()
    subprocess.run(command + ["out.png"], input=piped, check=True, stdout=subprocess.DEVNULL)
    printed = subprocess.run(command + ["/dev/stdout"], input=piped, check=True, stdout=subprocess.PIPE).stdout
    with open("out.png", "rb") as file:
        assert printed == file.read()


def check_standard_output():
    """Under any name, and whether it's a pipe or a file, standard output gets the PNG alone."""
    command = [os.environ["PROGRAM"], "background.png", "source.png", "outline.txt", "-o"]
    summary = subprocess.run(command + ["out.png"], check=True, capture_output=True).stdout
    assert summary.startswith(b"placed at ")
    with open("out.png", "rb") as file:
        expected = file.read()
    for name in ("/dev/stdout", "/dev/fd/1"):
        piped = subprocess.run(command + [name], check=True, capture_output=True)
        assert piped.stdout == expected and piped.stderr == summary, name
    for name in ("/dev/stdout", "/dev/fd/1", "redirected"):
        with open("redirected", "wb") as file:
            ran = subprocess.run(command + [name], check=True, stdout=file, stderr=subprocess.PIPE)
        with open("redirected", "rb") as file:
            assert file.read() == expected and ran.stderr == summary, name

    # Any other output leaves the summary on standard output, even if that's a file.
    with open("redirected", "wb") as file:
        subprocess.run(command + ["/dev/null"], check=True, stdout=file)
    with open("redirected", "rb") as file:
        assert file.read() == summary


def check_links():
    """An input isn't overwritten under another name either."""
    inputs = ["background.png", "source.png", "outline.txt"]
    for name in inputs:
        with open(name, "rb") as file:
            before = file.read()
        for link in (os.symlink, os.link):
            link(name, "alias")
            for arguments in (inputs + ["-o", "alias"], ["alias" if n == name else n for n in inputs] + ["-o", name]):
                ran = subprocess.run([os.environ["PROGRAM"], *arguments], capture_output=True, text=True)
                assert ran.returncode == 1 and "would overwrite" in ran.stderr, (arguments, ran)
            os.remove("alias")
        with open(name, "rb") as file:
            assert file.read() == before


def grainy(width, height, level):
    """Rows of grain, which get lighter toward the bottom."""
    grain = [round(rng.gauss(0, 4)) for _ in range(256)]
    tables = (bytes(level + y // 20 + offset for offset in grain) for y in range(height))
    return [rng.randbytes(3 * width).translate(table) for table in tables]


def around_4k_center(reaches):
    turns = (math.tau * i / len(reaches) for i in range(len(reaches)))
    return [(round(1920 + 1.5 * r * math.cos(t)), round(1080 + r * math.sin(t))) for r, t in zip(reaches, turns)]


def check_4k():
    background, source = grainy(3840, 2160, 30), grainy(3840, 2160, 110)
    write_png("background.png", background)
    write_png("source.png", source)

    lasso = around_4k_center([800 + 50 * math.sin(17 * math.tau * i / 1500) for i in range(1500)])
    title = (100, 100, 1000, 400)
    blended = check("a 4K lasso", background, source, lasso, (650, 230), title, 64, range(200, 400))

    # That result is the next background, so a large file with filtered rows is read too.
    os.replace("out.png", "background.png")
    explosion = around_4k_center([990, 500] * 40)
    check("a 4K explosion", blended, source, explosion, (435, 90), (100, 100, 780, 300), 64, range(10, 16))


check_noise()
check_standard_output()
check_links()
check_4k()
