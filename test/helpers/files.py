"""Makes the program's inputs, and reads its results.

The PNGs are written and read here with Python's zlib, so nothing is shared with the program.
"""
import random
import struct
import zlib
from pathlib import Path

INPUTS = ["background.png", "source.png", "outline.txt"]
SIGNATURE = b"\x89PNG\r\n\x1a\n"
rng = random.Random(1)


def write_png(path, rows):
    def chunk(name, body):
        return struct.pack(">I", len(body)) + name + body + struct.pack(">I", zlib.crc32(name + body))

    header = struct.pack(">IIBBBBB", len(rows[0]) // 3, len(rows), 8, 2, 0, 0, 0)
    pixels = zlib.compress(b"".join(b"\0" + row for row in rows), 1)
    with open(path, "wb") as file:
        file.write(SIGNATURE + chunk(b"IHDR", header) + chunk(b"IDAT", pixels) + chunk(b"IEND", b""))


def read_png(path, channels=3):
    """Reads an RGB or RGBA file whose rows use the left, average and Paeth filters, as the program's do."""
    with open(path, "rb") as file:
        data = file.read()
    assert data.startswith(SIGNATURE)
    width, height, depth, kind = struct.unpack(">IIBB", data[16:26])
    assert (depth, kind) == (8, {3: 2, 4: 6}[channels])
    at, compressed = 8, b""
    while at < len(data):
        end = at + 8 + int.from_bytes(data[at:at + 4], "big")
        assert zlib.crc32(data[at + 4:end]) == int.from_bytes(data[end:end + 4], "big")
        if data[at + 4:at + 8] == b"IDAT":
            compressed += data[at + 8:end]
        at = end + 4

    stored, size = zlib.decompress(compressed), 1 + channels * width
    assert len(stored) == size * height
    rows, above = [], bytes(channels * (1 + width))
    for start in range(0, len(stored), size):
        kind = stored[start]
        assert kind in (1, 3, 4)
        row = bytearray(channels)
        for byte, b, c in zip(stored[start + 1:start + size], above[channels:], above):
            a = row[-channels]
            if kind == 4:
                from_a, from_b, from_c = abs(b - c), abs(a - c), abs(a + b - 2 * c)
                guess = a if from_a <= from_b and from_a <= from_c else b if from_b <= from_c else c
            else:
                guess = a if kind == 1 else (a + b) // 2
            row.append((byte + guess) & 255)
        rows.append(bytes(row[channels:]))
        above = row
    return rows


def write_pictures(background, source):
    write_png("background.png", background)
    write_png("source.png", source)


def write_outline(corners, crisp=()):
    """`crisp` has the numbers of the edges that are crisp."""
    with open("outline.txt", "w") as file:
        for i, (x, y) in enumerate(corners):
            file.write(f"{x} {y} crisp\n" if i in crisp else f"{x} {y}\n")


def noise(width, height):
    return [rng.randbytes(3 * width) for _ in range(height)]


def grainy(width, height, level):
    """Rows of grain, which get lighter toward the bottom."""
    grain = [round(rng.gauss(0, 4)) for _ in range(256)]
    tables = (bytes(level + y // 20 + offset for offset in grain) for y in range(height))
    return [rng.randbytes(3 * width).translate(table) for table in tables]


def write_any_inputs():
    """For checks in which the pixels don't matter. They take many bands, and more than fills a pipe."""
    write_pictures(noise(1280, 720), noise(1280, 720))
    write_outline([(300, 20), (980, 100), (640, 700)])


def contents(path):
    return Path(path).read_bytes()
