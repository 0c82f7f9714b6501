#!/usr/bin/env python3
"""Paints the demo's two pictures, bay.png and sunset.png, in the current folder."""
import math
import struct
import zlib

WIDTH, HEIGHT = 1280, 720


def save(path, color_at):
    def chunk(name, body):
        return struct.pack(">I", len(body)) + name + body + struct.pack(">I", zlib.crc32(name + body))

    pixels = bytearray()
    for y in range(HEIGHT):
        pixels.append(0)
        for x in range(WIDTH):
            pixels.extend(round(level) for level in color_at(x, y))
    header = chunk(b"IHDR", struct.pack(">IIBBBBB", WIDTH, HEIGHT, 8, 2, 0, 0, 0))
    with open(path, "wb") as file:
        file.write(b"\x89PNG\r\n\x1a\n" + header + chunk(b"IDAT", zlib.compress(pixels)) + chunk(b"IEND", b""))


def mix(a, b, amount):
    amount = min(max(amount, 0), 1)
    return [p + (q - p) * amount for p, q in zip(a, b)]


# Five by five letters, for the title.
TITLE = [
    ".### #..# #..# .### #### ###",
    "#... #..# ##.# #... #... .#.",
    ".##. #..# #.## .##. ###. .#.",
    "...# #..# #..# ...# #... .#.",
    "###. .##. #..# ###. #### .#.",
]


def bay(x, y):
    column, row = (x - 60) // 18, (y - 150) // 18
    if 0 <= row < len(TITLE) and 0 <= column < len(TITLE[0]) and TITLE[row][column] == "#":
        return (255, 255, 255)
    if y >= 500:
        ripple = math.sin(y * 0.5 + 2 * math.sin(x * 0.02 + y * 0.13))
        return mix((62, 66, 120), (14, 22, 58), (y - 500) / 220 + 0.08 * ripple)
    sky = mix((24, 34, 96), (168, 104, 140), y / 500 + 0.06 * math.sin(x / 260))
    ridge = 500 - 130 * math.exp(-((x - 150) / 140) ** 2) * (1 + 0.12 * math.sin(x / 23))
    return mix(sky, (26, 24, 56), y - ridge)


def sunset(x, y):
    distance = math.hypot(x - 640, y - 440)
    sky = mix((40, 70, 130), (190, 150, 150), y / 500)
    sky = mix(sky, (255, 190, 70), math.exp(-(distance / 170) ** 2))
    sky = mix(sky, (255, 245, 150), (100 - distance) / 3)
    for cloud_x, cloud_y, length in (560, 385, 130), (730, 430, 110), (700, 300, 90):
        cloud = math.exp(-((x - cloud_x) / length) ** 2 - ((y - cloud_y - 3 * math.sin(x / 31)) / 8) ** 2)
        sky = mix(sky, (170, 110, 110), 0.85 * cloud)
    return sky


save("bay.png", bay)
save("sunset.png", sunset)
