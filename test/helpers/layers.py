"""Runs the built program with and without --layer, and checks the layer against the result."""
import re

from .files import contents, read_png
from .program import run


def check_layer(background, arguments):
    """Checks the layer for an opaque background. Returns its opaque pixels' count, columns and rows."""
    summary, _ = run(*arguments, "-o", "flat.png")
    assert run(*arguments, "-o", "thumbnail.png", "--layer") == (summary, b"")
    assert contents("thumbnail.png") == contents("flat.png")

    result, layer = read_png("thumbnail.png"), read_png("thumbnail-cutout.png", channels=4)
    assert (len(layer), len(layer[0]) // 4) == (len(background), len(background[0]) // 3)
    runs = []
    for y, row in enumerate(layer):
        laid_over, cleared = bytearray(background[y]), bytearray(len(row))
        for opaque in re.finditer(b"\xff+", row[3::4]):
            left, end = opaque.span()
            runs.append((y, left, end))
            cleared[4 * left:4 * end] = row[4 * left:4 * end]
            for c in range(3):
                laid_over[3 * left + c:3 * end:3] = row[4 * left + c:4 * end:4]
        assert row == cleared and laid_over == result[y], y

    rows, lefts, ends = zip(*runs)
    return sum(ends) - sum(lefts), (min(lefts), max(ends) - 1), (min(rows), max(rows))
