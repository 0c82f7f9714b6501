"""Runs the built program, and compares a sample of its pixels with the textbook formula."""
import math
import time
from fractions import Fraction

from .files import INPUTS, read_png, rng, write_outline
from .program import run


def pixel(rows, x, y):
    return rows[y][3 * x:3 * x + 3]


def pairs(points):
    return zip(points, points[1:] + points[:1])


def angles(points, x, y, may_be_on_one=False):
    """The signed angle that each segment takes up, or None if x, y is on one and mayn't be."""
    found = []
    for (ax, ay), (bx, by) in pairs(points):
        cross = (ax - x) * (by - y) - (ay - y) * (bx - x)
        dot = (ax - x) * (bx - x) + (ay - y) * (by - y)
        if cross == 0 and dot <= 0 and not may_be_on_one:
            return None
        found.append(math.atan2(cross, dot))
    return found


def nearest(number):
    return math.floor(number + Fraction(1, 2))


def resized_pixel(rows, anchor, scale, x, y):
    """Pixel x, y of an opaque picture that's resized about `anchor`."""
    def shares(start, distance, count):
        center, reach = start + distance / scale, max(1 / scale, 1) / Fraction(2)
        low, high = center - reach + Fraction(1, 2), center + reach + Fraction(1, 2)
        found = [(i, min(high, i + 1) - max(low, i)) for i in range(max(math.floor(low), 0), min(math.ceil(high), count))]
        return [(i, int(share * 2 * scale.numerator)) for i, share in found]

    if scale == 1:
        return pixel(rows, anchor[0] + x, anchor[1] + y)
    across, down = shares(anchor[0], x, len(rows[0]) // 3), shares(anchor[1], y, len(rows))
    areas = [(a * b, pixel(rows, column, row)) for column, a in across for row, b in down]
    total = sum(area for area, _ in areas)
    return bytes(nearest(Fraction(sum(area * color[c] for area, color in areas), total)) for c in range(3))


def mirrored(row):
    result = bytearray(row[::-1])
    result[0::3], result[2::3] = result[2::3], result[0::3]
    return bytes(result)


def check(name, background, source, corners, at, title, radius=16, crisp=(),
          percent=None, flip=False, overhang=None, tries=200):
    """Blends background.png and source.png, checks out.png and returns its rows.

    `crisp` has the numbers of the edges that are crisp.
    """
    frame_width, frame_height = len(background[0]) // 3, len(background)
    write_outline(corners, crisp)
    command = [*INPUTS, "-o", "out.png"]
    command += ["--at", "%d,%d" % at, "--title", "%d,%d,%d,%d" % title, "--radius", str(radius)]
    command += ["--scale", percent] if percent else []
    command += ["--flip"] if flip else []
    command += ["--overhang", str(overhang)] if overhang else []
    start = time.monotonic()
    printed = run(*command)[0].decode()
    print(f"{name}: {time.monotonic() - start:.2f} s, {printed}", end="")

    result = read_png("out.png")
    left, top, width, height = title
    for y in range(top, top + height):
        assert result[y][3 * left:3 * (left + width)] == background[y][3 * left:3 * (left + width)]

    # From here on, positions are from the top left of the resized box.
    if flip:
        source, corners = [mirrored(row) for row in source], [(len(source[0]) // 3 - 1 - x, y) for x, y in corners]
    anchor, scale = (min(x for x, _ in corners), min(y for _, y in corners)), Fraction(percent or 100) / 100
    corners = [((x - anchor[0]) * scale, (y - anchor[1]) * scale) for x, y in corners]
    right, down = map(int, printed.split()[2].split(",")[:2])
    border, differences = [], []
    for i, ((ax, ay), (bx, by)) in enumerate(pairs(corners)):
        steps = math.ceil(max(abs(bx - ax), abs(by - ay)))
        for step in range(steps):
            x, y = ax + (bx - ax) * step / steps, ay + (by - ay) * step / steps
            border.append((float(x), float(y)))
            x, y = nearest(x), nearest(y)
            under = pixel(background, min(max(x + right, 0), frame_width - 1), min(max(y + down, 0), frame_height - 1))
            is_crisp = i in crisp or (step == 0 and i - 1 in crisp)
            own = resized_pixel(source, anchor, scale, x, y)
            differences.append([0 if is_crisp else b - s for b, s in zip(under, own)])
    correction = math.sqrt(sum(d * d for each in differences for d in each) / (3 * len(border)))
    assert printed.endswith(f" {correction:.1f} levels\n"), (name, correction)

    # Half of the sample is right beside the border, where the weights are hardest to compute.
    visible = [(x, y) for x, y in border if 0 <= x + right < frame_width and 0 <= y + down < frame_height]
    sample = [(rng.randrange(frame_width) - right, rng.randrange(frame_height) - down) for _ in range(tries)]
    sample += [(round(x) + rng.randint(-1, 1), round(y)) for x, y in rng.sample(visible, tries)]
    whole_corners = [(int(1000 * x), int(1000 * y)) for x, y in corners]
    inside = 0
    for x, y in sample:
        if not (0 <= x + right < frame_width and 0 <= y + down < frame_height):
            continue
        actual, turns = pixel(result, x + right, y + down), angles(whole_corners, 1000 * x, 1000 * y)
        if turns is not None and abs(sum(turns)) < 1:
            assert actual == pixel(background, x + right, y + down), (name, x, y)
            continue

        own = resized_pixel(source, anchor, scale, x, y)
        if turns is None and any(angles([corners[i], corners[i + 1]], x, y) is None for i in crisp):
            assert actual == own, (name, x, y)
            continue
        if (x, y) in border:
            assert actual == pixel(background, x + right, y + down), (name, x, y)
            continue

        inside += 1
        tangents = [math.tan(angle / 2) for angle in angles(border, x, y, may_be_on_one=True)]
        weights = [(tangents[i - 1] + tangents[i]) / math.dist(p, (x, y)) for i, p in enumerate(border)]
        for c in range(3):
            correction = sum(w * d[c] for w, d in zip(weights, differences)) / sum(weights)
            expected = min(max(round(own[c] + correction), 0), 255)
            assert abs(actual[c] - expected) <= 1, (name, x, y, actual[c], expected)
    assert inside >= 50
    return result
