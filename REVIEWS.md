# Reviews

## 2027-01-07, at 90558a2
One bug was found, and it's about speed. No run gave a wrong pixel or placement, or a panic.

### Bug: a spiky outline over strong contrast takes minutes
The input is a starburst of 400 spikes on a 4K picture that's light above and dark below. This
script makes it:

```python
import math, struct, zlib
def chunk(name, body):
    return struct.pack(">I", len(body)) + name + body + struct.pack(">I", zlib.crc32(name + body))
for name, top, bottom in [("day", 255, 0), ("night", 0, 255), ("gray", 128, 128)]:
    rows = b"".join(b"\0" + bytes([top if y < 1080 else bottom]) * 3 * 3840 for y in range(2160))
    open(name + ".png", "wb").write(b"\x89PNG\r\n\x1a\n"
        + chunk(b"IHDR", struct.pack(">IIBBBBB", 3840, 2160, 8, 2, 0, 0, 0))
        + chunk(b"IDAT", zlib.compress(rows, 1)) + chunk(b"IEND", b""))
with open("burst.txt", "w") as file:
    for i in range(800):
        r, a = 500 if i % 2 else 1050, math.pi * i / 400
        print(round(1920 + 1.7 * r * math.cos(a)), round(1080 + r * math.sin(a)), file=file)
```

It should take seconds. The same outline takes under one where the pictures match, and README.md's
slowest figure for 400 spikes is 40 s, on pure noise. These are the times on four cores with AVX-512:

| Command | Time |
|-|-|
| `main day.png night.png burst.txt -o out.png` | **394 s**, with nothing printed until the end |
| `main day.png gray.png burst.txt -o out.png` | 41 s, and 85 s with `--layer` |
| `main gray.png gray.png burst.txt -o out.png` | 0.6 s |

The slow runs' pictures were right, by a sample of their pixels. The first case also takes 61 s at
1920 by 1080, 19 s at 1280 by 720, and 18 s at 4K with 200 spikes. It doesn't need pure black and
white to be slow: the demo's own pictures take 7 s with 400 spikes at 1280 by 720, and 0.1 s with 100.

### For the owner to decide
Each of these was seen, and may be what you want.
- **An input can be overwritten if files change during a run.** While a slow run was blending,
  its layer's name was made a link to the source. The source was replaced, and it exited with 0.
  README.md names this gap. It needs another program's help, but a slow run leaves it open for long.
- **Nothing stops a write to another file as it runs,** since package.stet says `may edit anything`.
  Its comment relies on the claims, and they don't cover what the saving step itself writes (see
  below). No stray write was seen, apart from a hidden temporary file after a kill, which the next
  run removes.
- **An old layer can sit beside a new result.** Run with `--layer`, and then without it at another
  `--at`: the two files no longer match, and nothing says so.
- **A background's EXIF rotation is dropped,** with its other metadata, and so is a gray picture's
  ICC profile. A viewer that heeds those would show the result turned, or in other tones.
- **A link to /dev/stdout is refused** as the result or the layer, with exit code 3, and so is
  `-o /proc/self/fd/1`. So the layer can't be piped. NOTES.md says, with no exception, that a link at
  the layer's name is followed.

### What was tried
- About 20,000 random runs were compared with a separate plain version, written in C on libpng, and
  12,600 of them had a placement. They had every kind of PNG up to 8 bits, any opacity, many ways of
  compressing, thin and concave outlines, crisp edges, ties, titles, and every option. Placements,
  printed lines, layers and outside pixels all matched exactly. No color was more than 0.52 of a level
  from the unrounded formula, which was checked at every pixel, or at a sample in large pictures.
- The same comparison on strips of 400,000 by 3 and 3 by 400,000, 4K spirals, stars and a sliver,
  and a lasso of 28,000 corners in a 192-megapixel source.
- 2,500 PNGs that were damaged or cut short, a header that claims the largest size, two PNGs in one
  file, color-space chunks, odd outline files, and the limits of each option.
- Odd output names with `--layer`, links, folders, pipes and a full disk, the program piped into
  itself, 60 kills, six runs at once to one output, and an input that's replaced while it's read.

### What's called proved
Six slips were put into a scratch copy of src/main.stet, and `stet prove src/main.stet` still passed:
- `save` writes to another path.
- `save` writes the flat result in place of the layer.
- `Output.add` leaves out the bands after the first sync.
- The default placement isn't centered.
- The source and the background are swapped.
- The printed line has X and Y the wrong way round.

The program has none of these faults, but those jobs are only tested.
