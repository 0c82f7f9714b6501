# Reviews

## 2027-01-07, at 90558a2
One bug was found, and it's about speed. No run gave a wrong pixel or placement, or a panic.

### Bug: a spiky outline over strong contrast takes minutes
The input is a starburst of 400 spikes on a 4K picture that's light above and dark below. This
script makes it:

```python
import math, struct, zlib
def chunk(name, body):
    return struct.pack(">I", len(body)) + name + body + struct.pack(">I", zlib.crc32(name + body))
for name, top, bottom in [("day", 255, 0), ("night", 0, 255), ("gray", 128, 128)]:
    rows = b"".join(b"\0" + bytes([top if y < 1080 else bottom]) * 3 * 3840 for y in range(2160))
    open(name + ".png", "wb").write(b"\x89PNG\r\n\x1a\n"
        + chunk(b"IHDR", struct.pack(">IIBBBBB", 3840, 2160, 8, 2, 0, 0, 0))
        + chunk(b"IDAT", zlib.compress(rows, 1)) + chunk(b"IEND", b""))
with open("burst.txt", "w") as file:
    for i in range(800):
        r, a = 500 if i % 2 else 1050, math.pi * i / 400
        print(round(1920 + 1.7 * r * math.cos(a)), round(1080 + r * math.sin(a)), file=file)
```

It should take seconds. The same outline takes under one where the pictures match, and README.md's
slowest figure for 400 spikes is 40 s, on pure noise. These are the times on four cores with AVX-512:

| Command | Time |
|-|-|
| `main day.png night.png burst.txt -o out.png` | **394 s**, with nothing printed until the end |
| `main day.png gray.png burst.txt -o out.png` | 41 s, and 85 s with `--layer` |
| `main gray.png gray.png burst.txt -o out.png` | 0.6 s |

The slow runs' pictures were right, by a sample of their pixels. The first case also takes 61 s at
1920 by 1080, 19 s at 1280 by 720, and 18 s at 4K with 200 spikes. It doesn't need pure black and
white to be slow: the demo's own pictures take 7 s with 400 spikes at 1280 by 720, and 0.1 s with 100.

### For the owner to decide
Each of these was seen, and may be what you want.
- **An input can be overwritten if files change during a run.** While a slow run was blending,
  its layer's name was made a link to the source. The source was replaced, and it exited with 0.
  README.md names this gap. It needs another program's help, but a slow run leaves it open for long.
- **Nothing stops a write to another file as it runs,** since package.stet says `may edit anything`.
  Its comment relies on the claims, and they don't cover what the saving step itself writes (see
  below). No stray write was seen, apart from a hidden temporary file after a kill, which the next
  run removes.
- **An old layer can sit beside a new result.** Run with `--layer`, and then without it at another
  `--at`: the two files no longer match, and nothing says so.
- **A background's EXIF rotation is dropped,** with its other metadata, and so is a gray picture's
  ICC profile. A viewer that heeds those would show the result turned, or in other tones.
- **A link to /dev/stdout is refused** as the result or the layer, with exit code 3, and so is
  `-o /proc/self/fd/1`. So the layer can't be piped. NOTES.md says, with no exception, that a link at
  the layer's name is followed.

### What was tried
- About 20,000 random runs were compared with a separate plain version, written in C on libpng, and
  12,600 of them had a placement. They had every kind of PNG up to 8 bits, any opacity, many ways of
  compressing, thin and concave outlines, crisp edges, ties, titles, and every option. Placements,
  printed lines, layers and outside pixels all matched exactly. No color was more than 0.52 of a level
  from the unrounded formula, which was checked at every pixel, or at a sample in large pictures.
- The same comparison on strips of 400,000 by 3 and 3 by 400,000, 4K spirals, stars and a sliver,
  and a lasso of 28,000 corners in a 192-megapixel source.
- 2,500 PNGs that were damaged or cut short, a header that claims the largest size, two PNGs in one
  file, color-space chunks, odd outline files, and the limits of each option.
- Odd output names with `--layer`, links, folders, pipes and a full disk, the program piped into
  itself, 60 kills, six runs at once to one output, and an input that's replaced while it's read.

### What's called proved
Six slips were put into a scratch copy of src/main.stet, and `stet prove src/main.stet` still passed:
- `save` writes to another path.
- `save` writes the flat result in place of the layer.
- `Output.add` leaves out the bands after the first sync.
- The default placement isn't centered.
- The source and the background are swapped.
- The printed line has X and Y the wrong way round.

The program has none of these faults, but those jobs are only tested.

## 2027-01-07, at 6242947
This looked where the review above didn't. It found one small new bug, in which error is reported.
No run gave a wrong pixel or a panic.

### The speed bug above is still open, and doesn't need strong contrast
An outline like hair, with 900 upright strands that are 2 pixels wide, 4 apart and 200 to 700 long,
took **243 s** on two smooth 4K pictures with light grain. With 300 strands it took 4 s, and with 100
it took 0.3 s. A fix should be timed on such a comb too.

### Small bug: trouble with a picture can be reported before a crossing outline
    printf '10 20\n410 320\n390 30\n25 300\n' > crossed.txt
    ln -s loop.png loop.png
    touch out.png
    main loop.png sunset.png crossed.txt -o out.png

It should say that the outline crosses itself, and exit with 1, since NOTES.md says that's "reported
before any trouble with the pictures". It does so if out.png isn't there. But as it is, it says
`"loop.png": the path or the operation is invalid`, and exits with 2. Nothing is written either way.

### For the owner to decide
Each of these was seen, and may be what you want. NOTES.md gives the rules behind the first three.
- **Colors that can't be seen change those that can.** Take a background that's gray 200 on the left
  and clear on the right, and paste a gray 200 square across both. If the clear part hides black, as
  in a layer from this program, the square falls to 106 near the clear part. If it hides gray 200, the
  square stays at 200. The two backgrounds look the same.
- **A clear hole in the source tints the background behind it.** A gray 160 square with a clear
  middle, on a gray 200 background, leaves a patch of 240 where the hole is.
- **The search may push nearly all of the cutout off the frame,** since one visible pixel is enough.
  On the demo's pictures, `--at 1200,300 --overhang 700` shows 13,696 of its pixels with `--radius 0`,
  and 793 with `--radius 100`.
- **Two shapes in one outline file can be joined without a word.** Two squares, 100 pixels on a side
  and 200 apart, with a blank line between them, were pasted as one long rectangle. It depends on
  which corners they start at. When each ends on its first corner, they're refused as crossing.
- **A gAMA chunk after the pixels is moved before them.** PNG forbids it there, so libpng ignores it
  in the background, but heeds it in the result. With a gamma of 1.0, a pixel outside the outline
  that read as 24,34,96 then reads as 87,102,164, though its stored value is the same.
- **Some files that other programs read are refused,** with exit code 2: a PNG with a bad checksum
  on only a text chunk, and an outline in UTF-16, or with a Latin-1 letter in a comment.

### What was tried
- A build with `--no-avx512`, on 1, 2, 3 or 7 cores, wrote the same bytes as the usual build in each
  of 2,660 random runs, or refused them too. It was about as fast.
- Those runs were meant to beat the error estimate, which README.md says is only tested. They had
  combs, slits, zigzags, slivers, stars and spirals, at 1% to 400%, with each channel in black and
  white stripes, checks or noise. The 2,177 with a placement were compared with a new plain version
  in C, at 10 million pixels. No color was more than 0.52 of a level from the unrounded formula, and
  the outside pixels, layers and printed corrections all matched.
- Speed, on smooth pictures up to 48 megapixels: a search of the whole 4K frame, with any overhang,
  a translucent border or 380 titles, and thin rings, snowflakes, ragged edges and outlines of up to
  284,000 corners. Apart from the comb above, none took over 7 s or 540 MB.
- PNGs with one-byte or empty IDAT chunks, a flush every 7 bytes, a PNG inside a chunk, 100 MB of
  text, and animation frames. Outlines with other line ends and encodings, or written out twice.
- Inputs from slow pipes and standard input, and output to a socket, a full non-blocking pipe and
  other descriptors. Closed standard streams, low limits on memory, open files and file size,
  interrupts during a save, and repeated or misspelled options.
