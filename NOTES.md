# Notes

## Rules that must always hold
These hold however the cutout is resized, mirrored or hanging off the frame.

1. Every pixel outside my placed outline, and every one where the resized source is wholly clear, is
   exactly what it was in the background.
2. Every pixel is within one color level of what the plain mean value formula gives for the whole
   resized outline, including what's beyond the frame, however spiky it is.
3. The cutout never covers a pixel of a title area that I protected.
4. An outline that crosses itself is refused, and one that doesn't is never refused for that. This
   never depends on its size or mirroring, however close its corners come.
5. Of the nearby placements that are allowed, I get one that needs the least correction.
6. My input files are never overwritten, within the limit that README.md gives, and a run that's
   refused writes nothing.
7. The layer shows just the placed cutout, so laying it over an opaque background gives exactly the
   result. When a run with `--layer` succeeds, its result and printed line are the same as without it.

## Other rules
The outline:
- Corners are at pixels' centers.
- A corner that repeats the one before it, or closes the loop, is counted once. The line that starts
  the next real edge says whether that's crisp: the last of the repeats, or the first corner for one
  that closes the loop.
- In an outline file, `#` starts a comment and a comma counts as a space.
- An outline that touches itself, or doubles back along an edge, is reported as crossing itself, by
  the corners as they were written. That comes before any trouble with the pictures.

Resizing, in all of which halves round up:
- After any flip, the outline and the source are resized about the center of the top left pixel of
  the outline's box. Corners aren't rounded. The box ends at the column and row that are nearest to
  its furthest corners.
- A resized pixel is the source's average over a square that's centered on the matching spot. The
  square's side is 100/PERCENT source pixels, but at least one. Each source pixel counts by the area
  that it shares with the square, leaving out what's beyond the source. Opacity is averaged that
  way, and colors are also weighted by opacity. Each is rounded to the nearest level.
- A cutout that would be wider or higher than a PNG can be, which is 2^31 - 1 pixels, is refused.

The border:
- Each edge is divided evenly into the fewest steps that go at most one pixel across and one down.
  Each step starts at a border point, whose colors come from the nearest pixel.
- A pixel whose center is a border point keeps the background's color, unless that point is crisp.
  One that's exactly on the outline between two border points takes their corrections, mixed by how
  near each is, so it may differ from the background.
- A crisp edge includes the corners at both of its ends. Its border points count as having no
  difference, in the search, the printed correction and the blend.
- A border point beyond the frame takes its background color from the nearest pixel within it, and
  then counts like any other.

The placement:
- The default placement rounds toward the top left, even if the box is larger than the background.
- Of placements that need the same correction, the nearest to `--at` wins, then the highest, and
  then the leftmost. `--at` itself needn't be allowed.
- The printed correction is the root mean square over all the border points and the three channels.

Colors:
- The source's transparent pixels let the background show through, and the two are corrected
  together, with no rounding in between. The search goes by those unrounded differences too.
- The plain formula spreads the border points' opacities just as it does their corrections, and crisp
  points count too. A fainter pixel's fraction of its correction is its opacity divided by that spread
  opacity. Both are taken after resizing.
- The spread opacity isn't held to 255. It can be higher in a concave outline, where some weights are
  negative, and then even an opaque pixel gets only a fraction. That's what lets a flat cutout vanish
  there.
- Colors are blended as they're stored, with no conversion between color spaces, and are clamped to
  0 to 255.
- The result and the layer keep the background's color space, and drop its other metadata. They leave
  out a gray picture's ICC profile, and a color-space chunk that comes after the palette or the pixels.

Files:
- An input is whatever file its name leads to now, and also the one that it led to when the run
  began or when it was about to be read, wherever that's been moved since. A hard link counts too.
- If an output can't be compared with the inputs when it's to be saved, it isn't saved, and the run
  exits with 3.
- An existing result is replaced. A named pipe, or `>(command)`, is refused as an output, with exit
  code 3.
- The layer is named after `-o` as that was written, even if that's a link, and `.png` alone gives
  `-cutout.png`. If a symbolic link makes the two the same file, that keeps the result, and the run
  exits with 3.
- The layer always has an alpha channel, even if the cutout fills the frame.
- If the layer's file is standard output, the `placed at` line goes to standard error.
