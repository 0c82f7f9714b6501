# Notes

## Open questions
- Should the spread opacity be held to 255? In a concave outline some weights are negative, so it can
  be higher where the border's opacity varies. The rule is followed as written, so there even an
  opaque pixel gets only a fraction of its correction.

## Rules that must always hold
These hold however the cutout is resized, mirrored or hanging off the frame.

1. Every pixel outside my placed outline is exactly what it was in the background.
2. Every pixel is within one color level of what the plain mean value formula gives for the whole
   resized outline, including what's beyond the frame, however spiky it is.
3. The cutout never covers a pixel of a title area that I protected.
4. An outline that crosses itself is refused, and one that doesn't is never refused for that. This
   never depends on its size or mirroring, however close its corners come.
5. Of the nearby placements that are allowed, I get one that needs the least correction.
6. My input files are never overwritten, within the limit that README.md gives, and a run that's
   refused writes nothing.
7. The layer shows just the placed cutout, so laying it over an opaque background gives exactly the
   result.
8. When a run with `--layer` succeeds, its result and printed line are the same as without it.
9. Where the resized source is wholly clear, the result is exactly the background.

## Other rules
The outline:
- Corners are at pixels' centers. An outline has to lie within the source picture.
- An outline that only touches itself, or doubles back along an edge, counts as crossing itself.
  That's reported before any trouble with the pictures, by the corners as they were written.
- In an outline file, `#` starts a comment and a comma counts as a space. A corner that repeats the
  one before it, or closes the loop, is counted once. The line that starts the next real edge says
  whether that's crisp: the last of the repeats, or the first corner for one that closes the loop.

Resizing, in all of which halves round up:
- After any flip, the outline and the source are resized about the center of the top left pixel of
  the outline's box. Corners aren't rounded. The box ends at the column and row that are nearest to
  its furthest corners.
- A resized pixel is the source's average over a square that's centered on the matching spot. The
  square's side is 100/PERCENT source pixels, but at least one. Each source pixel counts by the area
  that it shares with the square, leaving out what's beyond the source. Opacity is averaged that
  way, and colors are also weighted by opacity. Each is rounded to the nearest level.
- A cutout that would be wider or higher than a PNG can be, which is 2^31 - 1 pixels, is refused.

The border:
- The cutout has the pixels whose centers are inside the resized outline or exactly on it.
- Each edge is divided evenly into the fewest steps that go at most one pixel across and one down.
  Each step starts at a border point, whose colors come from the nearest pixel. A pixel whose center
  is a border point keeps the background's color, unless that point is crisp.
- A pixel that's exactly on the outline, but between two border points, takes their corrections,
  mixed by how near each is. So it may differ from the background.
- A crisp edge's border points contribute a correction of zero. It includes the corners at both of
  its ends.
- A border point beyond the frame takes its background color from the nearest pixel within it. It
  counts like any other in the search, the printed correction and the blend.

The placement:
- A placement is allowed only if at least one of the cutout's pixels lands on the background. What's
  beyond the frame is dropped, and covers no title.
- The default placement centers the box, rounding toward the top left, even if it's larger than the
  background.
- The least correction is the least sum of squared color differences around the border, leaving out
  crisp stretches. It isn't summed over the interior.
- Of placements that need the same correction, the nearest to `--at` wins, then the highest, and
  then the leftmost. `--at` itself needn't be allowed.
- The printed correction is the root mean square over all the border points and the three channels.

Colors and files:
- Every border point contributes to every interior pixel, but a far point's weight may be
  interpolated, within rule 2.
- The source's transparent pixels let the background show through, and the two are corrected
  together, with no rounding in between. The search goes by those unrounded differences too.
- The plain formula spreads the border points' opacities inward just as it does their corrections,
  and crisp points count too. A source pixel that's less opaque than that value gets only a fraction
  of its correction: its opacity divided by the value. Opacities are those after resizing. This has
  no part in the placement, the printed line or which pixels the layer has.
- The background's own opacity never changes, and the colors that are hidden in its clear parts
  count at the border.
- Colors are blended as they're stored, with no conversion between color spaces, and are clamped to
  0 to 255. The output keeps the background's color space, apart from a gray picture's ICC profile,
  and drops its other metadata. A color-space chunk that comes after the background's palette or
  pixels is left out of the result and the layer.
- A PNG with 16 bits a channel is refused, since an 8-bit result couldn't leave its pixels unchanged.
  The same goes for the source, which is read in the same way.
- An input is whatever file its name leads to now, and also the one that it led to when the run
  began or when it was about to be read, wherever that's been moved since. A hard link counts too.
- If an output can't be compared with the inputs when it's to be saved, it isn't saved, and the run
  exits with 3.
- An old result or layer doesn't change which trouble with the inputs is reported.
- An existing output file is replaced. A named pipe, or `>(command)`, is refused as the output, with
  exit code 3. `/dev/stdout` works, even into a pipe.

The layer:
- Each of the cutout's pixels that lands on the background has the result's color and opacity, even
  where the source or the background is clear. Every other pixel has all four channels 0.
- It always has an alpha channel, even if the cutout fills the frame.
- It's named after `-o` as that was written, even if that's a link. `.png` alone gives `-cutout.png`.
- If its file is one of the inputs, under any name, the run is refused with exit code 1.
- It's saved after the result, and in the same way, so a symbolic link at its name is followed. If
  one makes the two the same file, that keeps the result, and the run exits with 3. One that leads to
  standard output is refused, as it is for the result.
- If its file is standard output, the `placed at` line goes to standard error, as for the result.
