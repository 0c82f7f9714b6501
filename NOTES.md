# Notes

## Open questions
SPEC.md leaves these open. Each says what the program does today.

- **Must each pixel be computed against each border point separately?** Every border point is
  weighed by its own angle and distance, with SIMD, and contributes to every interior pixel. Near
  points are weighed at each pixel. A far point is weighed at 64 places in a square of pixels, and
  interpolated between them, with the error checked at every pixel. Weighing every pair gives the
  same picture to within one level, and takes over a hundred times as long.
- **What does a crisp stretch do?** Its border points contribute a correction of zero, so the cutout
  keeps its own colors along it. The other reading drops those points from the weighted average,
  but in a concave outline the remaining weights can add up to zero.
- **What is "the least correction"?** The least sum of squared color differences around the border,
  leaving out crisp stretches. It isn't summed over the interior, which would take a whole blend
  for each placement.
- **May a cutout hang off the background?** No. Every border point needs a color under it.
- **Should a cutout show over a clear part of the background?** It doesn't, since the background's
  opacity never changes, and the colors that are hidden there count at the border. The other reading
  makes those pixels opaque, and leaves the hidden colors out.
- **If a corner is repeated, and only one of its lines says `crisp`, which counts?** The line that
  starts the next real edge: the last of the repeats, or the first corner for one that closes the
  loop. The other reading makes that edge crisp if any of the lines says so.
- **May the output be a named pipe, or `>(command)`?** It's refused, with exit code 3. `/dev/stdout`
  works, even into a pipe. The alternative is to write to any pipe.

## Rules that must always hold
1. Every pixel outside my outline is exactly what it was in the background.
2. Every pixel is within one color level of what the plain mean value formula gives.
3. The cutout never covers a pixel of a title area that I protected.
4. An outline that crosses itself is refused, and one that doesn't is never refused for that.
5. Of the nearby placements that are allowed, I get one that needs the least correction.
6. My input files are never overwritten, and a run that's refused writes nothing.

## Other rules
- Corners are at pixels' centers. A pixel whose center is exactly on the outline is part of the
  cutout, and can't be in a title area. It keeps the background's color, unless its edge is crisp.
- An outline that only touches itself, or doubles back along an edge, counts as crossing itself.
- An outline has to lie within the source picture.
- In an outline file, `#` starts a comment and a comma counts as a space. A corner that repeats the
  one before it, or closes the loop, is counted once.
- An edge has a border point in each column or row along its longer direction, whose colors come
  from the nearest pixel. A crisp edge includes the corners at both of its ends.
- Of placements that need the same correction, the nearest to `--at` wins, then the highest, and
  then the leftmost. `--at` itself needn't be allowed.
- The printed correction is the root mean square over all the border points and the three channels.
- The source's transparent pixels let the background show through, and the two are corrected
  together, with no rounding in between. The search goes by those unrounded differences too. The
  background's own opacity never changes.
- Colors are blended as they're stored, with no conversion between color spaces, and are clamped to
  0 to 255. The output keeps the background's color space, apart from a gray picture's ICC profile,
  and drops its other metadata.
- A PNG with 16 bits a channel is refused, since an 8-bit result couldn't leave its pixels unchanged.
  The same goes for the source, which is read in the same way.
- An existing output file is replaced.
