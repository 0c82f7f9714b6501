# Notes

## Open questions
SPEC.md leaves these open. Each says what the program does today.

- **What does a crisp stretch do?** Its border points contribute a correction of zero, so the cutout
  keeps its own colors along it. The other reading drops those points from the weighted average,
  but in a concave outline the remaining weights can add up to zero.
- **What is "the least correction"?** The least sum of squared color differences around the border,
  leaving out crisp stretches. It isn't summed over the interior, which would take a whole blend
  for each placement.
- **May a cutout hang off the background?** No. Every border point needs a color under it.

## Rules that must always hold
1. Every pixel outside my outline is exactly what it was in the background.
2. Every pixel is within one color level of what the plain mean value formula gives.
3. The cutout never covers a pixel of a title area that I protected.
4. An outline that crosses itself is refused, and one that doesn't is never refused for that.
5. Of the nearby placements that are allowed, I get one that needs the least correction.
6. My input files are never overwritten, and a run that's refused writes nothing.
