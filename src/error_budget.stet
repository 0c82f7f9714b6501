// The error budget, which keeps the membrane within one level of the plain formula.
//
// Each cell adds up a limit on the errors in its weights, with `far_error`, and each pixel adds
// `near_error` of the size of its near weights. The channels are measured from the middle of their
// range. If the errors come to E, an average c of red, green or blue is off by at most
// E * (their largest reach + |c| + one level) / (the sum of the weights). In a concave outline,
// some weights are negative, so that sum can be small. So it's checked at every pixel. A tile that
// could be off by more than `max_error` levels is doubtful, and is done again in double precision.
//
// The spread opacity a has such an error too. A pixel's own opacity is 0 or at least 1, so each
// unit of that error moves its fraction of the correction by at most 1 / max(|a|, 1).
import masks
import ./channels { Range, channel_count, one_level, opacity_index }
import ./geometry { Rect }
import ./grid { Lanes, tile_size }

const max_error: F32 = 0.9
pub const near_error: F32 = 3.0e-5

// Sums in single precision run over at most this many stretches, so rounding errors can't pile up.
pub const stretches_per_batch = 16

// What's far from a square of this size is far enough for the quickest way of weighing it.
pub const large_size = 64

// A stretch is far once its distance is some multiple of a cell's size, which is called the gap.
pub const min_gap: F32 = 0.65
const max_gap: F32 = 2.5

// Returns a gap at which interpolating seldom makes a tile doubtful. The error falls with its sixth
// power, and grows with the colors' reach and the outline's crowding. This only affects the speed.
pub fn usual_gap(crowding: F32, range: Range) -> F32 {
  (range.color_reach() / one_level * (crowding + 8.0) / 11_000.0).pow(1.0 / 6.0)
    .clamp(min_gap, max_gap)
}

// Returns a limit on the error in the weights of a stretch that's far from a square.
pub inline fn far_error(length: F32, squared_distance: F32, size: Size) -> F32 {
  inverse = 1.0 / squared_distance
  closeness = F32(size) * F32(size) * inverse
  interpolating = 7.0e-5 * closeness * closeness * closeness
  shortcuts: F32 = if size >= large_size { 0.8 * inverse } else { 0.0 }
  rounding: F32 = 3.0e-5
  length * inverse * (interpolating + shortcuts + rounding)
}

// The same in double precision, for an area of any shape.
//
// For each pixel of the stretch's length, their eighth derivative is at most 9! / distance^10. So
// along a side, Chebyshev's formula gives 18 (side / 4)^8 / distance^10. The second direction's
// error can be made 2.3 times larger by the first's interpolation. Rounding is too small to count.
pub inline fn precise_far_error(length: F32, squared_distance: F32, area: Rect) -> F64 {
  (long, short) = (F64(max(area.width(), area.height())), F64(min(area.width(), area.height())))
  sides = (long / 4.0).powi(8) + 2.3 * (short / 4.0).powi(8)
  18.0 * F64(length) * sides / F64(squared_distance).powi(5)
}

// If `value` isn't a number, then nor is the answer, which leaves its pixel in doubt.
inline fn at_least(least: F32, value: F32) -> F32 {
  if least > value { least } else { value }
}

// Returns a bit for each pixel in a tile's row that's sure to be within the budget. `averages` are
// from the middle of the range, `errors` are each pixel's E, and `scale` is one over its weights'
// sum.
pub inline fn sure_pixels(
  range: Range,
  averages: [Lanes; channel_count],
  errors: Lanes,
  scale: Lanes,
) -> u16 {
  var largest_average = [F32(0); tile_size], largest_correction = [F32(0); tile_size]
  for c in 0..3 {
    for k in 0..tile_size {
      average = averages[c][k]
      largest_average[k] = at_least(largest_average[k], average.abs())
      largest_correction[k] = at_least(largest_correction[k], (range.middle[c] + average).abs())
    }
  }

  var limit = [F32(0); tile_size]
  (color_reach, opacity_reach) = (range.color_reach(), range.reach[opacity_index])
  for k in 0..tile_size {
    average = averages[opacity_index][k]
    opacity = range.middle[opacity_index] + average
    by_color = color_reach + largest_average[k] + one_level
    by_opacity =
      largest_correction[k] * (opacity_reach + average.abs()) / at_least(1.0, opacity.abs())
    limit[k] = errors[k] * (by_color + by_opacity) * scale[k].abs()
  }

  masks.bitmask_x16(k => limit[k] <= max_error * one_level)
}
