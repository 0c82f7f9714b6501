// The source's pixels as the cutout has them: mirrored and resized. Each is only worked out when
// it's asked for, since most of an enlarged cutout may be beyond the frame.
import ./geometry { Rect }
import ./outline { Outline }
import ./picture { Color, Columns, Excerpt, Row }
import ./transform { Scale, Transform, full_size, parts_per_pixel }

// `bounds` is the outline's box in the source. Positions are from the top left of the resized box.
pub data View { source: Excerpt, bounds: Rect, transform: Transform }

// Returns the columns that a view of the outline needs, in the source's rows from `top` up to
// `end`.
pub fn columns(outline: Outline, scale: Scale, top: Int, end: Int) -> Columns {
  // A border point's pixel may be half of a resized pixel outside, and its square reaches further.
  margin = parts_per_pixel.ceil_div(scale.parts) + 1
  inner = outline.columns(top - margin, end + margin)
  if inner.left == inner.end { return inner }
  Columns { left: max(inner.left - margin, 0), end: inner.end + margin }
}

// What a resized pixel's square covers of the source, across or down. It's measured from the
// source's edge, in units that make everything whole, of which a source pixel has `pitch`.
data Extent { start: Int, end: Int, pitch: Int }

// The square is for the pixel that's `distance` resized pixels from the source's pixel `anchor`.
// The source has `count` pixels in that direction.
inline fn Extent.new(anchor: Int, distance: Int, scale: Scale, count: Int) -> Extent {
  pitch = 2 * scale.parts
  center = anchor * pitch + scale.parts + 2 * parts_per_pixel * distance
  reach = max(parts_per_pixel, scale.parts)
  Extent { start: max(center - reach, 0), end: min(center + reach, count * pitch), pitch }
}

inline fn Extent.pixels(self) -> (Int, Int) { (@start / @pitch, @end.ceil_div(@pitch)) }

inline fn Extent.share(self, pixel: Int) -> Int {
  min(@end, (pixel + 1) * @pitch) - max(@start, pixel * @pitch)
}

// Halves round up.
inline fn nearest_level(sum: Int, weight: Int) -> u8 { u8((2 * sum + weight) / (2 * weight)) }

fn average(source: Excerpt, across: Extent, down: Extent) -> Color {
  ((left, right), (top, bottom)) = (across.pixels(), down.pixels())
  var red = 0, green = 0, blue = 0, opacity = 0
  for y in top..bottom {
    for x in left..right {
      color = source.color(x, y)
      weight = across.share(x) * down.share(y) * color.alpha
      red += weight * color.red
      green += weight * color.green
      blue += weight * color.blue
      opacity += weight
    }
  }

  // A pixel that's wholly clear has no color to speak of.
  if opacity == 0 { return Color { red: 0, green: 0, blue: 0, alpha: 0 } }
  Color {
    red: nearest_level(red, opacity),
    green: nearest_level(green, opacity),
    blue: nearest_level(blue, opacity),
    alpha: nearest_level(opacity, (across.end - across.start) * (down.end - down.start)),
  }
}

// The pixel has to be within the resized outline, or nearest to a point on it.
pub fn View.color(self, x: Int, y: Int) -> Color {
  Transform { is_flipped, scale } = @transform
  (anchor, distance) = if is_flipped { (@bounds.right, -x) } else { (@bounds.left, x) }
  if scale == full_size { return @source.color(anchor + distance, @bounds.top + y) }
  average(
    @source,
    Extent.new(anchor, distance, scale, @source.width),
    Extent.new(@bounds.top, y, scale, @source.rows.size),
  )
}

// Returns the pixels of row `y` from `left` up to `end`, which have to be between two of the
// cutout's.
pub fn View.row(self, y: Size, left: Size, end: Size) -> Row {
  claim result.has_width(end - left)
  claim every x in left..end {
    if @color(x, y) returns color { color.alpha > 0 or result.is_clear_at(x - left) }
  }

  if @transform != Transform {} {
    return Row.of(List.filled_by(end - left, i => @color(left + i, y)))
  }

  piece = @source.rows[@bounds.top + y]
  piece.pixels.part(@bounds.left + left - piece.left, @bounds.left + end - piece.left)
}
