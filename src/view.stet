// The source's pixels as the cutout has them. Each is only looked up when it's asked for.
import ./geometry { Rect }
import ./picture { Color, Excerpt, Row }

// Its positions are from the top left of `bounds`, which is the outline's box in the source.
pub data View { source: Excerpt, bounds: Rect }

// Asking for a pixel that the source hasn't kept panics.
pub fn View.color(self, x: Int, y: Int) -> Color {
  @source.color(@bounds.left + x, @bounds.top + y)
}

// Returns the pixels of row `y`, from `left` up to `end`.
pub fn View.row(self, y: Size, left: Size, end: Size) -> Row {
  piece = @source.rows[@bounds.top + y]
  piece.pixels.part(@bounds.left + left - piece.left, @bounds.left + end - piece.left)
}
