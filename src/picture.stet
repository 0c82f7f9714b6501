// A picture in memory, with eight bits for each channel.

// The color channels aren't multiplied by `alpha`.
pub data Color { red: u8, green: u8, blue: u8, alpha: u8 = 255 }

// A width or a height, within PNG's limits.
pub type Length = Int where 1 <= it < 1 << 31

pub data Picture { width: Length, rows: List<List<Color>> }
  where 1 <= rows.size < 1 << 31, every row in rows { row.size == width }

// Returns the picture whose pixel at x, y is `color_at(x, y)`.
pub fn Picture.filled_by(
  width: Length,
  height: Length,
  color_at: fn(Int, Int) -> Color,
) -> Picture {
  Picture { width, rows: List.filled_by(height, y => List.filled_by(width, x => color_at(x, y))) }
}

pub fn Picture.height(self) -> Length { @rows.size }

// Returns how far each of red, green and blue would have to move for this color, pasted over
// `under`, to match it. The clearer the color is, the less it differs.
pub inline fn Color.difference_from(self, under: Color) -> [i32; 3] {
  alpha = i32(@alpha)
  [
    (i32(under.red) - @red) * alpha / 255,
    (i32(under.green) - @green) * alpha / 255,
    (i32(under.blue) - @blue) * alpha / 255,
  ]
}
