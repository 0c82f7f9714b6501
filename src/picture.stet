// A picture in memory, with eight bits for each channel.

// The color channels aren't multiplied by `alpha`.
pub data Color { red: u8, green: u8, blue: u8, alpha: u8 = 255 }

// A width or a height, within PNG's limits.
pub type Length = Int where 1 <= it < 1 << 31

pub data Picture { width: Length, rows: List<List<Color>> }
  where 1 <= rows.size < 1 << 31, every row in rows { row.size == width }

// Returns the picture whose pixel at x, y is `color_at(x, y)`.
pub fn Picture.filled_by(
  width: Length,
  height: Length,
  color_at: fn(Int, Int) -> Color,
) -> Picture {
  Picture { width, rows: List.filled_by(height, y => List.filled_by(width, x => color_at(x, y))) }
}

pub fn Picture.height(self) -> Length { @rows.size }

// Returns how far each of red, green and blue would have to move to match `under`.
pub inline fn Color.opaque_difference_from(self, under: Color) -> [i32; 3] {
  [i32(under.red) - @red, i32(under.green) - @green, i32(under.blue) - @blue]
}

// The same for this color once it's pasted over `under`. The clearer it is, the less it differs.
pub inline fn Color.difference_from(self, under: Color) -> [i32; 3] {
  [red, green, blue] = @opaque_difference_from(under)
  [red * @alpha / 255, green * @alpha / 255, blue * @alpha / 255]
}
