// A picture in memory, with eight bits for each channel.

// The color channels aren't multiplied by `alpha`.
pub data Color { red: u8, green: u8, blue: u8, alpha: u8 = 255 }

// Returns pixel number `x` of `levels`, which has the red, green and blue of each in turn.
pub inline fn Color.at(levels: [u8], x: Int) -> Color {
  Color { red: levels[3 * x], green: levels[3 * x + 1], blue: levels[3 * x + 2] }
}

// Returns red in the lowest byte, then green and blue.
pub inline fn Color.packed_levels(self) -> u32 {
  u32(@red) | (u32(@green) << 8) | (u32(@blue) << 16)
}

// A width or a height, within PNG's limits.
pub type Length = Int where 1 <= it < 1 << 31

// A run of pixels. `levels` has the red, green and blue of each in turn. `alphas` is empty just if
// they're all opaque, as most are.
pub data Row { levels: List<u8>, alphas: List<u8> = [] }

pub fn Row.of(colors: [Color]) -> Row {
  var levels = List.filled(3 * colors.size, u8(0))
  for x, color in colors {
    (levels[3 * x], levels[3 * x + 1], levels[3 * x + 2]) = (color.red, color.green, color.blue)
  }

  if colors.all(color => color.alpha == 255) { return Row { levels } }
  Row { levels, alphas: colors.map(color => color.alpha) }
}

pub fn Row.is_opaque(self) -> Bool { @alphas.is_empty() }

pub spec fn Row.has_width(self, width: Int) -> Bool {
  @levels.size == 3 * width and (@alphas.size == 0 or @alphas.size == width)
}

pub spec fn Row.is_clear_at(self, x: Int) -> Bool { 0 <= x < @alphas.size and @alphas[x] == 0 }

pub inline fn Row.color(self, x: Int) -> Color {
  Color { ..Color.at(@levels, x), alpha: if @is_opaque() { 255 } else { @alphas[x] } }
}

// Returns the pixels from `left` up to `end`.
pub fn Row.part(self, left: Size, end: Size) -> Row {
  levels = copy @levels[3 * left..3 * end]
  if @is_opaque() or @alphas[left..end].all(alpha => alpha == 255) { return Row { levels } }
  Row { levels, alphas: @alphas[left..end] }
}

pub data Picture { width: Length, rows: List<Row> }
  where 1 <= rows.size < 1 << 31,
    every row in rows {
      row.levels.size == 3 * width and (row.alphas.size == 0 or row.alphas.size == width)
    }

// Returns the picture whose pixel at x, y is `color_at(x, y)`.
pub fn Picture.filled_by(
  width: Length,
  height: Length,
  color_at: fn(Int, Int) -> Color,
) -> Picture {
  rows = List.filled_by(height, y => Row.of(List.filled_by(width, x => color_at(x, y))))
  Picture { width, rows }
}

pub fn Picture.height(self) -> Length { @rows.size }

pub fn Picture.is_opaque(self) -> Bool { @rows.all(row => row.is_opaque()) }

pub spec fn Picture.has(self, x: Int, y: Int) -> Bool { 0 <= x < @width and 0 <= y < @rows.size }

pub fn Picture.color(self, x: Int, y: Int) -> Color { @rows[y].color(x) }

// Returns the color at x, y, or that of the nearest pixel if that's beyond the frame.
pub fn Picture.nearest_color(self, x: Int, y: Int) -> Color {
  claim result == @color_around(x, y)

  @color(x.clamp(0, @width - 1), y.clamp(0, @height() - 1))
}

// The same, for claims.
pub spec fn Picture.color_around(self, x: Int, y: Int) -> Color {
  column = if x < 0 { 0 } else if x >= @width { @width - 1 } else { x }
  row = if y < 0 { 0 } else if y >= @rows.size { @rows.size - 1 } else { y }
  @color(column, row)
}

// The columns from `left` up to `end`.
pub data Columns { left: Size, end: Size } where left <= end

pub fn Columns.within(self, width: Size) -> Columns {
  Columns { left: min(@left, width), end: min(@end, width) }
}

// The pixels of a picture's row, from column `left` on.
pub data Piece { left: Size, pixels: Row }

pub fn Piece.end(self) -> Int { @left + @pixels.levels.size / 3 }

// A picture of which only a piece of each row has been kept.
pub data Excerpt { width: Length, rows: List<Piece> }

pub inline fn Excerpt.color(self, x: Int, y: Int) -> Color {
  @rows[y].pixels.color(x - @rows[y].left)
}

// A difference is measured in this many parts of a level, which makes it whole at any opacity.
pub const parts_per_level = 255

// Returns how many parts each of red, green and blue would have to move to match `under`, once this
// color is pasted over it. The clearer it is, the less it differs.
pub inline fn Color.difference_from(self, under: Color) -> [i32; 3] {
  [
    (i32(under.red) - @red) * @alpha,
    (i32(under.green) - @green) * @alpha,
    (i32(under.blue) - @blue) * @alpha,
  ]
}
