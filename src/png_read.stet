// Reads every kind of PNG that has up to eight bits for each channel.
part of png

pub table Problem | message: LogLine {
  not_png         | "it isn't a PNG file"
  cut_short       | "the PNG file is cut short"
  damaged         | "the PNG file is damaged"
  sixteen_bits    | "it has 16 bits a channel, so export it with 8"
  unknown_part    | "the PNG file has a required chunk of an unknown kind"
}

table ColorType | code: u8 | channels: Int | is_gray: Bool {
  gray          | 0        | 1             | true
  rgb           | 2        | 3             | false
  indexed       | 3        | 1             | false
  gray_alpha    | 4        | 2             | true
  rgb_alpha     | 6        | 4             | false
}

type Depth = Int where 1 <= it <= 8
type Header { width: Length, height: Length, depth: Depth, kind: ColorType, is_interlaced: Bool }

fn read_header(chunks: [Chunk]) -> Header {
  chunk = chunks.first() else fail Problem.damaged
  if chunk.name != "IHDR" or chunk.body.size != 13 { fail Problem.damaged }
  [depth, code, 0, 0, interlace] = chunk.body[8..] else fail Problem.damaged
  kind = ColorType.all.first_where(each => each.code == code) else fail Problem.damaged
  if depth == 16 { fail Problem.sixteen_bits }
  is_packed = depth is 1 | 2 | 4 and kind.channels == 1
  if not (depth == 8 or is_packed) or interlace > 1 { fail Problem.damaged }

  Header {
    width: Length.of(chunk.body.load_be32(0)) else fail Problem.damaged,
    height: Length.of(chunk.body.load_be32(4)) else fail Problem.damaged,
    depth,
    kind,
    is_interlaced: interlace == 1,
  }
}

// A grid of pixels that's stored together. An interlaced picture has up to seven.
type Pass { left: Int, top: Int, step_x: Int, step_y: Int, columns: Int, rows: Int }

const whole_grid: List<(Int, Int, Int, Int)> = [(0, 0, 1, 1)]

const interlaced_grids: List<(Int, Int, Int, Int)> = [
  (0, 0, 8, 8),
  (4, 0, 8, 8),
  (0, 4, 4, 8),
  (2, 0, 4, 4),
  (0, 2, 2, 4),
  (1, 0, 2, 2),
  (0, 1, 1, 2),
]

fn Header.passes(self) -> List<Pass> {
  grids = if @is_interlaced { interlaced_grids } else { whole_grid }
  grids.filter_map(((left, top, step_x, step_y)) => {
    if left >= @width or top >= @height { return none }
    columns = (@width - left).ceil_div(step_x)
    rows = (@height - top).ceil_div(step_y)
    Pass { left, top, step_x, step_y, columns, rows }
  })
}

// The bytes in one of a pass's rows, apart from the one that names its filter.
fn Header.row_size(self, pass: Pass) -> Size {
  (pass.columns * @kind.channels * @depth).ceil_div(8)
}

// Whether the file's rows are the picture's, with a byte for each channel.
fn Header.is_plain(self) -> Bool { @kind is :rgb | :rgb_alpha and not @is_interlaced }

// Returns a row of a picture that `is_plain`.
simd fn plain_row(bytes: [u8], kind: ColorType) -> Row {
  if kind is :rgb { return Row { levels: bytes } }

  count = bytes.size / 4
  var levels = List.filled(3 * count, u8(0)), lowest: u8 = 255
  for x in 0..count {
    (levels[3 * x], levels[3 * x + 1], levels[3 * x + 2]) =
      (bytes[4 * x], bytes[4 * x + 1], bytes[4 * x + 2])
    lowest = min(lowest, bytes[4 * x + 3])
  }

  if lowest == 255 {
    Row { levels }
  } else {
    Row { levels, alphas: List.filled_by(count, x => bytes[4 * x + 3]) }
  }
}

// Returns the color for each sample of a picture that has only one channel. A clear color's samples
// are stored in 16 bits, of which only as many count as the picture has.
fn color_table(header: Header, palette: [u8], transparency: [u8]) -> List<Color> {
  if header.kind is :indexed {
    if palette.size % 3 != 0 { fail Problem.damaged }
    return List.filled_by(palette.size / 3, i => Color {
      red: palette[3 * i],
      green: palette[3 * i + 1],
      blue: palette[3 * i + 2],
      alpha: transparency.get(i) else 255,  // The entries that it leaves out are opaque.
    })
  }

  brightest = (1 << header.depth) - 1
  List.filled_by(brightest + 1, sample => {
    level = u8(sample * 255 / brightest)
    alpha: u8 = if transparency is [_, clear] and Int(clear) & brightest == sample {
      0
    } else {
      255
    }

    Color { red: level, green: level, blue: level, alpha }
  })
}

// Returns the one color that an RGB picture treats as clear, if it has one.
fn clear_color(transparency: [u8]) -> Color? {
  [_, red, _, green, _, blue] = transparency else return none
  Color { red, green, blue }
}

inline fn Header.color_at(self, row: [u8], column: Int, colors: [Color], clear: Color?) -> Color {
  at = column * @kind.channels
  match @kind {
    :gray | :indexed => {
      bit = column * @depth
      sample = (Int(row[bit / 8]) >> (8 - @depth - bit % 8)) & ((1 << @depth) - 1)
      colors.get(sample) else fail Problem.damaged
    }
    :gray_alpha => Color { red: row[at], green: row[at], blue: row[at], alpha: row[at + 1] }
    :rgb_alpha => Color { red: row[at], green: row[at + 1], blue: row[at + 2], alpha: row[at + 3] }
    :rgb => {
      color = Color { red: row[at], green: row[at + 1], blue: row[at + 2] }
      if clear == color { Color { ..color, alpha: 0 } } else { color }
    }
  }
}

// What the chunks other than the header and the pixels say.
type Extras { palette: List<u8> = [], transparency: List<u8> = [], color_space: List<Chunk> = [] }

fn read_extras(header: Header, chunks: [Chunk]) -> Extras {
  // Readers ignore a color space that comes after the palette or the pixels.
  var extras = Extras {}, is_in_time = true
  for chunk in chunks {
    match chunk.name.utf8() else fail Problem.damaged {
      "IDAT" => is_in_time = false
      "PLTE" => (extras.palette, is_in_time) = (chunk.body, false)
      "tRNS" => extras.transparency = chunk.body
      "gAMA" | "cHRM" | "sRGB" | "cICP" => if is_in_time { extras.color_space.push(chunk) }
      // A gray picture's profile wouldn't be valid for the colors that it's read as.
      "iCCP" => if is_in_time and not header.kind.is_gray { extras.color_space.push(chunk) }
      else => if chunk.name[0] is 'A'..='Z' { fail Problem.unknown_part }
    }
  }

  extras
}

// Gathers row `y` from the passes that have any of its pixels.
fn Header.gather_row(self, stored: Stored, y: Int, colors: [Color], clear: Color?) -> Row {
  var row = List.filled(@width, Color { red: 0, green: 0, blue: 0 })
  for i, pass in @passes() {
    if y % pass.step_y != pass.top { continue }
    bytes = stored.passes[i][y / pass.step_y]
    for column in 0..pass.columns {
      row[pass.left + column * pass.step_x] = @color_at(bytes, column, colors, clear)
    }
  }

  Row.of(row)
}

fn to_excerpt(
  header: Header,
  extras: Extras,
  take stored: Stored,
  keep: pure fn(Int, Int) -> Columns,
) -> Excerpt {
  colors = color_table(header, extras.palette, extras.transparency)
  clear = clear_color(extras.transparency)
  if not header.is_plain() {
    rows = parallel.filled_by(header.height, y => {
      Columns { left, end } = keep(y, y + 1).within(header.width)
      Piece { left, pixels: header.gather_row(stored, y, colors, clear).part(left, end) }
    })

    return Excerpt { width: header.width, rows }
  }

  var rows = take stored.rows
  if header.kind is :rgb and clear is not none {
    rows.parallel_each((_, edit row) => {
      levels = row.pixels.levels
      row.pixels =
        Row.of(List.filled_by(levels.size / 3, x => header.color_at(levels, x, colors, clear)))
    })
  }

  Excerpt { width: header.width, rows }
}
