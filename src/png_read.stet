// Reads every kind of PNG that has up to eight bits for each channel.
part of png

pub table Problem | message: LogLine {
  not_png         | "it isn't a PNG file"
  cut_short       | "the PNG file is cut short"
  damaged         | "the PNG file is damaged"
  sixteen_bits    | "it has 16 bits a channel, so export it with 8"
  unknown_part    | "the PNG file has a required chunk of an unknown kind"
}

table ColorType | code: u8 | channels: Int | is_gray: Bool {
  gray          | 0        | 1             | true
  rgb           | 2        | 3             | false
  indexed       | 3        | 1             | false
  gray_alpha    | 4        | 2             | true
  rgb_alpha     | 6        | 4             | false
}

type Depth = Int where 1 <= it <= 8
type Header { width: Length, height: Length, depth: Depth, kind: ColorType, is_interlaced: Bool }

// Splits the file into its chunks, up to IEND, and checks their checksums.
fn read_chunks(file: [u8]) -> List<Chunk> {
  var rest = file.strip_prefix(signature) else fail Problem.not_png
  var chunks = List<Chunk>()
  loop {
    end = 8 + Int(rest.be32(0) else fail Problem.cut_short)
    checksum = rest.be32(end) else fail Problem.cut_short
    if checksum != crc.crc32(0, rest[4..end]) { fail Problem.damaged }
    if rest[4..8] == "IEND" { return chunks }
    chunks.push(Chunk { name: rest[4..8], body: rest[8..end] })
    rest = rest[end + 4..]
  }
}

fn read_header(chunk: Chunk) -> Header {
  if chunk.name != "IHDR" or chunk.body.size != 13 { fail Problem.damaged }
  [depth, code, 0, 0, interlace] = chunk.body[8..] else fail Problem.damaged
  kind = ColorType.all.first_where(each => each.code == code) else fail Problem.damaged
  if depth == 16 { fail Problem.sixteen_bits }
  is_packed = depth is 1 | 2 | 4 and kind.channels == 1
  if not (depth == 8 or is_packed) or interlace > 1 { fail Problem.damaged }

  Header {
    width: Length.of(chunk.body.load_be32(0)) else fail Problem.damaged,
    height: Length.of(chunk.body.load_be32(4)) else fail Problem.damaged,
    depth,
    kind,
    is_interlaced: interlace == 1,
  }
}

// A grid of pixels that's stored together. An interlaced picture has up to seven.
type Pass { left: Int, top: Int, step_x: Int, step_y: Int, columns: Int, rows: Int }

const whole_grid: List<(Int, Int, Int, Int)> = [(0, 0, 1, 1)]

const interlaced_grids: List<(Int, Int, Int, Int)> = [
  (0, 0, 8, 8),
  (4, 0, 8, 8),
  (0, 4, 4, 8),
  (2, 0, 4, 4),
  (0, 2, 2, 4),
  (1, 0, 2, 2),
  (0, 1, 1, 2),
]

fn Header.passes(self) -> List<Pass> {
  grids = if @is_interlaced { interlaced_grids } else { whole_grid }
  grids.filter_map(((left, top, step_x, step_y)) => {
    if left >= @width or top >= @height { return none }
    columns = (@width - left).ceil_div(step_x)
    rows = (@height - top).ceil_div(step_y)
    Pass { left, top, step_x, step_y, columns, rows }
  })
}

// The bytes in one of a pass's rows, apart from the one that names its filter.
fn Header.row_size(self, pass: Pass) -> Size {
  (pass.columns * @kind.channels * @depth).ceil_div(8)
}

// The size is checked against the data before anything is allocated from the header's numbers.
fn decompress(header: Header, compressed: [u8]) -> List<u8> {
  var total: i128 = 0
  for pass in header.passes() { total += i128(pass.rows) * (1 + header.row_size(pass)) }
  size = Size.of(total) else fail Problem.damaged
  bytes = gzip.decompress(
    compressed,
    max_output: size,
    format: :zlib,
    allow_trailing_data: true,
  ) catch _ {
    fail Problem.damaged
  }

  if bytes.size != size { fail Problem.damaged }
  bytes
}

inline fn unfilter_by(filter: Filter, pixel_size: Size, above: [u8], edit row: [u8]) {
  require 1 <= pixel_size <= row.size, above.size == row.size

  for i in 0..pixel_size { row[i] = row[i] +% filter.predict(0, above[i], 0) }
  for i in pixel_size..row.size {
    row[i] = row[i] +% filter.predict(row[i - pixel_size], above[i], above[i - pixel_size])
  }
}

// Each filter gets a loop of its own. A shared one would work out every prediction for each byte.
fn unfilter(filter: Filter, pixel_size: Size, above: [u8], edit row: [u8]) {
  match filter {
    :unfiltered => {}
    :left => unfilter_by(:left, pixel_size, above, edit row)
    :above => unfilter_by(:above, pixel_size, above, edit row)
    :average => unfilter_by(:average, pixel_size, above, edit row)
    :paeth => unfilter_by(:paeth, pixel_size, above, edit row)
  }
}

// Returns the color for each sample of a picture that has only one channel.
fn color_table(header: Header, palette: [u8], transparency: [u8]) -> List<Color> {
  if header.kind is :indexed {
    if palette.size % 3 != 0 { fail Problem.damaged }
    return List.filled_by(palette.size / 3, i => Color {
      red: palette[3 * i],
      green: palette[3 * i + 1],
      blue: palette[3 * i + 2],
      alpha: transparency.get(i) else 255,  // The entries that it leaves out are opaque.
    })
  }

  brightest = (1 << header.depth) - 1
  List.filled_by(brightest + 1, sample => {
    level = u8(sample * 255 / brightest)
    alpha: u8 = if transparency == u16(sample).be_bytes() { 0 } else { 255 }
    Color { red: level, green: level, blue: level, alpha }
  })
}

// Returns the one color that an RGB picture treats as clear, if it has one.
fn clear_color(transparency: [u8]) -> Color? {
  [0, red, 0, green, 0, blue] = transparency else return none
  Color { red, green, blue }
}

inline fn Header.color_at(self, row: [u8], column: Int, colors: [Color], clear: Color?) -> Color {
  at = column * @kind.channels
  match @kind {
    :gray | :indexed => {
      bit = column * @depth
      sample = (Int(row[bit / 8]) >> (8 - @depth - bit % 8)) & ((1 << @depth) - 1)
      colors.get(sample) else fail Problem.damaged
    }
    :gray_alpha => Color { red: row[at], green: row[at], blue: row[at], alpha: row[at + 1] }
    :rgb_alpha => Color { red: row[at], green: row[at + 1], blue: row[at + 2], alpha: row[at + 3] }
    :rgb => {
      color = Color { red: row[at], green: row[at + 1], blue: row[at + 2] }
      if clear == color { Color { ..color, alpha: 0 } } else { color }
    }
  }
}

fn read_pixels(header: Header, take bytes: List<u8>, palette: [u8], transparency: [u8]) -> Picture {
  colors = color_table(header, palette, transparency)
  clear = clear_color(transparency)
  black = Color { red: 0, green: 0, blue: 0 }
  var rows = List.filled(header.height, List.filled(header.width, black)), at = 0
  for pass in header.passes() {
    size = header.row_size(pass)
    var above = List.filled(size, u8(0))
    for line in 0..pass.rows {
      filter = Filter.all.get(bytes[at]) else fail Problem.damaged
      edit stored = bytes[at + 1..at + 1 + size]
      unfilter(filter, header.kind.channels, above, edit stored)
      above.copy_from(stored)
      at += 1 + size

      edit row = rows[pass.top + line * pass.step_y]
      for column in 0..pass.columns {
        row[pass.left + column * pass.step_x] = header.color_at(above, column, colors, clear)
      }
    }
  }

  // allow(slow-guard): the rows' sizes are checked once for each file.
  Picture { width: header.width, rows: rows.map(row => Row.of(row)) }
}

pub fn decode(file: [u8]) -> Png {
  chunks = read_chunks(file)
  header = read_header(chunks.first() else fail Problem.damaged)
  var compressed = List<u8>(), palette = List<u8>(), transparency = List<u8>()
  var color_space = List<Chunk>()
  for chunk in chunks[1..] {
    match chunk.name.utf8() else fail Problem.damaged {
      "IDAT" => compressed.extend(chunk.body)
      "PLTE" => palette = chunk.body
      "tRNS" => transparency = chunk.body
      "gAMA" | "cHRM" | "sRGB" | "cICP" => color_space.push(chunk)
      // A gray picture's profile wouldn't be valid for the colors that it's read as.
      "iCCP" => if not header.kind.is_gray { color_space.push(chunk) }
      else => if chunk.name[0] is 'A'..='Z' { fail Problem.unknown_part }
    }
  }

  picture = read_pixels(header, decompress(header, compressed), palette, transparency)
  Png { picture, color_space }
}
