import random
import ./samples

fn chunk(name: Str, body: [u8]) -> List<u8> {
  checked = concat([name, body])
  concat([u32(body.size).be_bytes(), checked, crc.crc32(0, checked).be_bytes()])
}

fn header_body(width: u32, height: u32, depth: u8, code: u8, interlace: u8 = 0) -> List<u8> {
  concat([width.be_bytes(), height.be_bytes(), [depth, code, 0, 0, interlace]])
}

// Builds a file with valid checksums. `extra` has the chunks that go before the pixels.
fn png_file(header: [u8], rows: [u8], extra: [u8] = []) -> List<u8> {
  pixels = chunk("IDAT", gzip.compress(rows, format: :zlib))
  concat([signature, chunk("IHDR", header), extra, pixels, chunk("IEND", [])])
}

fn gray(level: u8, alpha: u8 = 255) -> Color {
  Color { red: level, green: level, blue: level, alpha }
}

fn colors(file: [u8]) -> List<List<Color>> {
  picture = decode(file).picture
  picture.rows.map(row => List.filled_by(picture.width, x => row.color(x)))
}

fn levels(file: [u8]) -> List<List<u8>> { colors(file).map(row => row.map(color => color.red)) }

test "reads each type of color" {
  expect colors(png_file(header_body(1, 1, 8, 6), [0, 1, 2, 3, 4]))
    == [[Color { red: 1, green: 2, blue: 3, alpha: 4 }]]
  expect colors(png_file(header_body(1, 1, 8, 4), [0, 9, 7])) == [[gray(9, 7)]]

  keyed =
    png_file(header_body(2, 1, 8, 2), [0, 1, 2, 3, 5, 5, 5], chunk("tRNS", [0, 5, 0, 5, 0, 5]))
  expect colors(keyed) == [[Color { red: 1, green: 2, blue: 3 }, gray(5, 0)]]

  packed = png_file(header_body(3, 1, 2, 0), [0, 0b11_01_10_00], chunk("tRNS", [0, 1]))
  expect colors(packed) == [[gray(255), gray(85, 0), gray(170)]]

  palette = chunk("PLTE", [7, 7, 7, 1, 2, 3]) + chunk("tRNS", [40])
  expect colors(png_file(header_body(2, 1, 4, 3), [0, 0x10], palette))
    == [[Color { red: 1, green: 2, blue: 3 }, gray(7, 40)]]
}

test "undoes each filter" {
  rows: List<u8> = [0, 10, 200, 1, 100, 200, 2, 1, 2, 3, 5, 5, 4, 1, 1]
  expect levels(png_file(header_body(2, 5, 8, 0), rows))
    == [[10, 200], [100, 44], [101, 46], [55, 55], [56, 57]]
}

test "reads an interlaced picture" {
  rows: List<u8> = [0, 1, 0, 3, 0, 7, 9, 0, 2, 0, 8, 0, 4, 5, 6]
  expect levels(png_file(header_body(3, 3, 8, 0, interlace: 1), rows))
    == [[1, 2, 3], [4, 5, 6], [7, 8, 9]]
}

test "keeps only the chunks about the color space" {
  extra = chunk("sRGB", [0]) + chunk("tEXt", "a") + chunk("iCCP", "p")
  expect decode(png_file(header_body(1, 1, 8, 2), [0, 1, 2, 3], extra)).color_space
    == [Chunk { name: "sRGB".bytes, body: [0] }, Chunk { name: "iCCP".bytes, body: ['p'] }]
  expect decode(png_file(header_body(1, 1, 8, 0), [0, 1], extra)).color_space.size == 1
}

test "says why a file can't be read" {
  header = header_body(1, 1, 8, 0)
  expect decode("GIF89a") fails :not_png
  expect decode(png_file(header_body(1, 1, 16, 0), [0, 1, 2])) fails :sixteen_bits
  expect decode(png_file(header, [0, 1], chunk("NEWS", []))) fails :unknown_part
  expect decode(png_file(header, [5, 1])) fails :damaged
  expect decode(png_file(header, [0, 1, 2])) fails :damaged
  expect decode(png_file(header_body(0, 1, 8, 0), [0])) fails :damaged
  expect decode(png_file(header_body(1, 1, 8, 3), [0, 1], chunk("PLTE", [1, 2, 3]))) fails :damaged
}

test "a header that promises more than the file has allocates nothing for it" {
  side = each(u32(100_000), 0x7fff_ffff)
  expect decode(png_file(header_body(side, side, 8, 6), [0, 1])) fails :damaged
}

test "notices any changed byte, and any cut" {
  file = png_file(header_body(2, 1, 8, 0), [0, 1, 2])
  for at in signature.size..file.size {
    expect decode(file[..at]) fails :cut_short
    var changed = copy file
    changed[at] ^= 0x10
    expect decode(changed) fails :damaged | :cut_short
  }
}

test "no header and pixels can make it panic" (
  width: u8,
  height: u8,
  depth: u8,
  code: u8,
  interlace: Bool,
  rows: List<u8>,
  palette: List<u8>,
) {
  header = header_body(width % 4, height % 4, u8(1) << (depth % 4), code % 7, u8(Int(interlace)))
  for size in 0..=rows.size {
    png = decode(png_file(header, rows[..size], chunk("PLTE", palette))) catch _ { continue }
    expect (png.picture.width, png.picture.height()) == (Int(width % 4), Int(height % 4))
  }
}

test "what's written reads back the same" (seed: u32, width: u8, height: u8, is_opaque: Bool) {
  var rng = random.new(seed)
  picture = Picture.filled_by(1 + width % 40, 1 + height % 5, (_, _) => {
    bytes = rng.bytes(4)
    alpha = if is_opaque { 255 } else { bytes[3] }
    Color { red: bytes[0], green: bytes[1], blue: bytes[2], alpha }
  })

  png = Png { picture, color_space: [Chunk { name: "sRGB".bytes, body: [0] }] }
  expect decode(samples.encode(png)) == png
}
