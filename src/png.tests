import gzip
import random
import ./samples { decode, gray }

fn chunk(name: Str, body: [u8]) -> List<u8> {
  checked = concat([name, body])
  concat([u32(body.size).be_bytes(), checked, crc.crc32(0, checked).be_bytes()])
}

fn header_body(width: u32, height: u32, depth: u8, code: u8, interlace: u8 = 0) -> List<u8> {
  concat([width.be_bytes(), height.be_bytes(), [depth, code, 0, 0, interlace]])
}

// Builds a file with valid checksums. `extra` has the chunks that go before the pixels.
fn png_file(header: [u8], rows: [u8], extra: [u8] = []) -> List<u8> {
  pixels = chunk("IDAT", gzip.compress(rows, format: :zlib))
  concat([signature, chunk("IHDR", header), extra, pixels, chunk("IEND", [])])
}

fn colors(file: [u8]) -> List<List<Color>> {
  picture = decode(file).picture
  picture.rows.map(row => List.filled_by(picture.width, x => row.color(x)))
}

fn levels(file: [u8]) -> List<List<u8>> { colors(file).map(row => row.map(color => color.red)) }

test "reads each type of color" {
  expect colors(png_file(header_body(1, 1, 8, 6), [0, 1, 2, 3, 4]))
    == [[Color { red: 1, green: 2, blue: 3, alpha: 4 }]]
  expect colors(png_file(header_body(1, 1, 8, 4), [0, 9, 7])) == [[gray(9, 7)]]

  keyed =
    png_file(header_body(2, 1, 8, 2), [0, 1, 2, 3, 5, 5, 5], chunk("tRNS", [0, 5, 0, 5, 0, 5]))
  expect colors(keyed) == [[Color { red: 1, green: 2, blue: 3 }, gray(5, 0)]]

  packed = png_file(header_body(3, 1, 2, 0), [0, 0b11_01_10_00], chunk("tRNS", [0, 1]))
  expect colors(packed) == [[gray(255), gray(85, 0), gray(170)]]

  palette = chunk("PLTE", [7, 7, 7, 1, 2, 3]) + chunk("tRNS", [40])
  expect colors(png_file(header_body(2, 1, 4, 3), [0, 0x10], palette))
    == [[Color { red: 1, green: 2, blue: 3 }, gray(7, 40)]]
}

test "a clear color's bits beyond the picture's depth don't count" {
  white = png_file(header_body(2, 1, 1, 0), [0, 0b1000_0000], chunk("tRNS", [0, 255]))
  expect colors(white) == [[gray(255, 0), gray(0)]]

  keyed = png_file(header_body(1, 1, 8, 2), [0, 5, 5, 5], chunk("tRNS", [5; 6]))
  expect colors(keyed) == [[gray(5, 0)]]
}

test "undoes each filter" {
  rows: List<u8> = [0, 10, 200, 1, 100, 200, 2, 1, 2, 3, 5, 5, 4, 1, 1]
  expect levels(png_file(header_body(2, 5, 8, 0), rows))
    == [[10, 200], [100, 44], [101, 46], [55, 55], [56, 57]]
}

test "reads an interlaced picture" {
  rows: List<u8> = [0, 1, 0, 3, 0, 7, 9, 0, 2, 0, 8, 0, 4, 5, 6]
  expect levels(png_file(header_body(3, 3, 8, 0, interlace: 1), rows))
    == [[1, 2, 3], [4, 5, 6], [7, 8, 9]]
}

test "keeps only the chunks about the color space" {
  extra = chunk("sRGB", [0]) + chunk("tEXt", "a") + chunk("iCCP", "p")
  expect decode(png_file(header_body(1, 1, 8, 2), [0, 1, 2, 3], extra)).color_space
    == [Chunk { name: "sRGB".bytes, body: [0] }, Chunk { name: "iCCP".bytes, body: ['p'] }]
  expect decode(png_file(header_body(1, 1, 8, 0), [0, 1], extra)).color_space.size == 1
}

test "a gAMA chunk after the pixels is left out" {
  file = concat([
    signature,
    chunk("IHDR", header_body(1, 1, 8, 2)),
    chunk("IDAT", gzip.compress([0, 24, 34, 96], format: :zlib)),
    chunk("gAMA", u32(100_000).be_bytes()),
    chunk("IEND", []),
  ])
  expect decode(file).color_space == []
}

test "the color space is just what comes before the palette and the pixels" (seed: u32) {
  var rng = random.new(seed)
  kind = each(ColorType.all)
  pixels = gzip.compress(List.filled(1 + kind.channels, u8(0)), format: :zlib)
  cut = rng.below(3)
  var required: List<List<u8>> = [chunk("IDAT", pixels[..cut]), chunk("IDAT", pixels[cut..])]
  if kind is :indexed or rng.chance(0.5) { required.insert(rng.below(3), chunk("PLTE", [1, 2, 3])) }

  names = ["gAMA", "cHRM", "sRGB", "cICP", "iCCP"]
  var file = concat([signature, chunk("IHDR", header_body(1, 1, 8, kind.code))])
  var heeded = List<Chunk>()
  for name in names {
    if rng.chance(0.5) or (name == "iCCP" and kind.is_gray) { continue }
    file.append(chunk(name, "in time"))
    heeded.push(Chunk { name: name.bytes, body: "in time".bytes })
  }

  for part in required {
    file.extend(part)
    for name in names {
      if rng.chance(0.3) { file.append(chunk(name, "too late")) }
    }
  }

  expect decode(file + chunk("IEND", [])).color_space == heeded
}

test "says why a file can't be read" {
  header = header_body(1, 1, 8, 0)
  expect decode("GIF89a") fails :not_png
  expect decode(png_file(header_body(1, 1, 16, 0), [0, 1, 2])) fails :sixteen_bits
  expect decode(png_file(header, [0, 1], chunk("NEWS", []))) fails :unknown_part
  expect decode(png_file(header, [5, 1])) fails :damaged
  expect decode(png_file(header, [0, 1, 2])) fails :damaged
  expect decode(png_file(header_body(0, 1, 8, 0), [0])) fails :damaged
  expect decode(png_file(header_body(1, 1, 8, 3), [0, 1], chunk("PLTE", [1, 2, 3]))) fails :damaged
}

test "a header that promises more than the file has allocates nothing for it" {
  side = each(u32(100_000), 0x7fff_ffff)
  expect decode(png_file(header_body(side, side, 8, 6), [0, 1])) fails :damaged
}

test "notices any changed byte, and any cut" {
  file = png_file(header_body(2, 1, 8, 0), [0, 1, 2])
  for at in signature.size..file.size {
    expect decode(file[..at]) fails :cut_short
    var changed = copy file
    changed[at] ^= 0x10
    expect decode(changed) fails :damaged | :cut_short
  }
}

test "no header and pixels can make it panic" (
  width: u8,
  height: u8,
  depth: u8,
  code: u8,
  interlace: Bool,
  rows: List<u8>,
  palette: List<u8>,
) {
  header = header_body(width % 4, height % 4, u8(1) << (depth % 4), code % 7, u8(Int(interlace)))

  // Few of the generated rows start with a real filter, so they're also tried with those.
  for bytes in [rows, rows.map(byte => byte % 5) + [0, 0, 0, 0]] {
    for size in 0..=bytes.size {
      png = decode(png_file(header, bytes[..size], chunk("PLTE", palette))) catch _ { continue }
      expect (png.picture.width, png.picture.height()) == (Int(width % 4), Int(height % 4))
    }
  }
}

test "what's written reads back the same" (seed: u32, width: u8, height: u8, is_opaque: Bool) {
  var rng = random.new(seed)
  picture = Picture.filled_by(1 + width % 40, 1 + height % 5, (_, _) => {
    bytes = rng.bytes(4)
    alpha = if is_opaque { 255 } else { bytes[3] }
    Color { red: bytes[0], green: bytes[1], blue: bytes[2], alpha }
  })

  png = Png { picture, color_space: [Chunk { name: "sRGB".bytes, body: [0] }] }
  expect decode(samples.encode(png)) == png
}

// The plain version of the reader, for a file's lines. Its filters are written as the standard has
// them, and it takes the samples out a bit at a time.
fn plain_guess(filter: u8, left: Int, above: Int, corner: Int) -> Int {
  estimate = left + above - corner
  nearest =
    [left, above, corner].min_by(each => (estimate - each).abs()) else panic("there are three")
  [0, left, above, (left + above) / 2, nearest][filter]
}

fn plain_samples(header: Header, lines: [u8]) -> List<List<List<Int>>> {
  var samples = List.filled(header.height, List.filled(header.width, List<Int>())), at = 0
  channels = header.kind.channels
  for pass in header.passes() {
    var above = List.filled(channels + header.row_size(pass), 0)
    for line in 0..pass.rows {
      var row = List.filled(channels, 0)
      for i, byte in lines[at + 1..][..header.row_size(pass)] {
        row.push((byte + plain_guess(lines[at], row[i], above[i + channels], above[i])) % 256)
      }

      for number in 0..pass.columns * channels {
        var sample = 0
        for bit in number * header.depth..(number + 1) * header.depth {
          sample = 2 * sample + ((row[channels + bit / 8] >> (7 - bit % 8)) & 1)
        }

        samples[pass.top + line * pass.step_y][pass.left + number / channels * pass.step_x].push(
          sample
        )
      }

      (above, at) = (row, at + 1 + header.row_size(pass))
    }
  }

  samples
}

test "any kind of picture, with any filters, chunk sizes and transparency, reads as the plain version does" (
  seed: u32,
) {
  var rng = random.new(seed)
  kind = rng.choice(ColorType.all) else panic("there are five")
  depth = if kind.channels == 1 { 1 << rng.below(4) } else { 8 }
  (width, height) = (1 + rng.below(50), 1 + rng.below(40))
  header = Header { width, height, depth, kind, is_interlaced: rng.chance(0.3) }
  var lines = List<u8>()
  for pass in header.passes() {
    for _ in 0..pass.rows {
      lines.append([u8(rng.below(5))] + rng.bytes(header.row_size(pass)))
    }
  }

  // A clear color is some pixel's, in the lowest bits of 16. The other bits may be anything.
  samples = plain_samples(header, lines)
  has_key = kind is :gray | :rgb and rng.chance(0.5)
  key = if has_key { copy samples[rng.below(height)][rng.below(width)] } else { List<Int>() }
  transparency = if kind is :indexed {
    rng.bytes(rng.below(257))
  } else {
    key.flat_map(sample => u16(sample + (rng.below(1 << (16 - depth)) << depth)).be_bytes())
  }

  // The palette comes last, which the standard doesn't allow, but which has always been read.
  palette = rng.bytes(768)
  body = header_body(u32(width), u32(height), u8(depth), kind.code, u8(Int(header.is_interlaced)))
  pixels =
    gzip.compress(lines, format: :zlib).chunks(1 + rng.below(300)).map(part => chunk("IDAT", part))
  file = concat([
    signature,
    chunk("IHDR", body),
    pixels.flatten(),
    chunk("PLTE", palette),
    if transparency.is_empty() { [] } else { chunk("tRNS", transparency) },
    chunk("IEND", []),
  ])
  piece_size = 1 + rng.below(200)
  picture = read(offset => copy file[offset..].first_items(piece_size)).picture

  expect picture == Picture.filled_by(width, height, (x, y) => {
    sample = samples[y][x].map(level => u8(level))
    alpha: u8 = if samples[y][x] == key { 0 } else { 255 }
    match kind {
      :gray => gray(u8(Int(sample[0]) * 255 / ((1 << depth) - 1)), alpha)
      :gray_alpha => gray(sample[0], sample[1])
      :indexed => Color {
        ..Color.at(palette, sample[0]),
        alpha: transparency.get(sample[0]) else 255,
      }
      :rgb => Color { ..Color.at(sample, 0), alpha }
      :rgb_alpha => Color { ..Color.at(sample, 0), alpha: sample[3] }
    }
  })

  left = rng.below(width)
  (excerpt, _) =
    read_excerpt((_, _) => Columns { left, end: left + 9 }, offset => copy file[offset..])
  expect excerpt.rows
    == picture.rows.map(row => Piece { left, pixels: row.part(left, min(left + 9, width)) })
}

test "a picture that takes several turns is read whole, and its checksum is checked" {
  var rng = random.new(1), lines = List<u8>()
  for _ in 0..300 { lines.append([u8(0)] + rng.bytes(3000)) }
  header = header_body(1000, 300, 8, 2)
  expect decode(png_file(header, lines)).picture.rows.map(row => [u8(0)] + row.levels).flatten()
    == lines

  var pixels = gzip.compress(lines, format: :zlib)
  pixels[pixels.size - 9] ^= 1
  expect decode(concat([
    signature,
    chunk("IHDR", header),
    chunk("IDAT", pixels),
    chunk("IEND", []),
  ])) fails :damaged
}
