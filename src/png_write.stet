// Writes a PNG as RGB or RGBA. Its bands of rows are encoded apart from each other, so that they
// can be done side by side.
part of png

// Adds a chunk whose body is what `fill` adds.
fn add_chunk(edit file: List<u8>, name: [u8], fill: fn(edit List<u8>)) {
  start = file.size
  file.put_be32(0)
  file.extend(name)
  fill(edit file)
  file.store_be32(start, u32(file.size - start - 8))
  file.put_be32(crc.crc32(0, file[start + 4..]))
}

simd fn interleave_alphas(row: Row, edit bytes: [u8]) {
  count = bytes.size / 4
  levels = row.levels[..3 * count]
  if row.is_opaque() {
    for x in 0..count {
      bytes.store_le32(4 * x, Color.at(levels, x).packed_levels() | 0xff00_0000)
    }
  } else {
    for x, alpha in row.alphas[..count] {
      bytes.store_le32(4 * x, Color.at(levels, x).packed_levels() | (u32(alpha) << 24))
    }
  }
}

inline fn filter_by(filter: Filter, pixel_size: Size, above: [u8], row: [u8], edit out: [u8]) {
  require 1 <= pixel_size <= row.size, above.size == row.size, out.size == row.size

  for i in 0..pixel_size { out[i] = row[i] -% filter.predict(0, above[i], 0) }
  for i in pixel_size..row.size {
    out[i] = row[i] -% filter.predict(row[i - pixel_size], above[i], above[i - pixel_size])
  }
}

// Fills in a line, which is the filter's number and then the filtered row.
simd fn filter_row(filter: Filter, pixel_size: Size, above: [u8], row: [u8], edit line: [u8]) {
  line[0] = u8(Int(filter))
  match filter {
    :average => filter_by(:average, pixel_size, above, row, edit line[1..])
    :paeth => filter_by(:paeth, pixel_size, above, row, edit line[1..])
    :left => filter_by(:left, pixel_size, above, row, edit line[1..])
    :unfiltered | :above => panic("the writer doesn't use this filter")
  }
}

simd fn total_error(line: [u8]) -> Int {
  var total = 0
  for byte in line[1..] { total += min(byte, 0 -% byte) }
  total
}

// The average suits grain, and Paeth's filter suits most other things. `line` is scratch space.
fn better_filter(pixel_size: Size, above: [u8], row: [u8], edit line: [u8]) -> Filter {
  filter_row(:average, pixel_size, above, row, edit line)
  average_error = total_error(line)
  filter_row(:paeth, pixel_size, above, row, edit line)
  if average_error < total_error(line) { :average } else { :paeth }
}

// The first row's filter doesn't look at the row above, which is in another band.
fn filter_rows(pixel_size: Size, rows: [[u8]]) -> List<u8> {
  (count, line_size) = (rows.size, 1 + rows[0].size)
  var lines = List.filled(line_size * count, u8(0))
  filter_row(:left, pixel_size, rows[0], rows[0], edit lines[..line_size])
  if count == 1 { return lines }

  filter =
    better_filter(pixel_size, rows[count / 2 - 1], rows[count / 2], edit lines.chunk(1, line_size))
  for y in 1..count {
    filter_row(filter, pixel_size, rows[y - 1], rows[y], edit lines.chunk(y, line_size))
  }

  lines
}

// It takes the rows, so that their memory is free again before they're compressed.
fn filter_band(take rows: List<Row>, has_alpha: Bool) -> List<u8> {
  if has_alpha {
    row_size = rows[0].levels.size / 3 * 4
    var bytes = List.filled(row_size * rows.size, u8(0))
    for y, row in rows { interleave_alphas(row, edit bytes.chunk(y, row_size)) }
    filter_rows(4, bytes.chunks(row_size).list())
  } else {
    filter_rows(3, rows.map(row => row.levels[..]))
  }
}

// Some rows, as the chunks that go in the file.
pub data EncodedBand { chunks: List<u8>, checksum: Adler, rows: ProofOnly<List<Row>> }

// `has_alpha` has to be the same for the whole file.
pub fn encode_band(take rows: List<Row>, has_alpha: Bool) -> EncodedBand {
  require rows.size > 0
  claim result.rows == old rows

  spec encoded = rows
  lines = filter_band(rows, has_alpha)
  var chunks = List<u8>()
  chunks.reserve(lines.size * 3 / 4)
  for piece in lines.chunks(deflate.max_piece_size) {
    add_chunk(edit chunks, "IDAT", (edit body) => deflate.add_piece(edit body, piece))
  }

  EncodedBand { chunks, checksum: Adler.of(lines), rows: proof_only(encoded) }
}

// Returns what goes before the bands of a picture that has this one's size and color space.
pub fn opening(png: Png, has_alpha: Bool) -> List<u8> {
  kind: ColorType = if has_alpha { :rgb_alpha } else { :rgb }
  size = concat([u32(png.picture.width).be_bytes(), u32(png.picture.height()).be_bytes()])
  var file = copy signature[..]
  add_chunk(edit file, "IHDR", (edit body) => body.append(size + [8, kind.code, 0, 0, 0]))
  for chunk in png.color_space {
    add_chunk(edit file, chunk.name, (edit body) => body.extend(chunk.body))
  }

  add_chunk(edit file, "IDAT", (edit body) => body.extend([0x78, 1]))  // zlib's header
  file
}

// Returns what goes after the bands, given all of their checksums together.
pub fn closing(checksum: Adler) -> List<u8> {
  var file = List<u8>()
  ending = concat([deflate.last_block, checksum.value().be_bytes()])
  add_chunk(edit file, "IDAT", (edit body) => body.extend(ending))
  add_chunk(edit file, "IEND", _ => {})
  file
}

// Returns the whole file.
pub fn join(png: Png, bands: [EncodedBand], has_alpha: Bool) -> List<u8> {
  var file = opening(png, has_alpha), checksum = Adler.new()
  for band in bands {
    file.extend(band.chunks)
    checksum = checksum.then(band.checksum)
  }

  file + closing(checksum)
}
