// Writes a PNG as RGB, or as RGBA if any pixel isn't opaque.
part of png

const max_chunk_size = 1 << 20

fn add_chunk(edit file: List<u8>, name: [u8], body: [u8]) {
  file.put_be32(u32(body.size))
  file.extend(name)
  file.extend(body)
  file.put_be32(crc.crc32(crc.crc32(0, name), body))
}

// Returns the row's bytes after one black pixel, which is what filters see left of the picture.
fn padded_bytes(row: Row, channels: Size) -> List<u8> {
  var bytes = List.filled(channels, u8(0))
  if channels == 3 { return bytes + row.levels }
  for x in 0..row.levels.size / 3 {
    color = row.color(x)
    bytes.extend([color.red, color.green, color.blue, color.alpha])
  }

  bytes
}

// Every row uses the Paeth filter, which usually suits photographs best.
simd fn filter_row(above: [u8], row: [u8], channels: Size, edit out: [u8]) {
  require above.size == row.size, row.size == channels + out.size

  for i in 0..out.size {
    out[i] = row[i + channels] -% Filter.paeth.predict(row[i], above[i + channels], above[i])
  }
}

fn filter_rows(picture: Picture, channels: Size) -> List<u8> {
  line_size = 1 + picture.width * channels
  var bytes = List.filled(line_size * picture.height(), u8(0))
  bytes.parallel_chunks(line_size, (start, edit line) => {
    y = start / line_size
    row = padded_bytes(picture.rows[y], channels)
    above = if y == 0 {
      List.filled(row.size, u8(0))
    } else {
      padded_bytes(picture.rows[y - 1], channels)
    }

    line[0] = u8(Int(Filter.paeth))
    filter_row(above, row, channels, edit line[1..])
  })

  bytes
}

pub fn encode(png: Png) -> List<u8> {
  picture = png.picture
  is_opaque = picture.rows.all(row => row.is_opaque())
  kind: ColorType = if is_opaque { :rgb } else { :rgb_alpha }
  size = concat([u32(picture.width).be_bytes(), u32(picture.height()).be_bytes()])
  compressed = gzip.compress(filter_rows(picture, kind.channels), format: :zlib)

  var file = copy signature[..]
  add_chunk(edit file, "IHDR", concat([size, [8, kind.code, 0, 0, 0]]))
  for chunk in png.color_space { add_chunk(edit file, chunk.name, chunk.body) }
  for piece in compressed.chunks(max_chunk_size) { add_chunk(edit file, "IDAT", piece) }
  add_chunk(edit file, "IEND", [])
  file
}
