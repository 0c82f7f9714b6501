// Undoes the filters of 16 rows at once, with a row in each four bytes of a vector.
//
// A pixel depends on the ones to its left and above, so each row runs one pixel behind the row
// above it. The rows are taken 16 pixels at a time, and transposed so that a vector has one pixel
// from each.
part of filters

const vector_size = 4 * rows_per_batch
type Vector = [u8; vector_size]
type Block = [Vector; rows_per_batch]

inline fn load_pixels(bytes: [u8], at: Int, pixel_size: Size) -> Vector {
  require 0 <= at <= bytes.size - vector_size

  var packed = [u8(0); vector_size], spread = [u8(0); vector_size]
  for k in 0..vector_size { packed[k] = bytes[at + k] }
  for k in 0..vector_size { spread[k] = packed[k / 4 * pixel_size + k % 4] }
  spread
}

// This may write some bytes after the pixels.
inline fn store_pixels(edit bytes: [u8], at: Int, pixel_size: Size, spread: Vector) {
  require 0 <= at <= bytes.size - vector_size

  var packed = [u8(0); vector_size]
  for k in 0..vector_size {
    packed[k] = spread[(k / pixel_size * 4 + k % pixel_size) % vector_size]
  }

  for k in 0..vector_size { bytes[at + k] = packed[k] }
}

// Interleaving the upper and the lower vectors' pixels four times transposes them.
inline fn transpose(edit block: Block) {
  half = rows_per_batch / 2
  for _ in 0..4 {
    var mixed = [[u8(0); vector_size]; rows_per_batch]
    for i in 0..rows_per_batch {
      for k in 0..vector_size {
        from = i % 2 * vector_size / 2 + k / 8 * 4 + k % 4
        mixed[i][k] = if k / 4 % 2 == 0 { block[i / 2][from] } else { block[i / 2 + half][from] }
      }
    }

    block = mixed
  }
}

// `rows` starts with the row above the batch. Both it and `lines` need their padding.
inline fn undo_batch_of(pixel_size: Size, size: Size, lines: [u8], edit rows: [u8]) {
  stride = size + 2 * padding
  var kinds = [u8(0); vector_size], left = [u8(0); vector_size], corner = [u8(0); vector_size]
  for y in 0..rows_per_batch { kinds[4 * y..4 * y + 4].fill(lines[y * (1 + size)]) }
  for x in 0..size / pixel_size + rows_per_batch - 1 by rows_per_batch {
    top = load_pixels(rows, padding + pixel_size * x, pixel_size)
    var block = [[u8(0); vector_size]; rows_per_batch]
    var from = 1 + pixel_size * x, to = padding + pixel_size * x + stride
    for y in 0..rows_per_batch {
      block[y] = load_pixels(lines, from, pixel_size)
      from += 1 + size - pixel_size
    }

    transpose(edit block)

    // A row that hasn't started yet has to stay at zero.
    if x == 0 {
      for step in 0..rows_per_batch {
        for k in 0..vector_size {
          block[step][k] = if k / 4 <= step { block[step][k] } else { 0 }
        }
      }
    }

    for step in 0..rows_per_batch {
      var above = [u8(0); vector_size]
      for k in 0..vector_size {
        above[k] = if k < 4 { top[4 * step + k] } else { left[k - 4] }
      }

      for k in 0..vector_size {
        left[k] = block[step][k] +% predict_any(kinds[k], left[k], above[k], corner[k])
      }

      (block[step], corner) = (left, above)
    }

    transpose(edit block)
    for y in 0..rows_per_batch {
      store_pixels(edit rows, to, pixel_size, block[y])
      to += stride - pixel_size
    }
  }
}

// Works out every filter's prediction, and chooses the one that's number `kind`.
inline fn predict_any(kind: u8, left: u8, above: u8, corner: u8) -> u8 {
  (average, paeth) =
    (Filter.average.predict(left, above, corner), Filter.paeth.predict(left, above, corner))
  beside = if kind == u8(Filter.left) { left } else { 0 }
  direct = if kind == u8(Filter.above) { above } else { beside }
  simple = if kind == u8(Filter.average) { average } else { direct }
  if kind == u8(Filter.paeth) { paeth } else { simple }
}

simd fn undo_batch(pixel_size: Size, size: Size, lines: [u8], edit rows: [u8]) {
  require pixel_size is 3 | 4

  if pixel_size == 3 {
    undo_batch_of(3, size, lines, edit rows)
  } else {
    undo_batch_of(4, size, lines, edit rows)
  }
}
