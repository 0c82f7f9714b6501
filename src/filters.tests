import random

test "Paeth's prediction is the standard's" {
  levels = List.filled_by(24, i => i) + [63, 64, 85, 86, 127, 128, 129, 170, 171, 253, 254, 255]
  for left in levels {
    for above in levels {
      for corner in levels {
        nearest = [left, above, corner].min_by(each => (left + above - corner - each).abs())
        expect Filter.paeth.predict(u8(left), u8(above), u8(corner)) == nearest
      }
    }
  }
}

test "a whole batch gives the same rows as one line at a time" (seed: u32) {
  var rng = random.new(seed)
  pixel_size = rng.between(3, 4)
  size = pixel_size * rng.between(1, 50)
  var whole = Unfilter.new(pixel_size, size), single = Unfilter.new(pixel_size, size)
  for _ in 0..2 {
    lines = List.filled_by(rows_per_batch, _ => [u8(rng.below(5))] + rng.bytes(size))
    whole.add(lines.flatten() + rng.bytes(padding), rows_per_batch)
    for y, line in lines {
      single.add(line + rng.bytes(padding), 1)
      expect whole.row(y) == single.row(0)
    }
  }
}

test "an unknown filter is refused in any line of a batch" {
  var lines = List.filled(4 * rows_per_batch + padding, u8(0)), unfilter = Unfilter.new(3, 3)
  lines[4 * each(0..rows_per_batch)] = 5
  expect unfilter.add(lines, rows_per_batch) fails UnknownFilter {}
}
