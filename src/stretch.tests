import random
import ./geometry { Position }
import ./outline
import ./plain
import ./samples

test "the inverse square root is as accurate as the error budget assumes" {
  // The relative error repeats with each factor of four.
  for step in 0..30_000 {
    x = F32(256.0 + 768.0 * F64(step) / 30_000.0)
    expect (F64(inverse_sqrt(x)) * F64(x).sqrt() - 1.0).abs() < 1.0e-6
  }
}

// Skipping between stretches and adding them up in two parts gives the same sums.
test "each way of weighing matches the plain formula" {
  var rng = random.new(3)
  traced = outline.parse("3 0\n70 7\n60 30\n75 59\n0 55")
  (background, source) = (samples.noise(edit rng, 76, 60), samples.noise(edit rng, 76, 60))
  paste = plain.Paste { background, source, corners: traced.corners, at: Position { x: 0, y: 0 } }
  plain_border = paste.border()
  values: List<Channels> = plain_border.map(sample => {
    [
      F32(sample.difference[0]),
      F32(sample.difference[1]),
      F32(sample.difference[2]),
      F32(255 * sample.opacity),
    ]
  })

  border = samples.cut(source, traced).border
  count = border.size.ceil_div(segments_per_stretch)
  stretches = List.filled_by(count, i => Stretch.new(border, values, i * segments_per_stretch))
  indexes: List<Size> = List.filled_by(count, i => i)
  parts = [indexes.filter(i => i % 3 == 0), indexes.filter(i => i % 3 != 0)]

  corner = Point { x: 22, y: 28 }
  var across = [F32(0); tile_size], down = zeros()
  for k in 0..lane_count {
    (across[k % tile_size], down[k]) = (F32(k % tile_size), F32(k / tile_size))
  }

  var columns = [0.0; tile_size]
  for k in 0..tile_size { columns[k] = F64(k) }
  far = parts.map(part => weigh_far(stretches, part, corner, across, down))
  near = parts.map(part => weigh_near(stretches, part, corner).0)
  for k in 0..lane_count {
    y = corner.y + k / tile_size
    precise = parts.map(part => {
      weigh_precisely(border, values, part, Point { ..corner, y }, columns, [0.0; tile_size])
    })

    expected = plain.correction_at(plain_border, F64(corner.x + k % tile_size), F64(y))
    for c in 0..channel_count {
      total = precise.sum(part => part[weight_index][k % tile_size])
      expect (precise.sum(part => part[c][k % tile_size]) / total / 255.0).is_near(
        expected[c],
        1.0e-10,
      )
      for sums in [far, near] {
        found = sums.sum(part => F64(part[c][k])) / sums.sum(part => F64(part[weight_index][k]))
        expect (found / 255.0).is_near(expected[c], 2.0e-4)
      }
    }
  }
}

test "in double precision, a pixel that's a hair from the middle of a segment takes its ends' mix" {
  hair = each(1.0e-6, 1.0e-9, 1.0e-13)
  border = [(0, -0.25, 0, -hair), (1, -0.25, 0, -hair), (0, 0.25, 1, 0.0)].map(
    ((x, offset_x, y, offset_y)) => samples.border_point(Point { x, y }, offset_x, offset_y)
  )

  values: List<Channels> = [[100.0; 4], [20.0; 4], [-200.0; 4]]
  sums =
    weigh_precisely(border, values, [0], Point { x: 0, y: 0 }, [0.0; tile_size], [0.0; tile_size])
  expect (sums[0][0] / sums[weight_index][0]).is_near(80.0, 1000.0 * hair)
}
