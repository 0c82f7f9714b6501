fn sampled(f: fn(F64, F64) -> F64) -> Samples {
  var samples = [F32(0); samples_across * samples_across]
  for j, y in positions {
    for i, x in positions { samples[samples_across * j + i] = F32(f(x, y)) }
  }

  samples
}

fn polynomial(x: F64, y: F64) -> F64 { x.powi(7) * y - 2.0 * y.powi(7) + x * x * y.powi(3) + x }

test "a polynomial of the seventh degree comes back at each pixel" {
  var tile = [[F32(0); tile_size]; tile_size]
  fill_tile(sampled(polynomial), edit tile)
  for y, row in tile {
    for x, value in row {
      expect F64(value).is_near(polynomial((F64(x) - 7.5) / 8.0, (F64(y) - 7.5) / 8.0), 2.0e-6)
    }
  }
}

test "each quarter gets the same polynomial" {
  (half, middle) = each((0, -0.5), (1, 0.5))
  var left = sampled((_, _) => 9.0), right = sampled((_, _) => 9.0)
  split(sampled(polynomial), half, edit left, edit right)
  for (found, center) in [(left, -0.5), (right, 0.5)] {
    expected = sampled((x, y) => polynomial(center + x / 2.0, middle + y / 2.0))
    for i, value in found { expect value.is_near(expected[i], 2.0e-6) }
  }
}
