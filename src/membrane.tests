import random
import ./cutout { Cutout }
import ./outline { Outline }
import ./picture { Picture }
import ./plain
import ./samples

test "the inverse square root is as accurate as the error budget assumes" {
  // The relative error repeats with each factor of four.
  for step in 0..30_000 {
    x = F32(256.0 + 768.0 * F64(step) / 30_000.0)
    expect (F64(inverse_sqrt(x)) * F64(x).sqrt() - 1.0).abs() < 5.0e-6
  }
}

// Returns the largest error in the corrections of the tiles that start at the given pixels. The
// outline's box has to start at 0, 0.
fn largest_error(
  background: Picture,
  source: Picture,
  shape: Outline,
  tiles: [(Point, Int)],
) -> F64 {
  cutout = Cutout.new(source, shape)
  membrane = Membrane.new(cutout.border, point => {
    cutout.seam_color(point).difference_from(background.color(point.pixel.x, point.pixel.y))
  })

  at = Point { x: 0, y: 0 }
  border = plain.Paste { background, source, corners: shape.corners, at }.border()
  var largest = 0.0
  for (tile, count) in tiles {
    for k, correction in membrane.corrections(tile, count) {
      expect plain.place_of(shape.corners, tile.x + k, tile.y) is :inside
      expected = plain.correction_at(border, F64(tile.x + k), F64(tile.y))
      for c in 0..3 {
        error = (correction[c] - expected[c]).abs()
        expect error.is_finite()
        largest = max(largest, error)
      }
    }
  }

  largest
}

fn error_on_noise(corners: Str, tiles: [(Point, Int)]) -> F64 {
  var rng = random.new(7)
  shape = outline.parse(corners)
  (width, height) = (shape.bounds().right + 1, shape.bounds().bottom + 1)
  (background, source) =
    (samples.noise(edit rng, width, height), samples.noise(edit rng, width, height))
  largest_error(background, source, shape, tiles)
}

test "near and far stretches together match the plain formula closely" {
  tiles = List.filled_by(40, i => (Point { x: 10 + i, y: 8 + i }, tile_size))
  expect error_on_noise("3 0\n140 7\n90 50\n150 99\n0 95", tiles) < 0.01
}

test "a pixel that's a hair from a long edge" {
  tiles = [(Point { x: 1, y: 1 }, tile_size), (Point { x: 3968, y: 1 }, tile_size)]
  expect error_on_noise("0 0\n4000 1\n4000 3\n0 3", tiles) < 0.01
}

test "a pixel beside a thin slit, whose two sides have huge weights that cancel" {
  corners = "0 0\n4001 0\n4001 2\n2 1\n4000 2\n4000 3\n0 3"
  expect error_on_noise(corners, [(Point { x: 1, y: 1 }, 1), (Point { x: 3, y: 1 }, tile_size)])
    < 0.01
}

test "a room beside a comb, where far weights cancel, is done again in double precision" {
  var corners = "0 0\n600 0\n"
  for y in 600..1200 by 2 { corners.add("600 {y}\n1 {y}\n1 {y + 1}\n600 {y + 1}\n") }
  corners.add("600 1200\n0 1200")

  // Single precision alone is off by far more than this.
  expect error_on_noise(corners, [(Point { x: 300, y: 330 }, 1)]) < 1.0e-8
}
