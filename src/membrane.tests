import math { tau }
import random
import ./cutout { Cutout }
import ./geometry { Position }
import ./outline { Outline }
import ./picture { Color, Picture }
import ./plain
import ./samples { border_point }

fn weigher_over(background: Picture, cutout: Cutout) -> Weigher {
  whole = Rect { left: 0, top: 0, right: cutout.width - 1, bottom: cutout.height() - 1 }
  Weigher.new(cutout, whole, point => {
    point.seam_color().difference_from(background.color(point.pixel.x, point.pixel.y))
  })
}

// The plain version's border, for the same pictures. The outline's box has to start at 0, 0.
fn plain_border(background: Picture, source: Picture, traced: Outline) -> List<plain.Sample> {
  plain.Paste { background, source, corners: traced.corners, at: Position { x: 0, y: 0 } }.border()
}

// Returns the corrections in the tile at `corner`, for just the `interior` pixels. It goes down to
// that tile's cell alone, from `whole`, since all the cells are slow with a long border.
fn Weigher.patch_at(self, whole: Strip, corner: Point, interior: [u16; tile_size]) -> Patch {
  var strip = copy whole
  loop {
    strip.cells.retain(cell => cell.area.left <= corner.x <= cell.area.right)
    if strip.size == tile_size { break }
    strip = @half_of(strip, Int(corner.y >= strip.top + strip.size / 2))
  }

  var patches = [Patch { corner, interior }]
  @finish(strip.cells[0], edit patches[0])
  @settle(edit patches)
  patches[0]
}

// Returns the largest error in the corrections of some runs of pixels. Each run has its first pixel
// and its length.
fn largest_error(
  background: Picture,
  source: Picture,
  traced: Outline,
  runs: [(Point, Int)],
) -> F64 {
  cutout = samples.cut(source, traced)
  weigher = weigher_over(background, cutout)
  border = plain_border(background, source, traced)
  var largest = 0.0
  for (first, count) in runs {
    for x in first.x..first.x + count {
      expect plain.place_of(traced.corners, x, first.y) is :inside
      (column, row) = (x % tile_size, first.y % tile_size)
      corner = Point { x: x - column, y: first.y - row }
      var interior = [u16(0); tile_size]
      interior[row] = u16(1) << column
      expect weigher.interiors(corner.y)[x / tile_size][row] & interior[row] != 0
      patch = weigher.patch_at(weigher.whole(), corner, interior)
      expected = plain.correction_at(border, F64(x), F64(first.y))
      for c in 0..3 {
        error = (F64(patch.correction(c, column, row)) - expected[c]).abs()
        expect error.is_finite()
        largest = max(largest, error)
      }
    }
  }

  largest
}

fn error_on_noise(corners: Str, runs: [(Point, Int)]) -> F64 {
  var rng = random.new(7)
  traced = outline.parse(corners)
  (width, height) = (traced.bounds().right + 1, traced.bounds().bottom + 1)
  (background, source) =
    (samples.noise(edit rng, width, height), samples.noise(edit rng, width, height))
  largest_error(background, source, traced, runs)
}

test "near and far stretches together match the plain formula closely" {
  runs = List.filled_by(40, i => (Point { x: 10 + i, y: 8 + i }, 32))
  expect error_on_noise("3 0\n140 7\n90 50\n150 99\n0 95", runs) < 0.01
}

test "a pixel that's a hair from a long edge" {
  runs = [(Point { x: 1, y: 1 }, 32), (Point { x: 3968, y: 1 }, 32)]
  expect error_on_noise("0 0\n4000 1\n4000 3\n0 3", runs) < 0.01
}

test "a pixel beside a thin slit, whose two sides have huge weights that cancel" {
  corners = "0 0\n4001 0\n4001 2\n2 1\n4000 2\n4000 3\n0 3"
  expect error_on_noise(corners, [(Point { x: 1, y: 1 }, 1), (Point { x: 3, y: 1 }, 32)]) < 0.01
}

test "a room beside a comb, where far weights cancel" {
  var corners = "0 0\n600 0\n"
  for y in 600..1200 by 2 { corners.add("600 {y}\n1 {y}\n1 {y + 1}\n600 {y + 1}\n") }
  corners.add("600 1200\n0 1200")
  expect error_on_noise(corners, [(Point { x: 300, y: 330 }, 1)]) < 1.0e-4
}

test "beside a finer comb, they cancel so much that it's done again in double precision" {
  var corners = "0 0\n300 0\n"
  for y in 300..600 { corners.add("300 {y}\n1 {y}\n") }
  corners.add("300 600\n0 600")

  // This is just the rounding of the answer. Weights in single precision are off by far more.
  expect error_on_noise(corners, [(Point { x: 150, y: 240 }, 1)]) < 1.0e-6
}

// Real errors are far below their limits, so no picture shows whether the budget adds up. Here the
// largest cell gets the worst error that it admits to: a stray weight, on the largest difference.
test "whatever error a square admits to, each pixel of its tiles is within one level" {
  background = Picture.filled_by(40, 36, (x, _) => samples.gray(if x < 20 { 0 } else { 255 }))
  source = Picture.filled_by(40, 36, (x, _) => samples.gray(if x < 20 { 255 } else { 0 }))
  traced = outline.parse("0 0\n39 1\n38 35\n1 34")
  cutout = samples.cut(source, traced)
  border = plain_border(background, source, traced)
  expected = List.filled_by(tile_size, y => List.filled_by(tile_size, x => {
    plain.correction_at(border, F64(tile_size + x), F64(tile_size + y))[0]
  }))

  sign = each(1.0, -1.0)
  var largest = 0.0
  for step in 0..60 {
    weight = F32(sign * 1.0e-4 * 1.2.powi(step))
    weigher = weigher_over(background, cutout)
    var whole = weigher.whole()
    edit cell = whole.cells[0]
    cell.error = weight.abs()
    cell.sums[0] = [-255.0 * one_level * weight; samples_across * samples_across]
    cell.sums[weight_index] = [weight; samples_across * samples_across]

    patch = weigher.patch_at(whole, Point { x: tile_size, y: tile_size }, [0xffff; tile_size])
    for y, row in expected {
      for x, correction in row {
        error = (F64(patch.correction(0, x, y)) - correction).abs()
        expect error < 1.0
        largest = max(largest, error)
      }
    }
  }

  // Errors that fit in the budget did get through, so it isn't met by redoing every tile.
  expect largest > 0.5
}

// The same for a stray weight on the one opaque point, which needs no correction. The rest of the
// border is so faint that a small error in the opacity is a large one in a faint pixel's fraction.
test "whatever error a square admits to, a faint pixel's part of its correction is within one level" {
  source = Picture.filled_by(40, 36, (x, y) => {
    if (x, y) == (0, 0) { samples.gray(255) } else { samples.gray(0, alpha: 8) }
  })

  (background, traced) = (samples.flat(40, 36, 255), outline.parse("0 0\n39 1\n38 35\n1 34"))
  cutout = samples.cut(source, traced)
  border = plain_border(background, source, traced)
  [correction, _, _, opacity] = plain.correction_at(border, 16.0, 16.0) else panic("there are four")
  var largest = 0.0
  for step in 0..60 {
    weight = F32(1.0e-5 * 1.2.powi(step))
    weigher = weigher_over(background, cutout)
    var whole = weigher.whole()
    edit cell = whole.cells[0]
    cell.error = weight
    for c, amount in weigher.values[0] { cell.sums[c].fill(amount * weight) }
    cell.sums[weight_index].fill(weight)

    patch = weigher.patch_at(whole, Point { x: 16, y: 16 }, [1; tile_size])
    part = fraction(8, patch.opacity(0, 0)) * patch.correction(0, 0, 0)
    largest = max(largest, (F64(part) - correction * 8.0 / opacity).abs())
  }

  expect 0.5 < largest < 1.0
}

// The exact weight that a segment gives its first end, as seen from x, y.
fn exact_weight(from: Point, to: Point, x: F64, y: F64) -> F64 {
  (ax, ay, bx, by) = (F64(from.x) - x, F64(from.y) - y, F64(to.x) - x, F64(to.y) - y)
  ((ax * by - ay * bx).atan2(ax * bx + ay * by) / 2.0).tan() / ax.hypot(ay)
}

// Only the stretch's last segment has any length.
fn lone_segment(from: BorderPoint, to: BorderPoint) -> Stretch {
  border = [from].repeat(segments_per_stretch) + [to, to]
  Stretch.new(border, border.map(_ => [F32(0); channel_count]), 0)
}

// One segment has no neighbors to even out its error, and the nearest ones are the worst.
test "a far segment's weights are within the error budget at every pixel" {
  (corner, size) = (100, each(tile_size, large_size, 4 * large_size))
  gap = (F64(size) * each(F64(error_budget.min_gap), 0.8, 1.0, 1.5, 2.5, 6.0)).ceil()
    .to_int_clamped()
  (step_x, step_y) = each((1, 0), (0, 1), (1, 1), (1, -1))
  offsets = grid.positions.map(at => F32(F64(size) * (at + 1.0) / 2.0 - 0.5))
  var across = [F32(0); tile_size]
  for k in 0..tile_size { across[k] = offsets[k % samples_across] }
  for (beside, below) in [
    (gap, -size / 2),
    (gap, -size / 4),
    (gap, -5),
    (gap, -1),
    (gap * 3 / 4, gap * 3 / 4),
  ] {
    from = Point { x: corner + size + beside, y: corner + size + below }
    to = Point { x: from.x + step_x, y: from.y + step_y }
    piece = lone_segment(border_point(from), border_point(to))
    var weights = [F32(0); samples_across * samples_across]
    for half in 0..2 {
      var down = [F32(0); lane_count]
      for k in 0..lane_count { down[k] = offsets[4 * half + k / samples_across] }
      sums = weigh_for_size(size, [piece], [0], Point { x: corner, y: corner }, across, down)
      weights.chunk(half, lane_count).copy_from(sums[weight_index])
    }

    // This goes down to the tile at the square's lower right, which is the nearest to a corner.
    var tile = [[F32(0); tile_size]; tile_size]
    for _ in 0..(size / tile_size).trailing_zeros() {
      var left = copy weights
      grid.split(copy weights, 1, edit left, edit weights)
    }

    grid.fill_tile(weights, edit tile)
    area = Rect.square(corner, corner, size)
    limit = error_budget.far_error(piece.length, squared_distance(piece, area), size)
    first = corner + size - tile_size
    for row, found in tile {
      for column, weight in found {
        (x, y) = (F64(first + column), F64(first + row))
        exact = exact_weight(from, to, x, y) - exact_weight(to, from, x, y)
        expect F64(weight).is_near(exact, F64(limit))
      }
    }
  }
}

test "in double precision, a far segment's weights are within the budget, in an area of any shape" {
  (width, height) = each((16, 16), (32, 16), (16, 80), (256, 256), (1024, 16))
  gap = (F64(max(width, height)) * each(0.8, 1.5, 3.0, 8.0)).ceil().to_int_clamped()
  (step_x, step_y) = each((1, 0), (0, 1), (1, 1), (1, -1))
  area = Rect { left: 0, top: 0, right: width - 1, bottom: height - 1 }
  Positions { across, down, .. } = samples_in(area)
  for (from, tile) in [
    (Point { x: width + gap, y: height / 2 }, Point { x: width - tile_size, y: height / 2 - 8 }),
    (Point { x: width / 2, y: height + gap }, Point { x: width / 2 - 8, y: height - tile_size }),
    (Point { x: width + gap, y: height }, Point { x: width - tile_size, y: height - tile_size }),
  ] {
    to = Point { x: from.x + step_x, y: from.y + step_y }
    var cell = PreciseCell { area, near: [] }
    for j, y in down {
      for i, x in across {
        cell.sums[0][j][i] = exact_weight(from, to, x, y) - exact_weight(to, from, x, y)
      }
    }

    piece = lone_segment(border_point(from), border_point(to))
    limit = error_budget.precise_far_error(piece.length, squared_distance(piece, area), area)
    for row, found in cell.sums_at(Patch { corner: tile, interior: [0; tile_size] }.pixels())[0] {
      for column, weight in found {
        (x, y) = (F64(tile.x + column), F64(tile.y + row))
        expect weight.is_near(exact_weight(from, to, x, y) - exact_weight(to, from, x, y), limit)
      }
    }
  }
}

// Each slit's sides have weights that nearly cancel, and differences that don't.
test "doubtful tiles come within the budget however they're scattered, even from too small a gap" {
  var rng = random.new(each(1, 2, 3)), corners = "0 0\n"
  for x in 2..90 by 9 { corners.add("{x} 2\n{x + 1} 30\n{x} 1\n") }
  traced = outline.parse("{corners}99 0\n99 79\n0 79")
  (background, source) = (samples.noise(edit rng, 100, 80), samples.noise(edit rng, 100, 80))
  cutout = samples.cut(source, traced)
  var weigher = weigher_over(background, cutout), patches = List<Patch>()
  weigher.gap = 0.1
  for top in 0..80 by tile_size {
    for column, interior in weigher.interiors(top) {
      corner = Point { x: column * tile_size, y: top }
      if rng.chance(0.5) { patches.push(Patch { corner, interior }) }
    }
  }

  order = patches.map(patch => patch.corner)
  weigher.settle(edit patches)
  expect patches.map(patch => patch.corner) == order
  border = plain_border(background, source, traced)
  for patch in patches {
    expect not patch.is_doubtful
    for y in 0..tile_size {
      x = rng.below(tile_size)
      if (patch.interior[y] >> x) & 1 == 0 { continue }
      expected = plain.correction_at(border, F64(patch.corner.x + x), F64(patch.corner.y + y))
      for c in 0..3 {
        expect F64(patch.correction(c, x, y)).is_near(expected[c], 0.05)
      }
    }
  }
}

// The pixel's own error doesn't matter if this weight dominates, but a slit's other side may cancel
// it.
test "a near segment's weights are within the error budget, however close it passes" {
  var rng = random.new(2)
  pixel = Point { x: 1, y: 1 }
  for _ in 0..2000 {
    (turn, along) = (rng.float() * tau, 0.02 + 0.46 * rng.float())
    beside = 0.01 * 0.1.pow(7.0 * rng.float())
    [from, to] = [-along, 0.49 - along].map(
      distance => border_point(
        pixel,
        offset_x: distance * turn.cos() - beside * turn.sin(),
        offset_y: distance * turn.sin() + beside * turn.cos(),
      )
    ) else panic("there are two")

    (sums, limit) = stretch.weigh_near([lone_segment(from, to)], [0], pixel)
    (first, second) = (along.hypot(beside), (0.49 - along).hypot(beside))
    half_angle = (beside.atan2(along) + beside.atan2(0.49 - along)) / 2.0
    exact = -(1.0 / first + 1.0 / second) / half_angle.tan()

    // A weight that admits to being all error, or isn't a number, leaves its pixel in doubt.
    (weight, error) = (F64(sums[weight_index][0]), F64(near_error * limit[0]))
    if error < weight.abs() { expect weight.is_near(exact, error) }
    if beside > 1.0e-4 { expect error < 0.002 * weight.abs() }
  }
}
