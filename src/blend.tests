import random
import ./geometry { Position }
import ./outline { Outline }
import ./plain
import ./samples { flat, gray }
import ./transform { Scale }

const origin = Position { x: 0, y: 0 }

// Returns the whole picture, with the cutout's top left at `at`.
fn blend(background: Picture, cutout: Cutout, at: Position) -> Picture {
  Blend.new(background, cutout, Search { wanted: at, radius: 0 }).picture()
}

fn Blend.layer(self) -> Picture {
  Picture { width: @background.width, rows: @bands().flat_map(band => @layer_rows(band)) }
}

// Blends at `at`, even if that's hanging off, and compares the result and the layer with the plain
// version's.
fn expect_plain_result(
  background: Picture,
  source: Picture,
  traced: Outline,
  at: Position,
  transform: Transform = Transform {},
) {
  cutout = samples.cut(source, traced, transform)
  blended = Blend.at(background, cutout, [], Placement { at, cost: 0 })
  result = blended.picture()
  paste = plain.Paste { background, source, corners: traced.corners, at }.transformed(transform)
  paste.expect_result(result)
  paste.expect_layer(result, blended.layer())

  // Where that's allowed, a search that's pinned there comes to the same. A cutout that's resized
  // may enclose no pixel, and then no placement is.
  fits = 0 <= at.x <= background.width - cutout.width
    and 0 <= at.y <= background.height() - cutout.height()
  has_no_pixel = transform.scale.parts != 1000 and cutout.spans.all(spans => spans.is_empty())
  if fits and not has_no_pixel { expect blend(background, cutout, at) == result }
}

test "a flat cutout vanishes into a flat background" {
  cutout = samples.cut(flat(20, 20, 200), outline.parse("0 0\n19 2\n9 8\n17 19\n1 15"))
  expect blend(flat(24, 24, 30), cutout, Position { x: 2, y: 3 }) == flat(24, 24, 30)
}

// Mean value coordinates reproduce any linear function, whatever the outline's shape.
test "a cutout takes on the background's gradient, and keeps its own detail" {
  background = Picture.filled_by(40, 30, (x, y) => gray(u8(2 * x + 3 * y)))
  source = Picture.filled_by(40, 30, (x, y) => gray(if (x, y) == (5, 7) { 140 } else { 100 }))
  cutout = samples.cut(source, outline.parse("0 0\n39 0\n39 9\n12 9\n12 17\n0 29"))
  expect blend(background, cutout, origin) == Picture.filled_by(
    40,
    30,
    (x, y) => gray(u8(2 * x + 3 * y + if (x, y) == (5, 7) { 40 } else { 0 })),
  )
}

test "the cutout keeps its own color along a crisp edge, and fades toward the others" {
  cutout = samples.cut(flat(31, 9, 200), outline.parse("0 0 crisp\n30 0\n30 8\n0 8"))
  column = blend(flat(31, 9, 40), cutout, origin).rows.map(row => row.color(15).red)
  expect (column[0], column[8]) == (200, 40)
  expect column.reversed().is_sorted() and column[1] > 170
}

test "an outline that's crisp all round is a plain paste, and clear pixels let the background show" {
  source = Picture.filled_by(3, 3, (x, _) => gray(200, alpha: [u8(255), 51, 0][x]))
  cutout = samples.cut(source, outline.parse("0 0 crisp\n2 0 crisp\n2 2 crisp\n0 2 crisp"))
  expect blend(flat(3, 3, 100), cutout, origin).rows[1] == Row.of([gray(200), gray(120), gray(100)])
}

// Pasted, the border is 128.996 and the middle is 1.004, which is corrected to 0.008.
test "the fractions of a level that translucent pixels leave aren't lost" {
  source = Picture.filled_by(3, 3, (x, y) => {
    if (x, y) == (1, 1) { gray(0, alpha: 253) } else { gray(255, alpha: 2) }
  })

  cutout = samples.cut(source, outline.parse("0 0\n2 0\n2 2\n0 2"))
  expect blend(flat(3, 3, 128), cutout, origin).color(1, 1) == gray(0)
}

test "a pixel that's less opaque than the border gets only that fraction of its correction" {
  for (opacity, level, alpha, expected) in [
    (255, 0, 0, 200),
    (255, 100, 51, 188),
    (102, 130, 51, 194),
    (102, 100, 255, 116),
  ] {
    (square, middle) = (gray(160, alpha: u8(opacity)), gray(u8(level), alpha: u8(alpha)))
    source = Picture.filled_by(9, 9, (x, y) => if (x, y) == (4, 4) { middle } else { square })
    cutout = samples.cut(source, outline.parse("0 0\n8 0\n8 8\n0 8"))
    expect blend(flat(9, 9, 200), cutout, origin)
      == Picture.filled_by(9, 9, (x, y) => gray(if (x, y) == (4, 4) { u8(expected) } else { 200 }))
  }
}

test "a color that's corrected beyond white stays white" {
  source = Picture.filled_by(3, 3, (x, y) => gray(if (x, y) == (1, 1) { 250 } else { 0 }))
  cutout = samples.cut(source, outline.parse("0 0\n2 0\n2 2\n0 2"))
  expect blend(flat(3, 3, 100), cutout, origin).color(1, 1) == gray(255)
}

test "matches the plain version" (seed: u32) {
  var rng = random.new(seed)
  (width, height) = (rng.between(4, 40), rng.between(4, 14))
  traced = samples.random_outline(edit rng, width, height)
  source = samples.noise(edit rng, width, height)
  background = samples.noise(edit rng, width + 3, height + 3)
  expect_plain_result(background, source, traced, Position { x: rng.below(4), y: rng.below(4) })
}

test "matches the plain version at any opacity" (seed: u32, alpha: u8) {
  var rng = random.new(seed)
  traced = samples.random_outline(edit rng, 12, 9)
  source = Picture.filled_by(12, 9, (_, _) => Color { ..Color.at(rng.bytes(3), 0), alpha })
  expect_plain_result(flat(12, 9, u8(rng.below(256))), source, traced, origin)
}

test "matches the plain version where most of the border is far away" {
  var rng = random.new(each(1, 2, 3))
  traced = samples.random_outline(edit rng, 110, 70)
  (background, source) = (samples.noise(edit rng, 110, 70), samples.noise(edit rng, 110, 70))
  expect_plain_result(background, source, traced, origin)
}

test "matches the plain version when it hangs off any of the sides" (seed: u32) {
  var rng = random.new(seed)
  (source, background) = (samples.noise(edit rng, 30, 20), samples.noise(edit rng, 12, 9))
  traced = samples.random_outline(edit rng, 30, 20)
  Rect { left, top, right, bottom } = traced.bounds()
  at = Position { x: rng.between(left - right, 11), y: rng.between(top - bottom, 8) }
  expect_plain_result(background, source, traced, at)
}

test "a border that's wholly beyond the frame still corrects what's within it" {
  var rng = random.new(4)
  (source, background) = (samples.noise(edit rng, 300, 200), samples.noise(edit rng, 40, 45))
  traced = outline.parse("0 0\n299 7\n280 199\n5 190")
  expect_plain_result(background, source, traced, Position { x: -110, y: each(-64, -101) })
}

// The top edge has points at 5/6 and 10/6, which differ by 40 and 80, so pixel 1 is a fifth of the
// way.
test "a pixel on an edge between two border points takes a mix of their corrections" {
  background = Picture.filled_by(4, 4, (x, _) => gray([u8(0), 140, 180, 0][x]))
  transform = Transform { scale: Scale { parts: 500 } }
  cutout = samples.cut(flat(6, 6, 100), outline.parse("0 0\n5 0\n5 5\n0 5"), transform)
  expect cutout.spans[0][1].zone == :after_point(1)
  expect blend(background, cutout, origin).color(1, 0) == gray(148)
}

test "a crisp edge keeps the cutout's color at any size" (transform: Transform) {
  cutout = samples.cut(flat(10, 8, 200), outline.parse("0 0 crisp\n9 0\n9 7\n0 7"), transform)
  top = blend(flat(37, 29, 40), cutout, origin).rows[0]
  for x in 0..=9 * transform.scale.parts / 1000 { expect top.color(x) == gray(200) }
}

test "matches the plain version however it's mirrored, resized and hanging off" (seed: u32) {
  var rng = random.new(seed)
  transform = samples.random_transform(edit rng)
  size = (12_000 / transform.scale.parts).clamp(5, 70)
  (source, background) = (samples.noise(edit rng, size + 3, size), samples.noise(edit rng, 14, 11))
  traced = samples.random_outline(edit rng, size + 3, size)
  cutout = samples.cut(source, traced, transform)
  at = Position {
    x: rng.between(1 - cutout.width, 13) / 2,
    y: rng.between(1 - cutout.height(), 10) / 2,
  }

  expect_plain_result(background, source, traced, at, transform)
}

test "matches the plain version where the source has clear, faint and opaque parts" (seed: u32) {
  var rng = random.new(seed)
  transform = if rng.chance(0.3) { Transform {} } else { samples.random_transform(edit rng) }
  size = (12_000 / transform.scale.parts).clamp(5, 70)
  alphas = List.filled_by(16, _ => [u8(0), 0, 1, 2, u8(rng.below(256)), 255, 255][rng.below(7)])
  source = Picture.filled_by(size, size, (x, y) => {
    Color { ..Color.at(rng.bytes(3), 0), alpha: alphas[4 * (4 * y / size) + 4 * x / size] }
  })

  (background, traced) =
    (samples.noise(edit rng, 14, 11), samples.random_outline(edit rng, size, size))
  expect_plain_result(background, source, traced, origin, transform)
}

fn layer_of(background: Picture, source: Picture, corners: Str) -> Picture {
  cutout = samples.cut(source, outline.parse(corners))
  Blend.new(background, cutout, Search { wanted: origin, radius: 0 }).layer()
}

test "the layer has the pixels on the outline, and those that match the background" {
  alpha = each(u8(0), 90, 255)
  source = Picture.filled_by(3, 3, (_, _) => gray(200, alpha))
  (kept, clear) = (gray(30), gray(0, alpha: 0))
  expect layer_of(flat(3, 4, 30), source, "0 0\n2 0\n0 2").rows == [
    Row.of([kept, kept, kept]),
    Row.of([kept, kept, clear]),
    Row.of([kept, clear, clear]),
    Row.of([clear, clear, clear]),
  ]
}

test "the layer has the background's opacity, and keeps its colors where that's clear" {
  background = Picture.filled_by(4, 2, (x, _) => gray(30, alpha: u8(85 * x)))
  expect layer_of(background, flat(3, 2, 200), "0 0\n2 0\n2 1\n0 1").rows[0]
    == Row { levels: [30, 30, 30, 30, 30, 30, 30, 30, 30, 0, 0, 0], alphas: [0, 85, 170, 0] }
}

test "the bands have each row once, and any other division gives the same rows" {
  var rng = random.new(5)
  (background, source) = (flat(1100, 75, 90), samples.noise(edit rng, 20, 50))
  cutout = samples.cut(source, outline.parse("0 0\n19 3\n17 49\n2 45"))
  blended = Blend.new(background, cutout, Search { wanted: Position { x: 7, y: 5 }, radius: 0 })
  expect blended.bands().map(band => (band.top, band.end)) == [(0, 5), (5, 37), (37, 69), (69, 75)]

  both = blended.rows(Band { top: 5, end: 37 }) + blended.rows(Band { top: 37, end: 69 })
  expect blended.rows(Band { top: 30, end: 40 }) == both[25..35]
}
