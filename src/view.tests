import random
import ./picture { Picture, Piece }
import ./plain
import ./samples { gray }

fn view_of(source: Picture, bounds: Rect, transform: Transform) -> View {
  rows = source.rows.map(pixels => Piece { left: 0, pixels })
  View { source: Excerpt { width: source.width, rows }, bounds, transform }
}

fn resized_row(colors: [Color], parts: Int, count: Size, is_flipped: Bool = false) -> Row {
  source = Picture { width: colors.size, rows: [Row.of(colors)] }
  bounds = Rect { left: 0, top: 0, right: colors.size - 1, bottom: 0 }
  view_of(source, bounds, Transform { is_flipped, scale: Scale { parts } }).row(0, 0, count)
}

fn grays(levels: [u8]) -> List<Color> { levels.map(gray) }

test "a smaller pixel averages its square, leaving out what's beyond the source" {
  row = grays([0, 40, 80, 200, 100])
  expect resized_row(row, 500, 3) == Row.of(grays([13, 100, 133]))
  expect resized_row(row, 500, 3, is_flipped: true) == Row.of(grays([133, 100, 13]))
}

test "a larger pixel's square is still a whole pixel across, and halves round up" {
  expect resized_row(grays([0, 101]), 4000, 5) == Row.of(grays([0, 25, 51, 76, 101]))
}

test "a clear pixel's color doesn't bleed into its neighbors" {
  clear = gray(255, alpha: 0)
  expect resized_row([gray(10), clear], 2000, 3)
    == Row.of([gray(10), gray(10, alpha: 128), gray(0, alpha: 0)])
}

test "matches the plain version, which mirrors the whole source first" (seed: u32, scale: Scale) {
  var rng = random.new(seed)
  source = samples.noise(edit rng, 23, 9)
  bounds = samples.random_outline(edit rng, 23, 9).bounds()
  is_flipped = rng.chance(0.5)
  view = view_of(source, bounds, Transform { is_flipped, scale })
  (seen, left) = if is_flipped {
    (plain.mirror(source), 22 - bounds.right)
  } else {
    (source, bounds.left)
  }

  for _ in 0..20 {
    x = rng.between(0, ((bounds.right - bounds.left) * scale.parts + 500) / 1000)
    y = rng.between(0, ((bounds.bottom - bounds.top) * scale.parts + 500) / 1000)
    (found, expected) =
      (view.color(x, y), plain.resized_color(seen, left, bounds.top, scale.parts, x, y))
    expect found == expected or (found.alpha, expected.alpha) == (0, 0)
  }
}
