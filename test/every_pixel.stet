// Compares every pixel that the built program writes with the plain formula, on outlines that are
// too large for the unit tests. It shares only the reading and writing of PNGs with the program.
//
// Noise is kind to the error budget, since its errors cancel. So the borders here differ by a full
// 255 levels, one way or the other, in patterns whose errors add up.
import arrays
import error
import exec
import io
import math { tau }
import parallel
import random
import /src/picture { Color, Picture }
import /src/png { Png }

type Corner = (Int, Int)
type Levels = [Int; 3]

// A border point. `heading` is the way that its edge runs.
data Sample { x: F64, y: F64, heading: (Int, Int), difference: Levels = [0; 3] }

fn Sample.pixel(self) -> (Int, Int) { (@x.round().to_int_clamped(), @y.round().to_int_clamped()) }

// The corners are in units of which a pixel has `unit`.
fn trace(corners: [Corner], unit: Int = 1) -> List<Sample> {
  var border = List<Sample>()
  for i, (from_x, from_y) in corners {
    (to_x, to_y) = corners[(i + 1) % corners.size]
    steps = max((to_x - from_x).abs(), (to_y - from_y).abs()).ceil_div(unit)
    for step in 0..steps {
      x = F64(from_x * (steps - step) + to_x * step) / F64(steps * unit)
      y = F64(from_y * (steps - step) + to_y * step) / F64(steps * unit)
      border.push(Sample { x, y, heading: (to_x - from_x, to_y - from_y) })
    }
  }

  border
}

type Place = outside | inside | on_outline

// A point is inside if the outline winds around it, and doesn't pass through it.
fn place_of(corners: [Corner], x: Int, y: Int) -> Place {
  var turn = 0.0
  for i, (from_x, from_y) in corners {
    (to_x, to_y) = corners[(i + 1) % corners.size]
    cross = (from_x - x) * (to_y - y) - (from_y - y) * (to_x - x)
    dot = (from_x - x) * (to_x - x) + (from_y - y) * (to_y - y)
    if cross == 0 and dot <= 0 { return :on_outline }
    turn += F64(cross).atan2(F64(dot))
  }

  if turn.abs() > 1.0 { :inside } else { :outside }
}

// Mean value coordinates, with tan(a / 2) as sin(a) / (1 + cos(a)), or from a itself if it's wide.
fn correction_at(border: [Sample], x: F64, y: F64) -> [F64; 3] {
  var sums = [0.0; 3], total = 0.0, from = border[border.size - 1]
  var from_distance = (from.x - x).hypot(from.y - y)
  for to in border {
    (ax, ay, bx, by) = (from.x - x, from.y - y, to.x - x, to.y - y)
    to_distance = (bx * bx + by * by).sqrt()
    if to_distance == 0.0 { return arrays.map(to.difference, amount => F64(amount)) }
    (cross, dot) = (ax * by - ay * bx, ax * bx + ay * by)
    tangent = if dot < 0.0 {
      (cross.atan2(dot) / 2.0).tan()
    } else {
      cross / (from_distance * to_distance + dot)
    }

    (from_weight, to_weight) = (tangent / from_distance, tangent / to_distance)
    for c in 0..3 {
      sums[c] += from_weight * F64(from.difference[c]) + to_weight * F64(to.difference[c])
    }

    total += from_weight + to_weight
    (from, from_distance) = (to, to_distance)
  }

  arrays.map(sums, sum => sum / total)
}

// The background at a border point is black or white in each channel, and the source is the
// opposite. Red changes across the picture, green along the border, and blue with the edge's
// direction, which is worst where the weights of two edges nearly cancel.
fn background_at(point: Sample, number: Int, width: Int) -> Levels {
  is_white = [
    2.0 * point.x < F64(width),
    number / 37 % 2 == 0,
    point.heading.0 + point.heading.1 > 0,
  ]
  arrays.map(is_white, is_on => if is_on { 255 } else { 0 })
}

// With no `alphas`, it's opaque.
fn save(path: Path, levels: [List<Levels>], alphas: [List<u8>] = []) {
  picture = Picture.filled_by(levels[0].size, levels.size, (x, y) => {
    [red, green, blue] = levels[y][x]
    alpha: u8 = if alphas.is_empty() { 255 } else { alphas[y][x] }
    Color { red: u8(red), green: u8(green), blue: u8(blue), alpha }
  })

  has_alpha = not picture.is_opaque()
  io.save(path, png.join(Png { picture }, [png.encode_band(picture.rows, has_alpha)], has_alpha))
}

// The outline's box has to start at 0, 0.
fn blend(
  corners: [Corner],
  background: [List<Levels>],
  source: [List<Levels>],
  percent: Int = 100,
  overhang: Int = 0,
  alphas: [List<u8>] = [],
) -> Picture {
  save("background.png", background)
  save("source.png", source, alphas)
  io.save("outline.txt", corners.map(((x, y)) => "{x} {y}\n").join(""))
  program = Env.get("PROGRAM") else fail error.other("PROGRAM isn't set")
  _ = exec.output(
    "{program} background.png source.png outline.txt -o out.png --scale {percent} --overhang {overhang} --radius 0",
    timeout: 60s,
  )
  file = io.read("out.png")
  png.read(offset => copy file[offset..].first_items(1 << 17)).picture
}

// Returns the corners from the top left of their box, and its width and height.
fn boxed(given: [Corner]) -> (List<Corner>, Int, Int) {
  (left, top) =
    (given.map(corner => corner.0).min() else 0, given.map(corner => corner.1).min() else 0)
  corners = given.map(((x, y)) => (x - left, y - top))
  width = (corners.map(corner => corner.0).max() else 0) + 1
  height = (corners.map(corner => corner.1).max() else 0) + 1
  (corners, width, height)
}

fn check(name: Str, given: [Corner]) {
  (corners, width, height) = boxed(given)
  var rng = random.new(1), border = trace(corners)
  var background = List.filled_by(height, _ => List.filled_by(width, _ => [rng.below(256); 3]))
  var source = List.filled(height, List.filled(width, [0; 3]))
  var is_measured = List.filled(height, List.filled(width, false))
  for number, point in border {
    (x, y) = point.pixel()
    background[y][x] = background_at(point, number, width)
    source[y][x] = arrays.map(background[y][x], level => 255 - level)
    is_measured[y][x] = true
  }

  for edit point in border {
    (x, y) = point.pixel()
    for c in 0..3 { point.difference[c] = background[y][x][c] - source[y][x][c] }
  }

  corrections = parallel.filled_by(height, y => List.filled_by(width, x => {
    if place_of(corners, x, y) is :inside {
      some(correction_at(border, F64(x), F64(y)))
    } else {
      none
    }
  }))

  // Clamping would hide an error, so the source's colors are chosen to come out near mid gray.
  for y, row in corrections {
    for x, found in row {
      if found is some(correction) and not is_measured[y][x] {
        source[y][x] = arrays.map(correction, amount => (128.0 - amount).to_int_clamped(0, 255))
      }
    }
  }

  blended = blend(corners, background, source)
  compare(name, blended, background, source, corrections, border.size)
}

// Compares one pixel in `rarity`. The source's opacity is drawn from `opacities` at each pixel, and
// takes each of them in turn along the border.
fn check_sample(name: Str, given: [Corner], opacities: [u8], rarity: Int = 1) {
  (corners, width, height) = boxed(given)
  var rng = random.new(1), border = trace(corners)
  var background = List.filled(height, List.filled(width, [128; 3])), source = copy background
  var alphas =
    List.filled_by(height, _ => List.filled_by(width, _ => opacities[rng.below(opacities.size)]))
  for number, point in border {
    (x, y) = point.pixel()
    background[y][x] = background_at(point, number, width)
    source[y][x] = arrays.map(background[y][x], level => 255 - level)
    alphas[y][x] = opacities[number / 101 % opacities.size]
  }

  // Here the differences are in 255ths of a level. The opacities are spread by the same formula.
  var by_opacity = copy border
  for number, edit point in border {
    (x, y) = point.pixel()
    for c in 0..3 {
      point.difference[c] = (background[y][x][c] - source[y][x][c]) * alphas[y][x]
    }

    by_opacity[number].difference = [Int(alphas[y][x]); 3]
  }

  blended = blend(corners, background, source, alphas: alphas)
  numbers = List.filled_by(width * height / rarity, i => i * rarity + rng.below(rarity))
  errors = parallel.map(numbers, number => {
    (x, y) = (number % width, number / width)
    (under, alpha) = (background[y][x], F64(alphas[y][x]))
    if alpha == 0.0 or place_of(corners, x, y) is :outside {
      check_unchanged(name, blended, x, y, under)
      return 0.0
    }

    spread = correction_at(by_opacity, F64(x), F64(y))[0]
    fraction = if alpha < spread { alpha / spread } else { 1.0 }
    var exact = correction_at(border, F64(x), F64(y))
    for c in 0..3 {
      exact[c] =
        F64(under[c]) + (alpha * F64(source[y][x][c] - under[c]) + fraction * exact[c]) / 255.0
    }

    checked_error(name, blended, x, y, exact)
  })

  report(name, errors, border.size)
}

// The source is mid gray, which resizing leaves as it is. The box hangs off every side.
fn check_resized(name: Str, given: [Corner], percent: Int, overhang: Int) {
  (corners, source_width, source_height) = boxed(given)
  width = ((source_width - 1) * percent + 50) / 100 + 1 - 2 * overhang
  height = ((source_height - 1) * percent + 50) / 100 + 1 - 2 * overhang
  resized = corners.map(((x, y)) => (x * percent, y * percent))

  var border = trace(resized, 100), background = List.filled(height, List.filled(width, [77; 3]))
  under = border.map(point => {
    (x, y) = point.pixel()
    ((x - overhang).clamp(0, width - 1), (y - overhang).clamp(0, height - 1))
  })

  for number, (x, y) in under {
    background[y][x] = background_at(border[number], number, width)
  }

  for number, (x, y) in under {
    border[number].difference = arrays.map(background[y][x], level => level - 128)
  }

  corrections = parallel.filled_by(height, row => List.filled_by(width, column => {
    (x, y) = (column + overhang, row + overhang)
    if place_of(resized, 100 * x, 100 * y) is :outside {
      none
    } else {
      some(correction_at(border, F64(x), F64(y)))
    }
  }))

  source = List.filled(source_height, List.filled(source_width, [128; 3]))
  blended = blend(corners, background, source, percent, overhang)
  gray = List.filled(height, List.filled(width, [128; 3]))
  compare("{name} at {percent}%", blended, background, gray, corrections, border.size)
}

// A pixel that has no correction has to be the background's.
fn compare(
  name: Str,
  blended: Picture,
  background: [List<Levels>],
  source: [List<Levels>],
  corrections: [List<[F64; 3]?>],
  border_size: Size,
) {
  var errors = List<F64>()
  for y, row in corrections {
    for x, found in row {
      var exact = found else {
        check_unchanged(name, blended, x, y, background[y][x])
        continue
      }

      for c in 0..3 { exact[c] += F64(source[y][x][c]) }
      errors.push(checked_error(name, blended, x, y, exact))
    }
  }

  report(name, errors, border_size)
}

fn levels_of(color: Color) -> Levels { [Int(color.red), Int(color.green), Int(color.blue)] }

fn check_unchanged(name: Str, blended: Picture, x: Int, y: Int, under: Levels) {
  if levels_of(blended.color(x, y)) != under {
    fail error.other("{name}: {x},{y} should be the background's, but changed")
  }
}

// Returns how far a pixel is from the unrounded levels. It has to be within one of the nearest.
fn checked_error(name: Str, blended: Picture, x: Int, y: Int, unclamped: [F64; 3]) -> F64 {
  var worst = 0.0
  for c, level in levels_of(blended.color(x, y)) {
    exact = unclamped[c].clamp(0.0, 255.0)
    if not ((F64(level) - exact.round()).abs() <= 1.0) {
      fail error.other("{name}: {x},{y} has {level}, and should have {exact}")
    }

    worst = max(worst, (F64(level) - exact).abs())
  }

  worst
}

fn report(name: Str, errors: [F64], border_size: Size) {
  worst = errors.max_by(amount => amount) else panic("no pixel was compared")
  Console.print(
    "{name}: {errors.size} pixels, {border_size} border points, off by at most {worst.to_fixed(3)}"
  )
}

// Corners at equal angles around a center, at these distances.
fn around(reaches: [F64]) -> List<Corner> {
  List.filled_by(reaches.size, i => {
    turn = tau * F64(i) / F64(reaches.size)
    (
      (1.5 * reaches[i] * turn.cos()).round().to_int_clamped(),
      (reaches[i] * turn.sin()).round().to_int_clamped(),
    )
  })
}

// A square room, above as many rows of teeth that are `pitch` rows apart.
fn room_beside_comb(size: Int, pitch: Int) -> List<Corner> {
  var corners: List<Corner> = [(0, 0), (size, 0)]
  for y in size..2 * size by pitch {
    corners.extend([(size, y), (1, y)])
    if pitch > 1 { corners.extend([(1, y + 1), (size, y + 1)]) }
  }

  corners + [(size, 2 * size), (0, 2 * size)]
}

// A box that's cut by slits, whose two sides are never more than a hair apart.
fn hairline_slits(width: Int, height: Int) -> List<Corner> {
  var corners: List<Corner> = [(0, 0)]
  for x in 2..width - 2 by 4 { corners.extend([(x, 2), (x + 1, height * 3 / 4), (x, 1)]) }
  corners + [(width, 0), (width, height), (0, height)]
}

// Upright strands that are 2 pixels wide, 4 apart and 200 to 700 long, on a wide base.
fn strands(count: Int) -> List<Corner> {
  var rng = random.new(2), corners = List<Corner>()
  for x in 0..4 * count by 4 {
    tip = rng.between(0, 500)
    corners.extend([(x, 700), (x, tip), (x + 2, tip), (x + 2, 700)])
  }

  corners + [(4 * count - 2, 2000), (0, 2000)]
}

// A corridor that winds inward, so that most of the border is seen through its walls.
fn spiral(turns: Int) -> List<Corner> {
  spiral_wall(turns, 36.0) + spiral_wall(turns, 2.0).reversed()
}

fn spiral_wall(turns: Int, offset: F64) -> List<Corner> {
  List.filled_by(24 * turns, i => {
    (turn, reach) = (tau * F64(i) / 24.0, 20.0 + offset + 40.0 * F64(i) / 24.0)
    ((reach * turn.cos()).round().to_int_clamped(), (reach * turn.sin()).round().to_int_clamped())
  })
}

fn lasso(reach: F64, count: Int) -> List<Corner> {
  around(List.filled_by(count, i => reach * (1.0 + 0.1 * (17.0 * tau * F64(i) / F64(count)).sin())))
}

fn explosion(reach: F64, spikes: Int) -> List<Corner> {
  around(List.filled_by(2 * spikes, i => if i % 2 == 0 { reach } else { reach / 2.0 }))
}

// With `--large`, as from slow/every_pixel.sh, it takes minutes.
fn main() {
  if Env.args().any(argument => argument == "--large") {
    check("a 4K lasso", lasso(950.0, 200))
    check("a 1080p explosion", explosion(540.0, 40))
    check("a large room beside a comb", room_beside_comb(400, 2))
    check("a large room beside a finer comb", room_beside_comb(300, 1))
    check_resized("a 1080p explosion", explosion(400.0, 40), 137, 60)
    return
  }

  check("a lasso", lasso(180.0, 100))
  check("an explosion", explosion(130.0, 30))
  check("thin spikes", explosion(80.0, 100))
  check("a spiral", spiral(3))
  check("a room beside a comb", room_beside_comb(100, 2))
  check("a room beside a finer comb", room_beside_comb(100, 1))
  check("a thin slit", [(0, 0), (2101, 0), (2101, 6), (2, 5), (2100, 6), (2100, 11), (0, 11)])
  check("a long strip", [(0, 0), (3839, 1), (3839, 6), (0, 5)])

  mixed: [u8] = [255, 0, 1, 254, 2, 51]
  check_sample("a translucent lasso", lasso(120.0, 100), mixed)
  check_sample("translucent spikes", explosion(80.0, 100), mixed)
  check_sample("a translucent room beside a finer comb", room_beside_comb(100, 1), mixed)
  check_sample("translucent hairline slits", hairline_slits(200, 150), mixed)
  check_sample("720p hairline slits", hairline_slits(1279, 719), [255], rarity: 2000)
  check_sample("400 spikes at 4K", explosion(1050.0, 400), [255], rarity: 5000)
  check_sample("900 translucent strands at 4K", strands(900), mixed, rarity: 10_000)

  check_resized("a lasso", lasso(50.0, 60), 399, 70)
  check_resized("thin spikes", explosion(200.0, 100), 37, 9)
  check_resized("a room beside a finer comb", room_beside_comb(200, 1), 23, 0)
  check_resized("a room beside a comb", room_beside_comb(1000, 2), 2, 0)

  // Each has edges that run a hair from a whole row of pixels, or right through it.
  check_resized(
    "a thin slit",
    [(0, 0), (2101, 0), (2101, 6), (2, 5), (2100, 6), (2100, 11), (0, 11)],
    99,
    0,
  )
  check_resized(
    "a thinner slit",
    [(0, 0), (8001, 0), (8001, 100), (2, 99), (8000, 101), (8000, 300), (0, 300)],
    3,
    0,
  )
  check_resized("a long strip", [(0, 0), (9001, 0), (9000, 101), (0, 99)], 11, 0)
}
