// Compares every pixel that the built program writes with the plain formula, on outlines that are
// too large for the unit tests. It shares only the reading and writing of PNGs with the program.
//
// Noise is kind to the error budget, since its errors cancel. So the borders here differ by a full
// 255 levels, one way or the other, in patterns whose errors add up.
import arrays
import error
import exec
import io
import math { tau }
import parallel
import random
import /src/picture { Color, Picture }
import /src/png { Png }

type Corner = (Int, Int)
type Levels = [Int; 3]

// A border point. `heading` is the way that its edge runs. `difference` is the background's color
// less the pasted one, in 255ths of a level.
data Sample { x: F64, y: F64, heading: (Int, Int), difference: Levels = [0; 3], opacity: Int = 255 }

fn Sample.pixel(self) -> (Int, Int) { (@x.round().to_int_clamped(), @y.round().to_int_clamped()) }

// Resized corners are in units of which a pixel has this many.
const unit = 100

fn trace(corners: [Corner]) -> List<Sample> {
  var border = List<Sample>()
  for i, (from_x, from_y) in corners {
    (to_x, to_y) = corners[(i + 1) % corners.size]
    steps = max((to_x - from_x).abs(), (to_y - from_y).abs()).ceil_div(unit)
    for step in 0..steps {
      x = F64(from_x * (steps - step) + to_x * step) / F64(steps * unit)
      y = F64(from_y * (steps - step) + to_y * step) / F64(steps * unit)
      border.push(Sample { x, y, heading: (to_x - from_x, to_y - from_y) })
    }
  }

  border
}

type Place = outside | inside | on_outline

// A point is inside if the outline winds around it, and doesn't pass through it.
fn place_of(corners: [Corner], x: Int, y: Int) -> Place {
  var turn = 0.0
  for i, (from_x, from_y) in corners {
    (to_x, to_y) = corners[(i + 1) % corners.size]
    cross = (from_x - x) * (to_y - y) - (from_y - y) * (to_x - x)
    dot = (from_x - x) * (to_x - x) + (from_y - y) * (to_y - y)
    if cross == 0 and dot <= 0 { return :on_outline }
    turn += F64(cross).atan2(F64(dot))
  }

  if turn.abs() > 1.0 { :inside } else { :outside }
}

// What the border's differences and opacities come to at a pixel.
data Spread { correction: [F64; 3], opacity: F64 }

// Mean value coordinates, with tan(a / 2) as sin(a) / (1 + cos(a)), or from a itself if it's wide.
fn spread_at(border: [Sample], x: F64, y: F64) -> Spread {
  var sums = [0.0; 3], opacity = 0.0, total = 0.0, from = border[border.size - 1]
  var from_distance = (from.x - x).hypot(from.y - y)
  for to in border {
    (ax, ay, bx, by) = (from.x - x, from.y - y, to.x - x, to.y - y)
    to_distance = (bx * bx + by * by).sqrt()
    if to_distance == 0.0 {
      correction = arrays.map(to.difference, amount => F64(amount) / 255.0)
      return Spread { correction, opacity: F64(to.opacity) }
    }

    (cross, dot) = (ax * by - ay * bx, ax * bx + ay * by)
    tangent = if dot < 0.0 {
      (cross.atan2(dot) / 2.0).tan()
    } else {
      cross / (from_distance * to_distance + dot)
    }

    (from_weight, to_weight) = (tangent / from_distance, tangent / to_distance)
    for c in 0..3 {
      sums[c] += from_weight * F64(from.difference[c]) + to_weight * F64(to.difference[c])
    }

    opacity += from_weight * F64(from.opacity) + to_weight * F64(to.opacity)
    total += from_weight + to_weight
    (from, from_distance) = (to, to_distance)
  }

  Spread { correction: arrays.map(sums, sum => sum / total / 255.0), opacity: opacity / total }
}

// The background at a border point is black or white in each channel. Red changes across the
// picture, green along the border, and blue with the edge's direction, which is worst where the
// weights of two edges nearly cancel.
fn background_at(point: Sample, number: Int, width: Int) -> Levels {
  is_white = [
    2.0 * point.x < F64(width),
    number / 37 % 2 == 0,
    point.heading.0 + point.heading.1 > 0,
  ]
  arrays.map(is_white, is_on => if is_on { 255 } else { 0 })
}

// Returns the corners from the top left of their box, and its width and height.
fn boxed(given: [Corner]) -> (List<Corner>, Int, Int) {
  (left, top) =
    (given.map(corner => corner.0).min() else 0, given.map(corner => corner.1).min() else 0)
  corners = given.map(((x, y)) => (x - left, y - top))
  width = (corners.map(corner => corner.0).max() else 0) + 1
  height = (corners.map(corner => corner.1).max() else 0) + 1
  (corners, width, height)
}

// What the program is given. The outline's box is the whole source, and once it's resized, it hangs
// off every side of the background by `overhang`.
type Scene {
  corners: List<Corner>,
  percent: Int,
  overhang: Int,
  background: List<List<Levels>>,
  source: List<List<Levels>>,
  alphas: List<List<u8>>,  // the source's
  resized: List<Corner>,
  border: List<Sample>,
}

// Away from the border, the background's grays are from `next_gray`, and the source is mid gray.
// Its opacity is drawn from `opacities` at each pixel, and takes each of them in turn along the
// border.
fn Scene.new(
  given: [Corner],
  next_gray: fn() -> Int,
  opacities: [u8] = [255],
  percent: Int = 100,
  overhang: Int = 0,
) -> Scene {
  (corners, source_width, source_height) = boxed(given)
  width = ((source_width - 1) * percent + 50) / 100 + 1 - 2 * overhang
  height = ((source_height - 1) * percent + 50) / 100 + 1 - 2 * overhang
  resized = corners.map(((x, y)) => (x * percent, y * percent))
  var rng = random.new(1)
  var scene = Scene {
    corners,
    percent,
    overhang,
    background: List.filled_by(height, _ => List.filled_by(width, _ => [next_gray(); 3])),
    source: List.filled(source_height, List.filled(source_width, [128; 3])),
    alphas: List.filled_by(source_height, _ => {
      List.filled_by(source_width, _ => opacities[rng.below(opacities.size)])
    }),
    resized,
    border: trace(resized),
  }

  scene.paint_border(opacities)
  scene.border = scene.border.map(point => scene.measured(point))
  scene
}

// Returns the background's pixel that's nearest to a border point.
fn Scene.pixel_under(self, point: Sample) -> (Int, Int) {
  (x, y) = point.pixel()
  (
    (x - @overhang).clamp(0, @background[0].size - 1),
    (y - @overhang).clamp(0, @background.size - 1),
  )
}

// At full size, the source is made the background's opposite. One that's to be resized stays flat,
// so that resizing leaves it as it is.
fn Scene.paint_border(edit self, opacities: [u8]) {
  for number in 0..@border.size {
    (x, y) = @pixel_under(@border[number])
    @background[y][x] = background_at(@border[number], number, @background[0].size)
    if @percent != 100 { continue }
    (column, row) = @border[number].pixel()
    @source[row][column] = arrays.map(@background[y][x], level => 255 - level)
    @alphas[row][column] = opacities[number / 101 % opacities.size]
  }
}

// Returns the resized source's color and opacity at the box's pixel x, y.
fn Scene.source_at(self, x: Int, y: Int) -> (Levels, Int) {
  (column, row) = if @percent == 100 { (x, y) } else { (0, 0) }
  (@source[row][column], Int(@alphas[row][column]))
}

fn Scene.measured(self, point: Sample) -> Sample {
  (x, y) = @pixel_under(point)
  (own, opacity) = @source_at(point.pixel().0, point.pixel().1)
  var difference = [0; 3]
  for c in 0..3 { difference[c] = (@background[y][x][c] - own[c]) * opacity }
  Sample { ..point, difference, opacity }
}

// One of the background's pixels. If nothing is spread to it, it has to stay exactly as it was.
data Probe { x: Int, y: Int, spread: Spread? }

// Works out the plain formula at one pixel in `rarity`.
fn Scene.probes(self, rarity: Int) -> List<Probe> {
  var rng = random.new(3)
  width = @background[0].size
  numbers = List.filled_by(width * @background.size / rarity, i => i * rarity + rng.below(rarity))
  parallel.map(numbers, number => {
    (x, y) = (number % width, number / width)
    (column, row) = (x + @overhang, y + @overhang)
    place = place_of(@resized, unit * column, unit * row)

    // At full size, each pixel on the outline is a border point.
    is_kept = place is :outside
      or (place is :on_outline and @percent == 100)
      or @source_at(column, row).1 == 0
    if is_kept { return Probe { x, y, spread: none } }
    Probe { x, y, spread: spread_at(@border, F64(column), F64(row)) }
  })
}

// With no `alphas`, it's opaque.
fn save(path: Path, levels: [List<Levels>], alphas: [List<u8>] = []) {
  picture = Picture.filled_by(levels[0].size, levels.size, (x, y) => {
    [red, green, blue] = levels[y][x]
    alpha: u8 = if alphas.is_empty() { 255 } else { alphas[y][x] }
    Color { red: u8(red), green: u8(green), blue: u8(blue), alpha }
  })

  has_alpha = not picture.is_opaque()
  io.save(path, png.join(Png { picture }, [png.encode_band(picture.rows, has_alpha)], has_alpha))
}

// Returns the built program's result.
fn Scene.blended(self) -> Picture {
  save("background.png", @background)
  save("source.png", @source, @alphas)
  io.save("outline.txt", @corners.map(((x, y)) => "{x} {y}\n").join(""))
  program = Env.get("PROGRAM") else fail error.other("PROGRAM isn't set")
  _ = exec.output(
    "{program} background.png source.png outline.txt -o out.png --scale {@percent} --overhang {@overhang} --radius 0",
    timeout: 60s,
  )
  file = io.read("out.png")
  png.read(offset => copy file[offset..].first_items(1 << 17)).picture
}

fn Scene.compare(self, name: Str, probes: [Probe]) {
  blended = @blended()
  var errors = List<F64>()
  for probe in probes {
    Probe { x, y, .. } = probe
    under = @background[y][x]
    spread = probe.spread else {
      check_unchanged(name, blended, x, y, under)
      continue
    }

    (own, alpha) = @source_at(x + @overhang, y + @overhang)
    fraction = if F64(alpha) < spread.opacity { F64(alpha) / spread.opacity } else { 1.0 }
    var exact = [0.0; 3]
    for c in 0..3 {
      pasted = F64(under[c]) + F64(alpha * (own[c] - under[c])) / 255.0
      exact[c] = pasted + fraction * spread.correction[c]
    }

    errors.push(checked_error(name, blended, x, y, exact))
  }

  report(name, errors, @border.size)
}

fn check_opaque(name: Str, corners: [Corner], rarity: Int = 1) {
  var rng = random.new(1)
  var scene = Scene.new(corners, () => rng.below(256))
  probes = scene.probes(rarity)

  // Clamping would hide an error, so the source's colors are chosen to come out near mid gray.
  on_border = Set.of(scene.border.map(point => point.pixel()))
  for probe in probes {
    if probe.spread is some(spread) and not on_border.has((probe.x, probe.y)) {
      scene.source[probe.y][probe.x] =
        arrays.map(spread.correction, amount => (128.0 - amount).to_int_clamped(0, 255))
    }
  }

  scene.compare(name, probes)
}

fn check_translucent(name: Str, corners: [Corner], rarity: Int = 1) {
  scene = Scene.new(corners, () => 128, opacities: [255, 0, 1, 254, 2, 51])
  scene.compare(name, scene.probes(rarity))
}

fn check_resized(name: Str, corners: [Corner], percent: Int, overhang: Int = 0) {
  scene = Scene.new(corners, () => 77, percent: percent, overhang: overhang)
  scene.compare("{name} at {percent}%", scene.probes(1))
}

fn levels_of(color: Color) -> Levels { [Int(color.red), Int(color.green), Int(color.blue)] }

fn check_unchanged(name: Str, blended: Picture, x: Int, y: Int, under: Levels) {
  if levels_of(blended.color(x, y)) != under {
    fail error.other("{name}: {x},{y} should be the background's, but changed")
  }
}

// Returns how far a pixel is from the unrounded levels. It has to be within one of the nearest.
fn checked_error(name: Str, blended: Picture, x: Int, y: Int, unclamped: [F64; 3]) -> F64 {
  var worst = 0.0
  for c, level in levels_of(blended.color(x, y)) {
    exact = unclamped[c].clamp(0.0, 255.0)
    if not ((F64(level) - exact.round()).abs() <= 1.0) {
      fail error.other("{name}: {x},{y} has {level}, and should have {exact}")
    }

    worst = max(worst, (F64(level) - exact).abs())
  }

  worst
}

fn report(name: Str, errors: [F64], border_size: Size) {
  worst = errors.max_by(amount => amount) else panic("no pixel was compared")
  Console.print(
    "{name}: {errors.size} pixels, {border_size} border points, off by at most {worst.to_fixed(3)}"
  )
}

// Corners at equal angles around a center, at these distances.
fn around(reaches: [F64]) -> List<Corner> {
  List.filled_by(reaches.size, i => {
    turn = tau * F64(i) / F64(reaches.size)
    (
      (1.5 * reaches[i] * turn.cos()).round().to_int_clamped(),
      (reaches[i] * turn.sin()).round().to_int_clamped(),
    )
  })
}

// A square room, above as many rows of teeth that are `pitch` rows apart.
fn room_beside_comb(size: Int, pitch: Int) -> List<Corner> {
  var corners: List<Corner> = [(0, 0), (size, 0)]
  for y in size..2 * size by pitch {
    corners.extend([(size, y), (1, y)])
    if pitch > 1 { corners.extend([(1, y + 1), (size, y + 1)]) }
  }

  corners + [(size, 2 * size), (0, 2 * size)]
}

// A box that's cut by slits, whose two sides are never more than a hair apart.
fn hairline_slits(width: Int, height: Int) -> List<Corner> {
  var corners: List<Corner> = [(0, 0)]
  for x in 2..width - 2 by 4 { corners.extend([(x, 2), (x + 1, height * 3 / 4), (x, 1)]) }
  corners + [(width, 0), (width, height), (0, height)]
}

// Upright strands that are 2 pixels wide, 4 apart and 200 to 700 long, on a wide base.
fn strands(count: Int) -> List<Corner> {
  var rng = random.new(2), corners = List<Corner>()
  for x in 0..4 * count by 4 {
    tip = rng.between(0, 500)
    corners.extend([(x, 700), (x, tip), (x + 2, tip), (x + 2, 700)])
  }

  corners + [(4 * count - 2, 2000), (0, 2000)]
}

const thin_slit: List<Corner> = [
  (0, 0),
  (2101, 0),
  (2101, 6),
  (2, 5),
  (2100, 6),
  (2100, 11),
  (0, 11),
]

// A corridor that winds inward, so that most of the border is seen through its walls.
fn spiral(turns: Int) -> List<Corner> {
  spiral_wall(turns, 36.0) + spiral_wall(turns, 2.0).reversed()
}

fn spiral_wall(turns: Int, offset: F64) -> List<Corner> {
  List.filled_by(24 * turns, i => {
    (turn, reach) = (tau * F64(i) / 24.0, 20.0 + offset + 40.0 * F64(i) / 24.0)
    ((reach * turn.cos()).round().to_int_clamped(), (reach * turn.sin()).round().to_int_clamped())
  })
}

fn lasso(reach: F64, count: Int) -> List<Corner> {
  around(List.filled_by(count, i => reach * (1.0 + 0.1 * (17.0 * tau * F64(i) / F64(count)).sin())))
}

fn explosion(reach: F64, spikes: Int) -> List<Corner> {
  around(List.filled_by(2 * spikes, i => if i % 2 == 0 { reach } else { reach / 2.0 }))
}

// With `--large`, as from slow/every_pixel.sh, it takes minutes.
fn main() {
  if Env.args().any(argument => argument == "--large") {
    check_opaque("a 4K lasso", lasso(950.0, 200))
    check_opaque("a 1080p explosion", explosion(540.0, 40))
    check_opaque("a large room beside a comb", room_beside_comb(400, 2))
    check_opaque("a large room beside a finer comb", room_beside_comb(300, 1))
    check_resized("a 1080p explosion", explosion(400.0, 40), 137, overhang: 60)
    return
  }

  check_opaque("a lasso", lasso(180.0, 100))
  check_opaque("an explosion", explosion(130.0, 30))
  check_opaque("thin spikes", explosion(80.0, 100))
  check_opaque("a spiral", spiral(3))
  check_opaque("a room beside a comb", room_beside_comb(100, 2))
  check_opaque("a room beside a finer comb", room_beside_comb(100, 1))
  check_opaque("a thin slit", thin_slit)
  check_opaque("a long strip", [(0, 0), (3839, 1), (3839, 6), (0, 5)])
  check_opaque("720p hairline slits", hairline_slits(1279, 719), rarity: 2000)
  check_opaque("400 spikes at 4K", explosion(1050.0, 400), rarity: 5000)

  check_translucent("a translucent lasso", lasso(120.0, 100))
  check_translucent("translucent spikes", explosion(80.0, 100))
  check_translucent("a translucent room beside a finer comb", room_beside_comb(100, 1))
  check_translucent("translucent hairline slits", hairline_slits(200, 150))
  check_translucent("900 translucent strands at 4K", strands(900), rarity: 10_000)

  check_resized("a lasso", lasso(50.0, 60), 399, overhang: 70)
  check_resized("thin spikes", explosion(200.0, 100), 37, overhang: 9)
  check_resized("a room beside a finer comb", room_beside_comb(200, 1), 23)
  check_resized("a room beside a comb", room_beside_comb(1000, 2), 2)

  // Each has edges that run a hair from a whole row of pixels, or right through it.
  check_resized("a thin slit", thin_slit, 99)
  check_resized(
    "a thinner slit",
    [(0, 0), (8001, 0), (8001, 100), (2, 99), (8000, 101), (8000, 300), (0, 300)],
    3,
  )
  check_resized("a long strip", [(0, 0), (9001, 0), (9000, 101), (0, 99)], 11)
}
