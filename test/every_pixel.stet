// Compares every pixel that the built program writes with the plain formula, on outlines that are
// too large for the unit tests. It shares only the reading and writing of PNGs with the program.
//
// Noise is kind to the error budget, since its errors cancel. So the borders here differ by a full
// 255 levels, one way or the other, in patterns whose errors add up.
import arrays
import error
import exec
import io
import math { tau }
import parallel
import random
import /src/picture { Color, Picture }
import /src/png { Png }

type Corner = (Int, Int)
type Levels = [Int; 3]

// A border point. `heading` is the way that its edge runs.
data Sample { x: F64, y: F64, heading: (Int, Int), difference: Levels = [0; 3] }

fn Sample.pixel(self) -> (Int, Int) { (@x.round().to_int_clamped(), @y.round().to_int_clamped()) }

fn trace(corners: [Corner]) -> List<Sample> {
  var border = List<Sample>()
  for i, (from_x, from_y) in corners {
    (to_x, to_y) = corners[(i + 1) % corners.size]
    steps = max((to_x - from_x).abs(), (to_y - from_y).abs())
    for step in 0..steps {
      x = F64(from_x * (steps - step) + to_x * step) / F64(steps)
      y = F64(from_y * (steps - step) + to_y * step) / F64(steps)
      border.push(Sample { x, y, heading: (to_x - from_x, to_y - from_y) })
    }
  }

  border
}

// Whether the outline winds around a pixel's center, and doesn't pass through it.
fn is_inside(corners: [Corner], x: Int, y: Int) -> Bool {
  var turn = 0.0
  for i, (from_x, from_y) in corners {
    (to_x, to_y) = corners[(i + 1) % corners.size]
    cross = (from_x - x) * (to_y - y) - (from_y - y) * (to_x - x)
    dot = (from_x - x) * (to_x - x) + (from_y - y) * (to_y - y)
    if cross == 0 and dot <= 0 { return false }
    turn += F64(cross).atan2(F64(dot))
  }

  turn.abs() > 1.0
}

// Mean value coordinates, with tan(a / 2) as sin(a) / (1 + cos(a)).
fn correction_at(border: [Sample], x: F64, y: F64) -> [F64; 3] {
  var sums = [0.0; 3], total = 0.0, from = border[border.size - 1]
  var from_distance = (from.x - x).hypot(from.y - y)
  for to in border {
    (ax, ay, bx, by) = (from.x - x, from.y - y, to.x - x, to.y - y)
    to_distance = (bx * bx + by * by).sqrt()
    tangent = (ax * by - ay * bx) / (from_distance * to_distance + ax * bx + ay * by)
    (from_weight, to_weight) = (tangent / from_distance, tangent / to_distance)
    for c in 0..3 {
      sums[c] += from_weight * F64(from.difference[c]) + to_weight * F64(to.difference[c])
    }

    total += from_weight + to_weight
    (from, from_distance) = (to, to_distance)
  }

  arrays.map(sums, sum => sum / total)
}

// The background at a border point is black or white in each channel, and the source is the
// opposite. Red changes across the picture, green along the border, and blue with the edge's
// direction, which is worst where the weights of two edges nearly cancel.
fn background_at(point: Sample, number: Int, width: Int) -> Levels {
  is_white = [
    2.0 * point.x < F64(width),
    number / 37 % 2 == 0,
    point.heading.0 + point.heading.1 > 0,
  ]
  arrays.map(is_white, is_on => if is_on { 255 } else { 0 })
}

fn save(path: Path, levels: [List<Levels>]) {
  picture = Picture.filled_by(levels[0].size, levels.size, (x, y) => {
    [red, green, blue] = levels[y][x]
    Color { red: u8(red), green: u8(green), blue: u8(blue) }
  })

  io.save(path, png.join(Png { picture }, [png.encode_band(picture.rows, false)]))
}

// The outline's box has to start at 0, 0.
fn blend(corners: [Corner], background: [List<Levels>], source: [List<Levels>]) -> Picture {
  save("background.png", background)
  save("source.png", source)
  io.save("outline.txt", corners.map(((x, y)) => "{x} {y}\n").join(""))
  program = Env.get("PROGRAM") else fail error.other("PROGRAM isn't set")
  _ = exec.output("{program} background.png source.png outline.txt -o out.png", timeout: 60s)
  file = io.read("out.png")
  png.read(offset => copy file[offset..].first_items(1 << 17)).picture
}

fn check(name: Str, given: [Corner]) {
  (left, top) =
    (given.map(corner => corner.0).min() else 0, given.map(corner => corner.1).min() else 0)
  corners = given.map(((x, y)) => (x - left, y - top))
  width = (corners.map(corner => corner.0).max() else 0) + 1
  height = (corners.map(corner => corner.1).max() else 0) + 1

  var rng = random.new(1), border = trace(corners)
  var background = List.filled_by(height, _ => List.filled_by(width, _ => [rng.below(256); 3]))
  var source = List.filled(height, List.filled(width, [0; 3]))
  var is_measured = List.filled(height, List.filled(width, false))
  for number, point in border {
    (x, y) = point.pixel()
    background[y][x] = background_at(point, number, width)
    source[y][x] = arrays.map(background[y][x], level => 255 - level)
    is_measured[y][x] = true
  }

  for edit point in border {
    (x, y) = point.pixel()
    for c in 0..3 { point.difference[c] = background[y][x][c] - source[y][x][c] }
  }

  corrections = parallel.filled_by(height, y => List.filled_by(width, x => {
    if is_inside(corners, x, y) { some(correction_at(border, F64(x), F64(y))) } else { none }
  }))

  // Clamping would hide an error, so the source's colors are chosen to come out near mid gray.
  for y, row in corrections {
    for x, found in row {
      if found is some(correction) and not is_measured[y][x] {
        source[y][x] = arrays.map(correction, amount => (128.0 - amount).to_int_clamped(0, 255))
      }
    }
  }

  blended = blend(corners, background, source)
  var worst = 0.0, inside = 0
  for y, row in corrections {
    for x, found in row {
      color = blended.color(x, y)
      levels: Levels = [Int(color.red), Int(color.green), Int(color.blue)]
      correction = found else {
        if levels != background[y][x] {
          fail error.other("{name}: {x},{y} isn't inside, but changed")
        }

        continue
      }

      inside += 1
      for c, level in levels {
        exact = (F64(source[y][x][c]) + correction[c]).clamp(0.0, 255.0)
        if not ((F64(level) - exact.round()).abs() <= 1.0) {
          fail error.other("{name}: {x},{y} has {level}, and should have {exact}")
        }

        worst = max(worst, (F64(level) - exact).abs())
      }
    }
  }

  Console.print(
    "{name}: {inside} pixels, {border.size} border points, off by at most {worst.to_fixed(3)}"
  )
}

// Corners at equal angles around a center, at these distances.
fn around(reaches: [F64]) -> List<Corner> {
  List.filled_by(reaches.size, i => {
    turn = tau * F64(i) / F64(reaches.size)
    (
      (1.5 * reaches[i] * turn.cos()).round().to_int_clamped(),
      (reaches[i] * turn.sin()).round().to_int_clamped(),
    )
  })
}

// A square room, above as many rows of teeth that are `pitch` rows apart.
fn room_beside_comb(size: Int, pitch: Int) -> List<Corner> {
  var corners: List<Corner> = [(0, 0), (size, 0)]
  for y in size..2 * size by pitch {
    corners.extend([(size, y), (1, y)])
    if pitch > 1 { corners.extend([(1, y + 1), (size, y + 1)]) }
  }

  corners + [(size, 2 * size), (0, 2 * size)]
}

// A corridor that winds inward, so that most of the border is seen through its walls.
fn spiral(turns: Int) -> List<Corner> {
  spiral_wall(turns, 36.0) + spiral_wall(turns, 2.0).reversed()
}

fn spiral_wall(turns: Int, offset: F64) -> List<Corner> {
  List.filled_by(24 * turns, i => {
    (turn, reach) = (tau * F64(i) / 24.0, 20.0 + offset + 40.0 * F64(i) / 24.0)
    ((reach * turn.cos()).round().to_int_clamped(), (reach * turn.sin()).round().to_int_clamped())
  })
}

fn lasso(reach: F64, count: Int) -> List<Corner> {
  around(List.filled_by(count, i => reach * (1.0 + 0.1 * (17.0 * tau * F64(i) / F64(count)).sin())))
}

fn explosion(reach: F64, spikes: Int) -> List<Corner> {
  around(List.filled_by(2 * spikes, i => if i % 2 == 0 { reach } else { reach / 2.0 }))
}

// With `--large`, as from slow/every_pixel.sh, it takes minutes.
fn main() {
  if Env.args().any(argument => argument == "--large") {
    check("a 4K lasso", lasso(950.0, 200))
    check("a 1080p explosion", explosion(540.0, 40))
    check("a large room beside a comb", room_beside_comb(400, 2))
    check("a large room beside a finer comb", room_beside_comb(300, 1))
    return
  }

  check("a lasso", lasso(180.0, 100))
  check("an explosion", explosion(130.0, 30))
  check("thin spikes", explosion(80.0, 100))
  check("a spiral", spiral(3))
  check("a room beside a comb", room_beside_comb(100, 2))
  check("a room beside a finer comb", room_beside_comb(100, 1))
  check("a thin slit", [(0, 0), (2101, 0), (2101, 6), (2, 5), (2100, 6), (2100, 11), (0, 11)])
  check("a long strip", [(0, 0), (3839, 1), (3839, 6), (0, 5)])
}
