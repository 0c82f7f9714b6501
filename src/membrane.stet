// Spreads the border's color differences inward with mean value coordinates.
//
// A pixel's correction is the weighted average of the differences at all the border points. A
// point's weight is (tan(a / 2) + tan(b / 2)) / r, where r is its distance from the pixel, and a
// and b are the signed angles that the segments on either side of it take up, as seen from the
// pixel.
//
// The work is done for a tile of pixels at a time, one in each vector lane. Stretches of the border
// that are near the tile are added in double precision, and the rest, which is nearly all of them,
// in single precision with no square root or division.
import ./cutout { BorderPoint }
import ./geometry { Point, Rect }

pub const tile_size = 32
const segments_per_stretch = 32

// These two keep the result within one level of the plain formula's.
//
// From `min_quick_distance` pixels away, a segment's two weights add up to at most its length over
// its distance squared. `add_quickly` is off by less than 3e-5 of that limit: 1.4e-5 from its three
// inverse square roots, 0.8e-5 from its series, and the rest from rounding. In a concave outline,
// some weights are negative, so the total can be far smaller than the sum of those limits. If it's
// smaller by at most `max_cancellation` times, a correction within ±255 is off by less than
// 3e-5 * 48 * (255 + 255) = 0.74 levels, and a larger one is clamped anyway.
const min_quick_distance = 16.0
const max_cancellation = 48.0

// The amounts to add to red, green and blue.
pub type Correction = [F64; 3]

// A border point, placed relative to its stretch's origin.
type Node { x: F64, y: F64, difference: Correction }

// The same in single precision, with the step that leads to it from the node before.
type QuickNode { x: F32, y: F32, step_x: F32, step_y: F32, difference: [F32; 3] }

// A short piece of the border. Its last node is also the next stretch's first.
type Stretch {
  origin: Point,
  nodes: List<Node>,
  quick_nodes: List<QuickNode>,
  bounds: Rect,  // around the nodes' nearest pixels
  length: F64,
}

pub type Membrane { stretches: List<Stretch> }

// For each pixel of a tile, the weighted sums of red, green and blue, and the sum of the weights.
type Sums { red: Lanes, green: Lanes, blue: Lanes, weight: Lanes }
type Lanes = [F64; tile_size]

fn Sums.new() -> Sums {
  zeros = [0.0; tile_size]
  Sums { red: zeros, green: zeros, blue: zeros, weight: zeros }
}

fn Stretch.new(points: [(BorderPoint, Correction)]) -> Stretch {
  origin = points[0].0.pixel
  nodes = points.map(((point, difference)) => Node {
    x: F64(point.pixel.x - origin.x) + point.offset_x,
    y: F64(point.pixel.y - origin.y) + point.offset_y,
    difference,
  })

  var quick_nodes = List<QuickNode>(), length = 0.0
  for i, node in nodes {
    before = if i == 0 { node } else { nodes[i - 1] }
    (step_x, step_y) = (node.x - before.x, node.y - before.y)
    [red, green, blue] = node.difference
    length += step_x.hypot(step_y)
    quick_nodes.push(QuickNode {
      x: F32(node.x),
      y: F32(node.y),
      step_x: F32(step_x),
      step_y: F32(step_y),
      difference: [F32(red), F32(green), F32(blue)],
    })
  }

  bounds = Rect.around(points.map(((point, _)) => point.pixel))
  Stretch { origin, nodes, quick_nodes, bounds, length }
}

// Returns a lower bound on the squared distance from any pixel of the tile to any node. A node may
// be half a pixel outside `bounds`.
inline fn Stretch.squared_gap(self, tile: Point) -> F64 {
  across = max(max(@bounds.left - (tile.x + tile_size - 1), tile.x - @bounds.right) - 1, 0)
  down = max(max(@bounds.top - tile.y, tile.y - @bounds.bottom) - 1, 0)
  F64(across * across + down * down)
}

pub fn Membrane.new(border: [BorderPoint], difference_at: fn(BorderPoint) -> [i32; 3]) -> Membrane {
  require border.size > 0

  var points = border.map(point => {
    [red, green, blue] = difference_at(point)
    (point, [F64(red), F64(green), F64(blue)])
  })

  points.push(points[0])

  var stretches = List<Stretch>()
  for first in 0..border.size by segments_per_stretch {
    stretches.push(Stretch.new(points[first..=min(first + segments_per_stretch, border.size)]))
  }

  Membrane { stretches }
}

// Adds the stretch's share to the tile that starts at `tile`, in double precision. This is accurate
// however close a pixel is to the border.
simd fn Stretch.add_precisely(self, tile: Point, edit sums: Sums) {
  origin_y = F64(@origin.y - tile.y)
  var origin_x = [0.0; tile_size], distance = [0.0; tile_size]
  for k in 0..tile_size { origin_x[k] = F64(@origin.x - tile.x) - F64(i32(k)) }
  for k in 0..tile_size {
    (x, y) = (origin_x[k] + @nodes[0].x, origin_y + @nodes[0].y)
    distance[k] = (x * x + y * y).sqrt()
  }

  for i in 1..@nodes.size {
    (from, to) = (@nodes[i - 1], @nodes[i])
    (from_y, to_y) = (origin_y + from.y, origin_y + to.y)
    for k in 0..tile_size {
      (from_x, to_x) = (origin_x[k] + from.x, origin_x[k] + to.x)
      to_distance = (to_x * to_x + to_y * to_y).sqrt()
      product = distance[k] * to_distance
      cross = from_x * to_y - from_y * to_x
      dot = from_x * to_x + from_y * to_y

      // tan(a / 2) is both sin / (1 + cos) and (1 - cos) / sin. This picks the one that can't
      // cancel.
      numerator = if dot >= 0.0 { cross } else { product - dot }
      denominator = if dot >= 0.0 { product + dot } else { cross }
      share = numerator / (denominator * product)
      (from_weight, to_weight) = (share * to_distance, share * distance[k])
      sums.red[k] += from_weight * from.difference[0] + to_weight * to.difference[0]
      sums.green[k] += from_weight * from.difference[1] + to_weight * to.difference[1]
      sums.blue[k] += from_weight * from.difference[2] + to_weight * to.difference[2]
      sums.weight[k] += from_weight + to_weight
      distance[k] = to_distance
    }
  }
}

// Makes a first guess from the float's bits, and refines it with two steps of Newton's method. It's
// off by less than 5e-6 of the answer, and doesn't wait for the processor's slow divider.
inline fn inverse_sqrt(x: F32) -> F32 {
  minus_half = -0.5 * x
  guess = F32.from_bits(0x5f37_5a86 -% (x.bits() >> 1))
  better = guess * (minus_half * guess).mul_add(guess, 1.5)
  better * (minus_half * better).mul_add(better, 1.5)
}

inline fn quick_zeros() -> [F32; tile_size] { [F32(0); tile_size] }

// Does what `add_precisely` does, for a stretch that's at least `min_quick_distance` from the tile.
// Sums in single precision only run over one stretch, so rounding errors can't pile up.
inline fn Stretch.add_quickly(self, tile: Point, edit sums: Sums) {
  var origin_x = quick_zeros(), inverse_distance = quick_zeros(), last_tangent = quick_zeros()
  var red = quick_zeros(), green = quick_zeros(), blue = quick_zeros(), total = quick_zeros()
  (first_x, origin_y) = (F32(@origin.x - tile.x), F32(@origin.y - tile.y))
  var from = @quick_nodes[0]
  for k in 0..tile_size {
    origin_x[k] = first_x - F32(k)
    (x, y) = (origin_x[k] + from.x, origin_y + from.y)
    inverse_distance[k] = inverse_sqrt(x.mul_add(x, y * y))
  }

  // Each pass finds the angle of the segment that leaves `from`, which completes that node's
  // weight.
  for to in @quick_nodes[1..] {
    y = origin_y + to.y
    (y_squared, cross_y) = (y * y, -y * to.step_x)
    for k in 0..tile_size {
      x = origin_x[k] + to.x
      to_inverse_distance = inverse_sqrt(x.mul_add(x, y_squared))
      sine = x.mul_add(to.step_y, cross_y) * inverse_distance[k] * to_inverse_distance
      tangent = sine * (sine * sine).mul_add(0.125, 0.5)  // the series for tan(asin(sine) / 2)
      weight = (last_tangent[k] + tangent) * inverse_distance[k]
      red[k] = weight.mul_add(from.difference[0], red[k])
      green[k] = weight.mul_add(from.difference[1], green[k])
      blue[k] = weight.mul_add(from.difference[2], blue[k])
      total[k] += weight
      inverse_distance[k] = to_inverse_distance
      last_tangent[k] = tangent
    }

    from = to
  }

  // The last node gets the other half of its weight from the next stretch.
  for k in 0..tile_size {
    weight = last_tangent[k] * inverse_distance[k]
    sums.red[k] += F64(weight.mul_add(from.difference[0], red[k]))
    sums.green[k] += F64(weight.mul_add(from.difference[1], green[k]))
    sums.blue[k] += F64(weight.mul_add(from.difference[2], blue[k]))
    sums.weight[k] += F64(total[k] + weight)
  }
}

// Adds every stretch, quickly where it can. Returns a limit on the total size of the quick weights.
simd fn Membrane.add_all(self, tile: Point, edit sums: Sums) -> F64 {
  var weight_limit = 0.0
  for stretch in @stretches {
    squared_gap = stretch.squared_gap(tile)
    if squared_gap < min_quick_distance * min_quick_distance {
      stretch.add_precisely(tile, edit sums)
    } else {
      stretch.add_quickly(tile, edit sums)
      weight_limit += stretch.length / squared_gap
    }
  }

  weight_limit
}

// Returns the corrections for `count` pixels from `tile` rightward, which must all be strictly
// inside the outline. The other lanes may be on it, and hold anything.
pub fn Membrane.corrections(self, tile: Point, count: Size) -> List<Correction> {
  require count <= tile_size

  var sums = Sums.new()
  weight_limit = @add_all(tile, edit sums)
  if sums.weight[..count].any(weight => weight.abs() * max_cancellation < weight_limit) {
    sums = Sums.new()
    for stretch in @stretches { stretch.add_precisely(tile, edit sums) }
  }

  List.filled_by(count, k => {
    weight = sums.weight[k]
    [sums.red[k] / weight, sums.green[k] / weight, sums.blue[k] / weight]
  })
}
