// Weighs short stretches of the border against many positions at once, one in each vector lane.
//
// A border point's weight is (tan(a / 2) + tan(b / 2)) / r, where r is its distance from the
// position, and a and b are the signed angles that the segments on either side of it take up, as
// seen from there.
import ./channels { Channels, channel_count, opacity_index }
import ./cutout { BorderPoint }
import ./geometry { Point, Rect }
import ./grid { Lanes, tile_size }

pub const segments_per_stretch = 8
pub const lane_count = 2 * tile_size

// Each channel is summed, and then the weights themselves.
pub const sum_count = channel_count + 1
pub const weight_index = channel_count

// A number for each of the positions that are weighed together.
pub type Wide = [F32; lane_count]

// The weighted sum of each channel, and then the sum of the weights.
pub type Sums = [Wide; sum_count]

// A border point, placed relative to its stretch's origin.
type Node {
  x: F32,
  y: F32,
  half_step_x: F32,  // half of the way from the node before
  half_step_y: F32,
  // The same place in two parts, which keeps its precision beside a pixel that's a hair away.
  pixel_x: F32,
  pixel_y: F32,
  offset_x: F32,
  offset_y: F32,
  value: Channels,
}

// A short piece of the border. Its last node is also the next stretch's first.
pub type Stretch {
  origin: Point,
  pub readonly bounds: Rect,  // around the nodes' nearest pixels
  pub readonly length: F32,
  nodes: [Node; segments_per_stretch + 1],
}

inline fn Node.new(
  point: BorderPoint,
  before: BorderPoint,
  origin: Point,
  value: Channels,
) -> Node {
  (pixel_x, pixel_y) = (F64(point.pixel.x - origin.x), F64(point.pixel.y - origin.y))
  Node {
    x: F32(pixel_x + point.offset_x),
    y: F32(pixel_y + point.offset_y),
    half_step_x: F32(
      (F64(point.pixel.x - before.pixel.x) + point.offset_x - before.offset_x) / 2.0
    ),
    half_step_y: F32(
      (F64(point.pixel.y - before.pixel.y) + point.offset_y - before.offset_y) / 2.0
    ),
    pixel_x: F32(pixel_x),
    pixel_y: F32(pixel_y),
    offset_x: F32(point.offset_x),
    offset_y: F32(point.offset_y),
    value,
  }
}

// Returns the stretch that starts at the border's point number `first`. One that closes the loop
// early is filled up with segments of no length.
pub fn Stretch.new(border: [BorderPoint], values: [Channels], first: Size) -> Stretch {
  var before = border[first], length = F32(0)
  origin = before.pixel
  var bounds = Rect.between(origin, origin)
  var nodes = [Node.new(before, before, origin, values[first]); segments_per_stretch + 1]
  for i in 1..=segments_per_stretch {
    index = if first + i < border.size { first + i } else { 0 }
    node = Node.new(border[index], before, origin, values[index])
    length += 2.0
      * (node.half_step_x * node.half_step_x + node.half_step_y * node.half_step_y).sqrt()
    before = border[index]
    bounds = bounds.including(before.pixel)
    nodes[i] = node
  }

  Stretch { origin, bounds, length, nodes }
}

// Makes a first guess from the float's bits, and corrects it with a cubic. It's off by less than
// 1e-6 of the answer, and doesn't wait for the processor's slow divider.
inline fn inverse_sqrt(x: F32) -> F32 {
  guess = F32.from_bits(0x5f20_0000 -% (x.bits() >> 1))
  ratio = x * guess * guess  // from 3/4 to 27/32
  guess
    * ratio.mul_add(-0.69369597, 2.32157968).mul_add(ratio, -3.08139165).mul_add(ratio, 2.45250820)
}

inline fn zeros() -> Wide { [F32(0); lane_count] }

inline fn add_weighted(edit sums: Sums, weights: Wide, value: Channels) {
  for k in 0..lane_count {
    sums[0][k] = weights[k].mul_add(value[0], sums[0][k])
    sums[1][k] = weights[k].mul_add(value[1], sums[1][k])
    sums[2][k] = weights[k].mul_add(value[2], sums[2][k])
    sums[weight_index][k] += weights[k]
  }

  // Most borders have the same opacity all round, and that's measured from the middle of its range.
  opacity = value[opacity_index]
  if opacity == 0.0 { return }
  for k in 0..lane_count {
    sums[opacity_index][k] = weights[k].mul_add(opacity, sums[opacity_index][k])
  }
}

// A walk along the border, which stands at a node that has only half of its weight so far.
type Walk { sums: Sums, inverse_distance: Wide, tangent: Wide, value: Channels }

inline fn Walk.new() -> Walk {
  Walk {
    sums: [zeros(); sum_count],
    inverse_distance: zeros(),
    tangent: zeros(),
    value: [F32(0); channel_count],
  }
}

// Moves on to the next node. `tangent` is for the segment that leads there, which completes the
// weight of the node that's left. For a jump it's zero.
inline fn Walk.step(edit self, tangent: Wide, inverse_distance: Wide, value: Channels) {
  var weights = zeros()
  for k in 0..lane_count {
    weights[k] = (@tangent[k] + tangent[k]) * @inverse_distance[k]
  }

  add_weighted(edit @sums, weights, @value)
  (@tangent, @inverse_distance, @value) = (tangent, inverse_distance, value)
}

inline fn Walk.finish(edit self) -> Sums {
  @step(zeros(), zeros(), @value)
  @sums
}

// Weighs the chosen stretches against the positions that are `across, down` from `corner`. They
// have to be at least 10 pixels apart, so that each segment takes up only a small angle.
pub simd fn weigh_far(
  stretches: [Stretch],
  chosen: [Size],
  corner: Point,
  across: Lanes,
  down: Wide,
) -> Sums {
  var walk = Walk.new(), following = -1
  for index in chosen {
    stretch = stretches[index]
    (left, top) = (F32(stretch.origin.x - corner.x), F32(stretch.origin.y - corner.y))
    var origin_x = [F32(0); tile_size], origin_y = zeros(), inverse_distance = zeros()
    for k in 0..tile_size { origin_x[k] = left - across[k] }
    for k in 0..lane_count { origin_y[k] = top - down[k] }
    if index != following {
      node = stretch.nodes[0]
      for k in 0..lane_count {
        (x, y) = (origin_x[k % tile_size] + node.x, origin_y[k] + node.y)
        inverse_distance[k] = inverse_sqrt(y.mul_add(y, x * x))
      }

      walk.step(zeros(), inverse_distance, node.value)
    }

    for node in stretch.nodes[1..] {
      var tangent = zeros()
      for k in 0..lane_count {
        (x, y) = (origin_x[k % tile_size] + node.x, origin_y[k] + node.y)
        inverse_distance[k] = inverse_sqrt(y.mul_add(y, x * x))
        cross = (-y).mul_add(node.half_step_x, x * node.half_step_y)
        half_sine = cross * walk.inverse_distance[k] * inverse_distance[k]
        tangent[k] = (half_sine * half_sine).mul_add(half_sine, half_sine)  // a series
      }

      walk.step(tangent, inverse_distance, node.value)
    }

    following = index + 1
  }

  walk.finish()
}

// Does what `weigh_far` does in fewer operations, for positions that are at least 40 pixels away.
// Each node's distance is nearly the last one's, which makes a good first guess, and the angles are
// so small that tan(a / 2) is nearly sin(a) / 2.
pub simd fn weigh_very_far(
  stretches: [Stretch],
  chosen: [Size],
  corner: Point,
  across: Lanes,
  down: Wide,
) -> Sums {
  // `earlier` is the part of the weight, over its inverse distance squared, from the segment
  // before.
  var sums = [zeros(); sum_count]
  var inverse = zeros()
  var earlier = zeros()
  var value = [F32(0); channel_count]
  var following = -1
  for index in chosen {
    stretch = stretches[index]
    (left, top) = (F32(stretch.origin.x - corner.x), F32(stretch.origin.y - corner.y))
    var origin_x = [F32(0); tile_size], origin_y = zeros(), weights = zeros()
    for k in 0..tile_size { origin_x[k] = left - across[k] }
    for k in 0..lane_count { origin_y[k] = top - down[k] }
    if index != following {
      node = stretch.nodes[0]
      for k in 0..lane_count {
        (x, y) = (origin_x[k % tile_size] + node.x, origin_y[k] + node.y)
        weights[k] = inverse[k] * inverse[k] * earlier[k]
        (inverse[k], earlier[k]) = (inverse_sqrt(y.mul_add(y, x * x)), 0.0)
      }

      add_weighted(edit sums, weights, replace(edit value, node.value))
    }

    for node in stretch.nodes[1..] {
      for k in 0..lane_count {
        (x, y) = (origin_x[k % tile_size] + node.x, origin_y[k] + node.y)
        squared = inverse[k] * inverse[k]
        change = y.mul_add(y, x * x).mul_add(squared, -1.0)
        next = inverse[k] * change.mul_add(0.375, -0.5).mul_add(change, 1.0)  // a series
        cross = (-y).mul_add(node.half_step_x, x * node.half_step_y)
        weights[k] = squared * cross.mul_add(next, earlier[k])
        (earlier[k], inverse[k]) = (cross * inverse[k], next)
      }

      add_weighted(edit sums, weights, replace(edit value, node.value))
    }

    following = index + 1
  }

  var weights = zeros()
  for k in 0..lane_count { weights[k] = inverse[k] * inverse[k] * earlier[k] }
  add_weighted(edit sums, weights, value)
  sums
}

inline fn Node.seen_from(self, origin_x: F32, origin_y: F32) -> (F32, F32) {
  (origin_x + @pixel_x + @offset_x, origin_y + @pixel_y + @offset_y)
}

// sin / (1 + cos) gives tan(a / 2) without cancelling until the cosine is this low, and then
// (1 - cos) / sin does. Only a resized outline passes close enough to a pixel for that, since at
// full size an edge has a node in each column or row, and no segment takes up over 135 degrees.
const wide_cosine = -0.75

// Beyond this, a tangent's error grows with its square, as it comes from dividing by a tiny sine.
const steep_tangent: F32 = 64.0

// Weighs the chosen stretches against two rows of a tile's pixels, from `corner`, however close
// they are. It also returns a limit on the total size of the weights, in which the less precise
// ones count for more. A pixel on the outline gets no useful answer.
pub simd fn weigh_near(stretches: [Stretch], chosen: [Size], corner: Point) -> (Sums, Wide) {
  var walk = Walk.new(), limit = zeros(), from_x = zeros(), from_y = zeros(), following = -1
  for index in chosen {
    stretch = stretches[index]
    (left, top) = (F32(stretch.origin.x - corner.x), F32(stretch.origin.y - corner.y))
    var origin_x = [F32(0); tile_size], origin_y = zeros(), inverse_distance = zeros()
    for k in 0..tile_size { origin_x[k] = left - F32(k) }
    for k in 0..lane_count { origin_y[k] = top - F32(k / tile_size) }
    if index != following {
      node = stretch.nodes[0]
      for k in 0..lane_count {
        (x, y) = node.seen_from(origin_x[k % tile_size], origin_y[k])
        (from_x[k], from_y[k], inverse_distance[k]) = (x, y, inverse_sqrt(y.mul_add(y, x * x)))
      }

      walk.step(zeros(), inverse_distance, node.value)
    }

    for node in stretch.nodes[1..] {
      var tangent = zeros()
      for k in 0..lane_count {
        (x, y) = node.seen_from(origin_x[k % tile_size], origin_y[k])
        inverse_distance[k] = inverse_sqrt(y.mul_add(y, x * x))
        scale = walk.inverse_distance[k] * inverse_distance[k]
        cross = (-from_y[k]).mul_add(x, from_x[k] * y)
        dot = from_y[k].mul_add(y, from_x[k] * x)
        (sine, one_plus_cosine) = (cross * scale, dot.mul_add(scale, 1.0))
        is_wide = one_plus_cosine < F32(1.0 + wide_cosine)
        numerator = if is_wide { 2.0 - one_plus_cosine } else { sine }
        tangent[k] = numerator / if is_wide { sine } else { one_plus_cosine }

        // A tangent that's nearly zero still has a rounding error, which the 0.01 stands for.
        both = walk.inverse_distance[k] + inverse_distance[k]
        steepness = tangent[k].abs() * (1.0 / steep_tangent)
        size = tangent[k].abs() * if steepness > 1.0 { steepness } else { 1.0 }
        limit[k] = (size + 0.01).mul_add(both, limit[k])
        (from_x[k], from_y[k]) = (x, y)
      }

      walk.step(tangent, inverse_distance, node.value)
    }

    following = index + 1
  }

  (walk.finish(), limit)
}

// A number for each of the positions that are weighed together in double precision.
pub type Precise = [F64; tile_size]

inline fn add_precisely(edit sums: [Precise; sum_count], weights: Precise, value: Channels) {
  for c in 0..channel_count {
    for k in 0..tile_size { sums[c][k] = weights[k].mul_add(F64(value[c]), sums[c][k]) }
  }

  for k in 0..tile_size { sums[weight_index][k] += weights[k] }
}

// Weighs the chosen stretches of the border against the positions that are `across, down` from
// `corner`, however close they are, in double precision.
pub simd fn weigh_precisely(
  border: [BorderPoint],
  values: [Channels],
  chosen: [Size],
  corner: Point,
  across: Precise,
  down: Precise,
) -> [Precise; sum_count] {
  var sums = [[0.0; tile_size]; sum_count], rest = chosen
  while not rest.is_empty() {
    var count = 1
    while count < rest.size and rest[count] == rest[0] + count { count += 1 }
    first = rest[0] * segments_per_stretch
    last = min(first + count * segments_per_stretch, border.size)
    rest = rest[count..]

    // `earlier` is the part of a point's weight that's from the segment before it.
    var from_x = [0.0; tile_size], from_y = [0.0; tile_size], distance = [0.0; tile_size]
    var earlier = [0.0; tile_size], value = values[first]
    for i in first..=last {
      index = if i < border.size { i } else { 0 }
      to = border[index]
      (left, top) = (F64(to.pixel.x - corner.x), F64(to.pixel.y - corner.y))
      var to_x = [0.0; tile_size], to_y = [0.0; tile_size], to_distance = [0.0; tile_size]
      for k in 0..tile_size {
        (to_x[k], to_y[k]) = (left - across[k] + to.offset_x, top - down[k] + to.offset_y)
        to_distance[k] = to_y[k].mul_add(to_y[k], to_x[k] * to_x[k]).sqrt()
      }

      if i > first {
        var weights = [0.0; tile_size]
        for k in 0..tile_size {
          product = distance[k] * to_distance[k]
          cross = (-from_y[k]).mul_add(to_x[k], from_x[k] * to_y[k])
          dot = from_y[k].mul_add(to_y[k], from_x[k] * to_x[k])
          is_wide = dot < wide_cosine * product
          numerator = if is_wide { product - dot } else { cross }
          share = numerator / (product * if is_wide { cross } else { product + dot })
          (weights[k], earlier[k]) =
            (share.mul_add(to_distance[k], earlier[k]), share * distance[k])
        }

        add_precisely(edit sums, weights, value)
      }

      (from_x, from_y, distance, value) = (to_x, to_y, to_distance, values[index])
    }

    add_precisely(edit sums, earlier, value)
  }

  sums
}
