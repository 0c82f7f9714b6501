// Spreads the border's color differences inward with mean value coordinates.
//
// A pixel's correction is the weighted average of the differences at all the border points. A
// point's weight is (tan(a / 2) + tan(b / 2)) / r, where r is its distance from the pixel, and a
// and b are the signed angles that the segments on either side of it take up, as seen from the
// pixel.
//
// The work is done for a tile of pixels at a time, one in each vector lane.
import arrays
import ./cutout { BorderPoint }
import ./geometry { Point }

pub const tile_size = 32
const segments_per_stretch = 32

// The amounts to add to red, green and blue.
pub type Correction = [F64; 3]

// A border point, placed relative to its stretch's origin.
type Node { x: F64, y: F64, difference: Correction }

// A short piece of the border. Its last node is also the next stretch's first.
type Stretch { origin: Point, nodes: List<Node> }

pub type Membrane { stretches: List<Stretch> }

// For each pixel of a tile, the weighted sums of red, green and blue, and the sum of the weights.
type Sums { red: Lanes, green: Lanes, blue: Lanes, weight: Lanes }
type Lanes = [F64; tile_size]

fn Sums.new() -> Sums {
  zeros = [0.0; tile_size]
  Sums { red: zeros, green: zeros, blue: zeros, weight: zeros }
}

fn Stretch.new(points: [(BorderPoint, Correction)]) -> Stretch {
  origin = points[0].0.pixel
  nodes = points.map(((point, difference)) => Node {
    x: F64(point.pixel.x - origin.x) + point.offset_x,
    y: F64(point.pixel.y - origin.y) + point.offset_y,
    difference,
  })

  Stretch { origin, nodes }
}

pub fn Membrane.new(border: [BorderPoint], difference_at: fn(BorderPoint) -> [i32; 3]) -> Membrane {
  require border.size > 0

  var points = border.map(point => (point, arrays.map(difference_at(point), level => F64(level))))
  points.push(points[0])

  var stretches = List<Stretch>()
  for first in 0..border.size by segments_per_stretch {
    stretches.push(Stretch.new(points[first..=min(first + segments_per_stretch, border.size)]))
  }

  Membrane { stretches }
}

// Adds the stretch's share to the tile that starts at `tile`, in double precision. This is accurate
// however close a pixel is to the border.
simd fn Stretch.add_precisely(self, tile: Point, edit sums: Sums) {
  origin_y = F64(@origin.y - tile.y)
  var origin_x = [0.0; tile_size], distance = [0.0; tile_size]
  for k in 0..tile_size { origin_x[k] = F64(@origin.x - tile.x) - F64(i32(k)) }
  for k in 0..tile_size {
    (x, y) = (origin_x[k] + @nodes[0].x, origin_y + @nodes[0].y)
    distance[k] = (x * x + y * y).sqrt()
  }

  for i in 1..@nodes.size {
    (from, to) = (@nodes[i - 1], @nodes[i])
    (from_y, to_y) = (origin_y + from.y, origin_y + to.y)
    for k in 0..tile_size {
      (from_x, to_x) = (origin_x[k] + from.x, origin_x[k] + to.x)
      to_distance = (to_x * to_x + to_y * to_y).sqrt()
      product = distance[k] * to_distance
      cross = from_x * to_y - from_y * to_x
      dot = from_x * to_x + from_y * to_y

      // tan(a / 2) is both sin / (1 + cos) and (1 - cos) / sin. This picks the one that can't
      // cancel.
      numerator = if dot >= 0.0 { cross } else { product - dot }
      denominator = if dot >= 0.0 { product + dot } else { cross }
      share = numerator / (denominator * product)
      (from_weight, to_weight) = (share * to_distance, share * distance[k])
      sums.red[k] += from_weight * from.difference[0] + to_weight * to.difference[0]
      sums.green[k] += from_weight * from.difference[1] + to_weight * to.difference[1]
      sums.blue[k] += from_weight * from.difference[2] + to_weight * to.difference[2]
      sums.weight[k] += from_weight + to_weight
      distance[k] = to_distance
    }
  }
}

// Returns the corrections for `count` pixels from `tile` rightward, which must all be strictly
// inside the outline. The other lanes may be on it, and hold anything.
pub fn Membrane.corrections(self, tile: Point, count: Size) -> List<Correction> {
  require count <= tile_size

  var sums = Sums.new()
  for stretch in @stretches { stretch.add_precisely(tile, edit sums) }
  List.filled_by(count, k => {
    weight = sums.weight[k]
    [sums.red[k] / weight, sums.green[k] / weight, sums.blue[k] / weight]
  })
}
