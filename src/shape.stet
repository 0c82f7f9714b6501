// An outline once it's mirrored and resized. Its corners are exact, so it can't have come to cross
// itself. Positions are from the center of the top left pixel of its box.
import ./geometry { Point, Position, Rect }
import ./outline { Outline }
import ./picture { Length }
import ./transform { Transform, parts_per_pixel }

// A position, in parts of a pixel.
pub data Spot { x: Parts, y: Parts }
pub type Parts = Int where 0 <= it < (1 << 31) * parts_per_pixel

pub fn Spot.center_of(pixel: Point) -> Spot {
  Spot { x: pixel.x * parts_per_pixel, y: pixel.y * parts_per_pixel }
}

pub data Edge { from: Spot, to: Spot, is_crisp: Bool } where from != to

// The box is `width` by `height` pixels.
pub type Shape {
  pub readonly edges: List<Edge>,
  pub readonly width: Length,
  pub readonly height: Length,
}
  claim @edges.size >= 3
  claim every edge in @edges { edge.is_within(@width, @height) }
  claim every i, edge in @edges {
    edge.to == @edges[if i == @edges.size - 1 { 0 } else { i + 1 }].from
  }

pub type TooLarge {}

pub TooLarge is Shown {
  fn text(self) -> LogLine { "the resized cutout would be larger than any PNG can be" }
}

// Returns how many columns or rows there are, up to the one that's nearest to this many parts.
fn pixels_up_to(parts: Int) -> Length {
  Length.of((parts + parts_per_pixel / 2) / parts_per_pixel + 1) else fail TooLarge {}
}

fn spot_of(corner: Point, bounds: Rect, transform: Transform) -> Spot {
  across = if transform.is_flipped { bounds.right - corner.x } else { corner.x - bounds.left }
  Spot { x: across * transform.scale.parts, y: (corner.y - bounds.top) * transform.scale.parts }
}

pub fn Shape.new(outline: Outline, transform: Transform) -> Shape {
  claim if succeeds { result.is_made_from(outline, transform) }

  // Only a cutout that's over two billion pixels across or down is refused.
  claim if fails {
    box = outline.bounds()
    max(box.right - box.left, box.bottom - box.top) * transform.scale.parts > 2_000_000_000_000
  }

  bounds = outline.bounds()
  width = pixels_up_to((bounds.right - bounds.left) * transform.scale.parts)
  height = pixels_up_to((bounds.bottom - bounds.top) * transform.scale.parts)
  edges = List.filled_by(outline.corners.size, index => Edge {
    from: spot_of(outline.edge(index).from, bounds, transform),
    to: spot_of(outline.edge(index).to, bounds, transform),
    is_crisp: outline.corners[index].is_crisp,
  })

  Shape { edges, width, height }
}

// Whether each edge starts where mirroring and then resizing puts the outline's corner, and the box
// ends at the column and the row that are nearest to the furthest of those.
pub spec fn Shape.is_made_from(self, outline: Outline, transform: Transform) -> Bool {
  (box, scale) = (outline.bounds(), transform.scale.parts)
  @edges.size == outline.corners.size
    and -500 < (@width - 1) * 1000 - (box.right - box.left) * scale <= 500
    and -500 < (@height - 1) * 1000 - (box.bottom - box.top) * scale <= 500
    and every i, corner in outline.corners {
      x = if transform.is_flipped { box.left + box.right - corner.point.x } else { corner.point.x }
      @edges[i].from.x == (x - box.left) * scale
        and @edges[i].from.y == (corner.point.y - box.top) * scale
        and @edges[i].is_crisp == corner.is_crisp
    }
}

// Whether the pixels that are nearest to its ends are in a box of this size.
pub spec fn Edge.is_within(self, width: Int, height: Int) -> Bool {
  max(@from.x, @to.x) + parts_per_pixel / 2 < width * parts_per_pixel
    and max(@from.y, @to.y) + parts_per_pixel / 2 < height * parts_per_pixel
}

// Returns the distance across or the one down, whichever is longer.
pub fn Spot.distance_to(self, other: Spot) -> Parts {
  max((other.x - @x).abs(), (other.y - @y).abs())
}

// Returns the fewest steps along the edge that go at most one pixel across and one down.
pub fn Edge.steps(self) -> Length { @from.distance_to(@to).ceil_div(parts_per_pixel) }

// Twice the signed area between the edge and the center of pixel x, y. It's zero on the edge's
// line.
pub spec fn Edge.cross(self, x: Int, y: Int) -> Int {
  (@to.x - @from.x) * (y * parts_per_pixel - @from.y)
    - (@to.y - @from.y) * (x * parts_per_pixel - @from.x)
}

pub spec fn Edge.has(self, x: Int, y: Int) -> Bool {
  @cross(x, y) == 0
    and min(@from.x, @to.x) <= x * parts_per_pixel <= max(@from.x, @to.x)
    and min(@from.y, @to.y) <= y * parts_per_pixel <= max(@from.y, @to.y)
}

// Whether the edge crosses a ray that goes left from the center of pixel x, y. The ray is a hair
// below that row, so it never hits a corner.
pub spec fn Edge.passes_left_of(self, x: Int, y: Int) -> Bool {
  (@from.y <= y * parts_per_pixel < @to.y and @cross(x, y) < 0)
    or (@to.y <= y * parts_per_pixel < @from.y and @cross(x, y) > 0)
}

// Whether the center of pixel x, y is exactly on the outline.
pub spec fn Shape.passes_through(self, x: Int, y: Int) -> Bool {
  any edge in @edges { edge.has(x, y) }
}

// How many of the first `count` edges are crossed on the way left from that pixel.
pub spec fn Shape.edges_left_of(self, x: Int, y: Int, count: Int) -> Int {
  range_list(0, count)
    .count(index => 0 <= index < @edges.size and @edges[index].passes_left_of(x, y))
}

// Whether that pixel is strictly inside the outline, by the even-odd rule.
pub spec fn Shape.surrounds(self, x: Int, y: Int) -> Bool {
  @edges_left_of(x, y, @edges.size) % 2 == 1 and not @passes_through(x, y)
}

pub spec fn Shape.encloses(self, x: Int, y: Int) -> Bool {
  @surrounds(x, y) or @passes_through(x, y)
}

// Whether it encloses the background's pixel x, y when the top left of its box is put at `at`.
pub spec fn Shape.encloses_when_at(self, at: Position, x: Int, y: Int) -> Bool {
  @encloses(x - at.x, y - at.y)
}

pub proof fn Shape.stays_within(self, x: Int, y: Int) {
  claim if y < 0 or y >= @height { not @encloses(x, y) }
}
