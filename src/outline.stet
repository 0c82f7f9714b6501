// The artist's outline: a closed polygon that never crosses or touches itself.
import ./geometry { Point, Rect, Segment, parse_coordinate }
import ./picture { Columns }

// `is_crisp` is about the edge from this corner to the next.
pub data Corner { point: Point, is_crisp: Bool = false }

pub type Outline { pub readonly corners: List<Corner> }
  claim @corners.size >= 3
  claim is_simple(@corners)

pub type Problem = bad_line(Int) | too_few_corners | crosses_itself(Segment, Segment)

pub Problem is Shown {
  fn text(self) -> LogLine {
    match self {
      :bad_line(number) =>
        "line {number} of the outline should be X Y or X Y crisp, in whole pixels from 0"
      :too_few_corners => "the outline needs at least three corners"
      :crosses_itself(a, b) => "the outline crosses itself: the edge {a} meets the one {b}"
    }
  }
}

fn edge(corners: [Corner], index: Size) -> Segment {
  require index < corners.size

  next = if index + 1 == corners.size { 0 } else { index + 1 }
  Segment { from: corners[index].point, to: corners[next].point }
}

// Whether two edges share any point other than a corner that joins them.
fn edges_clash(corners: [Corner], first: Size, second: Size) -> Bool {
  require first < second < corners.size
  claim result == edges_touch(corners, first, second)

  a = edge(corners, first)
  b = edge(corners, second)
  proof geometry.meeting_is_sharing(a, b)
  proof if a.to == b.from { geometry.retracing_is_overlapping(a, b) }

  // the joint that closes the loop
  proof if b.to == a.from { geometry.retracing_is_overlapping(b, a) }
  if second == first + 1 { return a.is_retraced_by(b.to) }
  if first == 0 and second == corners.size - 1 { return b.is_retraced_by(a.to) }
  a.meets(b)
}

// The edge from a corner to the next, for claims.
spec fn edge_from(corners: [Corner], index: Int) -> Segment {
  if not (0 <= index < corners.size) {
    return Segment { from: Point { x: 0, y: 0 }, to: Point { x: 0, y: 0 } }
  }

  Segment {
    from: corners[index].point,
    to: corners[if index == corners.size - 1 { 0 } else { index + 1 }].point,
  }
}

// Whether the walk around the outline is at the same point on both edges, other than by going from
// one straight on to the other.
spec fn edges_touch(corners: [Corner], first: Int, second: Int) -> Bool {
  (a, b) = (edge_from(corners, first), edge_from(corners, second))
  if second == first + 1 { return a.shares_more_than_the_joint(b) }
  if first == 0 and second == corners.size - 1 { return b.shares_more_than_the_joint(a) }
  a.shares_a_point(b)
}

// This goes by the points that edges share, and by none of the code's tests.
spec fn is_simple(corners: [Corner]) -> Bool {
  every second in 0..corners.size {
    every first in 0..second { not edges_touch(corners, first, second) }
  }
}

// Even neighbors can only touch if their boxes overlap, since they share a corner.
proof fn far_edges_do_not_touch(corners: [Corner], first: Int, second: Int, group: Rect) {
  require 0 <= first < second < corners.size, group.has_segment(edge_from(corners, first))
  require not group.overlaps(
    Rect.between(edge_from(corners, second).from, edge_from(corners, second).to)
  )
  claim not edges_touch(corners, first, second)

  geometry.meeting_is_sharing(edge_from(corners, first), edge_from(corners, second))
}

// Edges are first compared in groups of this many, most of which are nowhere near each other.
const group_size = 32

// Returns a rectangle that has the edges from `start` up to `end`.
fn bounds_of_edges(corners: [Corner], start: Size, end: Size) -> Rect {
  require start < end <= corners.size
  claim every index in start..end { result.has_segment(edge_from(corners, index)) }

  var bounds = Rect.between(corners[start].point, corners[start].point)
  for index in start..end {
    Segment { from, to } = edge(corners, index)
    bounds = bounds.including(from).including(to)
  }

  bounds
}

pub fn Outline.new(take corners: List<Corner>) -> Outline {
  claim succeeds == (corners.size >= 3 and is_simple(corners))
  claim if succeeds { result.corners == corners }
  claim if corners.size >= 3 and not is_simple(corners) { fails :crosses_itself(_, _) }

  if corners.size < 3 { fail Problem.too_few_corners }
  groups = List.filled_by(corners.size.ceil_div(group_size), group => {
    bounds_of_edges(corners, group * group_size, min((group + 1) * group_size, corners.size))
  })

  for second in 0..corners.size {
    Segment { from, to } = edge(corners, second)
    for group in 0..second.ceil_div(group_size) {
      invariant every first in 0..min(group * group_size, second) {
        not edges_touch(corners, first, second)
      }

      if not groups[group].overlaps(Rect.between(from, to)) {
        prove every first in group * group_size..min((group + 1) * group_size, second) {
          not edges_touch(corners, first, second)
        } by {
          far_edges_do_not_touch(corners, first, second, groups[group])
        }

        continue
      }

      for first in group * group_size..min((group + 1) * group_size, second) {
        if edges_clash(corners, first, second) {
          fail Problem.crosses_itself(edge(corners, first), edge(corners, second))
        }
      }
    }
  }

  Outline { corners }
}

pub fn Outline.edge(self, index: Size) -> Segment {
  require index < @corners.size
  claim result == edge_from(@corners, index)

  edge(@corners, index)
}

pub fn Outline.bounds(self) -> Rect {
  claim @is_within(result)
  claim any corner in @corners { corner.point.x == result.left }
  claim any corner in @corners { corner.point.y == result.top }
  claim any corner in @corners { corner.point.x == result.right }
  claim any corner in @corners { corner.point.y == result.bottom }

  Rect.around(@corners.map(corner => corner.point))
}

pub spec fn Outline.is_within(self, area: Rect) -> Bool {
  every corner in @corners { area.has(corner.point) }
}

// Returns columns that have every pixel in these rows that's inside the outline, on it, or nearest
// to a point on it.
pub fn Outline.columns(self, top: Int, end: Int) -> Columns {
  var found: Columns? = none
  for index in 0..@corners.size {
    Segment { from, to } = @edge(index)
    (high, low) = (max(min(from.y, to.y), top - 1), min(max(from.y, to.y), end))
    if high > low { continue }
    for (corner, y) in [(from, high), (to, low)] {
      x = if from.y == to.y {
        corner.x
      } else {
        from.x + ((to.x - from.x) * (y - from.y)).floor_div(to.y - from.y)
      }

      (left, right) = (x, min(x + 1, max(from.x, to.x)))
      found = Columns {
        left: min(left, found?.left else left),
        end: max(right + 1, found?.end else 0),
      }
    }
  }

  found else Columns { left: 0, end: 0 }
}

fn parse_corner(words: [Str]) -> Corner? {
  [x, y, ..] = words else return none
  is_crisp = words is [_, _, "crisp"]
  if words.size > 2 and not is_crisp { return none }
  Corner { point: Point { x: try parse_coordinate(x), y: try parse_coordinate(y) }, is_crisp }
}

// Reads a corner from each line. Drawing tools often repeat a point, or end on the first one, so
// an edge of no length is dropped.
pub fn parse(text: Str) -> Outline {
  var corners = List<Corner>()
  for index, line in text.trim_prefix("\u{feff}").lines() {
    (content, _) = line.cut('#')
    if content.is_blank() { continue }
    spaced = content.replace(",", " ")
    corner = parse_corner(spaced.words().list()) else fail Problem.bad_line(index + 1)
    if corners.last()?.point == corner.point { _ = corners.pop() }
    corners.push(corner)
  }

  if corners.size > 1 and corners.last()?.point == corners[0].point { _ = corners.pop() }
  Outline.new(corners)
}
