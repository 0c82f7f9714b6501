// The part of the source picture that an outline encloses, and the points around its border.
part proofs/cutout

import parallel
import ./geometry { Coordinate, PlacedCoordinate, Point, Position, Rect }
import ./outline { Outline }
import ./picture { Color, Excerpt, Length }
import ./shape { Edge, Parts, Shape, Spot }
import ./transform { Transform, parts_per_pixel }
import ./view { View }

// A point exactly on the outline. It's `offset_x, offset_y` from the center of the nearest pixel,
// where its colors are measured.
pub data BorderPoint {
  pixel: Point,
  offset_x: F64,
  offset_y: F64,
  is_crisp: Bool,
  color: Color,  // the cutout's
}

// The color that a border point brings to the seam. A crisp point is made clear, so it never
// differs from the background, and asks for no correction.
pub fn BorderPoint.seam_color(self) -> Color {
  if @is_crisp { Color { ..@color, alpha: 0 } } else { @color }
}

fn BorderPoint.is_centered(self) -> Bool { @offset_x == 0.0 and @offset_y == 0.0 }

pub fn BorderPoint.distance_to(self, x: Int, y: Int) -> F64 {
  (F64(@pixel.x - x) + @offset_x).hypot(F64(@pixel.y - y) + @offset_y)
}

// Where a pixel's center is: strictly inside the outline, or exactly on it. One that's on it is a
// border point, unless resizing has put it between the point with this number and the next.
pub type Zone = interior | blended_edge | crisp_edge | after_point(Size)

// A run of pixels in one row, which includes both ends.
pub data Span { left: Coordinate, right: Coordinate, zone: Zone } where left <= right

spec fn has_interior_column(spans: [Span], x: Int) -> Bool {
  any span in spans { span.left <= x <= span.right and span.zone is :interior }
}

// Every position is from the top left of the resized outline's box. `view` has as much of the
// source as the border and the spans need.
pub type Cutout {
  pub readonly width: Length,
  pub readonly view: View,
  pub readonly border: List<BorderPoint>,  // in order around the outline
  pub readonly spans: List<List<Span>>,    // for each row, from left to right
}
  // The whole cutout is within its box.
  claim every row in @spans {
    every span in row { span.right < @width }
  }
  claim every point in @border { point.pixel.x < @width and point.pixel.y < @spans.size }

pub fn Cutout.height(self) -> Size { @spans.size }

pub type OutsideSource { bounds: Rect }

pub OutsideSource is Shown {
  fn text(self) -> LogLine {
    "the outline reaches column {@bounds.right} and row {@bounds.bottom}, outside the source picture"
  }
}

// Returns the column or the row that's nearest to a point so many steps from `from` to `to`, and
// the fraction of a pixel that's left.
fn nearest(from: Parts, to: Parts, step: Size, steps: Length) -> (Coordinate, F64) {
  require step < steps
  claim 2 * result.0 * parts_per_pixel <= 2 * max(from, to) + parts_per_pixel

  // It's within half a pixel, halves round up, and nothing is left just if it's exact.
  spec beyond = from * steps + (to - from) * step - result.0 * parts_per_pixel * steps
  claim -steps * parts_per_pixel <= 2 * beyond < steps * parts_per_pixel
  claim (result.1 == 0.0) == (beyond == 0)

  (exact, pixel) = (i128(from) * (steps - step) + i128(to) * step, steps * parts_per_pixel)
  whole = Coordinate((exact + pixel / 2) / pixel)
  rest = Int(exact - i128(whole) * pixel)
  prove rest.abs() <= 1 << 41
  prove if rest >= 1 { F64(rest) >= 1.0 and F64(rest) / F64(pixel) >= 1.0e-13 }
  prove if rest <= -1 { F64(rest) <= -1.0 and F64(rest) / F64(pixel) <= -1.0e-13 }
  (whole, F64(rest) / F64(pixel))
}

// Divides edge number `index` evenly, with a point at the start of each step. Its end is left to
// the next edge. A crisp edge includes the corners at both of its ends.
fn trace_edge(shape: Shape, index: Size, view: View) -> List<BorderPoint> {
  claim result.size == shape.edges[index].steps()
  claim every point in result { is_within_reach(shape.edges[index], point.pixel) }
  claim every point in result { point.color == view.color(point.pixel.x, point.pixel.y) }

  edge = shape.edges[index]
  was_crisp = shape.edges[(index - 1).floor_mod(shape.edges.size)].is_crisp
  steps = edge.steps()
  List.filled_by(steps, step => {
    (x, offset_x) = nearest(edge.from.x, edge.to.x, step, steps)
    (y, offset_y) = nearest(edge.from.y, edge.to.y, step, steps)
    is_crisp = edge.is_crisp or (step == 0 and was_crisp)
    BorderPoint { pixel: Point { x, y }, offset_x, offset_y, is_crisp, color: view.color(x, y) }
  })
}

// Edges are traced on all cores, but only so many at once, or a long border would be held twice.
const edges_per_batch = 128

fn trace_border(shape: Shape, view: View) -> List<BorderPoint> {
  claim every point in result { point.pixel.x < shape.width and point.pixel.y < shape.height }
  claim every point in result { point.color == view.color(point.pixel.x, point.pixel.y) }

  var border = List<BorderPoint>()
  for first in 0..shape.edges.size by edges_per_batch {
    count = min(shape.edges.size - first, edges_per_batch)
    by_edge = parallel.filled_by(count, i => trace_edge(shape, first + i, view))
    for points in by_edge { border.extend(points) }
  }

  border
}

// Returns the last column that isn't to the right of an edge, in a row that it reaches. It also
// says whether that pixel's center is exactly on the edge.
fn crossing(edge: Edge, y: Int) -> (Int, Bool) {
  proved require edge.from.y != edge.to.y
    and min(edge.from.y, edge.to.y) <= y * parts_per_pixel <= max(edge.from.y, edge.to.y)
  claim if y * parts_per_pixel < max(edge.from.y, edge.to.y) {
    every x: Int { (result.0 < x) == edge.passes_left_of(x, y) }
  }

  claim every x: Int { edge.has(x, y) == (result.1 and x == result.0) }
  claim result.0 * parts_per_pixel <= max(edge.from.x, edge.to.x)

  Edge { from, to, .. } = edge
  (gone, left) = ((y * parts_per_pixel - from.y).abs(), (to.y - y * parts_per_pixel).abs())
  (exact, pixel) = (i128(from.x) * left + i128(to.x) * gone, (gone + left) * parts_per_pixel)
  column = Int(exact / pixel)
  (column, i128(column) * pixel == exact)
}

// Lists, for each row, the first column to the right of each edge that crosses it. An edge has its
// top row but not its bottom one, so a corner counts once just if the outline passes through it.
fn find_crossings(shape: Shape) -> List<List<Int>> {
  claim result.size == shape.height
  claim every row in result {
    every first in row { first <= shape.width }
  }

  claim every y in 0..result.size {
    every x: Int {
      passed(result[y], x) == shape.edges_left_of(x, y, shape.edges.size)
    }
  }

  var crossings = List.filled(shape.height, List<Int>())
  for index, edge in shape.edges {
    invariant every y in 0..crossings.size {
      every x: Int { passed(crossings[y], x) == shape.edges_left_of(x, y, index) }
    }

    add_crossings(edge, shape.width, edit crossings)
  }

  crossings
}

fn add_crossings(edge: Edge, _width: Size, edit crossings: [List<Int>]) {
  proved require edge.is_within(_width, crossings.size)
  proved require every row in crossings {
    every first in row { first <= _width }
  }

  claim every row in crossings {
    every first in row { first <= _width }
  }

  claim every y in 0..crossings.size {
    every x: Int {
      passed(crossings[y], x)
        == passed((old crossings)[y], x) + if edge.passes_left_of(x, y) { 1 } else { 0 }
    }
  }

  (top, bottom) = (min(edge.from.y, edge.to.y), max(edge.from.y, edge.to.y))
  for y in top.ceil_div(parts_per_pixel)..bottom.ceil_div(parts_per_pixel) {
    crossings[y].push(crossing(edge, y).0 + 1)
  }
}

// Adds a span to the right of the others, and joins it to the last if they make one run.
fn add_span(edit spans: List<Span>, span: Span) {
  claim every x: Int {
    has_edge_column(spans, x)
      == (has_edge_column(old spans, x)
        or (span.left <= x <= span.right and span.zone is not :interior))
  }

  claim every x: Int {
    has_interior_column(spans, x)
      == (has_interior_column(old spans, x)
        or (span.left <= x <= span.right and span.zone is :interior))
  }

  if edit spans.last() is some(last) and last.zone == span.zone and last.right + 1 == span.left {
    last = Span { ..last, right: span.right }
  } else {
    spans.push(span)
  }
}

// Returns a row's spans. Its interior is between pairs of crossings, apart from the `marks`, which
// are the pixels that are on the outline. Both are in order.
fn row_spans(crossings: [Int], marks: [Span]) -> List<Span> {
  proved require every j in 0..crossings.size {
    every i in 0..j { crossings[i] <= crossings[j] }
  }

  proved require every j in 0..marks.size {
    every i in 0..j { marks[i].left <= marks[j].left }
  }

  proved require are_marks(marks)
  claim crossings.size % 2 == 0
  claim every x: Int { has_edge_column(result, x) == has_column(marks, x) }
  claim every x: Int {
    has_interior_column(result, x) == (passed(crossings, x) % 2 == 1 and not has_column(marks, x))
  }

  var spans = List<Span>(), next = 0
  for pair in 0..crossings.size.ceil_div(2) {
    invariant 0 <= next <= marks.size and 2 * pair <= crossings.size

    (start, end) = (crossings[2 * pair], crossings[2 * pair + 1])
    var left = start
    while marks.get(next) is some(mark) and mark.left < end {
      invariant 0 <= next <= marks.size and start <= left <= end
      invariant every i in 0..next { marks[i].left < left }

      invariant every x: Int {
        has_interior_column(spans, x)
          == ((passed(crossings[..2 * pair], x) % 2 == 1 or start <= x < left)
            and not has_column(marks, x))
      }

      if left < mark.left {
        add_span(edit spans, Span { left, right: mark.left - 1, zone: :interior })
      }

      add_span(edit spans, mark)
      left = max(left, mark.right + 1)
      next += 1
    }

    if left < end {
      add_span(edit spans, Span { left, right: end - 1, zone: :interior })
    }

    prove every x: Int {
      has_interior_column(spans, x)
        == (passed(crossings[..2 * pair + 2], x) % 2 == 1 and not has_column(marks, x))
    } by {
      passing_a_pair(crossings, 2 * pair, x)
    }
  }

  for at in next..marks.size { add_span(edit spans, marks[at]) }

  spans
}

// Returns the columns, from a first up to an end, of a row's pixels whose centers are on an edge.
fn columns_on(edge: Edge, y: Int) -> (Int, Int) {
  proved require min(edge.from.y, edge.to.y) <= y * parts_per_pixel <= max(edge.from.y, edge.to.y)
  claim every x: Int { edge.has(x, y) == (result.0 <= x < result.1) }

  Edge { from, to, .. } = edge
  if from.y == to.y {
    return (min(from.x, to.x).ceil_div(parts_per_pixel), max(from.x, to.x) / parts_per_pixel + 1)
  }

  (column, is_on_edge) = crossing(edge, y)
  (column, column + Int(is_on_edge))
}

// Returns the zone of a pixel on an edge, whose border points start at number `first`.
fn zone_on(edge: Edge, pixel: Point, border: [BorderPoint], first: Size) -> Zone {
  claim result is not :interior

  along = i128(edge.from.distance_to(Spot.center_of(pixel))) * edge.steps()
  index = first + Int(along / edge.from.distance_to(edge.to))
  if not border[index].is_centered() { return :after_point(index) }
  if border[index].is_crisp { :crisp_edge } else { :blended_edge }
}

// Adds the pixels of a row whose centers are on an edge. Its end is left to the next edge.
fn add_row_marks(edge: Edge, y: Int, border: [BorderPoint], first: Size, edit marks: List<Span>) {
  proved require min(edge.from.y, edge.to.y) <= y * parts_per_pixel <= max(edge.from.y, edge.to.y)
  proved require are_marks(marks)
  claim are_marks(marks)
  claim every x: Int {
    has_column(marks, x) == (has_column(old marks, x) or owns(edge, x, y))
  }

  (left, end) = columns_on(edge, y)
  for x in left..end {
    pixel = Point { x, y }
    if Spot.center_of(pixel) != edge.to {
      marks.push(Span { left: x, right: x, zone: zone_on(edge, pixel, border, first) })
    }
  }
}

fn add_marks(edge: Edge, border: [BorderPoint], first: Size, edit marks: [List<Span>]) {
  proved require every row in marks { are_marks(row) }
  claim every row in marks { are_marks(row) }
  claim every y in 0..marks.size {
    every x: Int {
      has_column(marks[y], x) == (has_column((old marks)[y], x) or owns(edge, x, y))
    }
  }

  (top, bottom) = (min(edge.from.y, edge.to.y), max(edge.from.y, edge.to.y))
  for y in top.ceil_div(parts_per_pixel)..bottom / parts_per_pixel + 1 {
    add_row_marks(edge, y, border, first, edit marks[y])
  }
}

// Lists, for each row, the pixels whose centers are on the outline.
fn find_marks(shape: Shape, border: [BorderPoint]) -> List<List<Span>> {
  claim result.size == shape.height
  claim every row in result { are_marks(row) }
  claim every y in 0..result.size {
    every x: Int { has_column(result[y], x) == shape.passes_through(x, y) }
  } by {
    some_edge_owns_each_pixel(shape, x, y)
  }

  var marks = List.filled(shape.height, List<Span>()), first = 0
  for index, edge in shape.edges {
    invariant every y in 0..marks.size {
      every x: Int {
        has_column(marks[y], x) == any done in 0..index { owns(shape.edges[done], x, y) }
      }
    }

    add_marks(edge, border, first, edit marks)
    first += edge.steps()
  }

  marks
}

// The same as `row_spans`, for crossings and marks in any order.
fn sorted_row_spans(crossings: [Int], marks: [Span]) -> List<Span> {
  proved require are_marks(marks)
  claim crossings.size % 2 == 0
  claim every x: Int { has_edge_column(result, x) == has_column(marks, x) }
  claim every x: Int {
    has_interior_column(result, x) == (passed(crossings, x) % 2 == 1 and not has_column(marks, x))
  }

  row_spans(crossings.sorted(), marks.sorted_by(mark => mark.left))
}

fn find_spans(shape: Shape, border: [BorderPoint]) -> List<List<Span>> {
  claim result.size == shape.height
  claim every row in result {
    every span in row { span.right < shape.width }
  }

  claim every y in 0..result.size {
    every x: Int {
      has_edge_column(result[y], x) == shape.passes_through(x, y)
        and has_interior_column(result[y], x) == shape.surrounds(x, y)
    }
  }

  crossings = find_crossings(shape)
  marks = find_marks(shape, border)
  spans = parallel.filled_by(crossings.size, y => sorted_row_spans(crossings[y], marks[y]))
  prove every y in 0..spans.size {
    every span in spans[y] { span.right < shape.width }
  } by {
    // Beyond the box, all of the crossings have been passed, and they come in pairs.
    prove crossings[y].size % 2 == 0
    prove has_edge_column(spans[y], span.right) or has_interior_column(spans[y], span.right)
  }

  spans
}

// The source has to have the columns that a view of the outline needs.
pub fn Cutout.new(take source: Excerpt, outline: Outline, transform: Transform) -> Cutout {
  // The cutout has just the pixels that the resized outline encloses, wherever it's put.
  claim if succeeds {
    Shape.new(outline, transform) returns shape
      and result.width == shape.width
      and result.spans.size == shape.height
      and every at: Position {
        every x: PlacedCoordinate {
          every y: PlacedCoordinate { result.covers(at, x, y) == shape.encloses_when_at(at, x, y) }
        }
      }
  }

  // Its interior is just those that aren't on the outline.
  claim if succeeds {
    Shape.new(outline, transform) returns shape and every y, row in result.spans {
      every x: Int { has_interior_column(row, x) == shape.surrounds(x, y) }
    }
  }

  // Each border point has the color of its nearest pixel.
  claim if succeeds {
    every point in result.border {
      point.color == result.view.color(point.pixel.x, point.pixel.y)
    }
  }

  claim fails
    == (outline.bounds().right >= source.width
      or outline.bounds().bottom >= source.rows.size
      or not (Shape.new(outline, transform) returns _))

  bounds = outline.bounds()
  if bounds.right >= source.width or bounds.bottom >= source.rows.size {
    fail OutsideSource { bounds }
  }

  shape = Shape.new(outline, transform)
  view = View { source, bounds, transform }
  border = trace_border(shape, view)
  spans = find_spans(shape, border)
  prove every x: Int {
    every y: Int {
      shape.encloses(x, y) == (0 <= y < spans.size and has_column(spans[y], x))
    }
  } by {
    shape.stays_within(x, y)
  }

  Cutout { width: shape.width, view, border, spans }
}

// Whether the cutout has the background's pixel at x, y when its top left is at `at`.
pub spec fn Cutout.covers(self, at: Position, x: Int, y: Int) -> Bool {
  0 <= y - at.y < @spans.size
    and any span in @spans[y - at.y] { at.x + span.left <= x <= at.x + span.right }
}
