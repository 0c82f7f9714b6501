// The part of the source picture that an outline encloses, and the points around its border.
part proofs/cutout

import parallel
import ./geometry { Coordinate, Point, Position, Rect, Segment }
import ./outline { Outline, edge_from }
import ./picture { Color, Excerpt, Length }
import ./transform { Transform }
import ./view { View }

// A point exactly on the outline. It's `offset_x, offset_y` from the center of the nearest pixel,
// where its colors are measured.
pub data BorderPoint {
  pixel: Point,
  offset_x: F64,
  offset_y: F64,
  is_crisp: Bool,
  color: Color = Color { red: 0, green: 0, blue: 0 },  // the cutout's, once the border is traced
}

// The color that a border point brings to the seam. A crisp point is made clear, so it never
// differs from the background, and asks for no correction.
pub fn BorderPoint.seam_color(self) -> Color {
  if @is_crisp { Color { ..@color, alpha: 0 } } else { @color }
}

fn BorderPoint.is_centered(self) -> Bool { @offset_x == 0.0 and @offset_y == 0.0 }

// Where a pixel's center is: strictly inside the outline, or exactly on it.
pub type Zone = interior | blended_edge | crisp_edge

// A run of pixels in one row, which includes both ends.
pub data Span { left: Coordinate, right: Coordinate, zone: Zone } where left <= right

spec fn has_interior_column(spans: [Span], x: Int) -> Bool {
  any span in spans { span.left <= x <= span.right and span.zone is :interior }
}

// Every position is from the top left of the outline's bounds. `view` has as much of the source as
// the border and the spans need.
pub type Cutout {
  pub readonly width: Length,
  pub readonly view: View,
  pub readonly border: List<BorderPoint>,  // in order around the outline
  pub readonly spans: List<List<Span>>,    // for each row, from left to right
}
  // The whole cutout is within its box.
  claim every row in @spans {
    every span in row { span.right < @width }
  }
  claim every point in @border { point.pixel.x < @width and point.pixel.y < @spans.size }

pub fn Cutout.height(self) -> Size { @spans.size }

pub type OutsideSource { bounds: Rect }

pub OutsideSource is Shown {
  fn text(self) -> LogLine {
    "the outline reaches column {@bounds.right} and row {@bounds.bottom}, outside the source picture"
  }
}

// Returns the whole number that's nearest to `numerator / steps`, and the fraction that's left.
fn nearest(numerator: Int, steps: Int) -> (Coordinate, F64) {
  require numerator >= 0, 1 <= steps < 1 << 31
  claim (result.1 == 0.0) == (result.0 * steps == numerator)
  claim 2 * (numerator - result.0 * steps).abs() <= steps

  whole = (numerator + steps / 2) / steps
  rest = numerator - whole * steps
  prove rest.abs() <= 1 << 31
  prove if rest >= 1 { F64(rest) >= 1.0 and F64(rest) / F64(steps) >= 1.0e-10 }
  prove if rest <= -1 { F64(rest) <= -1.0 and F64(rest) / F64(steps) <= -1.0e-10 }
  (whole, F64(rest) / F64(steps))
}

// Returns the border point that's `step / steps` of the way along an edge.
fn point_along(edge: Segment, step: Int, steps: Int, bounds: Rect, is_crisp: Bool) -> BorderPoint {
  proved require steps == steps_along(edge) and 0 <= step < steps and bounds.has_segment(edge)
  claim result.pixel.x <= bounds.right - bounds.left
    and result.pixel.y <= bounds.bottom - bounds.top
  claim every x: Coordinate {
    every y: Coordinate {
      is_at_step(edge, step, x, y)
        == (result.is_centered()
          and result.pixel.x == x - bounds.left
          and result.pixel.y == y - bounds.top)
    }
  }

  Segment { from, to } = edge
  (x, offset_x) = nearest((from.x - bounds.left) * steps + (to.x - from.x) * step, steps)
  (y, offset_y) = nearest((from.y - bounds.top) * steps + (to.y - from.y) * step, steps)
  BorderPoint { pixel: Point { x, y }, offset_x, offset_y, is_crisp }
}

// Divides an edge evenly, with a point in each column or row along its longer direction. Its end is
// left to the next edge. A crisp edge includes the corners at both of its ends.
fn trace_edge(edge: Segment, bounds: Rect, is_crisp: Bool, was_crisp: Bool) -> List<BorderPoint> {
  proved require bounds.has_segment(edge)
  claim every point in result {
    point.pixel.x <= bounds.right - bounds.left
      and point.pixel.y <= bounds.bottom - bounds.top
      and if point.is_centered() {
        edge.has(bounds.left + point.pixel.x, bounds.top + point.pixel.y)
      }
  }

  claim every x: Coordinate {
    every y: Coordinate {
      if edge.has(x, y) and Point { x, y } != edge.to {
        is_traced(result, x - bounds.left, y - bounds.top)
      }
    }
  }

  steps = max((edge.to.x - edge.from.x).abs(), (edge.to.y - edge.from.y).abs())
  points = List.filled_by(
    steps,
    step => point_along(edge, step, steps, bounds, is_crisp or (step == 0 and was_crisp)),
  )
  prove every step, point in points {
    if point.is_centered() {
      edge.has(bounds.left + point.pixel.x, bounds.top + point.pixel.y)
    }
  } by {
    a_step_is_on_the_edge(edge, step, bounds.left + point.pixel.x, bounds.top + point.pixel.y)
  }

  prove every x: Coordinate {
    every y: Coordinate {
      if edge.has(x, y) and Point { x, y } != edge.to {
        is_traced(points, x - bounds.left, y - bounds.top)
      }
    }
  } by {
    a_pixel_on_the_edge_is_a_step(edge, x, y)
    prove points[step_of(edge, x, y)].is_centered()
  }

  points
}

fn trace_border(outline: Outline, bounds: Rect) -> List<BorderPoint> {
  proved require outline.is_within(bounds)
  claim every point in result {
    point.pixel.x <= bounds.right - bounds.left and point.pixel.y <= bounds.bottom - bounds.top
  }

  claim every x: Int {
    every y: Int {
      is_traced(result, x, y) == outline.passes_through(bounds.left + x, bounds.top + y)
    }
  }

  var border = List<BorderPoint>()
  var was_crisp = outline.corners[outline.corners.size - 1].is_crisp
  for index, corner in outline.corners {
    invariant every point in border {
      point.pixel.x <= bounds.right - bounds.left
        and point.pixel.y <= bounds.bottom - bounds.top
        and if point.is_centered() {
          outline.passes_through(bounds.left + point.pixel.x, bounds.top + point.pixel.y)
        }
    }

    invariant every done in 0..index {
      every x: Coordinate {
        every y: Coordinate {
          if edge_from(outline.corners, done).has(x, y)
              and Point { x, y } != edge_from(outline.corners, done).to {
            is_traced(border, x - bounds.left, y - bounds.top)
          }
        }
      }
    }

    border.append(trace_edge(outline.edge(index), bounds, corner.is_crisp, was_crisp))
    was_crisp = corner.is_crisp
  }

  prove every index in 0..outline.corners.size {
    end = edge_from(outline.corners, index).to
    is_traced(border, end.x - bounds.left, end.y - bounds.top)
  } by {
    outline.goes_on(index)
  }

  border
}

// Returns the first column to the right of an edge, in a row that it crosses.
fn crossing(edge: Segment, y: Int, bounds: Rect) -> Int {
  proved require min(edge.from.y, edge.to.y) <= y < max(edge.from.y, edge.to.y)
    and bounds.has_segment(edge)
  claim every x: Int { (result <= x) == edge.passes_left_of(bounds.left + x, y) }
  claim result <= bounds.right - bounds.left + 1

  Segment { from, to } = edge
  from.x + ((to.x - from.x) * (y - from.y)).floor_div(to.y - from.y) + 1 - bounds.left
}

// Lists, for each row, the first column to the right of each edge that crosses it. An edge has its
// top row but not its bottom one, so a corner counts once just if the outline passes through it.
fn find_crossings(outline: Outline, bounds: Rect) -> List<List<Int>> {
  proved require outline.is_within(bounds)
  claim result.size == bounds.bottom - bounds.top + 1
  claim every row in result {
    every first in row { first <= bounds.right - bounds.left + 1 }
  }

  claim every row in 0..result.size {
    every x: Int {
      passed(result[row], x)
        == outline.edges_left_of(bounds.left + x, bounds.top + row, outline.corners.size)
    }
  }

  var crossings = List.filled(bounds.bottom - bounds.top + 1, List<Int>())
  for index in 0..outline.corners.size {
    invariant every row in 0..crossings.size {
      every x: Int {
        passed(crossings[row], x) == outline.edges_left_of(bounds.left + x, bounds.top + row, index)
      }
    }

    add_crossings(outline.edge(index), bounds, edit crossings)
  }

  crossings
}

fn add_crossings(edge: Segment, bounds: Rect, edit crossings: [List<Int>]) {
  proved require bounds.has_segment(edge)
  proved require every row in crossings {
    every first in row { first <= bounds.right - bounds.left + 1 }
  }

  claim every row in crossings {
    every first in row { first <= bounds.right - bounds.left + 1 }
  }

  claim every row in 0..crossings.size {
    every x: Int {
      passed(crossings[row], x)
        == passed((old crossings)[row], x)
          + if edge.passes_left_of(bounds.left + x, bounds.top + row) { 1 } else { 0 }
    }
  }

  for y in min(edge.from.y, edge.to.y)..max(edge.from.y, edge.to.y) {
    crossings[y - bounds.top].push(crossing(edge, y, bounds))
  }
}

// Adds a span to the right of the others, and joins it to the last if they make one run.
fn add_span(edit spans: List<Span>, span: Span) {
  claim every x: Int {
    has_edge_column(spans, x)
      == (has_edge_column(old spans, x)
        or (span.left <= x <= span.right and span.zone is not :interior))
  }

  claim every x: Int {
    has_interior_column(spans, x)
      == (has_interior_column(old spans, x)
        or (span.left <= x <= span.right and span.zone is :interior))
  }

  if edit spans.last() is some(last) and last.zone == span.zone and last.right + 1 == span.left {
    last = Span { ..last, right: span.right }
  } else {
    spans.push(span)
  }
}

// Returns a row's spans. Its interior is between pairs of crossings, apart from the `marks`, which
// are the pixels that are on the outline. Both are in order.
fn row_spans(crossings: [Int], marks: [Span]) -> List<Span> {
  proved require every j in 0..crossings.size {
    every i in 0..j { crossings[i] <= crossings[j] }
  }

  proved require every j in 0..marks.size {
    every i in 0..j { marks[i].left <= marks[j].left }
  }

  proved require every mark in marks { mark.left == mark.right and mark.zone is not :interior }
  claim crossings.size % 2 == 0
  claim every x: Int { has_edge_column(result, x) == has_column(marks, x) }
  claim every x: Int {
    has_interior_column(result, x) == (passed(crossings, x) % 2 == 1 and not has_column(marks, x))
  }

  var spans = List<Span>(), next = 0
  for pair in 0..crossings.size.ceil_div(2) {
    invariant 0 <= next <= marks.size and 2 * pair <= crossings.size
    invariant every i in 0..next { pair > 0 and marks[i].left < crossings[2 * pair - 1] }
    invariant every x: Int {
      has_edge_column(spans, x) == any i in 0..next { marks[i].left == x }
    }

    (start, end) = (crossings[2 * pair], crossings[2 * pair + 1])
    var left = start
    while marks.get(next) is some(mark) and mark.left < end {
      invariant 0 <= next <= marks.size and start <= left <= end
      invariant every i in 0..next { marks[i].left < left }

      invariant every x: Int {
        has_interior_column(spans, x)
          == ((passed(crossings[..2 * pair], x) % 2 == 1 or start <= x < left)
            and not has_column(marks, x))
      }

      if left < mark.left {
        add_span(edit spans, Span { left, right: mark.left - 1, zone: :interior })
      }

      add_span(edit spans, mark)
      left = max(left, mark.right + 1)
      next += 1
    }

    if left < end {
      add_span(edit spans, Span { left, right: end - 1, zone: :interior })
    }

    prove every x: Int {
      has_interior_column(spans, x)
        == (passed(crossings[..2 * pair + 2], x) % 2 == 1 and not has_column(marks, x))
    } by {
      passing_a_pair(crossings, 2 * pair, x)
    }
  }

  for at in next..marks.size {
    invariant every x: Int {
      has_edge_column(spans, x) == any i in 0..at { marks[i].left == x }
    }

    add_span(edit spans, marks[at])
  }

  spans
}

// Lists, for each row, the pixels whose centers are on the outline. They're all border points.
fn find_marks(border: [BorderPoint], height: Size) -> List<List<Span>> {
  claim result.size == height
  claim every row in result {
    every mark in row { mark.left == mark.right and mark.zone is not :interior }
  }

  claim every y in 0..height {
    every x: Int { has_column(result[y], x) == is_traced(border, x, y) }
  }

  var marks = List.filled(height, List<Span>())
  for point in border {
    if point.is_centered() {
      zone: Zone = if point.is_crisp { :crisp_edge } else { :blended_edge }
      marks[point.pixel.y].push(Span { left: point.pixel.x, right: point.pixel.x, zone })
    }
  }

  marks
}

// The same as `row_spans`, for crossings and marks in any order.
fn sorted_row_spans(crossings: [Int], marks: [Span]) -> List<Span> {
  proved require every mark in marks { mark.left == mark.right and mark.zone is not :interior }
  claim crossings.size % 2 == 0
  claim every x: Int { has_edge_column(result, x) == has_column(marks, x) }
  claim every x: Int {
    has_interior_column(result, x) == (passed(crossings, x) % 2 == 1 and not has_column(marks, x))
  }

  row_spans(crossings.sorted(), marks.sorted_by(mark => mark.left))
}

fn find_spans(outline: Outline, bounds: Rect, border: [BorderPoint]) -> List<List<Span>> {
  proved require outline.is_within(bounds)
  proved require every x: Int {
    every y: Int {
      is_traced(border, x, y) == outline.passes_through(bounds.left + x, bounds.top + y)
    }
  }

  claim result.size == bounds.bottom - bounds.top + 1
  claim every row in result {
    every span in row { span.right <= bounds.right - bounds.left }
  }

  claim every y in 0..result.size {
    every x: Int {
      has_edge_column(result[y], x) == outline.passes_through(bounds.left + x, bounds.top + y)
        and has_interior_column(result[y], x) == outline.surrounds(bounds.left + x, bounds.top + y)
    }
  }

  crossings = find_crossings(outline, bounds)
  marks = find_marks(border, crossings.size)
  spans = parallel.filled_by(crossings.size, y => sorted_row_spans(crossings[y], marks[y]))
  prove every y in 0..spans.size {
    every span in spans[y] { span.right <= bounds.right - bounds.left }
  } by {
    // Beyond the box, all of the crossings have been passed, and they come in pairs.
    prove crossings[y].size % 2 == 0
    prove has_edge_column(spans[y], span.right) or has_interior_column(spans[y], span.right)
  }

  spans
}

// The source has to have the outline's `columns`.
pub fn Cutout.new(take source: Excerpt, outline: Outline) -> Cutout {
  // The cutout has just the pixels that the outline encloses, wherever it's put.
  claim if succeeds {
    every at: Position {
      every x: Int {
        every y: Int {
          result.covers(at, x, y) == outline.encloses_when_at(at, x, y)
        }
      }
    }
  }

  // Its interior is just those that aren't on the outline.
  claim if succeeds {
    every y, row in result.spans {
      every x: Int {
        has_interior_column(row, x)
          == outline.surrounds(outline.bounds().left + x, outline.bounds().top + y)
      }
    }
  }

  claim fails
    == (outline.bounds().right >= source.width or outline.bounds().bottom >= source.rows.size)

  bounds = outline.bounds()
  if bounds.right >= source.width or bounds.bottom >= source.rows.size {
    fail OutsideSource { bounds }
  }

  view = View { source, bounds, transform: Transform {} }
  var border = trace_border(outline, bounds)
  spans = find_spans(outline, bounds, border)
  border.parallel_each((_, edit point) => {
    point.color = view.color(point.pixel.x, point.pixel.y)
  })

  prove every x: Int {
    every y: Int {
      outline.encloses(bounds.left + x, bounds.top + y)
        == (0 <= y < spans.size and has_column(spans[y], x))
    }
  } by {
    outline.stays_within(bounds, bounds.left + x, bounds.top + y)
  }

  Cutout { width: bounds.right - bounds.left + 1, view, border, spans }
}

// Whether the cutout has the background's pixel at x, y when its top left is at `at`.
pub spec fn Cutout.covers(self, at: Position, x: Int, y: Int) -> Bool {
  0 <= y - at.y < @spans.size
    and any span in @spans[y - at.y] { at.x + span.left <= x <= at.x + span.right }
}

// Whether the cutout, with its top left at `at`, has none of the area's pixels. This goes by its
// real shape, so an area may sit in a notch.
pub spec fn Cutout.avoids(self, at: Position, area: Rect) -> Bool {
  every x in area.left..=area.right {
    every y in area.top..=area.bottom { not @covers(at, x, y) }
  }
}

// Whether a span, in a cutout whose left edge is at `x`, has any of the area's columns.
spec fn Span.reaches(self, x: Int, area: Rect) -> Bool {
  x + @left <= area.right and area.left <= x + @right
}

// Whether row `y` of the cutout, with its left edge at `x`, has any of the area's columns.
spec fn Cutout.row_reaches(self, y: Int, x: Int, area: Rect) -> Bool {
  any span in @spans[y] { span.reaches(x, area) }
}

fn mark_span(span: Span, first_x: Int, area: Rect, edit marks: [Bool]) {
  claim every i in 0..marks.size {
    marks[i] == ((old marks)[i] or span.reaches(first_x + i, area))
  }

  start = max(area.left - span.right - first_x, 0)
  end = min(area.right - span.left - first_x + 1, marks.size)
  if start < end { marks[start..end].fill(true) }
}

fn Cutout.mark_row(self, y: Size, first_x: Int, area: Rect, edit marks: [Bool]) {
  require y < @spans.size
  claim every i in 0..marks.size {
    marks[i] == ((old marks)[i] or @row_reaches(y, first_x + i, area))
  }

  for span in @spans[y] { mark_span(span, first_x, area, edit marks) }
}

spec fn Cutout.rows_reach(self, top: Int, end: Int, x: Int, area: Rect) -> Bool {
  any y in top..end { 0 <= y < @spans.size and @row_reaches(y, x, area) }
}

proof fn reaching_is_covering(cutout: Cutout, at: Position, area: Rect) {
  claim cutout.avoids(at, area) == not cutout.rows_reach(
    max(area.top - at.y, 0),
    min(area.bottom - at.y + 1, cutout.spans.size),
    at.x,
    area,
  )

  prove every y in 0..cutout.spans.size {
    every span in cutout.spans[y] {
      if span.reaches(at.x, area) {
        cutout.covers(at, max(at.x + span.left, area.left), at.y + y)
      }
    }
  }
}

// Marks the placements, from `first` rightward, at which the cutout has any of the area's pixels.
pub fn Cutout.mark_overlaps(self, first: Position, area: Rect, edit marks: [Bool]) {
  require first.x + marks.size <= 1 << 31
  claim every i in 0..marks.size {
    marks[i] == ((old marks)[i] or not @avoids(Position { x: first.x + i, y: first.y }, area))
  } by {
    reaching_is_covering(self, Position { x: first.x + i, y: first.y }, area)
  }

  top = max(area.top - first.y, 0)
  for y in top..min(area.bottom - first.y + 1, @spans.size) {
    if not marks.has(false) { break }
    @mark_row(y, first.x, area, edit marks)
  }
}
