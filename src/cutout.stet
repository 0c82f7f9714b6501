// The part of the source picture that an outline encloses, and the points around its border.
import parallel
import ./geometry { Coordinate, Point, Rect, Segment }
import ./outline { Outline }
import ./picture { Color, Excerpt, Length, Piece }

// A point exactly on the outline. It's `offset_x, offset_y` from the center of the nearest pixel,
// where its colors are measured.
pub data BorderPoint { pixel: Point, offset_x: F64, offset_y: F64, is_crisp: Bool }

// Where a pixel's center is: strictly inside the outline, or exactly on it.
pub type Zone = interior | blended_edge | crisp_edge

// A run of pixels in one row, which includes both ends.
pub data Span { left: Coordinate, right: Coordinate, zone: Zone } where left <= right

// Every position is from the top left of the outline's bounds. `rows` has as much of the source as
// the border and the spans need.
pub type Cutout {
  pub readonly width: Length,
  pub readonly rows: List<Piece>,
  pub readonly border: List<BorderPoint>,  // in order around the outline
  pub readonly spans: List<List<Span>>,    // for each row, from left to right
}

pub fn Cutout.height(self) -> Size { @spans.size }

// Whether the source's color at this pixel was kept. Asking for any other panics.
pub spec fn Cutout.has_color(self, pixel: Point) -> Bool {
  if pixel.y >= @rows.size { return false }
  (x, row) = (pixel.x - @rows[pixel.y].left, @rows[pixel.y].pixels)
  0 <= x < row.levels.size / 3 and (row.is_opaque() or x < row.alphas.size)
}

pub fn Cutout.color(self, x: Int, y: Int) -> Color { @rows[y].pixels.color(x - @rows[y].left) }

pub type OutsideSource { bounds: Rect }

pub OutsideSource is Shown {
  fn text(self) -> LogLine {
    "the outline reaches column {@bounds.right} and row {@bounds.bottom}, outside the source picture"
  }
}

// Returns the whole number that's nearest to `numerator / steps`, and the fraction that's left.
fn nearest(numerator: Int, steps: Int) -> (Coordinate, F64) {
  whole = (numerator + steps / 2) / steps
  (whole, F64(numerator - whole * steps) / F64(steps))
}

// Divides each edge evenly, with a point in each column or row along its longer direction.
fn trace_border(outline: Outline, bounds: Rect) -> List<BorderPoint> {
  var border = List<BorderPoint>()
  var was_crisp = outline.corners[outline.corners.size - 1].is_crisp
  for index, corner in outline.corners {
    Segment { from, to } = outline.edge(index)
    steps = max((to.x - from.x).abs(), (to.y - from.y).abs())
    for step in 0..steps {
      (x, offset_x) = nearest((from.x - bounds.left) * steps + (to.x - from.x) * step, steps)
      (y, offset_y) = nearest((from.y - bounds.top) * steps + (to.y - from.y) * step, steps)

      // A crisp edge includes the corners at both of its ends.
      is_crisp = corner.is_crisp or (step == 0 and was_crisp)
      border.push(BorderPoint { pixel: Point { x, y }, offset_x, offset_y, is_crisp })
    }

    was_crisp = corner.is_crisp
  }

  border
}

// Lists, for each row, the first column to the right of each edge that crosses it. An edge has its
// top row but not its bottom one, so a corner counts once just if the outline passes through it.
fn find_crossings(outline: Outline, bounds: Rect) -> List<List<Int>> {
  var crossings = List.filled(bounds.bottom - bounds.top + 1, List<Int>())
  for index in 0..outline.corners.size {
    Segment { from, to } = outline.edge(index)
    for y in min(from.y, to.y)..max(from.y, to.y) {
      x = from.x + ((to.x - from.x) * (y - from.y)).floor_div(to.y - from.y)
      crossings[y - bounds.top].push(x + 1 - bounds.left)
    }
  }

  crossings
}

// Adds a span to the right of the others, and joins it to the last if they make one run.
fn add_span(edit spans: List<Span>, span: Span) {
  if edit spans.last() is some(last) and last.zone == span.zone and last.right + 1 == span.left {
    last = Span { ..last, right: span.right }
  } else {
    spans.push(span)
  }
}

// Returns a row's spans. Its interior is between pairs of crossings, apart from the `marks`, which
// are the pixels that are on the outline. Both are in order.
fn row_spans(crossings: [Int], marks: [Span]) -> List<Span> {
  var spans = List<Span>(), next = 0
  for pair in crossings.chunks(2) {
    var left = pair[0]
    while marks.get(next) is some(mark) and mark.left < pair[1] {
      if left < mark.left {
        spans.push(Span { left, right: mark.left - 1, zone: :interior })
      }

      add_span(edit spans, mark)
      left = max(left, mark.right + 1)
      next += 1
    }

    if left < pair[1] {
      spans.push(Span { left, right: pair[1] - 1, zone: :interior })
    }
  }

  for mark in marks[next..] { add_span(edit spans, mark) }
  spans
}

fn find_spans(outline: Outline, bounds: Rect, border: [BorderPoint]) -> List<List<Span>> {
  crossings = find_crossings(outline, bounds)

  // Every pixel whose center is on the outline is a border point.
  var marks = List.filled(crossings.size, List<Span>())
  for point in border {
    if point.offset_x == 0.0 and point.offset_y == 0.0 {
      zone: Zone = if point.is_crisp { :crisp_edge } else { :blended_edge }
      marks[point.pixel.y].push(Span { left: point.pixel.x, right: point.pixel.x, zone })
    }
  }

  parallel.filled_by(crossings.size, y => {
    row_spans(crossings[y].sorted(), marks[y].sorted_by(mark => mark.left))
  })
}

// The source has to have the outline's `columns`.
pub fn Cutout.new(take source: Excerpt, outline: Outline) -> Cutout {
  bounds = outline.bounds()
  if bounds.right >= source.width or bounds.bottom >= source.rows.size {
    fail OutsideSource { bounds }
  }

  var rows = take source.rows
  rows.truncate(bounds.bottom + 1)
  rows.remove_range(0, bounds.top)
  for edit row in rows { row.left -= bounds.left }
  border = trace_border(outline, bounds)
  spans = find_spans(outline, bounds, border)
  Cutout { width: bounds.right - bounds.left + 1, rows, border, spans }
}

// The color that a border point brings to the seam. A crisp point is made clear, so it never
// differs from the background, and asks for no correction.
pub fn Cutout.seam_color(self, point: BorderPoint) -> Color {
  color = @color(point.pixel.x, point.pixel.y)
  if point.is_crisp { Color { ..color, alpha: 0 } } else { color }
}

// Whether the cutout has the background's pixel at x, y when its top left is at `at`.
pub spec fn Cutout.covers(self, at: Point, x: Int, y: Int) -> Bool {
  0 <= y - at.y < @spans.size
    and any span in @spans[y - at.y] { at.x + span.left <= x <= at.x + span.right }
}

// Whether the cutout, with its top left at `at`, has none of the area's pixels. This goes by its
// real shape, so an area may sit in a notch.
pub spec fn Cutout.avoids(self, at: Point, area: Rect) -> Bool {
  every x in area.left..=area.right {
    every y in area.top..=area.bottom { not @covers(at, x, y) }
  }
}

// Whether a span, in a cutout whose left edge is at `x`, has any of the area's columns.
spec fn Span.reaches(self, x: Int, area: Rect) -> Bool {
  x + @left <= area.right and area.left <= x + @right
}

// Whether row `y` of the cutout, with its left edge at `x`, has any of the area's columns.
spec fn Cutout.row_reaches(self, y: Int, x: Int, area: Rect) -> Bool {
  any span in @spans[y] { span.reaches(x, area) }
}

fn mark_span(span: Span, first_x: Int, area: Rect, edit marks: [Bool]) {
  claim every i in 0..marks.size {
    marks[i] == ((old marks)[i] or span.reaches(first_x + i, area))
  }

  start = max(area.left - span.right - first_x, 0)
  end = min(area.right - span.left - first_x + 1, marks.size)
  if start < end { marks[start..end].fill(true) }
}

fn Cutout.mark_row(self, y: Size, first_x: Int, area: Rect, edit marks: [Bool]) {
  require y < @spans.size
  claim every i in 0..marks.size {
    marks[i] == ((old marks)[i] or @row_reaches(y, first_x + i, area))
  }

  for span in @spans[y] { mark_span(span, first_x, area, edit marks) }
}

spec fn Cutout.rows_reach(self, top: Int, end: Int, x: Int, area: Rect) -> Bool {
  any y in top..end { 0 <= y < @spans.size and @row_reaches(y, x, area) }
}

proof fn reaching_is_covering(cutout: Cutout, at: Point, area: Rect) {
  claim cutout.avoids(at, area) == not cutout.rows_reach(
    max(area.top - at.y, 0),
    min(area.bottom - at.y + 1, cutout.spans.size),
    at.x,
    area,
  )

  prove every y in 0..cutout.spans.size {
    every span in cutout.spans[y] {
      if span.reaches(at.x, area) {
        cutout.covers(at, max(at.x + span.left, area.left), at.y + y)
      }
    }
  }
}

// Marks the placements, from `first` rightward, at which the cutout has any of the area's pixels.
pub fn Cutout.mark_overlaps(self, first: Point, area: Rect, edit marks: [Bool]) {
  require first.x + marks.size <= 1 << 31
  claim every i in 0..marks.size {
    marks[i] == ((old marks)[i] or not @avoids(Point { x: first.x + i, y: first.y }, area))
  } by {
    reaching_is_covering(self, Point { x: first.x + i, y: first.y }, area)
  }

  top = max(area.top - first.y, 0)
  for y in top..min(area.bottom - first.y + 1, @spans.size) {
    @mark_row(y, first.x, area, edit marks)
  }
}
