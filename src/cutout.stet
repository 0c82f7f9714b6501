// The part of the source picture that an outline encloses, and the points around its border.
import ./geometry { Coordinate, Point, Rect, Segment }
import ./outline { Outline }
import ./picture { Color, Picture }

// A point exactly on the outline. It's `offset_x, offset_y` from the center of the nearest pixel,
// where its colors are measured.
pub data BorderPoint { pixel: Point, offset_x: F64, offset_y: F64, is_crisp: Bool }

// Where a pixel's center is: strictly inside the outline, or exactly on it.
pub type Zone = interior | blended_edge | crisp_edge

// A run of pixels in one row, which includes both ends.
pub data Span { y: Coordinate, left: Coordinate, right: Coordinate, zone: Zone } where left <= right

// `picture` is the source cropped to the outline's bounds, and every position is within it.
pub type Cutout {
  pub readonly picture: Picture,
  pub readonly border: List<BorderPoint>,  // in order around the outline
  pub readonly spans: List<Span>,
} where every span in spans { span.right < picture.width and span.y < picture.rows.size }

pub type OutsideSource { bounds: Rect }

pub OutsideSource is Shown {
  fn text(self) -> LogLine {
    "the outline reaches column {@bounds.right} and row {@bounds.bottom}, outside the source picture"
  }
}

// Returns the whole number that's nearest to `numerator / steps`, and the fraction that's left.
fn nearest(numerator: Int, steps: Int) -> (Coordinate, F64) {
  whole = (numerator + steps / 2) / steps
  (whole, F64(numerator - whole * steps) / F64(steps))
}

// Divides each edge evenly, with a point in each column or row along its longer direction.
fn trace_border(outline: Outline, bounds: Rect) -> List<BorderPoint> {
  var border = List<BorderPoint>()
  var was_crisp = outline.corners[outline.corners.size - 1].is_crisp
  for index, corner in outline.corners {
    Segment { from, to } = outline.edge(index)
    steps = max((to.x - from.x).abs(), (to.y - from.y).abs())
    for step in 0..steps {
      (x, offset_x) = nearest((from.x - bounds.left) * steps + (to.x - from.x) * step, steps)
      (y, offset_y) = nearest((from.y - bounds.top) * steps + (to.y - from.y) * step, steps)

      // A crisp edge includes the corners at both of its ends.
      is_crisp = corner.is_crisp or (step == 0 and was_crisp)
      border.push(BorderPoint { pixel: Point { x, y }, offset_x, offset_y, is_crisp })
    }

    was_crisp = corner.is_crisp
  }

  border
}

// Lists, for each row, the first column to the right of each edge that crosses it. An edge has its
// top row but not its bottom one, so a corner counts once just if the outline passes through it.
fn find_crossings(outline: Outline, bounds: Rect) -> List<List<Int>> {
  var crossings = List.filled(bounds.bottom - bounds.top + 1, List<Int>())
  for index in 0..outline.corners.size {
    Segment { from, to } = outline.edge(index)
    for y in min(from.y, to.y)..max(from.y, to.y) {
      x = from.x + ((to.x - from.x) * (y - from.y)).floor_div(to.y - from.y)
      crossings[y - bounds.top].push(x + 1 - bounds.left)
    }
  }

  for edit row in crossings { row.sort() }
  crossings
}

// Returns each pixel's zone, or none for a pixel that's outside the outline.
fn find_zones(outline: Outline, bounds: Rect, border: [BorderPoint]) -> List<List<Zone?>> {
  var zones = find_crossings(outline, bounds).map(crossings => {
    var row = List<Zone?>.filled(bounds.right - bounds.left + 1, none)
    for pair in crossings.chunks(2) { row[pair[0]..pair[1]].fill(:interior) }
    row
  })

  // Every pixel whose center is on the outline is a border point.
  for point in border {
    if point.offset_x == 0.0 and point.offset_y == 0.0 {
      zones[point.pixel.y][point.pixel.x] = if point.is_crisp { :crisp_edge } else { :blended_edge }
    }
  }

  zones
}

fn find_spans(zones: [List<Zone?>]) -> List<Span> {
  var spans = List<Span>()
  for y, row in zones {
    var left = 0
    for x, zone in row {
      if x + 1 < row.size and row[x + 1] == zone { continue }
      if zone is some(found) { spans.push(Span { y, left, right: x, zone: found }) }
      left = x + 1
    }
  }

  spans
}

pub fn Cutout.new(source: Picture, outline: Outline) -> Cutout {
  bounds = outline.bounds()
  if bounds.right >= source.width or bounds.bottom >= source.height() {
    fail OutsideSource { bounds }
  }

  rows = source.rows[bounds.top..=bounds.bottom].map(row => row.part(bounds.left, bounds.right + 1))
  border = trace_border(outline, bounds)
  spans = find_spans(find_zones(outline, bounds, border))

  // allow(slow-guard): the spans are checked once in a run.
  Cutout { picture: Picture { width: bounds.right - bounds.left + 1, rows }, border, spans }
}

// The color that a border point brings to the seam. A crisp point is made clear, so it never
// differs from the background, and asks for no correction.
pub fn Cutout.seam_color(self, point: BorderPoint) -> Color {
  color = @picture.color(point.pixel.x, point.pixel.y)
  if point.is_crisp { Color { ..color, alpha: 0 } } else { color }
}

// Whether the cutout has the background's pixel at x, y when its top left is at `at`.
pub spec fn Cutout.covers(self, at: Point, x: Int, y: Int) -> Bool {
  any span in @spans {
    y == at.y + span.y and at.x + span.left <= x <= at.x + span.right
  }
}

// Whether the cutout, with its top left at `at`, has none of the area's pixels. This goes by its
// real shape, so an area may sit in a notch.
pub fn Cutout.avoids(self, at: Point, area: Rect) -> Bool {
  claim result == every x in area.left..=area.right {
    every y in area.top..=area.bottom { not @covers(at, x, y) }
  }

  (left, right) = (area.left - at.x, area.right - at.x)
  (top, bottom) = (area.top - at.y, area.bottom - at.y)
  if right < 0 or bottom < 0 or left >= @picture.width or top >= @picture.height() { return true }
  for span in @spans {
    if top <= span.y <= bottom and span.left <= right and left <= span.right {
      prove @covers(at, at.x + max(span.left, left), at.y + span.y)
      return false
    }
  }

  true
}
