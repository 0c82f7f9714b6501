// Points, rectangles and line segments on the pixel grid, in exact integer arithmetic.
part proofs/geometry

// A column or a row, counted from the top left. PNG allows up to 2^31 - 1 of each.
pub type Coordinate = Int where 0 <= it < 1 << 31

pub fn parse_coordinate(word: Str) -> Coordinate? { Coordinate.of(try word.parse_digits(10)) }

// The center of a pixel.
pub data Point { x: Coordinate, y: Coordinate }

// A column or a row that may be left of the picture, or above it.
pub type SignedCoordinate = Int where -(1 << 31) < it < 1 << 31

// For claims: any column or row that a cutout can reach, wherever it's put.
pub type PlacedCoordinate = Int where -(1 << 32) < it < 1 << 32

fn parse_signed(word: Str) -> SignedCoordinate? {
  digits = word.strip_prefix("-") else return try parse_coordinate(word)
  SignedCoordinate(-(try parse_coordinate(digits)))
}

// Where the top left of a cutout's box goes, in the background's pixels.
pub data Position { x: SignedCoordinate, y: SignedCoordinate }

pub Position is Shown {
  fn text(self) -> Text { "{@x},{@y}" }
}

pub Position is FromText {
  misfit = "must be X,Y in whole pixels"

  fn read(text: Str) -> Position? {
    [x, y] = text.split(',').list() else return none
    Position { x: try parse_signed(x), y: try parse_signed(y) }
  }
}

// A rectangle of pixels, which includes all four of its limits.
pub data Rect { left: Coordinate, top: Coordinate, right: Coordinate, bottom: Coordinate }
  where left <= right, top <= bottom

pub inline fn Rect.width(self) -> Size { @right - @left + 1 }

pub inline fn Rect.height(self) -> Size { @bottom - @top + 1 }

pub Rect is Shown {
  fn text(self) -> Text { "{@left},{@top},{@width()},{@height()}" }
}

pub Rect is FromText {
  misfit = "must be X,Y,WIDTH,HEIGHT in whole pixels, and not empty"

  fn read(text: Str) -> Rect? {
    [x, y, width, height] = text.split(',').list() else return none
    (left, top) = (try parse_coordinate(x), try parse_coordinate(y))
    right = try Coordinate.of(left + (try parse_coordinate(width)) - 1)
    bottom = try Coordinate.of(top + (try parse_coordinate(height)) - 1)
    if right < left or bottom < top { return none }
    Rect { left, top, right, bottom }
  }
}

pub inline fn Rect.square(left: Coordinate, top: Coordinate, size: Size) -> Rect {
  Rect { left, top, right: left + size - 1, bottom: top + size - 1 }
}

// Returns the smallest rectangle that has both points.
pub fn Rect.between(a: Point, b: Point) -> Rect {
  Rect { left: min(a.x, b.x), top: min(a.y, b.y), right: max(a.x, b.x), bottom: max(a.y, b.y) }
}

// Returns the smallest rectangle that has this one and the point.
pub fn Rect.including(self, point: Point) -> Rect {
  Rect {
    left: min(@left, point.x),
    top: min(@top, point.y),
    right: max(@right, point.x),
    bottom: max(@bottom, point.y),
  }
}

// Returns the smallest rectangle that has all the points.
pub fn Rect.around(points: [Point]) -> Rect {
  require points.size > 0
  claim every point in points { result.has(point) }
  claim (any point in points { point.x == result.left })
    and any point in points { point.x == result.right }
  claim (any point in points { point.y == result.top })
    and any point in points { point.y == result.bottom }

  var bounds = Rect.between(points[0], points[0])
  for point in points { bounds = bounds.including(point) }
  bounds
}

pub fn Rect.overlaps(self, other: Rect) -> Bool {
  @left <= other.right and other.left <= @right and @top <= other.bottom and other.top <= @bottom
}

pub fn Rect.intersection(self, other: Rect) -> Rect? {
  if not @overlaps(other) { return none }
  Rect {
    left: max(@left, other.left),
    top: max(@top, other.top),
    right: min(@right, other.right),
    bottom: min(@bottom, other.bottom),
  }
}

pub data Segment { from: Point, to: Point }

pub Segment is Shown {
  fn text(self) -> LogLine { "from {@from.x},{@from.y} to {@to.x},{@to.y}" }
}

pub spec fn Rect.has(self, point: Point) -> Bool {
  @left <= point.x <= @right and @top <= point.y <= @bottom
}

pub spec fn Rect.has_segment(self, segment: Segment) -> Bool {
  @has(segment.from) and @has(segment.to)
}

// Returns 1 or -1 for the two sides of the segment's line, and 0 for a point on that line.
fn Segment.side(self, point: Point) -> Int {
  ((@to.x - @from.x) * (point.y - @from.y) - (@to.y - @from.y) * (point.x - @from.x)).sign()
}

// Whether the other segment lies wholly on one side of this one's line.
fn Segment.has_on_one_side(self, other: Segment) -> Bool {
  side = @side(other.from)
  side != 0 and side == @side(other.to)
}

// Whether the segments have any point in common, even just an end.
pub fn Segment.meets(self, other: Segment) -> Bool {
  Rect.between(@from, @to).overlaps(Rect.between(other.from, other.to))
    and not @has_on_one_side(other)
    and not other.has_on_one_side(self)
}

// Whether going on from this segment's end to `next` runs back along it, or goes nowhere.
pub fn Segment.is_retraced_by(self, next: Point) -> Bool {
  @side(next) == 0
    and (@from.x - @to.x) * (next.x - @to.x) + (@from.y - @to.y) * (next.y - @to.y) >= 0
}

// Twice the signed area between the segment and the point x, y. It's zero on the segment's line.
spec fn Segment.cross(self, x: Int, y: Int) -> Int {
  (@to.x - @from.x) * (y - @from.y) - (@to.y - @from.y) * (x - @from.x)
}

// The point that's `along_a / parts` of the way along one segment, and the one that's
// `along_b / parts` of the way along another. These numbers can be any size.
spec data Meeting { along_a: Int, along_b: Int, parts: Int }

// Whether those are the same point.
spec fn Meeting.is_shared_by(self, a: Segment, b: Segment) -> Bool {
  (rest_a, rest_b) = (@parts - @along_a, @parts - @along_b)
  @parts > 0
    and 0 <= @along_a <= @parts
    and 0 <= @along_b <= @parts
    and a.from.x * rest_a + a.to.x * @along_a == b.from.x * rest_b + b.to.x * @along_b
    and a.from.y * rest_a + a.to.y * @along_a == b.from.y * rest_b + b.to.y * @along_b
}

spec fn Meeting.is_the_joint(self) -> Bool { @along_a == @parts and @along_b == 0 }

pub spec fn Segment.shares_a_point(self, other: Segment) -> Bool {
  opaque
  any at: Meeting { at.is_shared_by(self, other) }
}

// Whether a path along this segment, and then along the next, is ever at the same point twice.
pub spec fn Segment.shares_more_than_the_joint(self, next: Segment) -> Bool {
  opaque
  any at: Meeting { at.is_shared_by(self, next) and not at.is_the_joint() }
}
