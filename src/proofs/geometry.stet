// Why the tests on signs and boxes find just the segments that share a point.
part of geometry

// A common point isn't missed, wherever it falls between pixels.
proof fn a_shared_point_is_found(a: Segment, b: Segment, at: Meeting) {
  require at.is_shared_by(a, b)
  claim a.meets(b)

  // Each segment reaches the other's line, and the point is in both of their boxes.
  reaches_the_line(a, b, at)
  reaches_the_line(b, a, at.swapped())
  stays_between(a.from.x, a.to.x, at.along_a, at.parts)
  stays_between(a.from.y, a.to.y, at.along_a, at.parts)
  stays_between(b.from.x, b.to.x, at.along_b, at.parts)
  stays_between(b.from.y, b.to.y, at.along_b, at.parts)
}

spec fn Meeting.swapped(self) -> Meeting {
  Meeting { along_a: @along_b, along_b: @along_a, parts: @parts }
}

proof fn stays_between(from: Int, to: Int, along: Int, parts: Int) {
  require 0 <= along <= parts
  claim min(from, to) * parts <= from * (parts - along) + to * along <= max(from, to) * parts
}

// The shared point is on a's line, so a mix of how far b's ends are from that line is zero.
proof fn reaches_the_line(a: Segment, b: Segment, at: Meeting) {
  require at.is_shared_by(a, b)
  claim not a.has_on_one_side(b)

  (first, last) = (a.cross(b.from.x, b.from.y), a.cross(b.to.x, b.to.y))

  // A mix of two numbers lies between them, so they can't have the same sign.
  prove first * (at.parts - at.along_b) + last * at.along_b == 0
}

// Whether a point of the segment's line is between its ends.
spec fn Segment.spans(self, point: Point) -> Bool {
  min(@from.x, @to.x) <= point.x <= max(@from.x, @to.x)
    and (@from.x != @to.x or min(@from.y, @to.y) <= point.y <= max(@from.y, @to.y))
}

// Where `a` has the first or the last end of `b`.
spec fn meeting_at_end(a: Segment, b: Segment, is_last: Bool) -> Meeting {
  end = if is_last { b.to } else { b.from }
  (along_a, parts) = if a.from.x != a.to.x {
    ((end.x - a.from.x).abs(), (a.to.x - a.from.x).abs())
  } else {
    ((end.y - a.from.y).abs(), max((a.to.y - a.from.y).abs(), 1))
  }

  Meeting { along_a, along_b: if is_last { parts } else { 0 }, parts }
}

proof fn an_end_is_shared(a: Segment, b: Segment, is_last: Bool) {
  spec end = if is_last { b.to } else { b.from }
  spec at = meeting_at_end(a, b, is_last)
  claim if a.cross(end.x, end.y) == 0 and a.spans(end) {
    at.is_shared_by(a, b) and at.swapped().is_shared_by(b, a)
  }

  if a.cross(end.x, end.y) != 0 or not a.spans(end) { return }
  prove (a.to.y - a.from.y) * at.along_a == (end.y - a.from.y) * at.parts
}

pub proof fn meeting_is_sharing(a: Segment, b: Segment) {
  claim a.meets(b) == a.shares_a_point(b)

  prove every at: Meeting {
    if at.is_shared_by(a, b) { a.meets(b) }
  } by {
    a_shared_point_is_found(a, b, at)
  }

  if not a.meets(b) { return }

  (b_first, b_last) = (a.cross(b.from.x, b.from.y), a.cross(b.to.x, b.to.y))
  (a_first, a_last) = (b.cross(a.from.x, a.from.y), b.cross(a.to.x, a.to.y))
  if b_first < b_last {
    // The lines cross at one point, which is within both segments.
    prove Meeting { along_a: a_first, along_b: -b_first, parts: b_last - b_first }.is_shared_by(
      a, b,
    )
  } else if b_first > b_last {
    prove Meeting { along_a: -a_first, along_b: b_first, parts: b_first - b_last }.is_shared_by(
      a, b,
    )
  } else {
    // They're on one line and their boxes overlap, so `a` has an end of `b`, or lies within it.
    an_end_is_shared(a, b, false)
    an_end_is_shared(a, b, true)
    an_end_is_shared(b, a, true)
  }
}

proof fn overlapping_is_retracing(a: Segment, b: Segment, at: Meeting) {
  require a.to == b.from, at.is_shared_by(a, b), not at.is_the_joint()
  claim a.is_retraced_by(b.to)

  // Going `back` parts back along `a` leads to the same point as going `on` parts along `b`.
  (back, on) = (at.parts - at.along_a, at.along_b)
  (back_x, back_y, on_x, on_y) =
    (a.from.x - a.to.x, a.from.y - a.to.y, b.to.x - a.to.x, b.to.y - a.to.y)

  // One of them isn't zero, as this isn't the joint, so the other points the same way.
  if back > 0 {
    same_direction(back_x, back_y, on_x, on_y, back, on)
  } else {
    same_direction(on_x, on_y, back_x, back_y, on, back)
  }
}

proof fn same_direction(a_x: Int, a_y: Int, b_x: Int, b_y: Int, a_times: Int, b_times: Int) {
  require a_times > 0, b_times >= 0, a_times * a_x == b_times * b_x, a_times * a_y == b_times * b_y
  claim a_x * b_y == a_y * b_x and a_x * b_x >= 0 and a_y * b_y >= 0
}

pub proof fn retracing_is_overlapping(a: Segment, b: Segment) {
  require a.to == b.from
  claim a.is_retraced_by(b.to) == a.shares_more_than_the_joint(b)

  prove every at: Meeting {
    if at.is_shared_by(a, b) and not at.is_the_joint() { a.is_retraced_by(b.to) }
  } by {
    overlapping_is_retracing(a, b, at)
  }

  if not a.is_retraced_by(b.to) { return }

  (back_x, back_y, on_x, on_y) =
    (a.from.x - a.to.x, a.from.y - a.to.y, b.to.x - a.to.x, b.to.y - a.to.y)
  (dot, length) = (back_x * on_x + back_y * on_y, back_x * back_x + back_y * back_y)
  prove back_x * on_y == back_y * on_x and dot >= 0
  if back_x == 0 and back_y == 0 {
    at = Meeting { along_a: 0, along_b: 0, parts: 1 }
    prove at.is_shared_by(a, b) and not at.is_the_joint()
  } else {
    prove length > 0 and dot * back_x == length * on_x and dot * back_y == length * on_y
    at = Meeting { along_a: length, along_b: length, parts: dot + length }
    prove at.is_shared_by(a, b) and not at.is_the_joint()
  }
}
