// Why the border points, the crossings and the spans give just the pixels that an outline encloses.
part of cutout

// Whether one of the border points is exactly at the center of pixel x, y.
spec fn is_traced(border: [BorderPoint], x: Int, y: Int) -> Bool {
  any point in border {
    point.is_centered() and point.pixel.x == x and point.pixel.y == y
  }
}

spec fn steps_along(edge: Segment) -> Int {
  max((edge.to.x - edge.from.x).abs(), (edge.to.y - edge.from.y).abs())
}

// Whether pixel x, y is exactly so many steps along the edge.
spec fn is_at_step(edge: Segment, step: Int, x: Int, y: Int) -> Bool {
  (x - edge.from.x) * steps_along(edge) == (edge.to.x - edge.from.x) * step
    and (y - edge.from.y) * steps_along(edge) == (edge.to.y - edge.from.y) * step
}

spec fn step_of(edge: Segment, x: Int, y: Int) -> Int {
  if steps_along(edge) == (edge.to.x - edge.from.x).abs() {
    (x - edge.from.x).abs()
  } else {
    (y - edge.from.y).abs()
  }
}

proof fn a_step_is_on_the_edge(edge: Segment, step: Int, x: Int, y: Int) {
  require 0 <= step < steps_along(edge), is_at_step(edge, step, x, y)
  claim edge.has(x, y)
}

proof fn a_pixel_on_the_edge_is_a_step(edge: Segment, x: Int, y: Int) {
  require edge.has(x, y), x != edge.to.x or y != edge.to.y
  claim 0 <= step_of(edge, x, y) < steps_along(edge) and is_at_step(edge, step_of(edge, x, y), x, y)

  prove is_at_step(edge, step_of(edge, x, y), x, y) by {
    cases steps_along(edge) == (edge.to.x - edge.from.x).abs()
    cases edge.to.y < edge.from.y
  }
}

// How many of a row's crossings are to the left of pixel x.
spec fn passed(crossings: [Int], x: Int) -> Int { crossings.count(first => first <= x) }

spec fn has_column(spans: [Span], x: Int) -> Bool {
  any span in spans { span.left <= x <= span.right }
}

spec fn has_edge_column(spans: [Span], x: Int) -> Bool {
  any span in spans { span.left <= x <= span.right and span.zone is not :interior }
}

proof fn passing_a_pair(crossings: [Int], at: Int, x: Int) {
  require 0 <= at and at + 2 <= crossings.size and at % 2 == 0
  require every j in 0..crossings.size {
    every i in 0..j { crossings[i] <= crossings[j] }
  }

  claim (passed(crossings[..at + 2], x) % 2 == 1)
    == (passed(crossings[..at], x) % 2 == 1 or crossings[at] <= x < crossings[at + 1])
}
