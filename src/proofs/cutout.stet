// Why the border points, the crossings and the spans give just the pixels that an outline encloses.
part of cutout

// Whether the pixel is no further right or down than the ones that are nearest to the edge's ends.
spec fn is_within_reach(edge: Edge, pixel: Point) -> Bool {
  pixel.x * parts_per_pixel <= max(edge.from.x, edge.to.x) + parts_per_pixel / 2
    and pixel.y * parts_per_pixel <= max(edge.from.y, edge.to.y) + parts_per_pixel / 2
}

// Whether each is a single pixel on the outline.
spec fn are_marks(spans: [Span]) -> Bool {
  every mark in spans { mark.left == mark.right and mark.zone is not :interior }
}

// Whether the center of pixel x, y is on the edge, and isn't its end.
spec fn owns(edge: Edge, x: Int, y: Int) -> Bool {
  edge.has(x, y) and (x * parts_per_pixel != edge.to.x or y * parts_per_pixel != edge.to.y)
}

proof fn some_edge_owns_each_pixel(shape: Shape, x: Int, y: Int) {
  claim shape.passes_through(x, y) == any i in 0..shape.edges.size { owns(shape.edges[i], x, y) }

  // An edge's end is where the next one starts, and that one doesn't end there too.
  prove every i, edge in shape.edges {
    if edge.has(x, y) and not owns(edge, x, y) {
      owns(shape.edges[if i == shape.edges.size - 1 { 0 } else { i + 1 }], x, y)
    }
  }
}

// How many of a row's crossings are to the left of pixel x.
spec fn passed(crossings: [Int], x: Int) -> Int { crossings.count(first => first <= x) }

spec fn has_column(spans: [Span], x: Int) -> Bool {
  any span in spans { span.left <= x <= span.right }
}

spec fn has_edge_column(spans: [Span], x: Int) -> Bool {
  any span in spans { span.left <= x <= span.right and span.zone is not :interior }
}

proof fn passing_a_pair(crossings: [Int], at: Int, x: Int) {
  require 0 <= at and at + 2 <= crossings.size and at % 2 == 0
  require every j in 0..crossings.size {
    every i in 0..j { crossings[i] <= crossings[j] }
  }

  claim (passed(crossings[..at + 2], x) % 2 == 1)
    == (passed(crossings[..at], x) % 2 == 1 or crossings[at] <= x < crossings[at + 1])
}
