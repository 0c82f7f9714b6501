// Finds the placements at which a cutout overlaps an area, such as a title or the whole frame.
import ./cutout { Cutout, Span }
import ./geometry { Position, Rect }

// Whether the cutout, with its top left at `at`, has none of the area's pixels. This goes by its
// real shape, so an area may sit in a notch.
pub spec fn avoids(cutout: Cutout, at: Position, area: Rect) -> Bool {
  every x in area.left..=area.right {
    every y in area.top..=area.bottom { not cutout.covers(at, x, y) }
  }
}

// Whether a span, in a cutout whose left edge is at `x`, has any of the area's columns.
spec fn reaches(span: Span, x: Int, area: Rect) -> Bool {
  x + span.left <= area.right and area.left <= x + span.right
}

// Whether row `y` of the cutout, with its left edge at `x`, has any of the area's columns.
spec fn row_reaches(cutout: Cutout, y: Int, x: Int, area: Rect) -> Bool {
  any span in cutout.spans[y] { reaches(span, x, area) }
}

fn flag_by_span(span: Span, first_x: Int, area: Rect, edit flags: [Bool]) {
  claim every i in 0..flags.size {
    flags[i] == ((old flags)[i] or reaches(span, first_x + i, area))
  }

  start = max(area.left - span.right - first_x, 0)
  end = min(area.right - span.left - first_x + 1, flags.size)
  if start < end { flags[start..end].fill(true) }
}

fn flag_by_row(cutout: Cutout, y: Size, first_x: Int, area: Rect, edit flags: [Bool]) {
  require y < cutout.spans.size
  claim every i in 0..flags.size {
    flags[i] == ((old flags)[i] or row_reaches(cutout, y, first_x + i, area))
  }

  for span in cutout.spans[y] { flag_by_span(span, first_x, area, edit flags) }
}

spec fn rows_reach(cutout: Cutout, top: Int, end: Int, x: Int, area: Rect) -> Bool {
  any y in top..end {
    0 <= y < cutout.spans.size and row_reaches(cutout, y, x, area)
  }
}

proof fn reaching_is_covering(cutout: Cutout, at: Position, area: Rect) {
  claim avoids(cutout, at, area) == not rows_reach(
    cutout,
    max(area.top - at.y, 0),
    min(area.bottom - at.y + 1, cutout.spans.size),
    at.x,
    area,
  )

  prove every y in 0..cutout.spans.size {
    every span in cutout.spans[y] {
      if reaches(span, at.x, area) {
        cutout.covers(at, max(at.x + span.left, area.left), at.y + y)
      }
    }
  }
}

// There's a flag for each placement from `first` rightward. This sets those at which the cutout has
// any of the area's pixels, and leaves the others as they are.
pub fn flag_overlaps(cutout: Cutout, first: Position, area: Rect, edit flags: [Bool]) {
  require first.x + flags.size <= 1 << 31
  claim every i in 0..flags.size {
    flags[i]
      == ((old flags)[i] or not avoids(cutout, Position { x: first.x + i, y: first.y }, area))
  } by {
    reaching_is_covering(cutout, Position { x: first.x + i, y: first.y }, area)
  }

  top = max(area.top - first.y, 0)
  for y in top..min(area.bottom - first.y + 1, cutout.spans.size) {
    invariant every i in 0..flags.size {
      flags[i] == ((old flags)[i] or rows_reach(cutout, top, y, first.x + i, area))
    }

    if not flags.has(false) { break }
    flag_by_row(cutout, y, first.x, area, edit flags)
  }
}
