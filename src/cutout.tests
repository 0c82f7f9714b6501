import random
import ./outline
import ./plain
import ./samples
import ./transform { Scale }

// Draws the cutout's zones, with the rows joined by slashes.
fn Cutout.drawing(self) -> Text {
  var rows = List.filled(@height(), List.filled(@width, "."))
  for y, spans in @spans {
    for span in spans {
      mark = match span.zone {
        :interior => "i"
        :blended_edge => "b"
        :crisp_edge => "c"
        :after_point(_) => "a"
      }

      for x in span.left..=span.right { rows[y][x] = mark }
    }
  }

  rows.map(row => row.join("")).join("/")
}

test "a crisp edge includes both of its corners" {
  cutout = samples.cut(samples.flat(9, 9, 0), outline.parse("1 2\n5 2\n5 5\n1 5 crisp"))
  expect cutout.drawing() == "cbbbb/ciiib/ciiib/cbbbb"
  expect cutout.border.size == 14
}

test "border points on a slope lie between pixels" {
  cutout = samples.cut(samples.flat(9, 9, 0), outline.parse("0 0\n4 1\n0 3"))
  expect cutout.drawing() == "b..../biiib/bib../b...."
  expect cutout.border[..5].map(point => (point.pixel.x, point.pixel.y, point.offset_y))
    == [(0, 0, 0.0), (1, 0, 0.25), (2, 1, -0.5), (3, 1, -0.25), (4, 1, 0.0)]
}

test "the outline has to be within the source" {
  source = samples.flat(5, 4, 0)
  whole = samples.cut(source, outline.parse("0 0\n4 0\n0 3"))
  expect (whole.width, whole.height()) == (5, 4)
  expect samples.cut(source, outline.parse("0 0\n5 0\n0 3")) fails OutsideSource { .. }
  expect samples.cut(source, outline.parse("0 0\n4 0\n0 4")) fails OutsideSource { .. }
}

test "the spans have just the pixels that are inside the outline or on it" (seed: u32) {
  var rng = random.new(seed)
  source = samples.noise(edit rng, 17, 13)
  traced = samples.random_outline(edit rng, 17, 13)
  cutout = samples.cut(source, traced)
  bounds = traced.bounds()

  var places = List.filled(13, List.filled(17, plain.Place.outside))
  for y, spans in cutout.spans {
    for span in spans {
      for x in span.left..=span.right {
        edit place = places[bounds.top + y][bounds.left + x]
        expect place is :outside
        place = if span.zone is :interior { :inside } else { :on_outline }
        expect cutout.view.color(x, y) == source.color(bounds.left + x, bounds.top + y)
      }
    }
  }

  for point in cutout.border {
    Point { x, y } = point.pixel
    expect point.color == source.color(bounds.left + x, bounds.top + y)
  }

  expect places
    == List.filled_by(13, y => List.filled_by(17, x => plain.place_of(traced.corners, x, y)))
}

test "a resized edge has the fewest steps, so a pixel on it may be between two border points" {
  transform = Transform { scale: Scale { parts: 625 } }
  cutout = samples.cut(samples.flat(9, 9, 0), outline.parse("1 1\n5 1\n5 5\n1 5"), transform)
  expect cutout.drawing() == "baa./aii./aii./...."
  expect cutout.spans[..3].map(spans => spans[0].zone)
    == [:blended_edge, :after_point(10), :after_point(9)]
  expect cutout.border.map(point => (Int(point.pixel.x), Int(point.pixel.y)))[..5]
    == [(0, 0), (1, 0), (2, 0), (3, 0), (3, 1)]
  expect cutout.border.size == 12
}

test "at any size, the spans have just the pixels that are inside or on it" (seed: u32) {
  var rng = random.new(seed)
  source = samples.flat(9, 7, 0)
  traced = samples.random_outline(edit rng, 9, 7)
  transform = samples.random_transform(edit rng)
  cutout = samples.cut(source, traced, transform)
  paste = plain.Paste {
    background: source,
    source,
    corners: traced.corners,
    at: Position { x: 0, y: 0 },
  }.transformed(transform)

  for y in 0..cutout.height() + 1 {
    for x in 0..cutout.width + 1 {
      spans = if y < cutout.height() { cutout.spans[y] } else { [] }
      places = spans
        .filter(span => span.left <= x <= span.right)
        .map(span => if span.zone is :interior { plain.Place.inside } else { :on_outline })
      expected = paste.place_of(x, y)
      expect places == if expected is :outside { [] } else { [expected] }
    }
  }
}
