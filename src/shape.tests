import ./transform { Scale }

fn shape_of(corners: Str, parts: Int, is_flipped: Bool = false) -> Shape {
  Shape.new(outline.parse(corners), Transform { is_flipped, scale: Scale { parts } })
}

fn Shape.starts(self) -> List<(Int, Int)> {
  @edges.map(edge => (Int(edge.from.x), Int(edge.from.y)))
}

test "corners are resized about the top left of the box, and aren't rounded" {
  shape = shape_of("10 20\n15 21 crisp\n11 24", 625)
  expect shape.starts() == [(0, 0), (3125, 625), (625, 2500)]
  expect shape.edges.map(edge => (edge.steps(), edge.is_crisp))
    == [(4, false), (3, true), (3, false)]
  expect (shape.width, shape.height) == (4, 4)
}

test "the flip comes before the resizing, and keeps the crisp edge" {
  shape = shape_of("10 20\n15 21 crisp\n11 24", 625, is_flipped: true)
  expect shape.starts() == [(3125, 0), (0, 625), (2500, 2500)]
  expect shape.edges.map(edge => edge.is_crisp) == [false, true, false]
}

test "corners that end up within one pixel stay apart" {
  shape = shape_of("0 0\n1 0\n0 1", 10)
  expect shape.starts() == [(0, 0), (10, 0), (0, 10)]
  expect (shape.width, shape.height) == (1, 1) and shape.edges.all(edge => edge.steps() == 1)
}

test "the box can be as large as a PNG can, and no larger" {
  expect shape_of("0 0\n2147483646 0\n0 1", 1000).width == 2147483647
  expect shape_of("0 0\n536870912 0\n0 1", 4000) fails TooLarge {}
}
