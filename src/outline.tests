import random

fn corner(x: Int, y: Int, is_crisp: Bool = false) -> Corner {
  Corner { point: Point { x, y }, is_crisp }
}

test "reads corners, crisp marks, commas and comments" {
  outline = parse("\u{feff}# a sail\r\n1 2\r\n\r\n9,2 crisp  # the boom\r\n  5, 8\r\n")
  expect outline.corners == [corner(1, 2), corner(9, 2, true), corner(5, 8)]
  expect outline.bounds() == Rect { left: 1, top: 2, right: 9, bottom: 8 }
}

test "drops edges of no length" {
  expect parse("0 0\n4 0\n4 0 crisp\n0 4\n0 0\n0 0").corners
    == [corner(0, 0), corner(4, 0, true), corner(0, 4)]
}

test "names a line that isn't a corner" {
  line = each("7", "1 x", "-1 2", "1.5 2", "1 2 soft", "1 2 crisp 3", "2147483648 0", ",")
  expect parse("0 0\n{line}\n4 4") fails :bad_line(2)
}

test "needs three corners" {
  expect parse(each("", "1 1", "1 1\n2 2", "1 1\n2 2\n1 1")) fails :too_few_corners
}

test "refuses an outline that crosses or touches itself" {
  text = each(
    "0 0\n4 4\n4 0\n0 4",            // a bow tie
    "0 0\n4 0\n4 4\n2 0\n0 4",       // a corner on another edge
    "0 0\n2 2\n4 0\n4 4\n2 2\n0 4",  // a corner that's visited twice
    "0 0\n4 0\n8 0\n6 0\n4 4",       // an edge that doubles back
    "0 0\n2 2\n4 4",                 // a flat triangle
    "0 0\n2147483647 2147483647\n2147483647 0\n0 2147483647",
  )

  expect parse(text) fails :crosses_itself(_, _)
}

test "accepts a near miss, and corners in a straight line" {
  expect parse("0 0\n4000 1\n4000 9\n3999 1\n0 9").corners.size == 5
  expect parse("0 0\n2 0\n4 0\n4 4").corners.size == 4
}

// Counts the points that two segments share, up to 2, by trying each point of the first at which
// they could meet. On a 4 by 4 grid, those are at fractions whose denominators are at most 18.
fn shared_points(a: Segment, b: Segment) -> Int {
  var count = 0
  for parts in 1..=18 {
    for part in 0..=parts {
      if part.gcd(parts) != 1 { continue }
      x = a.from.x * (parts - part) + a.to.x * part
      y = a.from.y * (parts - part) + a.to.y * part
      (from_x, from_y) = (b.from.x * parts - x, b.from.y * parts - y)
      (to_x, to_y) = (b.to.x * parts - x, b.to.y * parts - y)
      if from_x * to_y == from_y * to_x and from_x * to_x + from_y * to_y <= 0 { count += 1 }
    }
  }

  min(count, 2)
}

test "an outline is accepted just when its edges share nothing but their joints" {
  var rng = random.new(1), accepted = 0
  for _ in 0..1500 {
    size = 3 + rng.below(4)
    corners = List.filled_by(size, _ => corner(rng.below(4), rng.below(4)))
    edges = List.filled_by(size, i => Segment {
      from: corners[i].point,
      to: corners[(i + 1) % size].point,
    })

    var expected = true
    for j in 0..size {
      for i in 0..j {
        joints = if j - i == 1 or j - i == size - 1 { 1 } else { 0 }
        expected = expected and shared_points(edges[i], edges[j]) == joints
      }
    }

    if expected {
      expect Outline.new(corners).corners == corners
      accepted += 1
    } else {
      expect Outline.new(corners) fails :crosses_itself(_, _)
    }
  }

  expect accepted > 300
}

test "a long outline is refused for the first pair of edges that meet, wherever they are" (
  seed: u32,
) {
  var rng = random.new(seed)
  var corners = List.filled_by(100, i => if i < 50 {
    corner(3 * i, i % 2)
  } else {
    corner(3 * (99 - i), 9 + i % 2)
  })

  expect Outline.new(corners).corners == corners

  corners[rng.below(100)] = corner(rng.below(150), rng.below(12))
  for second in 0..100 {
    for first in 0..second {
      if edges_clash(corners, first, second) {
        expected = Problem.crosses_itself(edge(corners, first), edge(corners, second))
        _ = Outline.new(corners) catch found {
          expect found == expected
          return
        }

        panic("it was accepted")
      }
    }
  }

  expect Outline.new(corners).corners == corners
}
