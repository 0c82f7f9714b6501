import random
import ./outline
import ./picture { Color }
import ./plain
import ./samples { flat, gray }

fn position(x: Int, y: Int) -> Position { Position { x, y } }

fn flat_cutout(corners: Str) -> Cutout { samples.cut(flat(9, 9, 200), outline.parse(corners)) }

const square = "0 0\n2 0\n2 2\n0 2"

test "moves to where the border matches, if that's within the radius" {
  background =
    Picture.filled_by(12, 12, (x, y) => gray(if 7 <= x <= 9 and y <= 2 { 200 } else { 0 }))
  cutout = flat_cutout(square)
  expect Search { wanted: position(4, 3), radius: 3 }.best(background, cutout)
    == Placement { at: position(7, 0), cost: 0 }
  expect Search { wanted: position(4, 3), radius: 2 }.best(background, cutout).at == position(6, 1)
  expect Search { wanted: position(4, 3), radius: 0 }.best(background, cutout)
    == Placement { at: position(4, 3), cost: 8 * 3 * (200 * 255).pow(2) }
}

test "a translucent border moves to where it needs no correction, from where it needs a little" {
  background = Picture.filled_by(6, 3, (x, _) => gray(if x < 3 { 202 } else { 200 }))
  source = Picture.filled_by(3, 3, (_, _) => Color { ..gray(200), alpha: 127 })
  cutout = samples.cut(source, outline.parse(square))
  expect Search { wanted: position(0, 0), radius: 3 }.best(background, cutout)
    == Placement { at: position(3, 0), cost: 0 }
}

test "in a tie it stays nearest to where it was asked, and then goes up and left" {
  search = Search { wanted: position(4, 4), radius: 1 << 56 }
  expect search.best(flat(12, 12, 0), flat_cutout(square)).at == position(4, 4)

  titles: List<Rect> = [Rect { left: 5, top: 5, right: 5, bottom: 5 }]
  expect Search { ..search, titles }.best(flat(12, 12, 0), flat_cutout(square)).at == position(4, 2)
}

test "a title may sit in a notch, but can't touch the outline" {
  cutout = flat_cutout("0 0\n8 0\n8 2\n2 2\n2 8\n0 8")
  search = Search {
    wanted: position(0, 0),
    radius: 0,
    titles: [Rect { left: 3, top: 3, right: 8, bottom: 8 }],
  }

  expect search.best(flat(9, 9, 0), cutout).at == position(0, 0)

  touching = Search { ..search, titles: [Rect { left: 2, top: 3, right: 8, bottom: 8 }] }
  expect touching.best(flat(9, 9, 0), cutout) fails :covers_title
}

test "the whole cutout has to fit" {
  cutout = flat_cutout(square)
  expect Search { wanted: position(0, 0), radius: 9 }.best(
    flat(2, 9, 0),
    cutout,
  ) fails :does_not_fit
  expect Search { wanted: position(8, 0), radius: 1 }.best(
    flat(9, 9, 0),
    cutout,
  ) fails :does_not_fit
  expect Search { wanted: position(8, 0), radius: 2 }.best(flat(9, 9, 0), cutout).at
    == position(6, 0)
}

// Returns the placement's cost, or none if it isn't allowed.
fn plain_cost(paste: plain.Paste, titles: [Rect]) -> Int? {
  (right, down) = paste.shift()
  for corner in paste.corners {
    (x, y) = (corner.point.x + right, corner.point.y + down)
    if not (0 <= x < paste.background.width and 0 <= y < paste.background.height()) { return none }
  }

  for title in titles {
    for y in title.top..=title.bottom {
      for x in title.left..=title.right {
        if plain.place_of(paste.corners, x - right, y - down) is not :outside { return none }
      }
    }
  }

  paste.border().sum(sample => sample.difference.sum(level => level * level))
}

test "no allowed placement needs less correction" (seed: u32) {
  var rng = random.new(seed)
  (source, background) = (samples.noise(edit rng, 7, 6), samples.noise(edit rng, 13, 11))
  shape = samples.random_outline(edit rng, 7, 6)
  titles = List.filled_by(rng.below(3), _ => {
    (x, y) = (rng.below(13), rng.below(11))
    Rect { left: x, top: y, right: x + rng.below(3), bottom: y + rng.below(3) }
  })

  search = Search { wanted: position(rng.below(9), rng.below(8)), radius: rng.below(4), titles }
  var allowed = List<Placement>()
  for y in 0..11 {
    for x in 0..13 {
      if max((x - search.wanted.x).abs(), (y - search.wanted.y).abs()) > search.radius { continue }
      paste = plain.Paste { background, source, corners: shape.corners, at: position(x, y) }
      if plain_cost(paste, titles) is some(cost) { allowed.push(Placement { at: paste.at, cost }) }
    }
  }

  cutout = samples.cut(source, shape)
  if allowed.is_empty() {
    expect search.best(background, cutout) fails :does_not_fit | :covers_title
  } else {
    best = search.best(background, cutout)
    expect allowed.has(best) and allowed.all(other => best.cost <= other.cost)
  }
}

test "a search that's larger than a block finds the best in any of them, and breaks ties across them" {
  spots = [(3, 150), (150, 3), (149, 149)]
  background = Picture.filled_by(154, 154, (x, y) => {
    gray(if spots.any(((left, top)) => 0 <= x - left <= 2 and 0 <= y - top <= 2) { 200 } else { 0 })
  })

  (wanted, at) = each((position(9, 9), position(150, 3)), (position(99, 99), position(149, 149)))
  expect Search { wanted, radius: 200 }.best(background, flat_cutout(square))
    == Placement { at, cost: 0 }
}
