import random
import ./outline
import ./picture { Color }
import ./plain
import ./samples { flat, gray }
import ./transform { Scale, Transform }

fn position(x: Int, y: Int) -> Position { Position { x, y } }

fn flat_cutout(corners: Str) -> Cutout { samples.cut(flat(9, 9, 200), outline.parse(corners)) }

const square = "0 0\n2 0\n2 2\n0 2"

test "moves to where the border matches, if that's within the radius" {
  background =
    Picture.filled_by(12, 12, (x, y) => gray(if 7 <= x <= 9 and y <= 2 { 200 } else { 0 }))
  cutout = flat_cutout(square)
  expect Search { wanted: position(4, 3), radius: 3 }.best(background, cutout)
    == Placement { at: position(7, 0), cost: 0 }
  expect Search { wanted: position(4, 3), radius: 2 }.best(background, cutout).at == position(6, 1)
  expect Search { wanted: position(4, 3), radius: 0 }.best(background, cutout)
    == Placement { at: position(4, 3), cost: 8 * 3 * (200 * 255).pow(2) }
}

test "a translucent border moves to where it needs no correction, from where it needs a little" {
  background = Picture.filled_by(6, 3, (x, _) => gray(if x < 3 { 202 } else { 200 }))
  source = Picture.filled_by(3, 3, (_, _) => gray(200, alpha: 127))
  cutout = samples.cut(source, outline.parse(square))
  expect Search { wanted: position(0, 0), radius: 3 }.best(background, cutout)
    == Placement { at: position(3, 0), cost: 0 }
}

test "in a tie it stays nearest to where it was asked, and then goes up and left" {
  search = Search { wanted: position(4, 4), radius: 1 << 56 }
  expect search.best(flat(12, 12, 0), flat_cutout(square)).at == position(4, 4)

  titles: List<Rect> = [Rect { left: 5, top: 5, right: 5, bottom: 5 }]
  expect Search { ..search, titles }.best(flat(12, 12, 0), flat_cutout(square)).at == position(4, 2)
}

test "a title may sit in a notch, but can't touch the outline" {
  cutout = flat_cutout("0 0\n8 0\n8 2\n2 2\n2 8\n0 8")
  search = Search {
    wanted: position(0, 0),
    radius: 0,
    titles: [Rect { left: 3, top: 3, right: 8, bottom: 8 }],
  }

  expect search.best(flat(9, 9, 0), cutout).at == position(0, 0)

  touching = Search { ..search, titles: [Rect { left: 2, top: 3, right: 8, bottom: 8 }] }
  expect touching.best(flat(9, 9, 0), cutout) fails :covers_title
}

test "the whole cutout has to fit" {
  cutout = flat_cutout(square)
  expect Search { wanted: position(0, 0), radius: 9 }.best(
    flat(2, 9, 0),
    cutout,
  ) fails :does_not_fit
  expect Search { wanted: position(8, 0), radius: 1 }.best(
    flat(9, 9, 0),
    cutout,
  ) fails :does_not_fit
  expect Search { wanted: position(8, 0), radius: 2 }.best(flat(9, 9, 0), cutout).at
    == position(6, 0)
}

test "the box may reach as far as the overhang, while a pixel is left on the background" {
  cutout = flat_cutout(square)
  (wanted, overhang, at) = each(
    (position(-9, 20), 1, position(-1, 7)),
    (position(20, -9), 2, position(8, -2)),
    (position(-9, 20), 1 << 56, position(-2, 8)),
  )

  expect Search { wanted, radius: 1 << 56, overhang }.best(flat(9, 9, 0), cutout).at == at
}

test "it isn't enough for the box to be on the background" {
  cutout = flat_cutout("0 0\n8 0\n8 2\n2 2\n2 8\n0 8")
  search = Search { wanted: position(-4, -4), radius: 1, overhang: 99 }
  expect search.best(flat(9, 9, 0), cutout) fails :misses_frame
  expect Search { ..search, wanted: position(50, 0) }.best(
    flat(9, 9, 0),
    cutout,
  ) fails :misses_frame
  expect Search { ..search, radius: 2 }.best(flat(9, 9, 0), cutout).at == position(-2, -4)
}

test "what's beyond the frame covers no title" {
  cutout = flat_cutout("0 0\n8 0\n8 8\n6 8\n6 2\n0 2")
  titles: List<Rect> = [
    Rect { left: 0, top: 3, right: 99, bottom: 99 },
    Rect { left: 6, top: 0, right: 7, bottom: 1 },
  ]
  search = Search { wanted: position(0, 0), radius: 0, titles, overhang: 3 }
  expect search.best(flat(6, 9, 0), cutout).at == position(0, 0)
  expect search.best(flat(7, 9, 0), cutout) fails :covers_title
}

// Returns the placement's cost, or none if it isn't allowed.
fn plain_cost(paste: plain.Paste, search: Search) -> Int? {
  (width, height) = (paste.background.width, paste.background.height())
  for corner in paste.resized_corners() {
    (x, y) =
      (paste.at.x + (corner.point.x + 500) / 1000, paste.at.y + (corner.point.y + 500) / 1000)
    if max(max(-x, x + 1 - width), max(-y, y + 1 - height)) > search.overhang { return none }
  }

  var has_landed = false
  for y in 0..height {
    for x in 0..width {
      if paste.place_of(x, y) is :outside { continue }
      has_landed = true
      for title in search.titles {
        if title.left <= x <= title.right and title.top <= y <= title.bottom { return none }
      }
    }
  }

  if not has_landed { return none }
  paste.border().sum(sample => sample.difference.sum(level => level * level))
}

fn expect_least_correction(
  edit rng: random.Rng,
  wanted: Position,
  overhang: Size,
  transform: Transform = Transform {},
) {
  (source, background) = (samples.noise(edit rng, 7, 6), samples.noise(edit rng, 13, 11))
  traced = samples.random_outline(edit rng, 7, 6)
  titles = List.filled_by(rng.below(3), _ => {
    (x, y) = (rng.below(13), rng.below(11))
    Rect { left: x, top: y, right: x + rng.below(3), bottom: y + rng.below(3) }
  })

  search = Search { wanted, radius: rng.below(4), titles, overhang }
  var allowed = List<Placement>()
  for y in wanted.y - search.radius..=wanted.y + search.radius {
    for x in wanted.x - search.radius..=wanted.x + search.radius {
      paste = plain.Paste {
        background,
        source,
        corners: traced.corners,
        at: position(x, y),
      }.transformed(transform)

      if plain_cost(paste, search) is some(cost) { allowed.push(Placement { at: paste.at, cost }) }
    }
  }

  cutout = samples.cut(source, traced, transform)
  if allowed.is_empty() and overhang == 0 and transform == Transform {} {
    expect search.best(background, cutout) fails :does_not_fit | :covers_title
  } else if allowed.is_empty() {
    expect search.best(background, cutout) fails :does_not_fit | :misses_frame | :covers_title
  } else {
    best = search.best(background, cutout)
    expect allowed.has(best) and allowed.all(other => best.cost <= other.cost)
  }
}

test "no allowed placement needs less correction" (seed: u32) {
  var rng = random.new(seed)
  wanted = position(rng.below(9), rng.below(8))
  expect_least_correction(edit rng, wanted, 0)
}

test "nor does one that hangs off" (seed: u32) {
  var rng = random.new(seed)
  (wanted, overhang) = (position(rng.between(-8, 14), rng.between(-7, 12)), rng.between(1, 9))
  expect_least_correction(edit rng, wanted, overhang)
}

test "nor does one of a mirrored or resized cutout" (seed: u32) {
  var rng = random.new(seed)
  (wanted, overhang) = (position(rng.between(-4, 9), rng.between(-4, 8)), rng.below(12))
  transform = samples.random_transform(edit rng)
  expect_least_correction(edit rng, wanted, overhang, transform)
}

test "a cutout that's too small to have any pixel can't be placed" {
  transform = Transform { scale: Scale { parts: 100 } }
  cutout = samples.cut(flat(9, 9, 0), outline.parse("4 0\n8 4\n4 8\n0 4"), transform)
  expect Search { wanted: position(4, 4), radius: 3 }.best(
    flat(9, 9, 0),
    cutout,
  ) fails :misses_frame
}

test "a search that's larger than a block finds the best in any of them, and breaks ties across them" {
  spots = [(3, 150), (150, 3), (149, 149)]
  background = Picture.filled_by(154, 154, (x, y) => {
    gray(if spots.any(((left, top)) => 0 <= x - left <= 2 and 0 <= y - top <= 2) { 200 } else { 0 })
  })

  (wanted, at) = each((position(9, 9), position(150, 3)), (position(99, 99), position(149, 149)))
  expect Search { wanted, radius: 200 }.best(background, flat_cutout(square))
    == Placement { at, cost: 0 }
}
