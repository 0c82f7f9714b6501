// Chooses where the cutout goes: the allowed placement whose border needs the least correction.
import parallel
import ./cutout { Cutout }
import ./geometry { Point, Rect }
import ./picture { Color, Picture }

// The cutout's top left may be up to `radius` pixels from `wanted`, both across and down.
pub data Search { wanted: Point, radius: Size, titles: List<Rect> = [] }

// `cost` is the sum of the squared differences in red, green and blue at the border points.
pub data Placement { at: Point, cost: Int }

pub table Problem | message: LogLine {
  does_not_fit    | "the cutout doesn't fit within the background at any nearby placement"
  covers_title    | "every nearby placement covers a title area"
}

inline fn squared_length(difference: [i32; 3]) -> i32 {
  [red, green, blue] = difference
  red * red + green * green + blue * blue
}

// Adds one border point's cost to each of a row of placements, which put it over `under`.
simd fn add_costs(color: Color, under: [u8], edit costs: [Int]) {
  require under.size == 3 * costs.size

  // Most sources are opaque, and then there's no need to multiply and divide by the opacity.
  if color.alpha == 255 {
    for i in 0..costs.size {
      costs[i] += squared_length(color.opaque_difference_from(Color.at(under, i)))
    }
  } else {
    for i in 0..costs.size {
      costs[i] += squared_length(color.difference_from(Color.at(under, i)))
    }
  }
}

// Returns the costs of `count` placements, from `first` rightward.
fn row_costs(background: Picture, cutout: Cutout, first: Point, count: Size) -> List<Int> {
  var costs = List.filled(count, 0)
  for point in cutout.border {
    x = first.x + point.pixel.x
    under = background.rows[first.y + point.pixel.y].levels[3 * x..3 * (x + count)]
    add_costs(cutout.seam_color(point), under, edit costs)
  }

  costs
}

// Of two placements with the same cost, the one that's nearer to where the artist asked is better.
fn Search.rank(self, placement: Placement) -> (Int, Int) {
  (across, down) = (placement.at.x - @wanted.x, placement.at.y - @wanted.y)
  (placement.cost, across * across + down * down)
}

fn Search.would_improve(self, candidate: Placement, best: Placement?) -> Bool {
  current = best else return true
  @rank(candidate) < @rank(current)
}

fn Search.keeps_titles_clear(self, cutout: Cutout, at: Point) -> Bool {
  @titles.all(title => cutout.avoids(at, title))
}

// `costs` are for the placements from `first` rightward.
fn Search.best_in_row(self, cutout: Cutout, first: Point, costs: [Int]) -> Placement? {
  claim if result is some(found) {
    @keeps_titles_clear(cutout, found.at)
      and found.at.y == first.y
      and first.x <= found.at.x < first.x + costs.size
  }

  // No allowed placement in the row is missed, or costs less.
  claim every i in 0..costs.size {
    if @keeps_titles_clear(cutout, Point { x: first.x + i, y: first.y }) {
      result is some(found) and found.cost <= costs[i]
    }
  }

  var best: Placement? = none
  for i, cost in costs {
    candidate = Placement { at: Point { x: first.x + i, y: first.y }, cost }
    if @would_improve(candidate, best) and @keeps_titles_clear(cutout, candidate.at) {
      best = candidate
    }
  }

  best
}

pub fn Search.best(self, background: Picture, cutout: Cutout) -> Placement {
  claim if succeeds {
    every title in @titles { cutout.avoids(result.at, title) }
  }

  claim if succeeds {
    (result.at.x - @wanted.x).abs() <= @radius and (result.at.y - @wanted.y).abs() <= @radius
  }

  claim if succeeds {
    result.at.x + cutout.picture.width <= background.width
      and result.at.y + cutout.picture.height() <= background.height()
  }

  left = max(@wanted.x - @radius, 0)
  top = max(@wanted.y - @radius, 0)
  right = min(@wanted.x + @radius, background.width - cutout.picture.width)
  bottom = min(@wanted.y + @radius, background.height() - cutout.picture.height())
  if right < left or bottom < top { fail Problem.does_not_fit }

  winners = parallel.filled_by(bottom - top + 1, row => {
    first = Point { x: left, y: top + row }
    @best_in_row(cutout, first, row_costs(background, cutout, first, right - left + 1))
  })

  var best: Placement? = none
  for winner in winners {
    if winner is some(candidate) and @would_improve(candidate, best) { best = candidate }
  }

  best else fail Problem.covers_title
}
