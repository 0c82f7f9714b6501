// Chooses where the cutout goes: the allowed placement whose border needs the least correction.
import parallel
import ./costs { Block, block_costs, block_size }
import ./cutout { Cutout }
import ./geometry { Point, Rect }
import ./picture { Picture }

// The cutout's top left may be up to `radius` pixels from `wanted`, both across and down.
pub data Search { wanted: Point, radius: Size, titles: List<Rect> = [] }

// `cost` is the sum of the squared differences in red, green and blue at the border points.
pub data Placement { at: Point, cost: Int }

pub table Problem | message: LogLine {
  does_not_fit    | "the cutout doesn't fit within the background at any nearby placement"
  covers_title    | "every nearby placement covers a title area"
}

// Of two placements with the same cost, the one that's nearer to where the artist asked is better,
// and then the one that's higher, or further left.
fn Search.rank(self, placement: Placement) -> (Int, Int, Int, Int) {
  (across, down) = (placement.at.x - @wanted.x, placement.at.y - @wanted.y)
  (placement.cost, across * across + down * down, down, across)
}

fn Search.would_improve(self, candidate: Placement, best: Placement?) -> Bool {
  current = best else return true
  @rank(candidate) < @rank(current)
}

spec fn Search.keeps_titles_clear(self, cutout: Cutout, at: Point) -> Bool {
  every title in @titles { cutout.avoids(at, title) }
}

spec fn Search.allows(self, cutout: Cutout, area: Rect, found: Placement) -> Bool {
  @keeps_titles_clear(cutout, found.at)
    and area.left <= found.at.x <= area.right
    and area.top <= found.at.y <= area.bottom
}

// Returns which of `count` placements, from `first` rightward, would cover some of a title.
fn Search.blocked_in_row(self, cutout: Cutout, first: Point, count: Size) -> List<Bool> {
  require first.x + count <= 1 << 31
  claim result.size == count
  claim every i in 0..count {
    result[i] == not @keeps_titles_clear(cutout, Point { x: first.x + i, y: first.y })
  }

  var blocked = List.filled(count, false)
  for title in @titles { cutout.mark_overlaps(first, title, edit blocked) }
  blocked
}

// `costs` are for the placements from `first` rightward.
fn Search.best_in_row(self, cutout: Cutout, first: Point, costs: [Int]) -> Placement? {
  claim if result is some(found) {
    @keeps_titles_clear(cutout, found.at)
      and found.at.y == first.y
      and first.x <= found.at.x < first.x + costs.size
  }

  // No allowed placement in the row is missed, or costs less.
  claim every i in 0..costs.size {
    if @keeps_titles_clear(cutout, Point { x: first.x + i, y: first.y }) {
      result is some(found) and found.cost <= costs[i]
    }
  }

  blocked = @blocked_in_row(cutout, first, costs.size)
  var best: Placement? = none
  for i, cost in costs {
    candidate = Placement { at: Point { x: first.x + i, y: first.y }, cost }
    if not blocked[i] and @would_improve(candidate, best) { best = candidate }
  }

  best
}

fn Search.better(self, a: Placement?, b: Placement?) -> Placement? {
  claim result == a or result == b

  if a is some(candidate) and @would_improve(candidate, b) { a } else { b }
}

// Returns the smallest part of a block that has all of its allowed placements, if there are any.
fn Search.allowed_part(self, cutout: Cutout, block: Block) -> Block? {
  claim if result is some(part) {
    block.first.x <= part.first.x
      and part.first.x + part.width <= block.first.x + block.width
      and block.first.y <= part.first.y
      and part.first.y + part.height <= block.first.y + block.height
  }

  rows = parallel.filled_by(block.height, row => {
    @blocked_in_row(cutout, Point { ..block.first, y: block.first.y + row }, block.width)
  })

  top = try rows.find_where(row => row.has(false))
  bottom = try rows.find_last_where(row => row.has(false))
  var left = block.width - 1, right = 0
  for row in rows {
    if row.find(false) is some(first) { left = min(left, first) }
    if row.find_last(false) is some(last) { right = max(right, last) }
  }

  first = Point { x: block.first.x + left, y: block.first.y + top }
  Block { first, width: right + 1 - left, height: bottom + 1 - top }
}

fn Search.best_in_block(self, background: Picture, cutout: Cutout, whole: Block) -> Placement? {
  claim if result is some(found) {
    @keeps_titles_clear(cutout, found.at)
      and whole.first.x <= found.at.x < whole.first.x + whole.width
      and whole.first.y <= found.at.y < whole.first.y + whole.height
  }

  block = try @allowed_part(cutout, whole)
  costs = block_costs(background, cutout, block)
  winners = parallel.filled_by(block.height, row => {
    first = Point { x: block.first.x, y: block.first.y + row }
    @best_in_row(cutout, first, costs[row * block_size..][..block.width])
  })

  var best: Placement? = none
  for winner in winners { best = @better(winner, best) }
  best
}

// `band` is a rectangle of placements, no higher than a block.
fn Search.best_in_band(self, background: Picture, cutout: Cutout, band: Rect) -> Placement? {
  require band.bottom - band.top < block_size
  claim if result is some(found) { @allows(cutout, band, found) }

  height = band.bottom + 1 - band.top
  var best: Placement? = none
  for x in band.left..=band.right by block_size {
    width = min(band.right + 1 - x, block_size)
    block = Block { first: Point { x, y: band.top }, width, height }
    best = @better(@best_in_block(background, cutout, block), best)
  }

  best
}

pub fn Search.best(self, background: Picture, cutout: Cutout) -> Placement {
  claim if succeeds {
    every title in @titles { cutout.avoids(result.at, title) }
  }

  claim if succeeds {
    (result.at.x - @wanted.x).abs() <= @radius and (result.at.y - @wanted.y).abs() <= @radius
  }

  claim if succeeds {
    result.at.x + cutout.width <= background.width
      and result.at.y + cutout.height() <= background.height()
  }

  left = max(@wanted.x - @radius, 0)
  top = max(@wanted.y - @radius, 0)
  right = min(@wanted.x + @radius, background.width - cutout.width)
  bottom = min(@wanted.y + @radius, background.height() - cutout.height())
  if right < left or bottom < top { fail Problem.does_not_fit }

  winners = parallel.filled_by((bottom - top) / block_size + 1, band => {
    y = top + band * block_size
    area = Rect { left, top: y, right, bottom: min(y + block_size - 1, bottom) }
    @best_in_band(background, cutout, area)
  })

  var best: Placement? = none
  for winner in winners { best = @better(winner, best) }
  best else fail Problem.covers_title
}
