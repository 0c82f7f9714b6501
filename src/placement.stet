// Chooses where the cutout goes: the allowed placement whose border needs the least correction.
import parallel
import ./costs { Block, block_costs, block_size, cost_around }
import ./cutout { Cutout }
import ./geometry { Position, Rect }
import ./picture { Picture }

// The cutout's top left may be up to `radius` pixels from `wanted`, both across and down.
pub data Search { wanted: Position, radius: Size, titles: List<Rect> = [] }

// `cost` is the sum of the squared differences in red, green and blue at the border points. The
// differences are in parts of a level.
pub data Placement { at: Position, cost: Int }

pub table Problem | message: LogLine {
  does_not_fit    | "the cutout doesn't fit within the background at any nearby placement"
  covers_title    | "every nearby placement covers a title area"
}

// Of two placements with the same cost, the one that's nearer to where the artist asked is better,
// and then the one that's higher, or further left.
fn Search.rank(self, placement: Placement) -> (Int, i128, Int, Int) {
  (across, down) = (placement.at.x - @wanted.x, placement.at.y - @wanted.y)
  (placement.cost, i128(across) * across + i128(down) * down, down, across)
}

fn Search.would_improve(self, candidate: Placement, best: Placement?) -> Bool {
  claim result == not (best is some(current) and @prefers(current, candidate.at, candidate.cost))

  current = best else return true
  @rank(candidate) < @rank(current)
}

spec fn Search.keeps_titles_clear(self, cutout: Cutout, at: Position) -> Bool {
  every title in @titles { cutout.avoids(at, title) }
}

spec fn Search.is_near(self, at: Position) -> Bool {
  (at.x - @wanted.x).abs() <= @radius and (at.y - @wanted.y).abs() <= @radius
}

spec fn fits(background: Picture, cutout: Cutout, at: Position) -> Bool {
  0 <= at.x <= background.width - cutout.width
    and 0 <= at.y <= background.rows.size - cutout.spans.size
}

pub spec fn Search.allows(self, background: Picture, cutout: Cutout, at: Position) -> Bool {
  @is_near(at) and fits(background, cutout, at) and @keeps_titles_clear(cutout, at)
}

// The correction that the border needs when the cutout's top left is at `at`.
pub spec fn cost_at(background: Picture, cutout: Cutout, at: Position) -> Int {
  cost_around(background, cutout, cutout.border, at.x, at.y)
}

spec fn Search.squared_distance(self, at: Position) -> Int {
  opaque
  (at.x - @wanted.x) * (at.x - @wanted.x) + (at.y - @wanted.y) * (at.y - @wanted.y)
}

// Whether `found` is at least as good as another placement, by the rule in NOTES.md.
pub spec fn Search.prefers(self, found: Placement, at: Position, cost: Int) -> Bool {
  if found.cost != cost { return found.cost < cost }
  if @squared_distance(found.at) != @squared_distance(at) {
    return @squared_distance(found.at) < @squared_distance(at)
  }

  if found.at.y != at.y { found.at.y < at.y } else { found.at.x <= at.x }
}

// The placements from `left, top` up to `end_x, end_y`. There may be none.
spec data Area { left: Int, top: Int, end_x: Int, end_y: Int }

spec fn Area.has(self, at: Position) -> Bool { @left <= at.x < @end_x and @top <= at.y < @end_y }

spec fn area(left: Int, top: Int, end_x: Int, end_y: Int) -> Area {
  Area { left, top, end_x, end_y }
}

spec fn area_of(block: Block) -> Area {
  area(block.first.x, block.first.y, block.first.x + block.width, block.first.y + block.height)
}

// Whether `best` is the best placement in the area that keeps the titles clear, or none if none
// does.
spec fn Search.is_best_in(
  self,
  background: Picture,
  cutout: Cutout,
  area: Area,
  best: Placement?,
) -> Bool {
  (if best is some(found) {
    area.has(found.at)
      and @keeps_titles_clear(cutout, found.at)
      and found.cost == cost_at(background, cutout, found.at)
  })
    and every at: Position {
      if area.has(at) and @keeps_titles_clear(cutout, at) {
        best is some(found) and @prefers(found, at, cost_at(background, cutout, at))
      }
    }
}

// Returns which of `count` placements, from `first` rightward, would cover some of a title.
fn Search.blocked_in_row(self, cutout: Cutout, first: Position, count: Size) -> List<Bool> {
  require first.x + count <= 1 << 31
  claim result.size == count
  claim every i in 0..count {
    result[i] == not @keeps_titles_clear(cutout, Position { x: first.x + i, y: first.y })
  }

  var blocked = List.filled(count, false)
  for title in @titles { cutout.mark_overlaps(first, title, edit blocked) }
  blocked
}

// `costs` are for the placements from `first` rightward.
fn Search.best_in_row(self, cutout: Cutout, first: Position, costs: [Int]) -> Placement? {
  claim if result is some(found) {
    @keeps_titles_clear(cutout, found.at)
      and found.at.y == first.y
      and first.x <= found.at.x < first.x + costs.size
      and found.cost == costs[found.at.x - first.x]
  }

  // No allowed placement in the row is missed, or is better.
  claim every at: Position {
    if at.y == first.y
        and first.x <= at.x < first.x + costs.size
        and @keeps_titles_clear(cutout, at) {
      result is some(found) and @prefers(found, at, costs[at.x - first.x])
    }
  }

  blocked = @blocked_in_row(cutout, first, costs.size)
  var best: Placement? = none
  for i, cost in costs {
    candidate = Placement { at: Position { x: first.x + i, y: first.y }, cost }
    if not blocked[i] and @would_improve(candidate, best) { best = candidate }
  }

  best
}

fn Search.better(self, a: Placement?, b: Placement?) -> Placement? {
  claim result == a or result == b
  claim if a is some(other) {
    result is some(found) and @prefers(found, other.at, other.cost)
  }

  claim if b is some(other) {
    result is some(found) and @prefers(found, other.at, other.cost)
  }

  if a is some(candidate) and @would_improve(candidate, b) { a } else { b }
}

// Returns the smallest part of a block that has all of its allowed placements, if there are any.
fn Search.allowed_part(self, cutout: Cutout, block: Block) -> Block? {
  claim if result is some(part) {
    block.first.x <= part.first.x
      and part.first.x + part.width <= block.first.x + block.width
      and block.first.y <= part.first.y
      and part.first.y + part.height <= block.first.y + block.height
  }

  claim every at: Position {
    if area_of(block).has(at) and @keeps_titles_clear(cutout, at) {
      result is some(part) and area_of(part).has(at)
    }
  }

  rows = parallel.filled_by(block.height, row => {
    @blocked_in_row(cutout, Position { ..block.first, y: block.first.y + row }, block.width)
  })

  prove every at: Position {
    if area_of(block).has(at) and @keeps_titles_clear(cutout, at) {
      rows[at.y - block.first.y].size == block.width
        and not rows[at.y - block.first.y][at.x - block.first.x]
        and rows[at.y - block.first.y].has(false)
    }
  }

  top = try rows.find_where(row => row.has(false))
  bottom = try rows.find_last_where(row => row.has(false))
  var left = block.width - 1, right = 0
  for done, row in rows {
    invariant every y in 0..done {
      every x in 0..rows[y].size { rows[y][x] or left <= x <= right }
    }

    if row.find(false) is some(first) { left = min(left, first) }
    if row.find_last(false) is some(last) { right = max(right, last) }
  }

  first = Position { x: block.first.x + left, y: block.first.y + top }
  Block { first, width: right + 1 - left, height: bottom + 1 - top }
}

fn Search.best_in_block(self, background: Picture, cutout: Cutout, whole: Block) -> Placement? {
  claim @is_best_in(background, cutout, area_of(whole), result)

  block = try @allowed_part(cutout, whole)
  costs = block_costs(background, cutout, block)
  winners = parallel.filled_by(block.height, row => {
    first = Position { x: block.first.x, y: block.first.y + row }
    @best_in_row(cutout, first, costs[row * block_size..][..block.width])
  })

  spec all = area_of(block)
  var best: Placement? = none
  for row, winner in winners {
    invariant @is_best_in(background, cutout, Area { ..all, end_y: all.top + row }, best)

    best = @better(winner, best)
  }

  best
}

// `band` is a rectangle of placements, no higher than a block.
fn Search.best_in_band(self, background: Picture, cutout: Cutout, band: Rect) -> Placement? {
  require band.bottom - band.top < block_size
  claim @is_best_in(
    background,
    cutout,
    area(band.left, band.top, band.right + 1, band.bottom + 1),
    result,
  )

  height = band.bottom + 1 - band.top
  var best: Placement? = none
  for x in band.left..=band.right by block_size {
    width = min(band.right + 1 - x, block_size)
    block = Block { first: Position { x, y: band.top }, width, height }
    winner = @best_in_block(background, cutout, block)
    best = @better(winner, best)
  }

  best
}

pub fn Search.best(self, background: Picture, cutout: Cutout) -> Placement {
  claim if succeeds { @allows(background, cutout, result.at) }
  claim if succeeds { result.cost == cost_at(background, cutout, result.at) }

  // If any placement is allowed, one is found, and no other needs less correction or wins a tie.
  claim every at: Position {
    if @allows(background, cutout, at) {
      succeeds
        and result.cost <= cost_at(background, cutout, at)
        and @prefers(result, at, cost_at(background, cutout, at))
    }
  }

  // It's only said not to fit if that's so.
  claim every at: Position {
    if @is_near(at) and fits(background, cutout, at) { never fails :does_not_fit }
  }

  left = max(@wanted.x - @radius, 0)
  top = max(@wanted.y - @radius, 0)
  right = min(@wanted.x + @radius, background.width - cutout.width)
  bottom = min(@wanted.y + @radius, background.height() - cutout.height())
  if right < left or bottom < top { fail Problem.does_not_fit }

  winners = parallel.filled_by((bottom - top) / block_size + 1, band => {
    y = top + band * block_size
    @best_in_band(background, cutout, Rect {
      left,
      top: y,
      right,
      bottom: min(y + block_size - 1, bottom),
    })
  })

  spec all = area(left, top, right + 1, bottom + 1)
  var best: Placement? = none
  for band, winner in winners {
    invariant @is_best_in(
      background,
      cutout,
      Area { ..all, end_y: min(top + band * block_size, bottom + 1) },
      best,
    )

    best = @better(winner, best)
  }

  best else fail Problem.covers_title
}
