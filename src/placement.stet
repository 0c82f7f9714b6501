// Chooses where the cutout goes: the allowed placement whose border needs the least correction.
import parallel
import ./costs { Block, block_costs, block_size, cost_around }
import ./cutout { Cutout }
import ./geometry { Position, Rect, SignedCoordinate }
import ./overlap { avoids, flag_overlaps }
import ./picture { Picture }

// The cutout's top left may be up to `radius` pixels from `wanted`, both across and down. Its box
// may reach `overhang` pixels beyond each side of the background.
pub data Search { wanted: Position, radius: Size, titles: List<Rect> = [], overhang: Size = 0 }

// `cost` is the sum of the squared differences in red, green and blue at the border points. The
// differences are in parts of a level.
pub data Placement { at: Position, cost: Int }

pub table Problem | message: LogLine {
  does_not_fit    | "the cutout doesn't fit within the background at any nearby placement"
  misses_frame    | "none of the cutout's pixels lands on the background at any nearby placement"
  covers_title    | "every nearby placement covers a title area"
}

// Of two placements with the same cost, the one that's nearer to where the artist asked is better,
// and then the one that's higher, or further left.
fn Search.rank(self, placement: Placement) -> (Int, i128, Int, Int) {
  (across, down) = (placement.at.x - @wanted.x, placement.at.y - @wanted.y)
  (placement.cost, i128(across) * across + i128(down) * down, down, across)
}

fn Search.would_improve(self, candidate: Placement, best: Placement?) -> Bool {
  claim result == not (best is some(current) and @prefers(current, candidate.at, candidate.cost))

  current = best else return true
  @rank(candidate) < @rank(current)
}

fn frame(background: Picture) -> Rect {
  Rect { left: 0, top: 0, right: background.width - 1, bottom: background.height() - 1 }
}

// Whether at least one of the cutout's pixels is on the background.
spec fn lands(background: Picture, cutout: Cutout, at: Position) -> Bool {
  not avoids(cutout, at, frame(background))
}

// Whether the cutout has none of the title's pixels that are on the background.
pub spec fn keeps_clear(background: Picture, cutout: Cutout, at: Position, title: Rect) -> Bool {
  every x in title.left..min(title.right + 1, background.width) {
    every y in title.top..min(title.bottom + 1, background.rows.size) {
      not cutout.covers(at, x, y)
    }
  }
}

// Whether the cutout lands on the background, and covers no title there.
spec fn Search.is_free(self, background: Picture, cutout: Cutout, at: Position) -> Bool {
  lands(background, cutout, at)
    and every title in @titles { keeps_clear(background, cutout, at, title) }
}

spec fn Search.is_near(self, at: Position) -> Bool {
  (at.x - @wanted.x).abs() <= @radius and (at.y - @wanted.y).abs() <= @radius
}

spec fn Search.fits(self, background: Picture, cutout: Cutout, at: Position) -> Bool {
  -@overhang <= at.x <= background.width + @overhang - cutout.width
    and -@overhang <= at.y <= background.rows.size + @overhang - cutout.spans.size
}

pub spec fn Search.allows(self, background: Picture, cutout: Cutout, at: Position) -> Bool {
  @is_near(at) and @fits(background, cutout, at) and @is_free(background, cutout, at)
}

// The correction that the border needs when the cutout's top left is at `at`.
pub spec fn cost_at(background: Picture, cutout: Cutout, at: Position) -> Int {
  cost_around(background, cutout.border, at.x, at.y)
}

spec fn Search.squared_distance(self, at: Position) -> Int {
  opaque
  (at.x - @wanted.x) * (at.x - @wanted.x) + (at.y - @wanted.y) * (at.y - @wanted.y)
}

// Whether `found` is at least as good as another placement, by the rule in NOTES.md.
pub spec fn Search.prefers(self, found: Placement, at: Position, cost: Int) -> Bool {
  if found.cost != cost { return found.cost < cost }
  if @squared_distance(found.at) != @squared_distance(at) {
    return @squared_distance(found.at) < @squared_distance(at)
  }

  if found.at.y != at.y { found.at.y < at.y } else { found.at.x <= at.x }
}

// The placements from `left, top` up to `end_x, end_y`. There may be none.
spec data Candidates { left: Int, top: Int, end_x: Int, end_y: Int }

spec fn Candidates.has(self, at: Position) -> Bool {
  @left <= at.x < @end_x and @top <= at.y < @end_y
}

spec fn candidates(left: Int, top: Int, end_x: Int, end_y: Int) -> Candidates {
  Candidates { left, top, end_x, end_y }
}

spec fn candidates_in(block: Block) -> Candidates {
  candidates(
    block.first.x,
    block.first.y,
    block.first.x + block.width,
    block.first.y + block.height,
  )
}

// Whether `best` is the best free one of the candidates, or none if none is free.
spec fn Search.is_best_in(
  self,
  background: Picture,
  cutout: Cutout,
  among: Candidates,
  best: Placement?,
) -> Bool {
  (if best is some(found) {
    among.has(found.at)
      and @is_free(background, cutout, found.at)
      and found.cost == cost_at(background, cutout, found.at)
  })
    and every at: Position {
      if among.has(at) and @is_free(background, cutout, at) {
        best is some(found) and @prefers(found, at, cost_at(background, cutout, at))
      }
    }
}

// Returns which of `count` placements, from `first` rightward, put any pixel on the background.
fn landing_in_row(background: Picture, cutout: Cutout, first: Position, count: Size) -> List<Bool> {
  require first.x + count <= 1 << 31
  claim result.size == count
  claim every i in 0..count {
    result[i] == lands(background, cutout, Position { x: first.x + i, y: first.y })
  }

  var landing = List.filled(count, false)
  flag_overlaps(cutout, first, frame(background), edit landing)
  landing
}

// Returns which of those would miss the background, or cover some of a title.
fn Search.blocked_in_row(
  self,
  background: Picture,
  cutout: Cutout,
  first: Position,
  count: Size,
) -> List<Bool> {
  require first.x + count <= 1 << 31
  claim result.size == count
  claim every i in 0..count {
    result[i] == not @is_free(background, cutout, Position { x: first.x + i, y: first.y })
  }

  var blocked = landing_in_row(background, cutout, first, count).map(is_landing => not is_landing)
  for title in @titles {
    if title.intersection(frame(background)) is some(part) {
      flag_overlaps(cutout, first, part, edit blocked)
    }
  }

  blocked
}

// `costs` are for the placements from `first` rightward.
fn Search.best_in_row(
  self,
  background: Picture,
  cutout: Cutout,
  first: Position,
  costs: [Int],
) -> Placement? {
  claim if result is some(found) {
    @is_free(background, cutout, found.at)
      and found.at.y == first.y
      and first.x <= found.at.x < first.x + costs.size
      and found.cost == costs[found.at.x - first.x]
  }

  // No allowed placement in the row is missed, or is better.
  claim every at: Position {
    if at.y == first.y
        and first.x <= at.x < first.x + costs.size
        and @is_free(background, cutout, at) {
      result is some(found) and @prefers(found, at, costs[at.x - first.x])
    }
  }

  blocked = @blocked_in_row(background, cutout, first, costs.size)
  var best: Placement? = none
  for i, cost in costs {
    candidate = Placement { at: Position { x: first.x + i, y: first.y }, cost }
    if not blocked[i] and @would_improve(candidate, best) { best = candidate }
  }

  best
}

fn Search.better(self, a: Placement?, b: Placement?) -> Placement? {
  claim result == a or result == b
  claim if a is some(other) {
    result is some(found) and @prefers(found, other.at, other.cost)
  }

  claim if b is some(other) {
    result is some(found) and @prefers(found, other.at, other.cost)
  }

  if a is some(candidate) and @would_improve(candidate, b) { a } else { b }
}

// Returns the smallest part of a block that has all of its allowed placements, if there are any.
fn Search.allowed_part(self, background: Picture, cutout: Cutout, block: Block) -> Block? {
  claim if result is some(part) {
    block.first.x <= part.first.x
      and part.first.x + part.width <= block.first.x + block.width
      and block.first.y <= part.first.y
      and part.first.y + part.height <= block.first.y + block.height
  }

  claim every at: Position {
    if candidates_in(block).has(at) and @is_free(background, cutout, at) {
      result is some(part) and candidates_in(part).has(at)
    }
  }

  rows = parallel.filled_by(block.height, row => {
    @blocked_in_row(
      background,
      cutout,
      Position { ..block.first, y: block.first.y + row },
      block.width,
    )
  })

  prove every at: Position {
    if candidates_in(block).has(at) and @is_free(background, cutout, at) {
      rows[at.y - block.first.y].size == block.width
        and not rows[at.y - block.first.y][at.x - block.first.x]
        and rows[at.y - block.first.y].has(false)
    }
  }

  top = try rows.find_where(row => row.has(false))
  bottom = try rows.find_last_where(row => row.has(false))
  var left = block.width - 1, right = 0
  for done, row in rows {
    invariant every y in 0..done {
      every x in 0..rows[y].size { rows[y][x] or left <= x <= right }
    }

    if row.find(false) is some(first) { left = min(left, first) }
    if row.find_last(false) is some(last) { right = max(right, last) }
  }

  first = Position { x: block.first.x + left, y: block.first.y + top }
  Block { first, width: right + 1 - left, height: bottom + 1 - top }
}

fn Search.best_in_block(self, background: Picture, cutout: Cutout, whole: Block) -> Placement? {
  claim @is_best_in(background, cutout, candidates_in(whole), result)

  block = try @allowed_part(background, cutout, whole)
  costs = block_costs(background, cutout.border, block)
  winners = parallel.filled_by(block.height, row => {
    first = Position { x: block.first.x, y: block.first.y + row }
    @best_in_row(background, cutout, first, costs[row * block_size..][..block.width])
  })

  spec all = candidates_in(block)
  var best: Placement? = none
  for row, winner in winners {
    invariant @is_best_in(background, cutout, Candidates { ..all, end_y: all.top + row }, best)

    best = @better(winner, best)
  }

  best
}

// A row of blocks has the placements from `first` to the column `right`.
fn Search.best_in_block_row(
  self,
  background: Picture,
  cutout: Cutout,
  first: Position,
  right: SignedCoordinate,
  height: Size,
) -> Placement? {
  require first.x <= right, 1 <= height <= block_size
  claim @is_best_in(
    background,
    cutout,
    candidates(first.x, first.y, right + 1, first.y + height),
    result,
  )

  var best: Placement? = none
  for x in first.x..=right by block_size {
    width = min(right + 1 - x, block_size)
    block = Block { first: Position { ..first, x }, width, height }
    winner = @best_in_block(background, cutout, block)
    best = @better(winner, best)
  }

  best
}

// Returns the first and the last place, across or down, at which a box of this size is near enough
// and fits the room.
fn Search.range(self, wanted: SignedCoordinate, size: Size, room: Size) -> (Int, Int)? {
  (first, last) =
    (max(wanted - @radius, -@overhang), min(wanted + @radius, room + @overhang - size))
  if first <= last { (first, last) } else { none }
}

pub fn Search.best(self, background: Picture, cutout: Cutout) -> Placement {
  claim if succeeds { @allows(background, cutout, result.at) }
  claim if succeeds { result.cost == cost_at(background, cutout, result.at) }

  // If any placement is allowed, one is found, and no other needs less correction or wins a tie.
  claim every at: Position {
    if @allows(background, cutout, at) {
      succeeds
        and result.cost <= cost_at(background, cutout, at)
        and @prefers(result, at, cost_at(background, cutout, at))
    }
  }

  // It's only said not to fit if that's so.
  claim every at: Position {
    if @is_near(at) and @fits(background, cutout, at) { never fails :does_not_fit }
  }

  across = @range(@wanted.x, cutout.width, background.width) else fail Problem.does_not_fit
  down = @range(@wanted.y, cutout.height(), background.height()) else fail Problem.does_not_fit

  // Any further out, even the box misses the frame.
  (left, right) = (max(across.0, 1 - cutout.width), min(across.1, background.width - 1))
  (top, bottom) = (max(down.0, 1 - cutout.height()), min(down.1, background.height() - 1))
  if right < left or bottom < top { fail Problem.misses_frame }

  winners = parallel.filled_by((bottom - top) / block_size + 1, block_row => {
    y = top + block_row * block_size
    height = min(bottom + 1 - y, block_size)
    @best_in_block_row(background, cutout, Position { x: left, y }, right, height)
  })

  spec all = candidates(left, top, right + 1, bottom + 1)
  var best: Placement? = none
  for block_row, winner in winners {
    invariant @is_best_in(
      background,
      cutout,
      Candidates { ..all, end_y: min(top + block_row * block_size, bottom + 1) },
      best,
    )

    best = @better(winner, best)
  }

  best else {
    can_land = any y in top..=bottom {
      landing_in_row(background, cutout, Position { x: left, y }, right + 1 - left).has(true)
    }

    fail if can_land { Problem.covers_title } else { Problem.misses_frame }
  }
}
