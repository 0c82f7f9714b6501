// Weighs the far parts of the border, at the samples of ever smaller cells.
//
// The cutout starts as one square cell, which is quartered again and again down to tiles. Each cell
// inherits its parent's sums, and adds the stretches that are far for a cell of its size.
part of membrane

// `sums` are at the area's samples, over all the stretches but the `near` ones. There's one for
// each channel and one for the weights, and `error` is a limit on the errors in those weights.
type Cell { area: Rect, sums: [Samples; sum_count] = no_sums, error: F32 = 0.0, near: List<Size> }

const no_sums = [[F32(0); samples_across * samples_across]; sum_count]

// The square cells of one size, side by side, that have any visible interior pixels.
type Strip { top: Size, size: Size, cells: List<Cell> }

fn Weigher.every_stretch(self) -> List<Size> { List.filled_by(@stretches.size, i => i) }

// Returns a lower bound on the squared distance between a stretch and an area. Both a node and the
// area's edge may be half a pixel beyond a pixel's center.
inline fn squared_distance(piece: Stretch, area: Rect) -> F32 {
  across = F32(max(max(piece.bounds.left - area.right, area.left - piece.bounds.right) - 1, 0))
  down = F32(max(max(piece.bounds.top - area.bottom, area.top - piece.bounds.bottom) - 1, 0))
  across * across + down * down
}

// Takes the stretches that are far from the area out of `near`, and returns them. It passes the
// length and the squared distance of each to `count_error`.
inline fn Weigher.take_far(
  self,
  edit near: List<Size>,
  area: Rect,
  gap: F32,
  count_error: fn(F32, F32),
) -> List<Size> {
  size = max(area.width(), area.height())
  least = (gap * F32(size)).powi(2)
  var far = List<Size>.filled(near.size, 0), far_count = 0, near_count = 0
  for i in 0..near.size {
    index = near[i]
    distance = squared_distance(@stretches[index], area)
    is_far = distance >= least
    (far[far_count], near[near_count]) = (index, index)
    far_count += Int(is_far)
    near_count += Int(not is_far)
    if is_far { count_error(@stretches[index].length, distance) }
  }

  near.truncate(near_count)
  if size > tile_size { near.shrink_to_fit() }
  far.truncate(far_count)
  far
}

inline fn weigh_for_size(
  size: Size,
  stretches: [Stretch],
  chosen: [Size],
  corner: Point,
  across: Lanes,
  down: Wide,
) -> Sums {
  if size >= large_size {
    stretch.weigh_very_far(stretches, chosen, corner, across, down)
  } else {
    stretch.weigh_far(stretches, chosen, corner, across, down)
  }
}

// Adds the stretches that are far from the cell to its sums.
simd fn Weigher.add_far(self, edit cell: Cell) {
  size = cell.area.width()
  var error = 0.0
  far = @take_far(edit cell.near, cell.area, @gap, (length, distance) => {
    error += F64(error_budget.far_error(length, distance, size))
  })

  cell.error += F32(error)
  if far.is_empty() { return }

  var offsets = [F32(0); samples_across], across = [F32(0); tile_size]
  for i, position in grid.positions { offsets[i] = F32(grid.offset(position, size)) }
  for k in 0..tile_size { across[k] = offsets[k % samples_across] }

  corner = Point { x: cell.area.left, y: cell.area.top }
  for half in 0..2 {
    var down = [F32(0); lane_count], totals = [[0.0; lane_count]; sum_count]
    for k in 0..lane_count {
      down[k] = offsets[half * samples_across / 2 + k / samples_across]
    }

    for batch in far.chunks(stretches_per_batch) {
      sums = weigh_for_size(size, @stretches, batch, corner, across, down)
      for c in 0..sum_count {
        for k in 0..lane_count { totals[c][k] += F64(sums[c][k]) }
      }
    }

    for c in 0..sum_count {
      for k in 0..lane_count { cell.sums[c][half * lane_count + k] += F32(totals[c][k]) }
    }
  }
}

// Returns whether each cell of a strip would have any visible interior pixels.
fn Weigher.occupied(self, top: Size, size: Size) -> List<Bool> {
  shift = size.trailing_zeros()
  var occupied = List.filled((@cutout.width >> shift) + 2, false)
  for y in max(top, @visible.top)..min(top + size, @visible.bottom + 1) {
    for span in @cutout.spans[y] {
      (left, right) = (max(span.left, @visible.left), min(span.right, @visible.right))
      if span.zone is :interior and left <= right {
        occupied[left >> shift..=right >> shift].fill(true)
      }
    }
  }

  occupied
}

// Returns the upper or the lower half of a strip, in cells of half the size.
fn Weigher.half_of(self, strip: Strip, half: Half) -> Strip {
  size = strip.size / 2
  top = strip.top + half * size
  occupied = @occupied(top, size)
  var cells = List<Cell>()
  cells.reserve_exact(occupied.count(is_occupied => is_occupied))
  var left = no_sums, right = no_sums
  for parent in strip.cells {
    for c in 0..sum_count {
      grid.split(parent.sums[c], half, edit left[c], edit right[c])
    }

    x = parent.area.left
    if occupied[x / size] {
      cells.push(Cell { ..parent, area: Rect.square(x, top, size), sums: left })
    }

    if occupied[x / size + 1] {
      cells.push(Cell { ..parent, area: Rect.square(x + size, top, size), sums: right })
    }
  }

  cells.parallel_each((_, edit cell) => @add_far(edit cell))
  Strip { top, size, cells }
}

// Returns a strip of one cell, which is around the whole cutout and has nothing in its sums yet.
fn Weigher.whole(self) -> Strip {
  var size = 2 * band_height
  while size < max(@cutout.width, @cutout.height()) { size *= 2 }
  Strip { top: 0, size, cells: [Cell { area: Rect.square(0, 0, size), near: @every_stretch() }] }
}

// Divides the whole cutout into strips of this size, from the top down.
fn Weigher.strips_of(self, size: Size) -> List<Strip> {
  var strips: List<Strip> = [@whole()]
  while strips[0].size > size {
    count = @cutout.height().ceil_div(strips[0].size / 2)
    strips = parallel.filled_by(count, i => @half_of(strips[i / 2], i % 2))
  }

  strips
}
