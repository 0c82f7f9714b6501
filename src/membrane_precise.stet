// Does the doubtful tiles again, in double precision.
//
// It goes the same way as the first try, but starts from the box around just those tiles, and
// halves that again and again. So neighbors share the work for what's far from them all, and a lone
// tile goes round the border only once.
part of membrane

// The sums for each channel and the weights, at n by n positions, row by row.
type PreciseSums<n> = [[[F64; n]; n]; sum_count]

// A `Cell` in double precision, whose area needn't be square.
type PreciseCell {
  area: Rect,
  sums: PreciseSums<samples_across> = [[[0.0; samples_across]; samples_across]; sum_count],
  error: F64 = 0.0,
  near: List<Size>,
}

fn area_of(patches: [Patch]) -> Rect {
  corners = Rect.around(patches.map(patch => patch.corner))
  Rect { ..corners, right: corners.right + tile_size - 1, bottom: corners.bottom + tile_size - 1 }
}

// Rows and columns of positions, which are measured from `corner`.
data Positions<n> { corner: Point, across: [F64; n], down: [F64; n] }

fn samples_in(area: Rect) -> Positions<samples_across> {
  var across = [0.0; samples_across], down = [0.0; samples_across]
  for i, position in grid.positions {
    (across[i], down[i]) =
      (grid.offset(position, area.width()), grid.offset(position, area.height()))
  }

  Positions { corner: Point { x: area.left, y: area.top }, across, down }
}

fn Patch.pixels(self) -> Positions<tile_size> {
  var steps = [0.0; tile_size]
  for k in 0..tile_size { steps[k] = F64(k) }
  Positions { corner: @corner, across: steps, down: steps }
}

// Returns the cell's sums at other positions within it.
simd fn PreciseCell.sums_at<n>(self, wanted: Positions<n>) -> PreciseSums<n> {
  (left, top) = (F64(wanted.corner.x - @area.left), F64(wanted.corner.y - @area.top))
  var columns = [0.0; n], rows = [0.0; n]
  for k in 0..n {
    columns[k] = grid.position(left + wanted.across[k], @area.width())
    rows[k] = grid.position(top + wanted.down[k], @area.height())
  }

  (across, down) = (grid.shares(columns), grid.shares(rows))
  var sums = [[[0.0; n]; n]; sum_count]
  for c, samples in @sums {
    for j, row in samples {
      var widened = [0.0; n]
      for i, sample in row {
        for x in 0..n { widened[x] = sample.mul_add(across[i][x], widened[x]) }
      }

      for y in 0..n {
        for x in 0..n {
          sums[c][y][x] = down[j][y].mul_add(widened[x], sums[c][y][x])
        }
      }
    }
  }

  sums
}

fn Weigher.add_precisely<n>(self, chosen: [Size], wanted: Positions<n>, edit sums: PreciseSums<n>) {
  if chosen.is_empty() { return }

  for y in 0..n by tile_size / n {
    var across = [0.0; tile_size], down = [0.0; tile_size]
    for k in 0..tile_size {
      (across[k], down[k]) = (wanted.across[k % n], wanted.down[y + k / n])
    }

    found = stretch.weigh_precisely(@cutout.border, @values, chosen, wanted.corner, across, down)
    for c, lanes in found {
      for k, sum in lanes { sums[c][y + k / n][k % n] += sum }
    }
  }
}

// Returns the cell for a part of this one's area, which inherits all that this one has.
fn PreciseCell.child(self, area: Rect) -> PreciseCell {
  PreciseCell { ..self, area, sums: @sums_at(samples_in(area)) }
}

// Does for a precise cell what `add_far` does for an ordinary one.
fn Weigher.add_far_precisely(self, edit cell: PreciseCell, gap: F32) {
  area = cell.area
  var error = cell.error
  far = @take_far(edit cell.near, area, gap, (length, distance) => {
    error += error_budget.precise_far_error(length, distance, area)
  })

  cell.error = error
  @add_precisely(far, samples_in(area), edit cell.sums)
}

// Once the whole border is in the sums, nothing is left to cancel, so this loses little.
simd fn in_single_precision(sums: PreciseSums<tile_size>) -> [Tile; sum_count] {
  var rounded = [[[F32(0); tile_size]; tile_size]; sum_count]
  for c in 0..sum_count {
    for y in 0..tile_size {
      for k in 0..tile_size { rounded[c][y][k] = F32(sums[c][y][k]) }
    }
  }

  rounded
}

// Fills in the values of some patches that are within `parent`. It changes their order.
fn Weigher.redo(self, parent: PreciseCell, gap: F32, edit patches: [Patch]) {
  area = area_of(patches)
  var cell = parent.child(area)
  @add_far_precisely(edit cell, gap)
  if patches.size == 1 {
    var sums = cell.sums_at(patches[0].pixels())
    @add_precisely(cell.near, patches[0].pixels(), edit sums)
    patches[0].fill(@range, in_single_precision(sums), [[F32(cell.error); tile_size]; tile_size])
    return
  }

  patches.sort_by_int(patch => half_with(area, patch.corner))
  middle = patches.count(patch => half_with(area, patch.corner) == 0)
  parallel.parts(edit patches, [0, middle, patches.size], (_, edit half) => {
    @redo(cell, gap, edit half)
  })
}

// The area's longer side is the one that's halved.
fn half_with(area: Rect, pixel: Point) -> Half {
  if area.width() > area.height() {
    Int(2 * (pixel.x - area.left) >= area.width())
  } else {
    Int(2 * (pixel.y - area.top) >= area.height())
  }
}

// Does the doubtful patches again until none is left. They all come row by row, and are left so.
// The gap doubles each time, so at worst nothing is far, and then it's just the plain formula.
fn Weigher.settle(self, edit patches: [Patch]) {
  var gap = 1.25 * @gap  // This seldom needs a second round.
  loop {
    count = patches.count(patch => patch.is_doubtful)
    if count == 0 { return }

    patches.sort_by_int(patch => Int(not patch.is_doubtful))
    whole = PreciseCell { area: area_of(patches[..count]), near: @every_stretch() }
    @redo(whole, gap, edit patches[..count])
    patches.sort_by(patch => (patch.corner.y, patch.corner.x))
    was_nothing_far = gap * F32(tile_size) > F32(@cutout.width + @cutout.height())
    if was_nothing_far { return }
    gap *= 2.0
  }
}
