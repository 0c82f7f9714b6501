// Finishes each tile: weighs the stretches that are still near it against each of its pixels, and
// divides the sums by the weights.
part of membrane

// The border's channels, as they've spread to each pixel of a tile. `interior` has a bit for each
// pixel that's strictly inside the outline, and the other pixels may have anything.
data Patch {
  corner: Point,
  interior: [u16; tile_size],
  values: List<Tile> = [],  // for each channel
  is_doubtful: Bool = true,
}

// Returns the levels to add to red, green or blue, for a pixel that gets all of its correction.
inline fn Patch.correction(self, channel: Size, x: Size, y: Size) -> F32 {
  @values[channel][y][x] * (1.0 / one_level)
}

inline fn Patch.opacity(self, x: Size, y: Size) -> F32 { @values[opacity_index][y][x] }

// Fills in the patch's values from its tile's cell.
simd fn Weigher.finish(self, cell: Cell, edit patch: Patch) {
  var sums = [[[F32(0); tile_size]; tile_size]; sum_count]
  var errors = [[cell.error; tile_size]; tile_size]
  for c in 0..sum_count { grid.fill_tile(cell.sums[c], edit sums[c]) }
  for y in 0..tile_size by 2 {
    if patch.interior[y] | patch.interior[y + 1] == 0 { continue }
    for batch in cell.near.chunks(stretches_per_batch) {
      (near, limit) =
        stretch.weigh_near(@stretches, batch, Point { ..patch.corner, y: patch.corner.y + y })
      for row in 0..2 {
        for c in 0..sum_count {
          for k in 0..tile_size { sums[c][y + row][k] += near[c][row * tile_size + k] }
        }

        for k in 0..tile_size {
          errors[y + row][k] += near_error * limit[row * tile_size + k]
        }
      }
    }
  }

  patch.fill(@range, sums, errors)
}

// Returns each channel's weighted average in row `y`, and one over the sum of the weights.
inline fn average_row(sums: [Tile; sum_count], y: Size) -> ([Lanes; channel_count], Lanes) {
  var averages = [[F32(0); tile_size]; channel_count], scale = [F32(0); tile_size]
  for k in 0..tile_size { scale[k] = 1.0 / sums[weight_index][y][k] }
  for c in 0..channel_count {
    for k in 0..tile_size { averages[c][k] = sums[c][y][k] * scale[k] }
  }

  (averages, scale)
}

// Takes its values from the sums over the whole border, and asks the budget if they can be trusted.
simd fn Patch.fill(edit self, range: Range, sums: [Tile; sum_count], errors: Tile) {
  var values = [[[F32(0); tile_size]; tile_size]; channel_count], doubtful: u16 = 0
  for y in 0..tile_size {
    (averages, scale) = average_row(sums, y)
    doubtful |= @interior[y] & ~error_budget.sure_pixels(range, averages, errors[y], scale)
    for c in 0..channel_count {
      for k in 0..tile_size { values[c][y][k] = range.middle[c] + averages[c][k] }
    }
  }

  (@values, @is_doubtful) = (copy values[..], doubtful != 0)
}

// Returns the bits for the interior pixels of each tile in a strip.
fn Weigher.interiors(self, top: Size) -> List<[u16; tile_size]> {
  var tiles = List.filled(@cutout.width.ceil_div(tile_size), [u16(0); tile_size])
  for y in top..min(top + tile_size, @cutout.height()) {
    for span in @cutout.spans[y] {
      if span.zone is not :interior { continue }
      for column in span.left / tile_size..=span.right / tile_size {
        first = max(span.left - column * tile_size, 0)
        end = min(span.right + 1 - column * tile_size, tile_size)
        tiles[column][y - top] |= u16((1 << end) - (1 << first))
      }
    }
  }

  tiles
}

// Passes on each of a strip's patches, row by row. Some may be doubtful.
fn Weigher.each_patch(self, strip: Strip, handle: fn(take Patch)) {
  if strip.size > tile_size {
    for half in 0..2 { @each_patch(@half_of(strip, half), handle) }
    return
  }

  interiors = @interiors(strip.top)
  for cell in strip.cells {
    corner = Point { x: cell.area.left, y: strip.top }
    var patch = Patch { corner, interior: interiors[cell.area.left / tile_size] }
    @finish(cell, edit patch)
    handle(patch)
  }
}

// Passes on each of a strip's patches once it's settled, most of them while they're in the cache.
fn Weigher.each_settled_patch(self, strip: Strip, handle: fn(Patch)) {
  var doubtful = List<Patch>()
  @each_patch(strip, (take patch) => {
    if patch.is_doubtful { doubtful.push(patch) } else { handle(patch) }
  })

  @settle(edit doubtful)
  for patch in doubtful { handle(patch) }
}

// Returns the patches of all the strips, row by row, once they've been settled together.
fn Weigher.all_patches(self, strips: [Strip]) -> List<Patch> {
  by_strip = parallel.map(strips, strip => {
    var found = List<Patch>()
    @each_patch(strip, (take patch) => found.push(patch))
    found
  })

  var patches = List<Patch>()
  for found in take by_strip { patches.append(found) }
  @settle(edit patches)
  patches
}
