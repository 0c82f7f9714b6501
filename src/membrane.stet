// Spreads the border's color differences inward with mean value coordinates.
//
// A pixel's correction is the weighted average of the differences at all the border points. No
// point is skipped or merged with another. But a far point's weight changes smoothly from pixel to
// pixel, so it's only computed at the samples of a cell, and interpolated from those.
//
// The border's opacities are spread in the same way. A pixel that's less opaque than the value
// that reaches it gets only that fraction of its correction.
//
// The stretches that are still near a tile are weighed against each of its pixels.
part membrane_cells, membrane_precise

import parallel
import ./channels { Channels, Range, channel_count, one_level, opacity_index }
import ./cutout { BorderPoint, Cutout }
import ./error_budget { large_size, near_error, stretches_per_batch }
import ./geometry { Point, Rect }
import ./grid { Half, Lanes, Samples, Tile, samples_across, tile_size }
import ./picture { Piece }
import ./stretch { Stretch, Sums, Wide, lane_count, segments_per_stretch, sum_count, weight_index }

// Corrections are handed out in this many steps to a level, so that a pixel is only rounded once.
// A level and a correction still add up within 16 bits.
pub const steps_per_level = 64

// Returns how much border there is for the area that it encloses. A square has 4.
fn crowding_of(cutout: Cutout) -> F32 {
  area = cutout.spans.sum(spans => spans.sum(span => span.right - span.left + 1))
  F32(cutout.border.size) / F32(area).sqrt()
}

// Doubtful tiles that are done together share most of their work. So an outline that's more crowded
// than this has all of its tiles worked out at once, though that takes more memory.
const max_ordinary_crowding: F32 = 40.0

// Bands of this many rows can be worked out apart from each other, with little repeated work.
pub const band_height = 2 * tile_size

pub type Membrane {
  cutout: read Cutout,
  visible: Rect,  // the only pixels whose corrections are wanted, though the whole border counts
  range: Range,
  values: List<Channels>,  // at each border point, from the middle of the range
  is_crowded: Bool,
  gap: F32,
  stretches: List<Stretch>,
  strips: List<Strip> = [],   // each as high as two bands
  patches: List<Patch> = [],  // all of them, row by row, if it's crowded
}

// The border's channels, as they've spread to each pixel of a tile. `interior` has a bit for each
// pixel that's strictly inside the outline, and the other pixels may have anything.
data Patch {
  corner: Point,
  interior: [u16; tile_size],
  values: List<Tile> = [],  // for each channel
  is_doubtful: Bool = true,
}

// Returns the levels to add to red, green or blue, for a pixel that gets all of its correction.
inline fn Patch.correction(self, channel: Size, x: Size, y: Size) -> F32 {
  @values[channel][y][x] * (1.0 / one_level)
}

inline fn Patch.opacity(self, x: Size, y: Size) -> F32 { @values[opacity_index][y][x] }

// Returns a membrane whose only strip is one cell around the whole cutout.
fn Membrane.undivided(
  cutout: Cutout,
  visible: Rect,
  difference_at: fn(BorderPoint) -> [i32; 3],
) -> Membrane {
  var values = cutout.border.map(point => channels.new(difference_at(point), point.color.alpha))
  range = channels.center(edit values)
  stretches = parallel.filled_by(cutout.border.size.ceil_div(segments_per_stretch), i => {
    Stretch.new(cutout.border, values, i * segments_per_stretch)
  })

  crowding = crowding_of(cutout)
  var membrane = Membrane {
    cutout,
    visible,
    range,
    values,
    is_crowded: crowding > max_ordinary_crowding,
    gap: error_budget.usual_gap(crowding, range),
    stretches,
  }

  var size = 2 * band_height
  while size < max(cutout.width, cutout.height()) { size *= 2 }
  whole = Cell { area: Rect.square(0, 0, size), near: membrane.every_stretch() }
  membrane.strips = [Strip { top: 0, size, cells: [whole] }]
  membrane
}

pub fn Membrane.new(
  cutout: Cutout,
  visible: Rect,
  difference_at: fn(BorderPoint) -> [i32; 3],
) -> Membrane {
  var membrane = Membrane.undivided(cutout, visible, difference_at)
  while membrane.strips[0].size > 2 * band_height {
    count = cutout.height().ceil_div(membrane.strips[0].size / 2)
    membrane.strips =
      parallel.filled_by(count, i => membrane.half_of(membrane.strips[i / 2], i % 2))
  }

  if membrane.is_crowded { membrane.patches = membrane.settled_patches() }
  membrane
}

// Fills in the patch's values from its tile's cell.
simd fn Membrane.correct(self, cell: Cell, edit patch: Patch) {
  var sums = [[[F32(0); tile_size]; tile_size]; sum_count]
  var errors = [[cell.error; tile_size]; tile_size]
  for c in 0..sum_count { grid.fill_tile(cell.sums[c], edit sums[c]) }
  for y in 0..tile_size by 2 {
    if patch.interior[y] | patch.interior[y + 1] == 0 { continue }
    for batch in cell.near.chunks(stretches_per_batch) {
      (near, limit) =
        stretch.weigh_near(@stretches, batch, Point { ..patch.corner, y: patch.corner.y + y })
      for row in 0..2 {
        for c in 0..sum_count {
          for k in 0..tile_size { sums[c][y + row][k] += near[c][row * tile_size + k] }
        }

        for k in 0..tile_size {
          errors[y + row][k] += near_error * limit[row * tile_size + k]
        }
      }
    }
  }

  patch.fill(@range, sums, errors)
}

// Returns each channel's weighted average in row `y`, and one over the sum of the weights.
inline fn average_row(sums: [Tile; sum_count], y: Size) -> ([Lanes; channel_count], Lanes) {
  var averages = [[F32(0); tile_size]; channel_count], scale = [F32(0); tile_size]
  for k in 0..tile_size { scale[k] = 1.0 / sums[weight_index][y][k] }
  for c in 0..channel_count {
    for k in 0..tile_size { averages[c][k] = sums[c][y][k] * scale[k] }
  }

  (averages, scale)
}

// Takes its values from the sums over the whole border, and asks the budget if they can be trusted.
simd fn Patch.fill(edit self, range: Range, sums: [Tile; sum_count], errors: Tile) {
  var values = [[[F32(0); tile_size]; tile_size]; channel_count], doubtful: u16 = 0
  for y in 0..tile_size {
    (averages, scale) = average_row(sums, y)
    doubtful |= @interior[y] & ~error_budget.sure_pixels(range, averages, errors[y], scale)
    for c in 0..channel_count {
      for k in 0..tile_size { values[c][y][k] = range.middle[c] + averages[c][k] }
    }
  }

  (@values, @is_doubtful) = (copy values[..], doubtful != 0)
}

// Returns the bits for the interior pixels of each tile in a strip.
fn Membrane.interiors(self, top: Size) -> List<[u16; tile_size]> {
  var tiles = List.filled(@cutout.width.ceil_div(tile_size), [u16(0); tile_size])
  for y in top..min(top + tile_size, @cutout.height()) {
    for span in @cutout.spans[y] {
      if span.zone is not :interior { continue }
      for column in span.left / tile_size..=span.right / tile_size {
        first = max(span.left - column * tile_size, 0)
        end = min(span.right + 1 - column * tile_size, tile_size)
        tiles[column][y - top] |= u16((1 << end) - (1 << first))
      }
    }
  }

  tiles
}

// Passes on each of a strip's patches, row by row. Some may be doubtful.
fn Membrane.each_patch(self, strip: Strip, handle: fn(take Patch)) {
  if strip.size > tile_size {
    for half in 0..2 { @each_patch(@half_of(strip, half), handle) }
    return
  }

  interiors = @interiors(strip.top)
  for cell in strip.cells {
    corner = Point { x: cell.area.left, y: strip.top }
    var patch = Patch { corner, interior: interiors[cell.area.left / tile_size] }
    @correct(cell, edit patch)
    handle(patch)
  }
}

// Returns all of the patches, row by row.
fn Membrane.settled_patches(self) -> List<Patch> {
  by_strip = parallel.map(@strips, strip => {
    var found = List<Patch>()
    @each_patch(strip, (take patch) => found.push(patch))
    found
  })

  var patches = List<Patch>()
  for found in take by_strip { patches.append(found) }
  @settle(edit patches)
  patches
}

// Hands out the corrections row by row, in whole steps. It works them out for a strip of
// tiles at a time, so it's quickest to go down through whole bands.
pub type Reader {
  membrane: read Membrane,
  first: Size,
  pieces: [Piece],      // the pixels to correct, in each row from `first` on
  band: Strip? = none,  // the last one that was used
  top: Size? = none,    // the first row in `corrections`
  stride: Size,
  corrections: List<i16>,
}

pub fn Membrane.reader(self, first: Size, pieces: [Piece]) -> Reader {
  stride = 3 * @cutout.width.round_up(tile_size)
  Reader { membrane: self, first, pieces, stride, corrections: List.filled(tile_size * stride, 0) }
}

// Returns how much of its correction a pixel gets, where the border's opacity has spread to
// `spread`.
inline fn fraction(alpha: u8, spread: F32) -> F32 {
  if F32(alpha) < spread { F32(alpha) / spread } else { 1.0 }
}

// A correction of more than 255 levels has the same effect as one of 255. It's rounded down,
// which never takes it past a half, so an opaque pixel still comes out at the nearest level.
inline fn whole_steps(correction: F32) -> i16 {
  limit = 256 * steps_per_level
  i16((correction * F32(steps_per_level) + F32(limit)).to_int_clamped(0, 2 * limit) - limit)
}

// Returns the opacities of a tile's row, from column `left`. Beyond the piece, they don't matter.
inline fn alphas_at(piece: Piece, left: Size) -> [u8; tile_size] {
  var found = [u8(255); tile_size]
  (alphas, first) = (piece.pixels.alphas[..], left - piece.left)
  if alphas.is_empty() { return found }
  if 0 <= first <= alphas.size - tile_size {
    found.copy_from(alphas[first..first + tile_size])
  } else {
    for k in max(-first, 0)..min(alphas.size - first, tile_size) { found[k] = alphas[first + k] }
  }

  found
}

simd fn Reader.store(edit self, patch: Patch) {
  require patch.values.size == channel_count

  for y in 0..tile_size {
    if patch.interior[y] == 0 { continue }
    piece = @pieces.get(patch.corner.y + y - @first) else continue
    alphas = alphas_at(piece, patch.corner.x)
    edit row = @corrections[y * @stride + 3 * patch.corner.x..][..3 * tile_size]
    for k in 0..tile_size {
      part = fraction(alphas[k], patch.opacity(k, y))
      row[3 * k] = whole_steps(part * patch.correction(0, k, y))
      row[3 * k + 1] = whole_steps(part * patch.correction(1, k, y))
      row[3 * k + 2] = whole_steps(part * patch.correction(2, k, y))
    }
  }
}

// Returns the correction of a pixel that's on the segment after border point number `index`. There
// the two ends have all of the weight, and the nearer one has more.
fn Membrane.on_segment(self, index: Size, x: Size, y: Size, alpha: u8) -> [i16; 3] {
  next = (index + 1) % @values.size
  (gone, left) = (@cutout.border[index].distance_to(x, y), @cutout.border[next].distance_to(x, y))
  share = F32(gone / (gone + left))
  var mixed = [F32(0); channel_count]
  for c in 0..channel_count {
    (from, to) = (@values[index][c], @values[next][c])
    mixed[c] = @range.middle[c] + from + share * (to - from)
  }

  part = fraction(alpha, mixed[opacity_index])
  var steps = [i16(0); 3]
  for c in 0..3 { steps[c] = whole_steps(part * mixed[c] / one_level) }
  steps
}

fn Reader.store_edge_pixels(edit self, y: Size) {
  piece = @pieces.get(y - @first) else return
  edit row = @corrections.chunk(y % tile_size, @stride)
  for span in @membrane.cutout.spans[y] {
    :after_point(index) = span.zone else continue
    for x in span.left..=span.right {
      row.chunk(x, 3).copy_from(@membrane.on_segment(index, x, y, alphas_at(piece, x)[0]))
    }
  }
}

// Works out the patches whose first row is `top`. Most are stored while they're still in the cache.
fn Reader.store_new_patches(edit self, top: Size) {
  membrane = @membrane
  if @band?.top != top.round_down(band_height) {
    @band = membrane.half_of(membrane.strips[top / (2 * band_height)], top / band_height % 2)
  }

  strip = membrane.half_of(@band else panic("it was just found"), top / tile_size % 2)
  var doubtful = List<Patch>()
  membrane.each_patch(strip, (take patch) => {
    if patch.is_doubtful { doubtful.push(patch) } else { @store(patch) }
  })

  membrane.settle(edit doubtful)
  for patch in doubtful { @store(patch) }
}

// Works out the corrections of the cutout's row `y`, unless that's been done.
pub fn Reader.go_to(edit self, y: Size) {
  top = y.round_down(tile_size)
  if @top == top { return }
  if @membrane.is_crowded {
    all = @membrane.patches
    first = all.partition_point(patch => patch.corner.y < top)
    for patch in all[first..all.partition_point(patch => patch.corner.y <= top)] { @store(patch) }
  } else {
    @store_new_patches(top)
  }

  for row in top..top + tile_size { @store_edge_pixels(row) }
  @top = top
}

// Returns the steps to add to the red, green and blue of each pixel in the row. Those that are
// wholly clear, beyond the frame, outside the outline or at a border point may have anything.
pub fn Reader.row(self, y: Size) -> [i16] {
  require @top == y.round_down(tile_size)

  @corrections.chunk(y % tile_size, @stride)
}
