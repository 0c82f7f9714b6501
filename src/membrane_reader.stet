// Turns the patches into the corrections that are added to each row's pixels.
part of membrane

// Corrections are handed out in this many steps to a level, so that a pixel is only rounded once.
// A level and a correction still add up within 16 bits.
pub const steps_per_level = 64

// Hands out the corrections row by row, in whole steps. It works them out for a strip of
// tiles at a time, so it's quickest to go down through whole bands.
pub type Reader {
  membrane: read Membrane,
  first: Size,
  pieces: [Piece],      // the pixels to correct, in each row from `first` on
  band: Strip? = none,  // the last one that was used
  top: Size? = none,    // the first row in `corrections`
  stride: Size,
  corrections: List<i16>,
}

pub fn Membrane.reader(self, first: Size, pieces: [Piece]) -> Reader {
  stride = 3 * @weigher.cutout.width.round_up(tile_size)
  Reader { membrane: self, first, pieces, stride, corrections: List.filled(tile_size * stride, 0) }
}

// Returns how much of its correction a pixel gets, where the border's opacity has spread to
// `spread`.
inline fn fraction(alpha: u8, spread: F32) -> F32 {
  if F32(alpha) < spread { F32(alpha) / spread } else { 1.0 }
}

// A correction of more than 255 levels has the same effect as one of 255. It's rounded down,
// which never takes it past a half, so an opaque pixel still comes out at the nearest level.
inline fn whole_steps(correction: F32) -> i16 {
  limit = 256 * steps_per_level
  i16((correction * F32(steps_per_level) + F32(limit)).to_int_clamped(0, 2 * limit) - limit)
}

// Returns the opacities of a tile's row, from column `left`. Beyond the piece, they don't matter.
inline fn alphas_at(piece: Piece, left: Size) -> [u8; tile_size] {
  var found = [u8(255); tile_size]
  (alphas, first) = (piece.pixels.alphas[..], left - piece.left)
  if alphas.is_empty() { return found }
  if 0 <= first <= alphas.size - tile_size {
    found.copy_from(alphas[first..first + tile_size])
  } else {
    for k in max(-first, 0)..min(alphas.size - first, tile_size) { found[k] = alphas[first + k] }
  }

  found
}

simd fn Reader.store(edit self, patch: Patch) {
  require patch.values.size == channel_count

  for y in 0..tile_size {
    if patch.interior[y] == 0 { continue }
    piece = @pieces.get(patch.corner.y + y - @first) else continue
    alphas = alphas_at(piece, patch.corner.x)
    edit row = @corrections[y * @stride + 3 * patch.corner.x..][..3 * tile_size]
    for k in 0..tile_size {
      part = fraction(alphas[k], patch.opacity(k, y))
      row[3 * k] = whole_steps(part * patch.correction(0, k, y))
      row[3 * k + 1] = whole_steps(part * patch.correction(1, k, y))
      row[3 * k + 2] = whole_steps(part * patch.correction(2, k, y))
    }
  }
}

// Returns the correction of a pixel that's on the segment after border point number `index`. There
// the two ends have all of the weight, and the nearer one has more.
fn Weigher.on_segment(self, index: Size, x: Size, y: Size, alpha: u8) -> [i16; 3] {
  next = (index + 1) % @values.size
  (gone, left) = (@cutout.border[index].distance_to(x, y), @cutout.border[next].distance_to(x, y))
  share = F32(gone / (gone + left))
  var mixed = [F32(0); channel_count]
  for c in 0..channel_count {
    (from, to) = (@values[index][c], @values[next][c])
    mixed[c] = @range.middle[c] + from + share * (to - from)
  }

  part = fraction(alpha, mixed[opacity_index])
  var steps = [i16(0); 3]
  for c in 0..3 { steps[c] = whole_steps(part * mixed[c] / one_level) }
  steps
}

fn Reader.store_edge_pixels(edit self, y: Size) {
  piece = @pieces.get(y - @first) else return
  edit row = @corrections.chunk(y % tile_size, @stride)
  for span in @membrane.weigher.cutout.spans[y] {
    :after_point(index) = span.zone else continue
    for x in span.left..=span.right {
      row.chunk(x, 3).copy_from(@membrane.weigher.on_segment(index, x, y, alphas_at(piece, x)[0]))
    }
  }
}

// Works out the corrections of the cutout's row `y`, unless that's been done.
pub fn Reader.go_to(edit self, y: Size) {
  top = y.round_down(tile_size)
  if @top == top { return }

  // The band is taken out for the call, in which `store` edits the rest of the reader.
  membrane = @membrane
  var band = @band.take()
  membrane.each_patch_at(top, edit band, patch => @store(patch))
  @band = band
  for row in top..top + tile_size { @store_edge_pixels(row) }
  @top = top
}

// Returns the steps to add to the red, green and blue of each pixel in the row. Those that are
// wholly clear, beyond the frame, outside the outline or at a border point may have anything.
pub fn Reader.row(self, y: Size) -> [i16] {
  require @top == y.round_down(tile_size)

  @corrections.chunk(y % tile_size, @stride)
}
