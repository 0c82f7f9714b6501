// Adds up the squared color differences around the border, for a block of placements at once.
//
// For a background level u and a cutout's level c, (u - c)² is u(u - 128) + 2u(64 - c) + c². Both
// products are of a byte and a signed byte, of which the processor adds four at a time. Where c is
// too bright for that, both levels are inverted, which keeps their difference.
import parallel
import ./cutout { BorderPoint, Cutout }
import ./geometry { Point, Rect }
import ./picture { Color, Picture }

// A block is done in groups of placements whose sums stay in registers.
const lanes = 16
const group_vectors = 3
const group_width = lanes * group_vectors
const group_height = 3

pub const block_size = 3 * group_width

// The border is taken in pieces whose part of the background stays in the fastest cache.
const points_per_piece = 32
const stride = block_size + points_per_piece
const window_size = stride * stride

// The placements from `first`, rightward and down.
pub data Block { first: Point, width: Size, height: Size }
  where 1 <= width <= block_size, 1 <= height <= block_size

// Where a group's pixels start in a window.
type Offset = Int where 0 <= it <= window_size - (group_height - 1) * stride - group_width

// The background that a piece of the border can be over, in rows of `stride` pixels. A pixel has
// four bytes, of which the last is zero.
type Window = [u8; 4 * window_size]
type Pixels = [u8; 4 * lanes]

type Seam { offset: Size, color: Color }
type GroupSums = [[i32; lanes]; group_vectors * group_height]

// Where vector number `v` of a group starts, from the group's own start.
inline fn vector_offset(v: Size) -> Size { v / group_vectors * stride + v % group_vectors * lanes }

// Returns the same four bytes for every lane.
inline fn repeated(packed: u32) -> Pixels {
  var bytes = [u8(0); 4 * lanes]
  for k in 0..4 * lanes { bytes[k] = u8.wrap(packed >> (8 * (k % 4))) }
  bytes
}

simd fn load_row(levels: [u8], edit pixels: [u8]) {
  require 4 * (levels.size / 3) <= pixels.size

  for x in 0..levels.size / 3 {
    pixels.store_le32(4 * x, Color.at(levels, x).packed_levels())
  }
}

// Returns the sum of the products of lane k's four bytes, with the second ones read as signed.
inline fn dot(a: Pixels, b: Pixels, k: Size) -> i32 {
  i32(a[4 * k]) * i8.wrap(b[4 * k])
    + i32(a[4 * k + 1]) * i8.wrap(b[4 * k + 1])
    + i32(a[4 * k + 2]) * i8.wrap(b[4 * k + 2])
    + i32(a[4 * k + 3]) * i8.wrap(b[4 * k + 3])
}

// An opaque border point. Each of `inverted` and `factors` has a byte for each channel.
type OpaqueSeam { offset: Size, inverted: u32, factors: u32, squares: i32 }

fn OpaqueSeam.new(offset: Size, color: Color) -> OpaqueSeam {
  var seam = OpaqueSeam { offset, inverted: 0, factors: 0, squares: 0 }
  for c, given in [color.red, color.green, color.blue] {
    inverted: u8 = if given >= 128 { 255 } else { 0 }
    level = i32(given ^ inverted)
    seam.inverted |= u32(inverted) << (8 * c)
    seam.factors |= u32(u8.wrap(64 - level)) << (8 * c)
    seam.squares += level * level
  }

  seam
}

// Adds all but the seams' own squares.
inline fn add_opaque(window: Window, seams: [OpaqueSeam], start: Size, edit sums: GroupSums) {
  var halves: GroupSums = [[0; lanes]; group_vectors * group_height]
  for seam in seams {
    at = Offset(start + seam.offset)
    (inverted, factors) = (repeated(seam.inverted), repeated(seam.factors))
    for v in 0..group_vectors * group_height {
      var under = [u8(0); 4 * lanes], centered = [u8(0); 4 * lanes]
      for k in 0..4 * lanes {
        under[k] = window[4 * (at + vector_offset(v)) + k] ^ inverted[k]
      }

      for k in 0..4 * lanes { centered[k] = under[k] ^ 128 }
      for k in 0..lanes { sums[v][k] = sums[v][k] +% dot(under, centered, k) }
      for k in 0..lanes { halves[v][k] = halves[v][k] +% dot(under, factors, k) }
    }
  }

  for v in 0..group_vectors * group_height {
    for k in 0..lanes { sums[v][k] = sums[v][k] +% halves[v][k] +% halves[v][k] }
  }
}

// A difference that's scaled by opacity is rounded before it's squared, so there's no shortcut.
inline fn add_translucent(window: Window, seams: [Seam], start: Size, edit sums: GroupSums) {
  for seam in seams {
    at = Offset(start + seam.offset)
    (levels, alpha) = (repeated(seam.color.packed_levels()), seam.color.alpha)
    for v in 0..group_vectors * group_height {
      var gaps = [u8(0); 4 * lanes], even = [i16(0); 2 * lanes], odd = [i16(0); 2 * lanes]
      for k in 0..4 * lanes {
        under = window[4 * (at + vector_offset(v)) + k]
        gaps[k] = max(under, levels[k]) - min(under, levels[k])
      }

      for k in 0..2 * lanes { even[k] = i16(u16(gaps[2 * k]) * alpha / 255) }
      for k in 0..2 * lanes { odd[k] = i16(u16(gaps[2 * k + 1]) * alpha / 255) }
      for k in 0..lanes {
        sums[v][k] = sums[v][k] +% squared_pair(even, k) +% squared_pair(odd, k)
      }
    }
  }
}

inline fn squared_pair(gaps: [i16; 2 * lanes], k: Size) -> i32 {
  i32(gaps[2 * k]) *% gaps[2 * k] +% i32(gaps[2 * k + 1]) *% gaps[2 * k + 1]
}

// A piece's sums are within 32 * 3 * 255², so none of the wrapping operators ever wraps.
simd fn add_piece(
  window: Window,
  opaque: [OpaqueSeam],
  translucent: [Seam],
  block: Block,
  edit costs: [Int],
) {
  own = opaque.sum(seam => seam.squares)
  for x in 0..block.width by group_width {
    for y in 0..block.height by group_height {
      var sums: GroupSums = [[0; lanes]; group_vectors * group_height]
      add_opaque(window, opaque, y * stride + x, edit sums)
      add_translucent(window, translucent, y * stride + x, edit sums)
      edit group = costs[y * block_size + x..][..(group_height - 1) * block_size + group_width]
      for v in 0..group_vectors * group_height {
        at = v / group_vectors * block_size + v % group_vectors * lanes
        for k in 0..lanes { group[at + k] = group[at + k] +% Int(sums[v][k] +% own) }
      }
    }
  }
}

// Returns the block's costs around just these points.
fn part_costs(
  background: Picture,
  cutout: Cutout,
  block: Block,
  points: [BorderPoint],
) -> List<Int> {
  var costs = List.filled(block.height.round_up(group_height) * block_size, 0)
  var window: Window = [0; 4 * window_size]
  var opaque = List<OpaqueSeam>(), translucent = List<Seam>()
  for piece in points.chunks(points_per_piece) {
    // Each point is at most a pixel from the one before, so the piece fits in the window.
    var bounds = Rect.between(piece[0].pixel, piece[0].pixel)
    for point in piece { bounds = bounds.including(point.pixel) }
    opaque.clear()
    translucent.clear()
    for point in piece {
      offset = (point.pixel.y - bounds.top) * stride + point.pixel.x - bounds.left
      color = cutout.seam_color(point)
      if color.alpha == 255 {
        opaque.push(OpaqueSeam.new(offset, color))
      } else if color.alpha > 0 {
        translucent.push(Seam { offset, color })
      }
    }

    if opaque.is_empty() and translucent.is_empty() { continue }
    (left, end) = (block.first.x + bounds.left, block.first.x + bounds.right + block.width)
    for y in 0..bounds.bottom - bounds.top + block.height {
      row = background.rows[block.first.y + bounds.top + y]
      load_row(row.levels[3 * left..3 * end], edit window.chunk(y, 4 * stride))
    }

    add_piece(window, opaque, translucent, block, edit costs)
  }

  costs
}

// Returns the cost of each placement in the block, in rows of `block_size`. Those beyond its width
// or its height may be anything.
pub fn block_costs(background: Picture, cutout: Cutout, block: Block) -> List<Int> {
  part_size = max(cutout.border.size.ceil_div(8), 1024).round_up(points_per_piece)
  var parts = parallel.map(cutout.border.chunks(part_size).list(), points => {
    part_costs(background, cutout, block, points)
  })

  var costs = parts.pop() else panic("a border has points")
  for part in parts {
    for i, cost in part { costs[i] += cost }
  }

  costs
}
