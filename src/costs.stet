// Adds up the squared color differences around the border, for a block of placements at once.
//
// For a background level u and a cutout's level c, (u - c)² is u(u - 128) + 2u(64 - c) + c². Both
// products are of a byte and a signed byte, of which the processor adds four at a time. Where c is
// too bright for that, both levels are inverted, which keeps their difference.
part proofs/costs

import parallel
import ./cutout { BorderPoint, Cutout }
import ./geometry { Point, Rect }
import ./picture { Color, Picture }

// The squared difference in one channel, between the background and the cutout pasted over it. The
// difference is in 255ths of a level, so nothing is rounded.
spec fn level_cost(under: u8, level: u8, alpha: u8) -> Int {
  pasted = Int(alpha) * level + (255 - Int(alpha)) * under
  (255 * Int(under) - pasted) * (255 * Int(under) - pasted)
}

spec fn color_cost(under: Color, color: Color) -> Int {
  level_cost(under.red, color.red, color.alpha)
    + level_cost(under.green, color.green, color.alpha)
    + level_cost(under.blue, color.blue, color.alpha)
}

const max_point_cost = 3 * 255 * 255 * 255 * 255

// What one border point costs when the cutout's top left is at x, y. A crisp one costs nothing.
spec fn point_cost(background: Picture, cutout: Cutout, point: BorderPoint, x: Int, y: Int) -> Int {
  claim 0 <= result <= max_point_cost

  (under_x, under_y) = (x + point.pixel.x, y + point.pixel.y)
  if point.is_crisp or not cutout.has_color(point.pixel) or not background.has(under_x, under_y) {
    return 0
  }

  color_cost(background.color(under_x, under_y), cutout.color(point.pixel.x, point.pixel.y))
}

pub spec fn cost_around(
  background: Picture,
  cutout: Cutout,
  points: [BorderPoint],
  x: Int,
  y: Int,
) -> Int {
  claim 0 <= result <= max_point_cost * points.size

  points.sum(point => point_cost(background, cutout, point, x, y))
}

// A block is done in groups of placements whose sums stay in registers.
const lanes = 16
const group_vectors = 3
const group_width = lanes * group_vectors
const group_height = 3

pub const block_size = 3 * group_width

// The border is taken in pieces whose part of the background stays in the fastest cache.
const points_per_piece = 32
const stride = block_size + points_per_piece
const window_size = stride * stride

// The placements from `first`, rightward and down.
pub data Block { first: Point, width: Size, height: Size }
  where 1 <= width <= block_size, 1 <= height <= block_size

spec fn Block.has_index(self, i: Int) -> Bool {
  i % block_size < @width and i / block_size < @height
}

// Whether `costs` has what these points cost at each of the block's placements, in rows of
// `block_size`.
pub spec fn Block.has_costs(
  self,
  background: Picture,
  cutout: Cutout,
  points: [BorderPoint],
  costs: [Int],
) -> Bool {
  costs.size >= @height * block_size and every y in 0..@height {
    every x in 0..@width {
      costs[y * block_size + x]
        == cost_around(background, cutout, points, @first.x + x, @first.y + y)
    }
  }
}

// Where a group's pixels start in a window.
type Offset = Int where 0 <= it <= window_size - (group_height - 1) * stride - group_width

// The background that a piece of the border can be over, in rows of `stride` pixels. A pixel has
// four bytes, of which the last is zero.
type Window = [u8; 4 * window_size]
type Pixels = [u8; 4 * lanes]

type Seam { offset: Size, color: Color }
type Lanes = [i32; lanes]
type GroupSums = [Lanes; group_vectors * group_height]

// Where vector number `v` of a group starts, from the group's own start.
inline fn vector_offset(v: Size) -> Size { v / group_vectors * stride + v % group_vectors * lanes }

// Returns the same four bytes for every lane.
inline fn repeated(packed: u32) -> Pixels {
  claim is_repeated(result, packed)

  var bytes = [u8(0); 4 * lanes]
  for k in 0..4 * lanes { bytes[k] = u8.wrap(packed >> (8 * (k % 4))) }
  bytes
}

simd fn load_row(levels: [u8], edit pixels: [u8]) {
  require 4 * (levels.size / 3) <= pixels.size
  claim every x in 0..levels.size / 3 { shows(pixels, x, Color.at(levels, x)) }

  for x in 0..levels.size / 3 {
    pixels.store_le32(4 * x, Color.at(levels, x).packed_levels())
  }
}

// Returns the sum of the products of lane k's four bytes, with the second ones read as signed.
inline fn dot(a: Pixels, b: Pixels, k: Size) -> i32 {
  i32(a[4 * k]) * i8.wrap(b[4 * k])
    + i32(a[4 * k + 1]) * i8.wrap(b[4 * k + 1])
    + i32(a[4 * k + 2]) * i8.wrap(b[4 * k + 2])
    + i32(a[4 * k + 3]) * i8.wrap(b[4 * k + 3])
}

// An opaque border point. Each of `inverted` and `factors` has a byte for each channel.
type OpaqueSeam { offset: Size, inverted: u32, factors: u32, squares: i32 }

fn OpaqueSeam.new(offset: Size, color: Color) -> OpaqueSeam {
  claim result.offset == offset and result.stands_for(color) and 0 <= result.squares <= 50_000

  var seam = OpaqueSeam { offset, inverted: 0, factors: 0, squares: 0 }
  for c, given in [color.red, color.green, color.blue] {
    inverted: u8 = if given >= 128 { 255 } else { 0 }
    level = i32(given ^ inverted)
    seam.inverted |= u32(inverted) << (8 * c)
    seam.factors |= u32(u8.wrap(64 - level)) << (8 * c)
    seam.squares += level * level
  }

  seam
}

// Adds one seam's products to a vector of placements, whose pixels in the window start at `at`.
inline fn add_products(
  window: Window,
  at: Size,
  inverted: Pixels,
  factors: Pixels,
  edit sums: Lanes,
  edit halves: Lanes,
  seam: OpaqueSeam,
) {
  proved require is_repeated(inverted, seam.inverted) and is_repeated(factors, seam.factors)
  proved require every k in 0..lanes { sums[k].abs() <= 1 << 24 and halves[k].abs() <= 1 << 24 }
  claim every k in 0..lanes {
    sums[k] + 2 * halves[k]
      == (old sums)[k] + 2 * (old halves)[k] + seam.products(window, at - seam.offset + k)
  }

  claim every k in 0..lanes {
    (sums[k] - (old sums)[k]).abs() <= 131_000 and (halves[k] - (old halves)[k]).abs() <= 131_000
  }

  var under = [u8(0); 4 * lanes], centered = [u8(0); 4 * lanes]
  for k in 0..4 * lanes { under[k] = window[4 * at + k] ^ inverted[k] }
  for k in 0..4 * lanes { centered[k] = under[k] ^ 128 }
  for k in 0..lanes { sums[k] = sums[k] +% dot(under, centered, k) }
  for k in 0..lanes { halves[k] = halves[k] +% dot(under, factors, k) }
}

// Adds all but the seams' own squares.
inline fn add_opaque(window: Window, seams: [OpaqueSeam], start: Size, edit sums: GroupSums) {
  proved require seams.size <= points_per_piece
  proved require every v in 0..group_vectors * group_height {
    every k in 0..lanes { sums[v][k] == 0 }
  }

  claim every v in 0..group_vectors * group_height {
    every k in 0..lanes {
      sums[v][k] == opaque_sum(window, seams, start + vector_offset(v) + k)
        and sums[v][k].abs() <= 1 << 24
    }
  }

  var halves: GroupSums = [[0; lanes]; group_vectors * group_height]
  for done, seam in seams {
    invariant every v in 0..group_vectors * group_height {
      every k in 0..lanes {
        sums[v][k] + 2 * halves[v][k]
            == opaque_sum(window, seams[..done], start + vector_offset(v) + k)
          and sums[v][k].abs() <= 131_000 * done
          and halves[v][k].abs() <= 131_000 * done
      }
    }

    at = Offset(start + seam.offset)
    (inverted, factors) = (repeated(seam.inverted), repeated(seam.factors))
    for v in 0..group_vectors * group_height {
      invariant every w in 0..group_vectors * group_height {
        every k in 0..lanes {
          count = if w < v { done + 1 } else { done }
          sums[w][k] + 2 * halves[w][k]
              == opaque_sum(window, seams[..count], start + vector_offset(w) + k)
            and sums[w][k].abs() <= 131_000 * count
            and halves[w][k].abs() <= 131_000 * count
        }
      }

      add_products(
        window,
        at + vector_offset(v),
        inverted,
        factors,
        edit sums[v],
        edit halves[v],
        seam,
      )
    }
  }

  spec before = sums
  for v in 0..group_vectors * group_height {
    invariant every w in 0..group_vectors * group_height {
      every k in 0..lanes {
        sums[w][k] == before[w][k] + if w < v { 2 * halves[w][k] } else { 0 }
      }
    }

    for k in 0..lanes { sums[v][k] = sums[v][k] +% halves[v][k] +% halves[v][k] }
  }
}

// A difference that's scaled by opacity is rounded before it's squared, so there's no shortcut.
inline fn add_squares(window: Window, at: Size, levels: Pixels, seam: Seam, edit sums: Lanes) {
  proved require is_repeated(levels, seam.color.packed_levels())
  proved require every k in 0..lanes { sums[k].abs() <= 1 << 26 }
  claim every k in 0..lanes {
    sums[k] == (old sums)[k] + seam.cost(window, at - seam.offset + k)
  }

  alpha = seam.color.alpha
  prove byte_of(seam.color.packed_levels(), 0) == seam.color.red
    and byte_of(seam.color.packed_levels(), 1) == seam.color.green
  prove byte_of(seam.color.packed_levels(), 2) == seam.color.blue
    and byte_of(seam.color.packed_levels(), 3) == 0
  var gaps = [u8(0); 4 * lanes], even = [i16(0); 2 * lanes], odd = [i16(0); 2 * lanes]
  for k in 0..4 * lanes {
    under = window[4 * at + k]
    gaps[k] = max(under, levels[k]) - min(under, levels[k])
  }

  for k in 0..2 * lanes { even[k] = i16(u16(gaps[2 * k]) * alpha / 255) }
  for k in 0..2 * lanes { odd[k] = i16(u16(gaps[2 * k + 1]) * alpha / 255) }
  prove every k in 0..lanes {
    Int(even[2 * k]) * even[2 * k] == level_cost(byte_at(window, at + k, 0), seam.color.red, alpha)
  }

  prove every k in 0..lanes {
    Int(odd[2 * k]) * odd[2 * k] == level_cost(byte_at(window, at + k, 1), seam.color.green, alpha)
  }

  prove every k in 0..lanes {
    Int(even[2 * k + 1]) * even[2 * k + 1]
      == level_cost(byte_at(window, at + k, 2), seam.color.blue, alpha)
  }

  prove every k in 0..lanes {
    Int(odd[2 * k + 1]) * odd[2 * k + 1] == level_cost(byte_at(window, at + k, 3), 0, alpha)
  }

  prove every k in 0..lanes {
    Int(squared_pair(even, k)) + squared_pair(odd, k) == seam.cost(window, at - seam.offset + k)
  }

  for k in 0..lanes {
    sums[k] = sums[k] +% squared_pair(even, k) +% squared_pair(odd, k)
  }
}

inline fn add_translucent(window: Window, seams: [Seam], start: Size, edit sums: GroupSums) {
  proved require seams.size <= points_per_piece
  proved require every v in 0..group_vectors * group_height {
    every k in 0..lanes { sums[v][k].abs() <= 1 << 24 }
  }

  claim every v in 0..group_vectors * group_height {
    every k in 0..lanes {
      sums[v][k] == (old sums)[v][k] + translucent_sum(window, seams, start + vector_offset(v) + k)
        and sums[v][k].abs() <= 1 << 26
    }
  }

  for done, seam in seams {
    invariant every v in 0..group_vectors * group_height {
      every k in 0..lanes {
        sums[v][k]
            == (old sums)[v][k]
              + translucent_sum(window, seams[..done], start + vector_offset(v) + k)
          and sums[v][k].abs() <= (1 << 24) + 300_000 * done
      }
    }

    at = Offset(start + seam.offset)
    levels = repeated(seam.color.packed_levels())
    for v in 0..group_vectors * group_height {
      invariant every w in 0..group_vectors * group_height {
        every k in 0..lanes {
          count = if w < v { done + 1 } else { done }
          sums[w][k]
              == (old sums)[w][k]
                + translucent_sum(window, seams[..count], start + vector_offset(w) + k)
            and sums[w][k].abs() <= (1 << 24) + 300_000 * count
        }
      }

      add_squares(window, at + vector_offset(v), levels, seam, edit sums[v])
    }
  }
}

inline fn squared_pair(gaps: [i16; 2 * lanes], k: Size) -> i32 {
  i32(gaps[2 * k]) *% gaps[2 * k] +% i32(gaps[2 * k + 1]) *% gaps[2 * k + 1]
}

inline fn add_lanes(sums: Lanes, own: i32, edit costs: [Int]) {
  require costs.size == lanes
  proved require own.abs() <= 1 << 24 and every k in 0..lanes { sums[k].abs() <= 1 << 26 }
  claim every k in 0..lanes {
    if (old costs)[k].abs() <= 1 << 62 { costs[k] == (old costs)[k] + sums[k] + own }
  }

  for k in 0..lanes { costs[k] = costs[k] +% Int(sums[k] +% own) }
}

// Adds a group's sums to the costs of its placements, which start at `x, y`.
inline fn add_group(sums: GroupSums, own: i32, x: Size, y: Size, edit costs: [Int]) {
  proved require x + group_width <= block_size and own.abs() <= 1 << 24
  proved require every v in 0..group_vectors * group_height {
    every k in 0..lanes { sums[v][k].abs() <= 1 << 26 }
  }

  claim every i in 0..costs.size {
    (across, down) = (i % block_size - x, i / block_size - y)
    if 0 <= across < group_width and 0 <= down < group_height {
      if (old costs)[i].abs() <= 1 << 62 {
        costs[i]
          == (old costs)[i] + sums[down * group_vectors + across / lanes][across % lanes] + own
      }
    } else {
      costs[i] == (old costs)[i]
    }
  }

  for v in 0..group_vectors * group_height {
    invariant every i in 0..costs.size {
      (across, down) = (i % block_size - x, i / block_size - y)
      if 0 <= across < group_width and 0 <= down and down * group_vectors + across / lanes < v {
        if (old costs)[i].abs() <= 1 << 62 {
          costs[i]
            == (old costs)[i] + sums[down * group_vectors + across / lanes][across % lanes] + own
        }
      } else {
        costs[i] == (old costs)[i]
      }
    }

    at = (y + v / group_vectors) * block_size + x + v % group_vectors * lanes
    add_lanes(sums[v], own, edit costs[at..at + lanes])
  }
}

// A piece's sums are within 32 * 3 * 255², so none of the wrapping operators ever wraps.
simd fn add_piece(
  window: Window,
  opaque: [OpaqueSeam],
  translucent: [Seam],
  block: Block,
  edit costs: [Int],
) {
  proved require opaque.size <= points_per_piece and translucent.size <= points_per_piece
  proved require every seam in opaque { 0 <= seam.squares <= 50_000 }
  claim every i in 0..costs.size {
    if block.has_index(i) and (old costs)[i].abs() <= 1 << 62 {
      costs[i]
        == (old costs)[i]
          + piece_cost(window, opaque, translucent, i / block_size * stride + i % block_size)
    }
  }

  own = opaque.sum(seam => seam.squares)
  for x in 0..block.width by group_width {
    invariant every i in 0..costs.size {
      if block.has_index(i) and (old costs)[i].abs() <= 1 << 62 {
        costs[i]
          == (old costs)[i]
            + if i % block_size < x {
              piece_cost(window, opaque, translucent, i / block_size * stride + i % block_size)
            } else {
              0
            }
      }
    }

    for y in 0..block.height by group_height {
      invariant every i in 0..costs.size {
        if block.has_index(i) and (old costs)[i].abs() <= 1 << 62 {
          costs[i]
            == (old costs)[i]
              + if i % block_size < x or (i % block_size < x + group_width and i / block_size < y) {
                piece_cost(window, opaque, translucent, i / block_size * stride + i % block_size)
              } else {
                0
              }
        }
      }

      var sums: GroupSums = [[0; lanes]; group_vectors * group_height]
      add_opaque(window, opaque, y * stride + x, edit sums)
      add_translucent(window, translucent, y * stride + x, edit sums)

      add_group(sums, i32(own), x, y, edit costs)
    }
  }
}

// Loads so many of the background's columns and rows, from `left, top` on.
fn load_window(
  background: Picture,
  left: Size,
  top: Size,
  width: Size,
  height: Size,
  edit window: Window,
) {
  claim is_loaded(window, background, left, top, width, height)

  for y in 0..height {
    row = background.rows[top + y]
    load_row(row.levels[3 * left..3 * (left + width)], edit window.chunk(y, 4 * stride))
  }
}

// Puts a border point with the others of its kind. A clear one costs nothing, and is left out.
inline fn add_seam(
  offset: Size,
  color: Color,
  edit opaque: List<OpaqueSeam>,
  edit translucent: List<Seam>,
) {
  proved require every seam in opaque { 0 <= seam.squares <= 50_000 }
  claim every seam in opaque { 0 <= seam.squares <= 50_000 }
  claim opaque.size <= old opaque.size + 1 and translucent.size <= old translucent.size + 1
  claim every window: Window {
    every pixel in 0..window_size {
      every under: Color {
        if shows(window, pixel + offset, under) {
          piece_cost(window, opaque, translucent, pixel)
            == piece_cost(window, old opaque, old translucent, pixel) + color_cost(under, color)
        }
      }
    }
  } by {
    if color.alpha == 255 {
      opaque_seam_cost(opaque[opaque.size - 1], color, window, pixel, under)
    }
  }

  if color.alpha == 255 {
    opaque.push(OpaqueSeam.new(offset, color))
  } else if color.alpha > 0 {
    translucent.push(Seam { offset, color })
  }
}

// Returns the block's costs around just these points.
fn part_costs(
  background: Picture,
  cutout: Cutout,
  block: Block,
  points: [BorderPoint],
) -> List<Int> {
  // That's more than memory holds, and keeps the sums within an Int.
  require points.size <= 1 << 40
  claim result.size == block.height.round_up(group_height) * block_size
  claim block.has_costs(background, cutout, points, result)

  var costs = List.filled(block.height.round_up(group_height) * block_size, 0)
  var window: Window = [0; 4 * window_size]
  var opaque = List<OpaqueSeam>(), translucent = List<Seam>()
  for start in 0..points.size by points_per_piece {
    invariant costs.size == block.height.round_up(group_height) * block_size
    invariant block.has_costs(background, cutout, points[..start], costs)

    piece = points[start..min(start + points_per_piece, points.size)]
    if piece.all(point => cutout.seam_color(point).alpha == 0) { continue }

    // Each point is at most a pixel from the one before, so the piece fits in the window.
    var bounds = Rect.between(piece[0].pixel, piece[0].pixel)
    for point in piece { bounds = bounds.including(point.pixel) }
    prove every point in piece { bounds.has(point.pixel) }
    (left, top) = (block.first.x + bounds.left, block.first.y + bounds.top)
    (width, height) =
      (bounds.right - bounds.left + block.width, bounds.bottom - bounds.top + block.height)
    load_window(background, left, top, width, height, edit window)
    opaque.clear()
    translucent.clear()
    for done, point in piece {
      invariant opaque.size <= done and translucent.size <= done
      invariant every seam in opaque { 0 <= seam.squares <= 50_000 }
      invariant every y in 0..block.height {
        every x in 0..block.width {
          piece_cost(window, opaque, translucent, y * stride + x)
            == cost_around(background, cutout, piece[..done], block.first.x + x, block.first.y + y)
        }
      }

      offset = (point.pixel.y - bounds.top) * stride + point.pixel.x - bounds.left
      color = cutout.seam_color(point)
      spec (opaque_before, translucent_before) = (opaque, translucent)
      add_seam(offset, color, edit opaque, edit translucent)
      prove bounds.has(point.pixel)
      prove every y in 0..block.height {
        every x in 0..block.width {
          piece_cost(window, opaque, translucent, y * stride + x)
            == piece_cost(window, opaque_before, translucent_before, y * stride + x)
              + point_cost(background, cutout, point, block.first.x + x, block.first.y + y)
        }
      } by {
        (across, down) = (point.pixel.x - bounds.left + x, point.pixel.y - bounds.top + y)
        prove background.has(left + across, top + down)
          and shows(window, down * stride + across, background.color(left + across, top + down))
        prove shows(window, y * stride + x + offset, background.color(left + across, top + down))
        prove point_cost(background, cutout, point, block.first.x + x, block.first.y + y)
          == color_cost(background.color(left + across, top + down), color)
      }
    }

    add_piece(window, opaque, translucent, block, edit costs)
  }

  costs
}

// Returns the cost of each placement in the block, in rows of `block_size`. Those beyond its width
// or its height may be anything.
pub fn block_costs(background: Picture, cutout: Cutout, block: Block) -> List<Int> {
  claim block.has_costs(background, cutout, cutout.border, result)

  part_size = max(cutout.border.size.ceil_div(8), 1024).round_up(points_per_piece)
  border = cutout.border
  var parts = parallel.filled_by(border.size.ceil_div(part_size), i => {
    part_costs(
      background,
      cutout,
      block,
      border[i * part_size..min((i + 1) * part_size, border.size)],
    )
  })

  var costs = parts.pop() else panic("a border has points")
  for i, part in reverse parts {
    invariant block.has_costs(background, cutout, border[i * part_size..], costs)

    prove block.has_costs(background, cutout, border[i * part_size..(i + 1) * part_size], part)
    for at, cost in part { costs[at] += cost }
  }

  costs
}
