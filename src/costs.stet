// Adds up the squared color differences around the border, for a block of placements at once.
//
// For a background level u and a cutout's level c, (u - c)² is u(u - 128) + 2u(64 - c) + c². Both
// products are of a byte and a signed byte, of which the processor adds four at a time. Where c is
// too bright for that, both levels are inverted, which keeps their difference.
//
// A point's opacity scales its differences. So neighbors that have the same opacity are added up as
// a run, whose sum is then weighted by the square of that opacity.
part proofs/costs

import parallel
import ./cutout { BorderPoint }
import ./geometry { Position, Rect }
import ./picture { Color, Picture }

// The squared difference in one channel, between the background and the cutout pasted over it. The
// difference is in 255ths of a level, so nothing is rounded.
spec fn level_cost(under: u8, level: u8, alpha: u8) -> Int {
  claim 0 <= result <= 255 * 255 * 255 * 255

  pasted = Int(alpha) * level + (255 - Int(alpha)) * under
  (255 * Int(under) - pasted) * (255 * Int(under) - pasted)
}

spec fn color_cost(under: Color, color: Color) -> Int {
  level_cost(under.red, color.red, color.alpha)
    + level_cost(under.green, color.green, color.alpha)
    + level_cost(under.blue, color.blue, color.alpha)
}

const max_point_cost = 3 * 255 * 255 * 255 * 255

// What one border point costs when the cutout's top left is at x, y. A crisp one costs nothing.
spec fn point_cost(background: Picture, point: BorderPoint, x: Int, y: Int) -> Int {
  claim 0 <= result <= max_point_cost

  if point.is_crisp { return 0 }
  under = background.color_around(x + point.pixel.x, y + point.pixel.y)
  color_cost(under, point.color)
}

pub spec fn cost_around(background: Picture, points: [BorderPoint], x: Int, y: Int) -> Int {
  claim 0 <= result <= max_point_cost * points.size

  points.sum(point => point_cost(background, point, x, y))
}

// A block is done in groups of placements whose sums stay in registers.
const lanes = 16
const group_vectors = 3
const group_width = lanes * group_vectors
const group_height = 3

pub const block_size = 3 * group_width

// The border is taken in pieces whose part of the background stays in the fastest cache.
const points_per_piece = 32
const stride = block_size + points_per_piece
const window_size = stride * stride

// The placements from `first`, rightward and down.
pub data Block { first: Position, width: Size, height: Size }
  where 1 <= width <= block_size, 1 <= height <= block_size

spec fn Block.has_index(self, i: Int) -> Bool {
  i % block_size < @width and i / block_size < @height
}

// Whether `costs` has what these points cost at each of the block's placements, in rows of
// `block_size`.
pub spec fn Block.has_costs(
  self,
  background: Picture,
  points: [BorderPoint],
  costs: [Int],
) -> Bool {
  costs.size >= @height * block_size and every y in 0..@height {
    every x in 0..@width {
      costs[y * block_size + x] == cost_around(background, points, @first.x + x, @first.y + y)
    }
  }
}

// Where a group's pixels start in a window.
type Offset = Int where 0 <= it <= window_size - (group_height - 1) * stride - group_width

// The background that a piece of the border can be over, in rows of `stride` pixels. A pixel has
// four bytes, of which the last is zero.
type Window = [u8; 4 * window_size]
type Pixels = [u8; 4 * lanes]

type Lanes = [i32; lanes]
type GroupSums = [Lanes; group_vectors * group_height]

// Where vector number `v` of a group starts, from the group's own start.
inline fn vector_offset(v: Size) -> Size { v / group_vectors * stride + v % group_vectors * lanes }

// Returns the same four bytes for every lane.
inline fn repeated(packed: u32) -> Pixels {
  claim is_repeated(result, packed)

  var bytes = [u8(0); 4 * lanes]
  for k in 0..4 * lanes { bytes[k] = u8.wrap(packed >> (8 * (k % 4))) }
  bytes
}

simd fn load_row(levels: [u8], edit pixels: [u8]) {
  require 4 * (levels.size / 3) <= pixels.size
  claim every x in 0..levels.size / 3 { shows(pixels, x, Color.at(levels, x)) }

  for x in 0..levels.size / 3 {
    pixels.store_le32(4 * x, Color.at(levels, x).packed_levels())
  }
}

fn load_overhanging_row(background: Picture, left: Int, y: Int, width: Size, edit pixels: [u8]) {
  require 4 * width <= pixels.size
  claim every x in 0..width { shows(pixels, x, background.color_around(left + x, y)) }

  for x in 0..width {
    pixels.store_le32(4 * x, background.nearest_color(left + x, y).packed_levels())
  }
}

// Returns the sum of the products of lane k's four bytes, with the second ones read as signed.
inline fn dot(a: Pixels, b: Pixels, k: Size) -> i32 {
  i32(a[4 * k]) * i8.wrap(b[4 * k])
    + i32(a[4 * k + 1]) * i8.wrap(b[4 * k + 1])
    + i32(a[4 * k + 2]) * i8.wrap(b[4 * k + 2])
    + i32(a[4 * k + 3]) * i8.wrap(b[4 * k + 3])
}

// These limits show that a run's sums fit in 32 bits. A `dot` has four products, of a byte and a
// signed byte. Once it's inverted, a cutout's level is at most 127 in each of the three channels.
const max_dot = 4 * 255 * 128
const max_squares = 3 * 127 * 127

// Each point adds at most three times `max_dot` to a run's products, or `max_squares` to its
// squares.
const max_run_sum = points_per_piece * 3 * max_dot

// A border point, in the form that the vector lanes use. `offset` is its place in the window. Each
// of `inverted` and `factors` has a byte for each channel, and `squares` is the sum of the three
// c².
type PackedPoint { offset: Size, inverted: u32, factors: u32, squares: i32 }

fn PackedPoint.new(offset: Size, color: Color) -> PackedPoint {
  claim result.offset == offset and result.stands_for(color) and 0 <= result.squares <= max_squares

  var point = PackedPoint { offset, inverted: 0, factors: 0, squares: 0 }
  for c, given in [color.red, color.green, color.blue] {
    inverted: u8 = if given >= 128 { 255 } else { 0 }
    level = i32(given ^ inverted)
    point.inverted |= u32(inverted) << (8 * c)
    point.factors |= u32(u8.wrap(64 - level)) << (8 * c)
    point.squares += level * level
  }

  point
}

// Adds one point's products to a vector of placements, whose pixels in the window start at `at`.
inline fn add_products(
  window: Window,
  at: Size,
  inverted: Pixels,
  factors: Pixels,
  edit sums: Lanes,
  edit halves: Lanes,
  point: PackedPoint,
) {
  proved require is_repeated(inverted, point.inverted) and is_repeated(factors, point.factors)
  proved require every k in 0..lanes {
    sums[k].abs() <= max_run_sum and halves[k].abs() <= max_run_sum
  }

  claim every k in 0..lanes {
    sums[k] + 2 * halves[k]
      == (old sums)[k] + 2 * (old halves)[k] + point.products(window, at - point.offset + k)
  }

  claim every k in 0..lanes {
    (sums[k] - (old sums)[k]).abs() <= max_dot and (halves[k] - (old halves)[k]).abs() <= max_dot
  }

  var under = [u8(0); 4 * lanes], centered = [u8(0); 4 * lanes]
  for k in 0..4 * lanes { under[k] = window[4 * at + k] ^ inverted[k] }
  for k in 0..4 * lanes { centered[k] = under[k] ^ 128 }
  for k in 0..lanes { sums[k] = sums[k] +% dot(under, centered, k) }
  for k in 0..lanes { halves[k] = halves[k] +% dot(under, factors, k) }
}

// Adds all but the points' own squares.
inline fn sum_products(window: Window, packed: [PackedPoint], start: Size, edit sums: GroupSums) {
  proved require packed.size <= points_per_piece
  proved require every v in 0..group_vectors * group_height {
    every k in 0..lanes { sums[v][k] == 0 }
  }

  claim every v in 0..group_vectors * group_height {
    every k in 0..lanes {
      sums[v][k] == products_sum(window, packed, start + vector_offset(v) + k)
        and sums[v][k].abs() <= max_run_sum
    }
  }

  var halves: GroupSums = [[0; lanes]; group_vectors * group_height]
  for done, point in packed {
    invariant every v in 0..group_vectors * group_height {
      every k in 0..lanes {
        sums[v][k] + 2 * halves[v][k]
            == products_sum(window, packed[..done], start + vector_offset(v) + k)
          and sums[v][k].abs() <= max_dot * done
          and halves[v][k].abs() <= max_dot * done
      }
    }

    at = Offset(start + point.offset)
    (inverted, factors) = (repeated(point.inverted), repeated(point.factors))
    for v in 0..group_vectors * group_height {
      invariant every w in 0..group_vectors * group_height {
        every k in 0..lanes {
          count = if w < v { done + 1 } else { done }
          sums[w][k] + 2 * halves[w][k]
              == products_sum(window, packed[..count], start + vector_offset(w) + k)
            and sums[w][k].abs() <= max_dot * count
            and halves[w][k].abs() <= max_dot * count
        }
      }

      add_products(
        window,
        at + vector_offset(v),
        inverted,
        factors,
        edit sums[v],
        edit halves[v],
        point,
      )
    }
  }

  spec before = sums
  for v in 0..group_vectors * group_height {
    invariant every w in 0..group_vectors * group_height {
      every k in 0..lanes {
        sums[w][k] == before[w][k] + if w < v { 2 * halves[w][k] } else { 0 }
      }
    }

    for k in 0..lanes { sums[v][k] = sums[v][k] +% halves[v][k] +% halves[v][k] }
  }
}

inline fn add_lanes(sums: Lanes, own: i32, alpha: u8, edit costs: [Int]) {
  require costs.size == lanes
  proved require own.abs() <= max_run_sum and every k in 0..lanes { sums[k].abs() <= max_run_sum }
  claim every k in 0..lanes {
    if (old costs)[k].abs() <= 1 << 62 {
      costs[k] == (old costs)[k] + weighted(sums[k] + own, alpha)
    }
  }

  weight = i32(alpha) * alpha
  for k in 0..lanes { costs[k] = costs[k] +% Int(sums[k] +% own) * weight }
}

// Adds a group's sums to the costs of its placements, which start at `x, y`.
inline fn add_group(sums: GroupSums, own: i32, alpha: u8, x: Size, y: Size, edit costs: [Int]) {
  proved require x + group_width <= block_size and own.abs() <= max_run_sum
  proved require every v in 0..group_vectors * group_height {
    every k in 0..lanes { sums[v][k].abs() <= max_run_sum }
  }

  claim every i in 0..costs.size {
    (across, down) = (i % block_size - x, i / block_size - y)
    if 0 <= across < group_width and 0 <= down < group_height {
      if (old costs)[i].abs() <= 1 << 62 {
        costs[i]
          == (old costs)[i]
            + weighted(sums[down * group_vectors + across / lanes][across % lanes] + own, alpha)
      }
    } else {
      costs[i] == (old costs)[i]
    }
  }

  for v in 0..group_vectors * group_height {
    invariant every i in 0..costs.size {
      (across, down) = (i % block_size - x, i / block_size - y)
      if 0 <= across < group_width and 0 <= down and down * group_vectors + across / lanes < v {
        if (old costs)[i].abs() <= 1 << 62 {
          costs[i]
            == (old costs)[i]
              + weighted(sums[down * group_vectors + across / lanes][across % lanes] + own, alpha)
        }
      } else {
        costs[i] == (old costs)[i]
      }
    }

    at = (y + v / group_vectors) * block_size + x + v % group_vectors * lanes
    add_lanes(sums[v], own, alpha, edit costs[at..at + lanes])
  }
}

// A run's sums are within 32 * 3 * 255², so none of the wrapping operators ever wraps.
simd fn add_packed_run(
  window: Window,
  packed: [PackedPoint],
  alpha: u8,
  block: Block,
  edit costs: [Int],
) {
  proved require packed.size <= points_per_piece
  proved require have_small_squares(packed)
  claim every i in 0..costs.size {
    if block.has_index(i) and (old costs)[i].abs() <= 1 << 62 {
      costs[i]
        == (old costs)[i]
          + run_cost(window, packed, alpha, i / block_size * stride + i % block_size)
    }
  }

  own = packed.sum(point => point.squares)
  for x in 0..block.width by group_width {
    for y in 0..block.height by group_height {
      invariant every i in 0..costs.size {
        if block.has_index(i) and (old costs)[i].abs() <= 1 << 62 {
          costs[i]
            == (old costs)[i]
              + if i % block_size < x or (i % block_size < x + group_width and i / block_size < y) {
                run_cost(window, packed, alpha, i / block_size * stride + i % block_size)
              } else {
                0
              }
        }
      }

      var sums: GroupSums = [[0; lanes]; group_vectors * group_height]
      sum_products(window, packed, y * stride + x, edit sums)
      add_group(sums, i32(own), alpha, x, y, edit costs)
    }
  }
}

// Loads so many of the background's columns and rows, from `left, top` on. Beyond the frame, each
// pixel is the nearest one within it.
fn load_window(
  background: Picture,
  left: Int,
  top: Int,
  width: Size,
  height: Size,
  edit window: Window,
) {
  claim is_loaded(window, background, left, top, width, height)

  for y in 0..height {
    if 0 <= left <= background.width - width {
      row = background.rows[(top + y).clamp(0, background.height() - 1)]
      load_row(row.levels[3 * left..3 * (left + width)], edit window.chunk(y, 4 * stride))
    } else {
      load_overhanging_row(background, left, top + y, width, edit window.chunk(y, 4 * stride))
    }
  }
}

inline fn push_packed(offset: Size, color: Color, edit packed: List<PackedPoint>) {
  proved require have_small_squares(packed)
  claim have_small_squares(packed)
  claim packed.size == old packed.size + 1
  claim every window: Window {
    every pixel in 0..window_size {
      every under: Color {
        if shows(window, pixel + offset, under) {
          run_cost(window, packed, color.alpha, pixel)
            == run_cost(window, old packed, color.alpha, pixel) + color_cost(under, color)
        }
      }
    }
  } by {
    one_more_point(old packed, packed[packed.size - 1], color, window, pixel, under)
  }

  packed.push(PackedPoint.new(offset, color))
}

// Adds the costs of points that all have the same opacity. The window has the background that's
// under `bounds`, at each of the block's placements.
fn add_run(
  _background: Picture,
  block: Block,
  window: Window,
  bounds: Rect,
  run: [BorderPoint],
  alpha: u8,
  edit costs: [Int],
) {
  proved require run.size <= points_per_piece
  proved require is_loaded(
    window,
    _background,
    block.first.x + bounds.left,
    block.first.y + bounds.top,
    bounds.right - bounds.left + block.width,
    bounds.bottom - bounds.top + block.height,
  )
  proved require every point in run {
    bounds.has(point.pixel) and point.seam_color().alpha == alpha
  }

  claim every y in 0..block.height {
    every x in 0..block.width {
      i = y * block_size + x
      if i < costs.size and (old costs)[i].abs() <= 1 << 62 {
        costs[i]
          == (old costs)[i] + cost_around(_background, run, block.first.x + x, block.first.y + y)
      }
    }
  }

  if alpha == 0 { return }
  spec (left, top) = (block.first.x + bounds.left, block.first.y + bounds.top)
  var packed = List<PackedPoint>()
  for done, point in run {
    invariant packed.size == done
    invariant have_small_squares(packed)
    invariant every y in 0..block.height {
      every x in 0..block.width {
        run_cost(window, packed, alpha, y * stride + x)
          == cost_around(_background, run[..done], block.first.x + x, block.first.y + y)
      }
    }

    offset = (point.pixel.y - bounds.top) * stride + point.pixel.x - bounds.left
    color = point.seam_color()
    spec before = packed
    push_packed(offset, color, edit packed)
    prove bounds.has(point.pixel) and color.alpha == alpha
    prove every y in 0..block.height {
      every x in 0..block.width {
        run_cost(window, packed, alpha, y * stride + x)
          == run_cost(window, before, alpha, y * stride + x)
            + point_cost(_background, point, block.first.x + x, block.first.y + y)
      }
    } by {
      (across, down) = (point.pixel.x - bounds.left + x, point.pixel.y - bounds.top + y)
      prove shows(
        window,
        down * stride + across,
        _background.color_around(left + across, top + down),
      )
      prove shows(
        window,
        y * stride + x + offset,
        _background.color_around(left + across, top + down),
      )
      prove point_cost(_background, point, block.first.x + x, block.first.y + y)
        == color_cost(_background.color_around(left + across, top + down), color)
    }
  }

  add_packed_run(window, packed, alpha, block, edit costs)
}

// Returns the first points, for as long as their opacity stays the same, and that opacity.
fn first_run(points: [BorderPoint]) -> ([BorderPoint], u8) {
  require points.size > 0
  claim 1 <= result.0.size <= points.size and identical(result.0, points[..result.0.size])
  claim every point in result.0 { point.seam_color().alpha == result.1 }

  alpha = points[0].seam_color().alpha
  var end = 1
  while end < points.size and points[end].seam_color().alpha == alpha { end += 1 }
  (points[..end], alpha)
}

// Returns the block's costs around just these points.
fn part_costs(background: Picture, block: Block, points: [BorderPoint]) -> List<Int> {
  // This keeps the sums within an Int. So many points would fill tens of gigabytes.
  require points.size <= 1 << 28
  claim result.size == block.height.round_up(group_height) * block_size
  claim block.has_costs(background, points, result)

  var costs = List.filled(block.height.round_up(group_height) * block_size, 0)
  var window: Window = [0; 4 * window_size]
  for start in 0..points.size by points_per_piece {
    invariant block.has_costs(background, points[..start], costs)

    piece = points[start..min(start + points_per_piece, points.size)]
    if piece.all(point => point.seam_color().alpha == 0) { continue }

    // Each point is at most a pixel from the one before, so the piece fits in the window.
    var bounds = Rect.between(piece[0].pixel, piece[0].pixel)
    for point in piece { bounds = bounds.including(point.pixel) }
    prove every point in piece { bounds.has(point.pixel) }
    (left, top) = (block.first.x + bounds.left, block.first.y + bounds.top)
    (width, height) =
      (bounds.right - bounds.left + block.width, bounds.bottom - bounds.top + block.height)
    load_window(background, left, top, width, height, edit window)
    var done = 0
    while done < piece.size {
      invariant 0 <= done <= piece.size
        and costs.size == block.height.round_up(group_height) * block_size
      invariant block.has_costs(background, points[..start + done], costs)

      (run, alpha) = first_run(piece[done..])
      add_run(background, block, window, bounds, run, alpha, edit costs)
      prove identical(points[..start + done + run.size], points[..start + done] + run)
      done += run.size
    }
  }

  costs
}

// Returns the cost of each placement in the block, in rows of `block_size`. Those beyond its width
// or its height may be anything.
pub fn block_costs(background: Picture, border: [BorderPoint], block: Block) -> List<Int> {
  claim block.has_costs(background, border, result)

  part_size = max(border.size.ceil_div(8), 1024).round_up(points_per_piece)
  var parts = parallel.filled_by(border.size.ceil_div(part_size), i => {
    part_costs(background, block, border[i * part_size..min((i + 1) * part_size, border.size)])
  })

  var costs = parts.pop() else panic("a border has points")
  for i, part in reverse parts {
    invariant block.has_costs(background, border[i * part_size..], costs)

    prove block.has_costs(background, border[i * part_size..(i + 1) * part_size], part)
    for at, cost in part { costs[at] += cost }
  }

  costs
}
