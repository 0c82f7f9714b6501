// What the vector lanes hold on the way to a cost, and why that adds up to the plain sum.
part of costs

spec fn byte_of(packed: u32, c: Int) -> u8 {
  match c {
    0 => u8.wrap(packed)
    1 => u8.wrap(packed >> 8)
    2 => u8.wrap(packed >> 16)
    else => u8.wrap(packed >> 24)
  }
}

spec fn is_repeated(bytes: Pixels, packed: u32) -> Bool {
  every k in 0..lanes {
    bytes[4 * k] == byte_of(packed, 0)
      and bytes[4 * k + 1] == byte_of(packed, 1)
      and bytes[4 * k + 2] == byte_of(packed, 2)
      and bytes[4 * k + 3] == byte_of(packed, 3)
  }
}

spec fn byte_at(pixels: [u8], pixel: Int, c: Int) -> u8 {
  if 0 <= 4 * pixel + c < pixels.size { pixels[4 * pixel + c] } else { 0 }
}

// Whether a pixel has this color's levels, and then a zero.
spec fn shows(pixels: [u8], pixel: Int, color: Color) -> Bool {
  byte_at(pixels, pixel, 0) == color.red
    and byte_at(pixels, pixel, 1) == color.green
    and byte_at(pixels, pixel, 2) == color.blue
    and byte_at(pixels, pixel, 3) == 0
}

spec fn signed_product(a: u8, b: u8) -> Int {
  claim -32_640 <= result <= 32_640

  Int(a) * Int(i8.wrap(b))
}

// u(u - 128) + 2u(64 - c), for one of a pixel's bytes.
spec fn products(byte: u8, inverted: u8, factor: u8) -> Int {
  under = byte ^ inverted
  signed_product(under, under ^ 128) + 2 * signed_product(under, factor)
}

spec fn PackedPoint.products(self, window: Window, pixel: Int) -> Int {
  opaque
  products(byte_at(window, pixel + @offset, 0), byte_of(@inverted, 0), byte_of(@factors, 0))
    + products(byte_at(window, pixel + @offset, 1), byte_of(@inverted, 1), byte_of(@factors, 1))
    + products(byte_at(window, pixel + @offset, 2), byte_of(@inverted, 2), byte_of(@factors, 2))
    + products(byte_at(window, pixel + @offset, 3), byte_of(@inverted, 3), byte_of(@factors, 3))
}

spec fn products_sum(window: Window, run: [PackedPoint], pixel: Int) -> Int {
  run.sum(point => point.products(window, pixel))
}

spec fn have_small_squares(run: [PackedPoint]) -> Bool {
  every point in run { 0 <= point.squares <= max_squares }
}

spec fn weighted(squares: Int, alpha: u8) -> Int {
  opaque
  squares * (Int(alpha) * alpha)
}

spec fn run_cost(window: Window, run: [PackedPoint], alpha: u8, pixel: Int) -> Int {
  weighted(products_sum(window, run, pixel) + run.sum(point => point.squares), alpha)
}

// Whether a byte of a packed point stands for this level.
spec fn stands_for(inverted: u8, factor: u8, level: u8) -> Bool {
  inverted == (if level >= 128 { 255 } else { 0 }) and i8.wrap(factor) == 64 - folded(level)
}

spec fn folded(level: u8) -> Int {
  if level >= 128 { 255 - Int(level) } else { Int(level) }
}

spec fn PackedPoint.stands_for(self, color: Color) -> Bool {
  stands_for(byte_of(@inverted, 0), byte_of(@factors, 0), color.red)
    and stands_for(byte_of(@inverted, 1), byte_of(@factors, 1), color.green)
    and stands_for(byte_of(@inverted, 2), byte_of(@factors, 2), color.blue)
    and byte_of(@inverted, 3) == 0
    and @squares
      == folded(color.red) * folded(color.red)
        + folded(color.green) * folded(color.green)
        + folded(color.blue) * folded(color.blue)
}

proof fn products_make_a_square(byte: u8, inverted: u8, factor: u8, level: u8, alpha: u8) {
  require stands_for(inverted, factor, level)
  claim weighted(products(byte, inverted, factor) + folded(level) * folded(level), alpha)
    == level_cost(byte, level, alpha)

  under = byte ^ inverted
  prove under == if level >= 128 { 255 - byte } else { byte }
  prove Int(i8.wrap(under ^ 128)) == Int(under) - 128
}

proof fn packed_cost(point: PackedPoint, color: Color, window: Window, pixel: Int, under: Color) {
  require point.stands_for(color), shows(window, pixel + point.offset, under)
  claim weighted(point.products(window, pixel) + point.squares, color.alpha)
    == color_cost(under, color)

  (inverted_red, factor_red) = (byte_of(point.inverted, 0), byte_of(point.factors, 0))
  products_make_a_square(under.red, inverted_red, factor_red, color.red, color.alpha)
  red = products(under.red, inverted_red, factor_red) + folded(color.red) * folded(color.red)

  (inverted_green, factor_green) = (byte_of(point.inverted, 1), byte_of(point.factors, 1))
  products_make_a_square(under.green, inverted_green, factor_green, color.green, color.alpha)
  green =
    products(under.green, inverted_green, factor_green) + folded(color.green) * folded(color.green)

  (inverted_blue, factor_blue) = (byte_of(point.inverted, 2), byte_of(point.factors, 2))
  products_make_a_square(under.blue, inverted_blue, factor_blue, color.blue, color.alpha)
  blue = products(under.blue, inverted_blue, factor_blue) + folded(color.blue) * folded(color.blue)

  weighting_adds_up(red, green, color.alpha)
  weighting_adds_up(red + green, blue, color.alpha)
}

proof fn one_more_point(
  run: [PackedPoint],
  point: PackedPoint,
  color: Color,
  window: Window,
  pixel: Int,
  under: Color,
) {
  require point.stands_for(color), shows(window, pixel + point.offset, under)
  claim run_cost(window, run + [point], color.alpha, pixel)
    == run_cost(window, run, color.alpha, pixel) + color_cost(under, color)

  packed_cost(point, color, window, pixel, under)
  weighting_adds_up(
    products_sum(window, run, pixel) + run.sum(each => each.squares),
    point.products(window, pixel) + point.squares,
    color.alpha,
  )
}

proof fn weighting_adds_up(a: Int, b: Int, alpha: u8) {
  claim weighted(a + b, alpha) == weighted(a, alpha) + weighted(b, alpha)
}

// Whether the window has so many of the background's columns and rows, from `left, top` on.
spec fn is_loaded(
  window: Window,
  background: Picture,
  left: Int,
  top: Int,
  width: Int,
  height: Int,
) -> Bool {
  every y in 0..height {
    every x in 0..width {
      shows(window, y * stride + x, background.color_around(left + x, top + y))
    }
  }
}
