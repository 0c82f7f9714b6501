// What the vector lanes hold on the way to a cost, and why that adds up to the plain sum.
part of costs

spec fn byte_of(packed: u32, c: Int) -> u8 {
  match c {
    0 => u8.wrap(packed)
    1 => u8.wrap(packed >> 8)
    2 => u8.wrap(packed >> 16)
    else => u8.wrap(packed >> 24)
  }
}

spec fn is_repeated(bytes: Pixels, packed: u32) -> Bool {
  every k in 0..lanes {
    bytes[4 * k] == byte_of(packed, 0)
      and bytes[4 * k + 1] == byte_of(packed, 1)
      and bytes[4 * k + 2] == byte_of(packed, 2)
      and bytes[4 * k + 3] == byte_of(packed, 3)
  }
}

spec fn byte_at(pixels: [u8], pixel: Int, c: Int) -> u8 {
  if 0 <= 4 * pixel + c < pixels.size { pixels[4 * pixel + c] } else { 0 }
}

// Whether a pixel has this color's levels, and then a zero.
spec fn shows(pixels: [u8], pixel: Int, color: Color) -> Bool {
  byte_at(pixels, pixel, 0) == color.red
    and byte_at(pixels, pixel, 1) == color.green
    and byte_at(pixels, pixel, 2) == color.blue
    and byte_at(pixels, pixel, 3) == 0
}

spec fn signed_product(a: u8, b: u8) -> Int {
  claim -32_640 <= result <= 32_640

  Int(a) * Int(i8.wrap(b))
}

// u(u - 128) + 2u(64 - c), for one of a pixel's bytes.
spec fn products(byte: u8, inverted: u8, factor: u8) -> Int {
  under = byte ^ inverted
  signed_product(under, under ^ 128) + 2 * signed_product(under, factor)
}

spec fn OpaqueSeam.products(self, window: Window, pixel: Int) -> Int {
  opaque
  products(byte_at(window, pixel + @offset, 0), byte_of(@inverted, 0), byte_of(@factors, 0))
    + products(byte_at(window, pixel + @offset, 1), byte_of(@inverted, 1), byte_of(@factors, 1))
    + products(byte_at(window, pixel + @offset, 2), byte_of(@inverted, 2), byte_of(@factors, 2))
    + products(byte_at(window, pixel + @offset, 3), byte_of(@inverted, 3), byte_of(@factors, 3))
}

spec fn Seam.cost(self, window: Window, pixel: Int) -> Int {
  opaque

  claim 0 <= result <= 4 * 255 * 255

  level_cost(byte_at(window, pixel + @offset, 0), @color.red, @color.alpha)
    + level_cost(byte_at(window, pixel + @offset, 1), @color.green, @color.alpha)
    + level_cost(byte_at(window, pixel + @offset, 2), @color.blue, @color.alpha)
    + level_cost(byte_at(window, pixel + @offset, 3), 0, @color.alpha)
}

spec fn opaque_sum(window: Window, seams: [OpaqueSeam], pixel: Int) -> Int {
  seams.sum(seam => seam.products(window, pixel))
}

spec fn translucent_sum(window: Window, seams: [Seam], pixel: Int) -> Int {
  seams.sum(seam => seam.cost(window, pixel))
}

spec fn piece_cost(window: Window, opaque: [OpaqueSeam], translucent: [Seam], pixel: Int) -> Int {
  opaque_sum(window, opaque, pixel)
    + opaque.sum(seam => seam.squares)
    + translucent_sum(window, translucent, pixel)
}

// Whether a byte of an opaque seam stands for this level.
spec fn stands_for(inverted: u8, factor: u8, level: u8) -> Bool {
  inverted == (if level >= 128 { 255 } else { 0 }) and i8.wrap(factor) == 64 - folded(level)
}

spec fn folded(level: u8) -> Int {
  if level >= 128 { 255 - Int(level) } else { Int(level) }
}

spec fn OpaqueSeam.stands_for(self, color: Color) -> Bool {
  stands_for(byte_of(@inverted, 0), byte_of(@factors, 0), color.red)
    and stands_for(byte_of(@inverted, 1), byte_of(@factors, 1), color.green)
    and stands_for(byte_of(@inverted, 2), byte_of(@factors, 2), color.blue)
    and byte_of(@inverted, 3) == 0
    and @squares
      == folded(color.red) * folded(color.red)
        + folded(color.green) * folded(color.green)
        + folded(color.blue) * folded(color.blue)
}

proof fn products_make_a_square(byte: u8, inverted: u8, factor: u8, level: u8) {
  require stands_for(inverted, factor, level)
  claim products(byte, inverted, factor) + folded(level) * folded(level)
    == level_cost(byte, level, 255)

  under = byte ^ inverted
  prove under == if level >= 128 { 255 - byte } else { byte }
  prove Int(i8.wrap(under ^ 128)) == Int(under) - 128
}

proof fn opaque_seam_cost(
  seam: OpaqueSeam,
  color: Color,
  window: Window,
  pixel: Int,
  under: Color,
) {
  require seam.stands_for(color), color.alpha == 255, shows(window, pixel + seam.offset, under)
  claim seam.products(window, pixel) + seam.squares == color_cost(under, color)

  products_make_a_square(under.red, byte_of(seam.inverted, 0), byte_of(seam.factors, 0), color.red)
  products_make_a_square(
    under.green,
    byte_of(seam.inverted, 1),
    byte_of(seam.factors, 1),
    color.green,
  )
  products_make_a_square(
    under.blue,
    byte_of(seam.inverted, 2),
    byte_of(seam.factors, 2),
    color.blue,
  )
}

// Whether the window has so many of the background's columns and rows, from `left, top` on.
spec fn is_loaded(
  window: Window,
  background: Picture,
  left: Int,
  top: Int,
  width: Int,
  height: Int,
) -> Bool {
  every y in 0..height {
    every x in 0..width {
      background.has(left + x, top + y)
        and shows(window, y * stride + x, background.color(left + x, top + y))
    }
  }
}
