// Pictures and outlines for the tests.
import math { tau }
import random
import ./cutout { BorderPoint, Cutout }
import ./geometry { Point }
import ./outline { Corner, Outline }
import ./picture { Color, Columns, Excerpt, Length, Picture, Piece }
import ./png { Png }
import ./transform { Scale, Transform }
import ./view

pub fn gray(level: u8, alpha: u8 = 255) -> Color {
  Color { red: level, green: level, blue: level, alpha }
}

pub fn flat(width: Length, height: Length, level: u8) -> Picture {
  Picture.filled_by(width, height, (_, _) => gray(level))
}

// A flat picture with one pixel that's 50 levels brighter.
pub fn spotted(size: Int, level: u8, spot: (Int, Int)) -> Picture {
  Picture.filled_by(size, size, (x, y) => gray(if (x, y) == spot { level + 50 } else { level }))
}

// Random colors, of which about a quarter aren't opaque.
pub fn noise(edit rng: random.Rng, width: Length, height: Length) -> Picture {
  Picture.filled_by(width, height, (_, _) => {
    bytes = rng.bytes(4)
    alpha = if rng.chance(0.25) { bytes[3] } else { 255 }
    Color { red: bytes[0], green: bytes[1], blue: bytes[2], alpha }
  })
}

// A spiky outline within a picture of this size. It runs either way round, and has crisp edges.
pub fn random_outline(edit rng: random.Rng, width: Length, height: Length) -> Outline {
  loop {
    angles = List.filled_by(3 + rng.below(9), _ => rng.float() * tau).sorted_by(angle => angle)
    var corners = angles.map(angle => {
      reach = 0.2 + rng.float()
      x = (F64(width) * (1.0 + reach * angle.cos()) / 2.0).to_int_clamped(0, width - 1)
      y = (F64(height) * (1.0 + reach * angle.sin()) / 2.0).to_int_clamped(0, height - 1)
      Corner { point: Point { x, y }, is_crisp: rng.chance(0.2) }
    })

    if rng.chance(0.5) { corners.reverse() }
    return Outline.new(corners) catch _ { continue }
  }
}

// For tests of the weights, in which only a point's place matters.
pub fn border_point(pixel: Point, offset_x: F64 = 0.0, offset_y: F64 = 0.0) -> BorderPoint {
  BorderPoint { pixel, offset_x, offset_y, is_crisp: false, color: gray(0) }
}

// Half of the scales are round ones, which put many pixels exactly on an edge, or make ties.
pub fn random_transform(edit rng: random.Rng) -> Transform {
  parts = if rng.chance(0.5) {
    125 * rng.between(1, 32)
  } else {
    rng.between(10, 10 << rng.between(3, 8))
  }

  Transform { is_flipped: rng.chance(0.5), scale: Scale { parts } }
}

// At least `size` bytes, in parts that are noise, grain, runs, or repeats of what came before.
pub fn mixed_bytes(edit rng: random.Rng, size: Size) -> List<u8> {
  var bytes = rng.bytes(1)
  while bytes.size < size {
    count = 1 + rng.below(1 << rng.below(14))
    match rng.below(4) {
      0 => bytes.append(rng.bytes(count / 8))
      1 => for byte in rng.bytes(count) { bytes.push((byte % 8) -% (byte / 32)) }
      2 => bytes.grow_by(count, u8(rng.below(256)))
      else => {
        distance = 1 + rng.below(min(bytes.size, 1 << rng.below(16)))
        for _ in 0..count { bytes.push(bytes[bytes.size - distance]) }
      }
    }
  }

  bytes
}

// Returns a whole PNG file, which is written in bands of three rows.
pub fn encode(image: Png) -> List<u8> {
  has_alpha = not image.picture.is_opaque()
  bands = image.picture.rows.chunks(3).map(rows => png.encode_band(rows, has_alpha))
  png.join(image, bands, has_alpha)
}

pub fn decode(file: [u8]) -> Png { png.read(offset => copy file[offset..].first_items(1 << 17)) }

// Cuts from a source of which it keeps as little as the outline allows.
pub fn cut(source: Picture, traced: Outline, transform: Transform = Transform {}) -> Cutout {
  rows = List.filled_by(source.height(), y => {
    Columns { left, end } = view.columns(traced, transform.scale, y, y + 1).within(source.width)
    Piece { left, pixels: source.rows[y].part(left, end) }
  })

  Cutout.new(Excerpt { width: source.width, rows }, traced, transform)
}
