// A smooth function over a square, known by its values on a grid of 8 by 8 samples.
//
// The samples are at Chebyshev points, which crowd toward the square's edges. The polynomial that
// passes through them is then close to the function everywhere in the square.
import math { pi }

pub const samples_across = 8
pub const tile_size = 16

// The function's values, row by row.
pub type Samples = [F32; samples_across * samples_across]

// A value for each pixel in one row of a tile, and for each pixel of the whole tile.
pub type Lanes = [F32; tile_size]
pub type Tile = [Lanes; tile_size]

// Where the samples are, across or down, in a square that reaches from -1 to 1.
pub const positions: List<F64> =
  List.filled_by(samples_across, i => { -(pi * (F64(i) + 0.5) / F64(samples_across)).cos() })

// How much each of a line's samples counts toward each of 16 other positions on that line.
type Basis = [Lanes; samples_across]

// Returns how far a position is from the center of the first pixel, on a side of `size` pixels.
pub inline fn offset(at: F64, size: Size) -> F64 { F64(size) * (at + 1.0) / 2.0 - 0.5 }

// The other way round.
pub inline fn position(distance: F64, size: Size) -> F64 {
  (2.0 * distance + 1.0) / F64(size) - 1.0
}

// Returns how much each of a line's samples counts toward each of the `targets` on that line.
pub simd fn shares<n>(targets: [F64; n]) -> [[F64; n]; samples_across] {
  var found = [[1.0; n]; samples_across]
  for i, own in positions {
    for j, other in positions {
      if j == i { continue }
      for k in 0..n { found[i][k] *= (targets[k] - other) / (own - other) }
    }
  }

  found
}

fn lagrange_basis(targets: [F64]) -> Basis {
  var lanes = [0.0; tile_size], basis = [[F32(0); tile_size]; samples_across]
  lanes.copy_from(targets)
  for i, row in shares(lanes) {
    for k, share in row { basis[i][k] = F32(share) }
  }

  basis
}

const to_halves: Basis =
  lagrange_basis(positions.map(at => (at - 1.0) / 2.0) + positions.map(at => (at + 1.0) / 2.0))

const to_pixels: Basis =
  lagrange_basis(List.filled_by(tile_size, k => F64(2 * k + 1) / F64(tile_size) - 1.0))

// Returns each row of samples at the basis's 16 positions.
inline fn widen(samples: Samples, basis: Basis) -> [Lanes; samples_across] {
  var rows = [[F32(0); tile_size]; samples_across]
  for y in 0..samples_across {
    for x in 0..samples_across {
      sample = samples[samples_across * y + x]
      for k in 0..tile_size { rows[y][k] = sample.mul_add(basis[x][k], rows[y][k]) }
    }
  }

  rows
}

// Returns the row that's at position number `y` of the basis, going down.
inline fn mix(rows: [Lanes; samples_across], basis: Basis, y: Size) -> Lanes {
  require y < tile_size

  var mixed = [F32(0); tile_size]
  for i in 0..samples_across {
    for k in 0..tile_size { mixed[k] = basis[i][y].mul_add(rows[i][k], mixed[k]) }
  }

  mixed
}

// 0 is the upper half of a square, and 1 is the lower.
pub type Half = Int where 0 <= it <= 1

// Finds the samples of the two quarters in one half of the square. They have the same polynomial.
pub simd fn split(samples: Samples, half: Half, edit left: Samples, edit right: Samples) {
  rows = widen(samples, to_halves)
  for y in 0..samples_across {
    mixed = mix(rows, to_halves, samples_across * half + y)
    for x in 0..samples_across { left[samples_across * y + x] = mixed[x] }
    for x in 0..samples_across { right[samples_across * y + x] = mixed[samples_across + x] }
  }
}

// Finds the value at the center of each pixel, in a square that's one tile.
pub simd fn fill_tile(samples: Samples, edit tile: Tile) {
  rows = widen(samples, to_pixels)
  for y in 0..tile_size { tile[y] = mix(rows, to_pixels, y) }
}
