// The Adler-32 checksum that ends a zlib stream, in a form that can be found in pieces.

const modulus = 65_521
const lanes = 16
const step = 4 * lanes

// The sums of this many steps fit in 32 bits.
const steps_per_run = 1024

type Residue = Int where 0 <= it < modulus

// `sum` is of the bytes, and in `weighted` each counts once for each byte from it to the end.
pub type Adler { sum: Residue = 0, weighted: Residue = 0, size: Residue = 0 }

pub fn Adler.new() -> Adler { Adler {} }

// Returns the checksum of this one's bytes followed by `next`'s.
pub fn Adler.then(self, next: Adler) -> Adler {
  Adler {
    sum: (@sum + next.sum) % modulus,
    weighted: (@weighted + @sum * next.size + next.weighted) % modulus,
    size: (@size + next.size) % modulus,
  }
}

pub fn Adler.value(self) -> u32 {
  u32((@weighted + @size) % modulus * 65_536 + (@sum + 1) % modulus)
}

inline fn dot(bytes: [u8; step], weights: [i8; step], k: Size) -> i32 {
  i32(bytes[4 * k]) * weights[4 * k]
    + i32(bytes[4 * k + 1]) * weights[4 * k + 1]
    + i32(bytes[4 * k + 2]) * weights[4 * k + 2]
    + i32(bytes[4 * k + 3]) * weights[4 * k + 3]
}

simd fn of_run(run: [u8]) -> Adler {
  require run.size <= step * steps_per_run

  var sums = [i32(0); lanes], earlier = [i32(0); lanes], within = [i32(0); lanes]
  var weights = [i8(0); step]
  for k in 0..step { weights[k] = i8(step - k) }
  for i in 0..run.size / step {
    var bytes = [u8(0); step]
    for k in 0..step { bytes[k] = run[step * i + k] }
    for k in 0..lanes { earlier[k] = earlier[k] +% sums[k] }
    for k in 0..lanes { sums[k] = sums[k] +% dot(bytes, [1; step], k) }
    for k in 0..lanes { within[k] = within[k] +% dot(bytes, weights, k) }
  }

  var sum = 0, weighted = 0
  for k in 0..lanes {
    sum += sums[k]
    weighted += step * Int(earlier[k]) + within[k]
  }

  for byte in run.last_items(run.size % step) {
    sum += byte
    weighted += sum
  }

  Adler { sum: sum % modulus, weighted: weighted % modulus, size: run.size % modulus }
}

pub fn Adler.of(bytes: [u8]) -> Adler {
  var checksum = Adler {}
  for run in bytes.chunks(step * steps_per_run) { checksum = checksum.then(of_run(run)) }
  checksum
}
