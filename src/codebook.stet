// Reads the codes of a deflate block from its header, and decodes one symbol at a time with them.
import masks
import ./huffman { end_of_block, first_length_symbol, max_code_length }

// The stream breaks one of RFC 1951's rules, or ends early.
pub data Invalid {}

// Returns at least 57 bits from bit number `at` on, with the first lowest.
pub inline fn peek(input: [u8], at: Size) -> u64 { input.load_le64(at >> 3) >> (at & 7) }

pub inline fn low_bits(word: u64, count: Int) -> Int { Int(word & ((u64(1) << count) - 1)) }

// Returns the next `count` bits, and moves past them.
pub inline fn take_bits(input: [u8], edit at: Size, count: Int) -> Int {
  bits = low_bits(peek(input, at), count)
  at += count
  bits
}

// Fixed codes have two more symbols than may be used.
const max_symbols = 288

// A prefix code. Its codes are in the order of `symbols`. Those of each length start at number
// `starts[length]`, and when they're padded to 15 bits, they end at `limits[length]`.
pub type Code {
  symbols: [u16; max_symbols],
  starts: [u16; max_code_length + 2],
  limits: [u16; max_code_length + 1],
}

// A code has to be complete, unless it's empty or has just one symbol of one bit.
fn Code.new(lengths: [u8]) -> Code {
  var counts = [u16(0); max_code_length + 1]
  for length in lengths { counts[length] += 1 }

  var code = Code {
    symbols: [0; max_symbols],
    starts: [0; max_code_length + 2],
    limits: [0; max_code_length + 1],
  }

  var limit = 0
  for length in 1..=max_code_length {
    limit += Int(counts[length]) << (max_code_length - length)
    if limit > 1 << max_code_length { fail Invalid {} }
    code.limits[length] = u16(limit)
    code.starts[length + 1] = code.starts[length] + counts[length]
  }

  if limit < 1 << max_code_length and code.starts[max_code_length + 1] != counts[1] {
    fail Invalid {}
  }

  var next = copy code.starts
  for symbol, length in lengths {
    if length == 0 { continue }
    code.symbols[next[length]] = u16(symbol)
    next[length] += 1
  }

  code
}

// Returns the symbols whose codes have this length, in order.
pub inline fn Code.symbols_of(self, length: Int) -> [u16] {
  @symbols[@starts[length]..@starts[length + 1]]
}

// Returns the code that's number `index` among those of its length, with its first bit lowest.
pub inline fn Code.bits(self, length: Int, index: Int) -> u16 {
  u16(Int(@limits[length - 1]) * 2 + (index << (16 - length))).reverse_bits()
}

// Returns the symbol that the word starts with, and its length, or none if it has no symbol.
inline fn Code.read(self, word: u64) -> (Size, Size)? {
  padded = u16.wrap(word).reverse_bits() >> 1
  length = masks.bitmask_x16(k => padded < @limits[k]).trailing_zeros()
  if length > max_code_length { return none }
  index = (padded - @limits[length - 1]) >> (max_code_length - length)
  (@symbols[@starts[length] + index], length)
}

pub data Codebook { symbols: Code, distances: Code }

pub const fixed: Codebook = Codebook {
  symbols: Code.new(List.filled_by(max_symbols, symbol => match symbol {
    144..=255 => 9
    256..=279 => 7
    else => 8
  })) catch _ {
    panic("the fixed code is complete")
  },
  distances: Code.new([5; 32]) catch _ { panic("the fixed code is complete") },
}

// Reads the part of a block's header that has its own codes.
pub simd fn Codebook.read_header(input: [u8], edit at: Size) -> Codebook {
  symbol_count = first_length_symbol + take_bits(input, edit at, 5)
  total = symbol_count + 1 + take_bits(input, edit at, 5)
  if symbol_count > huffman.symbol_count or total - symbol_count > huffman.distance_symbol_count {
    fail Invalid {}
  }

  var own_lengths = [u8(0); huffman.header_order.size]
  for symbol in huffman.header_order[..4 + take_bits(input, edit at, 4)] {
    own_lengths[symbol] = u8(take_bits(input, edit at, 3))
  }

  own = Code.new(own_lengths)
  if own.limits[max_code_length] != 1 << max_code_length { fail Invalid {} }

  // Each entry has a symbol, and its length in the low three bits.
  var entries = [u8(0); 128]
  for length in 1..=7 {
    entries.copy_items(0, 1 << (length - 1), 1 << (length - 1))
    for index, symbol in own.symbols_of(length) {
      entries[own.bits(length, index)] = u8(8 * symbol + length)
    }
  }

  var lengths = [u8(0); max_symbols + 32], count = 0
  while count < total {
    entry = entries[low_bits(peek(input, at), 7)]
    at += entry % 8
    if entry / 8 < 16 {
      lengths[count] = entry / 8
      count += 1
      continue
    }

    (length, times) = match entry / 8 {
      16 => (lengths.get(count - 1) else fail Invalid {}, 3 + take_bits(input, edit at, 2))
      17 => (0, 3 + take_bits(input, edit at, 3))
      else => (0, 11 + take_bits(input, edit at, 7))
    }

    if count + times > total { fail Invalid {} }
    lengths[count..count + times].fill(u8(length))
    count += times
  }

  if lengths[end_of_block] == 0 { fail Invalid {} }
  Codebook {
    symbols: Code.new(lengths[..symbol_count]),
    distances: Code.new(lengths[symbol_count..total]),
  }
}

pub type Meaning = literal(u8) | repeat(size: u32, distance: u32) | end | invalid

// Returns what the word starts with, and how many bits that takes, which is from 1 to 48.
pub inline fn Codebook.read(self, word: u64) -> (Meaning, Size) {
  (symbol, length) = @symbols.read(word) else return (:invalid, 1)
  if symbol < end_of_block { return (:literal(u8(symbol)), length) }
  if symbol == end_of_block { return (:end, length) }
  if symbol >= huffman.symbol_count { return (:invalid, 1) }
  sizes = huffman.length_range(symbol - first_length_symbol)
  size = sizes.base + low_bits(word >> length, sizes.extra_bits)
  used = length + sizes.extra_bits

  (far_symbol, far_length) = @distances.read(word >> used) else return (:invalid, 1)
  if far_symbol >= huffman.distance_symbol_count { return (:invalid, 1) }
  distances = huffman.distance_range(far_symbol)
  distance = distances.base + low_bits(word >> (used + far_length), distances.extra_bits)
  (:repeat(u32(size), u32(distance)), used + far_length + distances.extra_bits)
}
