// The prefix codes of deflate, as in RFC 1951.

pub const end_of_block = 256
pub const first_length_symbol = 257
pub const symbol_count = 286  // the literals, the end of a block, and the lengths
pub const distance_symbol_count = 30
pub const max_code_length = 15
pub const max_match = 258
pub const max_distance = 32_768

// A block's header gives the lengths of its own code in this order.
pub const header_order: [u8; 19] = [
  16, 17, 18, 0, 8, 7, 9, 6, 10, 5, 11, 4, 12, 3, 13, 2, 14, 1, 15,
]

// A symbol stands for the numbers from `base`, and is followed by enough bits to choose one.
pub data Range { base: Int, extra_bits: Int }

// `index` counts from `first_length_symbol`.
pub inline fn length_range(index: Size) -> Range {
  if index < 8 { return Range { base: index + 3, extra_bits: 0 } }
  if index == 28 { return Range { base: max_match, extra_bits: 0 } }
  extra_bits = index / 4 - 1
  Range { base: ((4 + index % 4) << extra_bits) + 3, extra_bits }
}

pub inline fn distance_range(symbol: Size) -> Range {
  if symbol < 4 { return Range { base: symbol + 1, extra_bits: 0 } }
  extra_bits = symbol / 2 - 1
  Range { base: ((2 + symbol % 2) << extra_bits) + 1, extra_bits }
}

// Returns each symbol's code, with its first bit lowest. The lengths mustn't ask for more codes
// than there are.
pub fn codes(lengths: [u8]) -> List<u16> {
  var next = [0; max_code_length + 2]
  for length in lengths { next[length + 1] += 1 }
  next[1] = 0
  for length in 2..=max_code_length { next[length] = 2 * (next[length - 1] + next[length]) }
  lengths.map(length => {
    if length == 0 { return 0 }
    next[length] += 1
    u16(next[length] - 1).reverse_bits() >> (16 - length)
  })
}

// Returns the depth of each leaf in Huffman's tree. The weights are in order, lightest first.
fn depths(weights: [Int]) -> List<Int> {
  count = weights.size
  var nodes = copy weights, parents = List.filled(2 * count - 1, 0), leaf = 0, joined = count
  for parent in count..2 * count - 1 {
    var weight = 0
    for _ in 0..2 {
      is_leaf = leaf < count and (joined == parent or nodes[leaf] <= nodes[joined])
      child = if is_leaf { leaf } else { joined }
      if is_leaf { leaf += 1 } else { joined += 1 }
      parents[child] = parent
      weight += nodes[child]
    }

    nodes.push(weight)
  }

  var found = List.filled(2 * count - 1, 0)
  for node in reverse 0..2 * count - 2 { found[node] = found[parents[node]] + 1 }
  found.truncate(count)
  found
}

// Returns the lengths of a complete code that suits the counts, with none longer than `limit`.
pub fn lengths_for(counts: [Int], limit: Int) -> List<u8> {
  require 1 <= limit <= max_code_length, 2 <= counts.size <= 1 << limit

  // A complete code has at least two symbols.
  var symbols = List.filled_by(counts.size, i => i).filter(symbol => counts[symbol] > 0)
  for spare in 0..2 {
    if symbols.size < 2 { symbols.push_unique(spare) }
  }

  symbols.sort_by_int(symbol => counts[symbol])

  // Treating the rarest symbols as commoner makes the tree shallower.
  var least = max(counts.sum() >> limit, 1)
  loop {
    found = depths(symbols.map(symbol => max(counts[symbol], least)))
    if found.all(depth => depth <= limit) {
      var lengths = List.filled(counts.size, u8(0))
      for i, symbol in symbols { lengths[symbol] = u8(found[i]) }
      return lengths
    }

    least *= 2
  }
}
