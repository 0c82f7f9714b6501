// Tables that decode several of a block's symbols in one step, with two lookups and no branch.
//
// The first lookup finds up to two symbols: literals, or a length that may follow a literal. The
// second finds that length's distance, or else up to two more literals.
import ./codebook { Code, Codebook, peek }
import ./huffman { end_of_block, first_length_symbol }
import ./window { Token }

const table_bits = 11
const table_size = 1 << table_bits

// An entry's lowest six bits say how many bits it uses, and bits 8 and 9 count its literals. Its
// top half has its literals, in order, and a length less 3 goes in its top byte. A distance's entry
// has its code's length in bits 12 to 15, and its base in the top half.
const one_literal: u32 = 1 << 8
const is_rare: u32 = 1 << 7  // The table can't decode this.
const has_length: u32 = table_size

// `second` has the entries for literals, and then those for distances.
pub type Tables { first: [u32; table_size], second: [u32; 2 * table_size] }

pub fn Tables.new() -> Tables {
  Tables { first: [0; table_size], second: [0; 2 * table_size] }
}

// A step's two entries, and the bits that the second was found from. If `first` is still marked as
// rare, this is the block's end, or else it's invalid.
pub data Step { first: u32, second: u32, rest: u32 }

pub inline fn Step.bits(self) -> u32 { (@first +% @second) & 63 }
pub inline fn Step.is_stop(self) -> Bool { @first & is_rare != 0 }
pub inline fn Step.is_invalid(self) -> Bool { @is_stop() and @first >> 16 != 0 }

pub inline fn Step.token(self) -> Token {
  (count, more) = ((@first >> 8) & 3, (@second >> 8) & 3)
  is_repeat = @first & has_length != 0
  literals = (@first >> 16) | ((@second >> 16) <<% (8 * count))
  extra = (@rest & ((u32(1) <<% (@second & 31)) -% 1)) >> ((@second >> 12) & 15)
  size = if is_repeat { (@first >> 24) + 3 } else { 0 }

  // A distance has nothing that counts as a literal, and it only disturbs bytes beyond the count.
  Token.new(literals, count + more, size, (@second >> 16) +% extra)
}

// Decodes the one symbol at bit number `at`, as a step.
pub simd fn Step.single(book: Codebook, input: [u8], at: Size) -> Step {
  (meaning, size) = book.read(peek(input, at))
  bits = u32(size)
  match meaning {
    :literal(byte) => Step { first: bits | one_literal | (u32(byte) << 16), second: 0, rest: 0 }
    :repeat(length, distance) => Step {
      first: bits | has_length | ((length - 3) << 24),
      second: distance << 16,
      rest: 0,
    }
    :end => Step { first: bits | is_rare, second: 0, rest: 0 }
    :invalid => Step { first: bits | is_rare | (1 << 16), second: 0, rest: 0 }
  }
}

// Decodes the step at bit number `at`, or returns none if it's rare.
pub inline fn Tables.step(self, input: [u8], at: Size) -> Step? {
  word = peek(input, at)
  first = @first[Int(word & (table_size - 1))]
  rest = word >> (first & 63)
  second = @second[Int((rest & (table_size - 1)) | (first & has_length))]

  // A rare first entry leads to a second of zero, so the flags can't add up.
  if (first +% second) & is_rare != 0 { return none }
  Step { first, second, rest: u32.wrap(rest) }
}

// A code, with its first bit lowest, and its entry for when it's the second symbol of a lookup.
type Item { code: u32, entry: u32 }

// For each number of bits, the symbols that take that many. The literals come first.
type Items {
  items: [Item; 2 * 288],
  starts: [Size; table_bits + 2],
  literals: [Size; table_bits + 1],
}

// A length is listed once for each value of its extra bits.
inline fn Items.of(code: Code) -> Items {
  var found = Items {
    items: [Item { code: 0, entry: 0 }; 2 * 288],
    starts: [0; table_bits + 2],
    literals: [0; table_bits + 1],
  }

  var count = 0
  for bits in 1..=table_bits {
    for index, symbol in code.symbols_of(bits) {
      if symbol >= end_of_block { break }
      found.items[count] = Item {
        code: code.bits(bits, index),
        entry: u32(bits) | one_literal | (u32(symbol) << 24),
      }

      count += 1
    }

    found.literals[bits] = count - found.starts[bits]
    for length in max(bits - 5, 1)..=bits {
      for index in found.literals[length]..code.symbols_of(length).size {
        symbol = code.symbols_of(length)[index]
        if not first_length_symbol <= symbol < huffman.symbol_count { continue }
        range = huffman.length_range(symbol - first_length_symbol)
        if length + range.extra_bits != bits { continue }
        for extra in 0..1 << range.extra_bits {
          found.items[count] = Item {
            code: u32(code.bits(length, index) | (extra << length)),
            entry: u32(bits) | has_length | u32((range.base + extra - 3) << 24),
          }

          count += 1
        }
      }
    }

    found.starts[bits + 1] = count
  }

  found
}

inline fn Items.taking(self, bits: Int) -> [Item] { @items[@starts[bits]..@starts[bits + 1]] }

// Moves a literal's byte to where the first of a lookup's literals goes.
inline fn leading(entry: u32) -> u32 { (entry & 0xffff) | ((entry >> 24) << 16) }

// Each table doubles once for each bit, and then gets the entries that use just that many bits.
pub simd fn Tables.fill(edit self, book: Codebook) {
  items = Items.of(book.symbols)
  (@first[0], @second[table_size]) = (is_rare, is_rare)
  for bits in 1..=table_bits {
    half = 1 << (bits - 1)
    @first.copy_items(0, half, half)
    for i, Item { code, entry } in items.taking(bits) {
      @first[code] = if i < items.literals[bits] { leading(entry) } else { entry }
    }

    for lead_bits in 1..bits {
      followers = items.taking(bits - lead_bits)
      if followers.is_empty() { continue }
      for lead in items.taking(lead_bits)[..items.literals[lead_bits]] {
        entry = leading(lead.entry)
        for follower in followers {
          @first[lead.code | (follower.code <<% lead_bits)] = entry +% follower.entry
        }
      }
    }

    @second.copy_items(table_size, table_size + half, half)
    for index, symbol in book.distances.symbols_of(bits) {
      if symbol >= huffman.distance_symbol_count { break }
      range = huffman.distance_range(symbol)
      @second[table_size + Int(book.distances.bits(bits, index))] =
        u32((bits + range.extra_bits) | (bits << 12) | (range.base << 16))
    }
  }

  // Anything but literals is left for the next step.
  for i in 0..table_size {
    @second[i] = if @first[i] & (has_length | is_rare) == 0 { @first[i] } else { 0 }
  }
}
