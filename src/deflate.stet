// Compresses bytes into deflate blocks that stand alone, so that pieces of a stream can be
// compressed side by side and then joined.
import ./huffman { Range, end_of_block, first_length_symbol, max_match }
import ./repeats { Repeat, find_repeats }

// An empty block that says it's the last. It ends a stream of pieces.
pub const last_block: [u8; 2] = [3, 0]

pub const max_piece_size = 1 << 20

// Four literals, and the bits that are left over from before, fit in a word.
const longest_code = 14

// Returns the number of the range that has each length, counting from `first_length_symbol`.
const length_indexes: List<u8> = List.filled_by(max_match + 1, size => {
  u8(
    List.filled_by(29, i => huffman.length_range(i)).find_last_where(range => range.base <= size)
      else 0
  )
})

fn distance_symbol(distance: Size) -> Size {
  if distance <= 4 { return distance - 1 }
  extra_bits = (distance - 1).bit_width() - 2
  2 * extra_bits + ((distance - 1) >> extra_bits)
}

type Code { lengths: List<u8>, bits: List<u16> }

fn Code.new(counts: [Int], limit: Int) -> Code {
  lengths = huffman.lengths_for(counts, limit)
  Code { bits: huffman.codes(lengths), lengths }
}

// Adds the run's bytes to the counts. A long run is only sampled, so then any byte may be in it.
fn count_literals(run: [u8], edit counts: [Int; huffman.symbol_count]) {
  if run.size < 4096 {
    for byte in run { counts[byte] += 1 }
    return
  }

  spacing = 13  // which meets each channel equally often
  for at in 0..run.size by spacing { counts[run[at]] += spacing }
  for byte in 0..256 { counts[byte] = max(counts[byte], 1) }
}

// Returns the codes for the literals and lengths, and for the distances.
fn choose_codes(block: [u8], repeats: [Repeat]) -> (Code, Code) {
  var symbols = [0; huffman.symbol_count], distances = [0; huffman.distance_symbol_count], done = 0
  for repeat in repeats {
    count_literals(block[done..repeat.at], edit symbols)
    symbols[first_length_symbol + Int(length_indexes[repeat.size])] += 1
    distances[distance_symbol(repeat.distance)] += 1
    done = repeat.at + repeat.size
  }

  count_literals(block[done..], edit symbols)
  symbols[end_of_block] = 1
  (Code.new(symbols, longest_code), Code.new(distances, longest_code))
}

// `bytes` is written up to `at`, and `count` more bits are waiting in `pending`.
type Bits { bytes: List<u8>, at: Size, pending: u64 = 0, count: u64 = 0 }

// Makes sure that this many more codes can be added.
fn Bits.make_room(edit self, codes: Size) { @bytes.grow_to(@at + 2 * codes + 16, 0) }

// Adds up to 56 bits.
inline fn Bits.add(edit self, bits: u64, count: u64) {
  @pending |= bits <<% (@count & 63)
  total = @count +% count
  @bytes.store_le64(@at, @pending)
  @at += Int((total >> 3) & 7)
  (@pending, @count) = (@pending >> (total & 56), total & 7)
}

inline fn Bits.add_symbol(edit self, code: Code, symbol: Size) {
  @add(code.bits[symbol], code.lengths[symbol])
}

fn Bits.add_in_range(edit self, code: Code, symbol: Size, range: Range, value: Int) {
  @add_symbol(code, symbol)
  @add(u64(value - range.base), u64(range.extra_bits))
}

fn Bits.add_header(edit self, symbols: Code, distances: Code) {
  // Each item is a symbol of the header's code. Symbol 18 is for a run of 11 to 138 zeros.
  var items = List<(Size, Size)>(), counts = [0; huffman.header_order.size]
  for run in (symbols.lengths + distances.lengths).chunks_by(length => length) {
    for part in run.chunks(138) {
      if part[0] == 0 and part.size >= 11 {
        items.push((18, part.size))
      } else {
        for length in part { items.push((length, 1)) }
      }
    }
  }

  for (symbol, _) in items { counts[symbol] += 1 }
  code = Code.new(counts, 7)
  @make_room(items.size + 16)
  @add(0b100, 3)  // This isn't the last block, and it has its own codes.
  @add(u64(symbols.lengths.size - first_length_symbol), 5)
  @add(u64(distances.lengths.size - 1), 5)
  @add(u64(counts.size - 4), 4)
  for symbol in huffman.header_order { @add(code.lengths[symbol], 3) }
  for (symbol, size) in items {
    @add_symbol(code, symbol)
    if symbol == 18 { @add(u64(size - 11), 7) }
  }
}

const lanes = 64
type Row = [u8; lanes]

// A byte for each literal, in quarters that are small enough to be read by a shuffle.
type ByteTable = [Row; 4]
type LiteralCode { low: ByteTable, high: ByteTable, lengths: ByteTable }

fn LiteralCode.new(code: Code) -> LiteralCode {
  empty = [[u8(0); lanes]; 4]
  var tables = LiteralCode { low: empty, high: empty, lengths: empty }
  for byte in 0..256 {
    (quarter, k) = (byte / lanes, byte % lanes)
    [low, high] = code.bits[byte].le_bytes()
    (tables.low[quarter][k], tables.high[quarter][k]) = (low, high)
    tables.lengths[quarter][k] = code.lengths[byte]
  }

  tables
}

inline fn look_up(quarters: ByteTable, bytes: Row) -> Row {
  var found = [u8(0); lanes]
  for q in 0..4 {
    quarter = quarters[q]
    var items = [u8(0); lanes]
    for k in 0..lanes { items[k] = quarter[Int(bytes[k] & 63)] }
    for k in 0..lanes {
      found[k] = if q == 0 or bytes[k] >= u8(q * lanes) { items[k] } else { found[k] }
    }
  }

  found
}

// Joins the codes of each four literals in a row.
inline fn join_fours(code: LiteralCode, bytes: Row) -> ([u64; lanes / 4], [u64; lanes / 4]) {
  (low, high, lengths) =
    (look_up(code.low, bytes), look_up(code.high, bytes), look_up(code.lengths, bytes))
  var singles = [u16(0); lanes], pairs = [u32(0); lanes / 2], pair_sizes = [u32(0); lanes / 2]
  for k in 0..lanes { singles[k] = u16(low[k]) | (u16(high[k]) << 8) }
  for k in 0..lanes / 2 {
    pairs[k] = u32(singles[2 * k]) | (u32(singles[2 * k + 1]) <<% (u32(lengths[2 * k]) & 15))
    pair_sizes[k] = u32(lengths[2 * k]) + u32(lengths[2 * k + 1])
  }

  var fours = [u64(0); lanes / 4], sizes = [u64(0); lanes / 4]
  for k in 0..lanes / 4 {
    fours[k] = u64(pairs[2 * k]) | (u64(pairs[2 * k + 1]) <<% (u64(pair_sizes[2 * k]) & 31))
    sizes[k] = u64(pair_sizes[2 * k]) + u64(pair_sizes[2 * k + 1])
  }

  (fours, sizes)
}

const literals_per_batch = 16 * lanes

// Adds whole rows of literals. Their codes are joined in vectors, and then added a word at a time.
// Eight codes usually fit in a word, and four always do.
simd fn Bits.add_rows(edit self, code: LiteralCode, literals: [u8]) {
  var fours = [u64(0); literals_per_batch / 4], four_sizes = [u64(0); literals_per_batch / 4]
  var eights = [u64(0); literals_per_batch / 8], eight_sizes = [u64(0); literals_per_batch / 8]
  for batch in literals.chunks(literals_per_batch) {
    for i in 0..batch.size / lanes {
      var bytes = [u8(0); lanes]
      for k in 0..lanes { bytes[k] = batch[lanes * i + k] }
      (words, sizes) = join_fours(code, bytes)
      for k in 0..lanes / 4 { fours[lanes / 4 * i + k] = words[k] }
      for k in 0..lanes / 4 { four_sizes[lanes / 4 * i + k] = sizes[k] }
      for k in 0..lanes / 8 {
        eights[lanes / 8 * i + k] = words[2 * k] | (words[2 * k + 1] <<% (sizes[2 * k] & 63))
      }

      for k in 0..lanes / 8 {
        eight_sizes[lanes / 8 * i + k] = sizes[2 * k] +% sizes[2 * k + 1]
      }
    }

    @make_room(batch.size)
    var out = Bits { ..self, bytes: @bytes.take() }
    for i in 0..batch.size / 8 {
      if eight_sizes[i] <= 56 {
        out.add(eights[i], eight_sizes[i])
      } else {
        out.add(fours[2 * i], four_sizes[2 * i])
        out.add(fours[2 * i + 1], four_sizes[2 * i + 1])
      }
    }

    self = out
  }
}

fn Bits.add_literals(edit self, code: Code, tables: LiteralCode, literals: [u8]) {
  whole = literals.size.round_down(lanes)
  if whole > 0 { @add_rows(tables, literals[..whole]) }
  @make_room(lanes + 4)
  for byte in literals[whole..] { @add_symbol(code, byte) }
}

fn Bits.add_block(edit self, block: [u8]) {
  repeats = find_repeats(block)
  (symbols, distances) = choose_codes(block, repeats)
  tables = LiteralCode.new(symbols)
  @add_header(symbols, distances)

  var done = 0
  for Repeat { at, size, distance } in repeats {
    @add_literals(symbols, tables, block[done..at])
    (index, symbol) = (Int(length_indexes[size]), distance_symbol(distance))
    @add_in_range(symbols, first_length_symbol + index, huffman.length_range(index), size)
    @add_in_range(distances, symbol, huffman.distance_range(symbol), distance)
    done = at + size
  }

  @add_literals(symbols, tables, block[done..])
  @add_symbol(symbols, end_of_block)
}

// Adds the compressed bytes to `out`. They end on a byte's edge, and don't end the stream.
pub fn add_piece(edit out: List<u8>, bytes: [u8]) {
  require bytes.size <= max_piece_size

  var bits = Bits { at: out.size, bytes: out.take() }
  bits.add_block(bytes)

  // An empty stored block starts its sizes at the next whole byte.
  bits.make_room(4)
  bits.add(0, 3)
  bits.add(0, (8 - bits.count) % 8)
  bits.add(0xffff_0000, 32)
  bits.bytes.truncate(bits.at)
  out = take bits.bytes
}
