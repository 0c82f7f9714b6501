// Finds the parts of a block that are worth copying from earlier in it.
//
// Grain has next to none, and drawings have many. So the search hurries through the places where it
// finds nothing, and looks closely for as long as what it finds is worth the time.
import ./huffman { max_distance, max_match }

const hash_bits = 13
const max_tries = 12
const longest_stride = 127

// Only this many places at the end of a repeat can be the start of a later one.
const remembered_places = 24

// The bytes from `at` repeat those that are `distance` earlier.
pub data Repeat { at: Size, size: Size, distance: Size }

// Estimates how many bits a byte takes when it isn't copied.
fn bits_per_literal(block: [u8]) -> F64 {
  spacing = if block.size < 1 << 16 { 1 } else { longest_stride }
  var counts = [0; 256], bits = 0.0
  for at in 0..block.size by spacing { counts[block[at]] += 1 }
  total = F64(block.size.ceil_div(spacing))
  for count in counts {
    if count > 0 { bits += F64(count) * (total / F64(count)).log2() }
  }

  if bits <= total { 1.0 } else { bits / total }
}

// The places that have been seen, chained by a hash of the bytes in `mask`. `gaps` has how far back
// the one before each is.
type Places { mask: u64, latest: [u32; 1 << hash_bits], gaps: [u16; max_distance] }

// Adds a place, and returns how far back the last one with its hash is.
inline fn Places.add(edit self, block: [u8], at: Size) -> Size {
  slot = Int(((block.load_le64(at) & @mask) *% 0x9e37_79b1_85eb_ca87) >> (64 - hash_bits))
  gap = min(at - replace(edit @latest[slot], u32(at)), max_distance + 1)
  @gaps[at % max_distance] = u16(gap)
  gap
}

inline fn Places.is_match(self, block: [u8], at: Size, distance: Size) -> Bool {
  distance <= max_distance and (block.load_le64(at) ^ block.load_le64(at - distance)) & @mask == 0
}

// Returns about how many bits a repeat saves.
inline fn saving(size: Size, distance: Size, literal_bits: F64) -> F64 {
  F64(size) * literal_bits - F64(7 + distance.bit_width())
}

// Returns the repeat from `at` that saves most, of a run of one byte and the latest places.
fn Places.best(self, block: [u8], at: Size, first_gap: Size, literal_bits: F64) -> Repeat {
  wanted = block[at..].first_items(max_match)
  var best = Repeat { at, size: wanted.common_prefix(block[at - 1..]).size, distance: 1 }
  var distance = first_gap
  for _ in 0..max_tries {
    if distance > min(max_distance, at) or best.size == wanted.size { break }
    if block[at - distance + best.size] == wanted[best.size] {
      size = wanted.common_prefix(block[at - distance..]).size
      if saving(size, distance, literal_bits) > saving(best.size, best.distance, literal_bits) {
        best = Repeat { at, size, distance }
      }
    }

    distance += max(@gaps[(at - distance) % max_distance], 1)
  }

  best
}

pub fn find_repeats(block: [u8]) -> List<Repeat> {
  literal_bits = bits_per_literal(block)
  shortest = (24.0 / literal_bits).ceil().to_int_clamped(4, 8)
  mask = u64.max_value() >> (64 - 8 * shortest)
  var places = Places { mask, latest: [0; 1 << hash_bits], gaps: [0; max_distance] }
  var repeats = List<Repeat>(), at: Size = 1, done: Size = 0, misses: Size = 0
  while at + 8 <= block.size {
    gap = places.add(block, at)
    if places.is_match(block, at, 1) or places.is_match(block, at, gap) {
      Repeat { size, distance, .. } = places.best(block, at, gap, literal_bits)
      (start, end) =
        (start_of_repeat(block, at, distance, max(done, at + size - max_match)), at + size)
      saved = saving(end - start, distance, literal_bits).to_int_clamped()
      if size >= 3 and saved > 0 {
        repeats.push(Repeat { at: start, size: end - start, distance })
        for place in max(at + 1, end - remembered_places)..min(end, block.size - 7) {
          _ = places.add(block, place)
        }

        (at, done, misses) = (end, end, max(misses - 4 * saved, 0))
        continue
      }
    }

    misses = min(misses + 1, 8 * (longest_stride - 1))
    at += 1 + misses / 8
  }

  repeats
}

// Returns how far back, down to `lowest`, a repeat reaches. The search may have hurried past that.
fn start_of_repeat(block: [u8], at: Size, distance: Size, lowest: Size) -> Size {
  var start = at
  while start > max(lowest, distance) and block[start - 1] == block[start - 1 - distance] {
    start -= 1
  }

  start
}
