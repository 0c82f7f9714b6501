// The library's decompressor is the plain version here.
import codec
import gzip
import random
import ./adler { Adler }
import ./deflate
import ./samples
import ./window { Window }

// Decompresses a stream that arrives in pieces of the given size.
fn inflate(stream: [u8], piece_size: Size) -> List<u8>? {
  var decoder = Decoder.new(), window = Window.new(), rest = stream
  while decoder.checksum() is none {
    if decoder.needs_input() {
      if rest.is_empty() {
        decoder.end_input()
      } else {
        decoder.add_input(rest.first_items(piece_size))
      }

      rest = rest[min(piece_size, rest.size)..]
    }

    var tokens = Tokens.new()
    decoder.decode(edit tokens, 5000) catch _ { return none }
    window.check(tokens.items()) catch _ { return none }
    expect window.expand(tokens.items(), 1 << 40) == tokens.size
  }

  if decoder.checksum() == Adler.of(window.ready()).value() { copy window.ready() } else { none }
}

fn plain_inflate(stream: [u8]) -> List<u8>? {
  gzip.decompress(stream, max_output: 1 << 30, format: :zlib, allow_trailing_data: true) catch _ {
    return none
  }
}

test "reads what the library writes, in pieces of any size" (seed: u32) {
  var rng = random.new(seed)
  bytes = samples.mixed_bytes(edit rng, 1 << rng.below(18))
  expect inflate(gzip.compress(bytes, format: :zlib), 1 + rng.below(30_000)) == bytes
}

test "reads stored blocks, and many small blocks" {
  var rng = random.new(1), small: List<u8> = [0x78, 1]
  noise = rng.bytes(70_001)
  expect inflate(gzip.compress(noise, format: :zlib), 999) == noise

  bytes = samples.mixed_bytes(edit rng, 20_000)
  for piece in bytes.chunks(700) { deflate.add_piece(edit small, piece) }
  stream = concat([small, deflate.last_block, Adler.of(bytes).value().be_bytes(), "more"])
  expect inflate(stream, 999) == bytes
}

// These are from zlib, with fixed codes and with codes of its own.
const zlib_streams: List<Text> = [
  "789c4bca49cd4bd1514842a2143e80010085bb0c68",
  "789ced8c410100300802b3caf5ef3081055880e143100466c1082d9347de2b23ec05e1973a1447fb4433f45c1f92965ae63677cec73b0e20389ba2",
]

test "agrees with the library on every cut, and every changed bit" {
  stream = codec.from_hex(each(zlib_streams)) else panic("it isn't hex")
  expect inflate(stream, 7) is some(bytes) and plain_inflate(stream) == bytes
  for at in 0..stream.size {
    expect inflate(stream[..at], 7) is none
    for bit in 0..8 {
      var changed = copy stream
      changed[at] ^= u8(1) << bit
      expect inflate(changed, 7) == plain_inflate(changed)
    }
  }
}

test "agrees with the library on a long stream that's damaged" (seed: u32) {
  var rng = random.new(seed)
  var stream = gzip.compress(samples.mixed_bytes(edit rng, 20_000), format: :zlib)
  stream[rng.below(stream.size)] ^= u8(1) << rng.below(8)
  expect inflate(stream, 5000) == plain_inflate(stream)
}

// With 64 equally likely bytes, nearly every code has six bits, so a wrong guess stays wrong.
test "reads codes that don't fall into step, and codes that are too long for the tables" {
  var rng = random.new(1), stream: List<u8> = [0x78, 1]
  even = rng.bytes(30_000).map(byte => byte % 64)
  skewed =
    List.filled_by(30_000, _ => u8(8 * (rng.next() | (1 << 30)).trailing_zeros() + rng.below(8)))
  bytes = each(even, skewed)
  deflate.add_piece(edit stream, bytes)
  stream.append(concat([deflate.last_block, Adler.of(bytes).value().be_bytes()]))
  expect inflate(stream, 9999) == bytes
}
