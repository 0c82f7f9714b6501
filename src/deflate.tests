import gzip
import random
import ./adler { Adler }
import ./samples

// Compresses each piece by itself, and returns them as one zlib stream.
fn stream_of(pieces: [List<u8>]) -> List<u8> {
  var stream: List<u8> = [0x78, 1]
  for piece in pieces { add_piece(edit stream, piece) }
  concat([stream, last_block, Adler.of(pieces.flatten()).value().be_bytes()])
}

fn expect_round_trip(pieces: [List<u8>]) {
  whole = pieces.flatten()
  expect gzip.decompress(stream_of(pieces), max_output: whole.size, format: :zlib) == whole
}

test "the library reads back any pieces" (first: List<u8>, second: List<u8>) {
  expect_round_trip([first, second])
}

test "the library reads back grain, runs and repeats" (seed: u32) {
  var rng = random.new(seed)
  expect_round_trip([samples.mixed_bytes(edit rng, 20_000), samples.mixed_bytes(edit rng, 300)])
}

test "a run of any length is split into copies that are long enough" {
  expect_round_trip([List.filled(each(0..12) + each(0, 255, 513), u8(7))])
}

test "a repeat at the limit of the distance, or just beyond it" {
  var rng = random.new(1)
  (start, gap) = (rng.bytes(40), huffman.max_distance - 40 + each(0, 1))
  expect_round_trip([concat([[9], start, List.filled(gap, u8(0)), start])])
}

test "a byte that the sample missed still has a code" {
  var rng = random.new(1)
  var bytes = rng.bytes(9000).map(byte => byte % 32)
  bytes[1] = 200
  expect_round_trip([bytes])
}

test "it's about as small as the library makes it" {
  var rng = random.new(1)
  bytes = samples.mixed_bytes(edit rng, 100_000)
  expect stream_of([bytes]).size < gzip.compress(bytes, format: :zlib).size * 5 / 4
}
